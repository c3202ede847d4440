// The fields for the legs and pedestals.
import icons { Icon }
import ./design { Halves, Kind, Support, max_supports }
import ./edits
import ./fields { LengthField }
import ./limits
import ./studio
import ./suggesting
import ./wording

pub view SupportsForm() {
  <section class="form-section" tabindex="-1">
    <h2>"Legs and pedestals"</h2>
    for index, support in studio.design.supports key index {
      <SupportCard index={index} support={support}/>
    }
    <div class="row">
      <AddButton kind={:leg} label="Add legs"/>
      <AddButton kind={:pedestal} label="Add a pedestal"/>
    </div>
  </section>
}

view AddButton(kind: Kind, label: Str) {
  <button
    class="small"
    disabled={studio.design.supports.size == max_supports}
    on.click={studio.change(it => edits.add_support(edit it, kind))}
  >
    <Icon name={icons.plus}/>{label}
  </button>
}

fn change(index: Int, make_change: fn(edit Support)) {
  studio.change(it => make_change(edit it.supports[index]))
}

view SupportCard(index: Int, support: Support) {
  name = wording.support_name(support)

  <div class="support" role="group" aria-label={name}>
    <header>
      <h3 class.travels={support.travels_with(studio.design.leaves)}>{name}</h3>
      <button
        class="ghost small"
        disabled={suggesting.find_place.running}
        on.click={suggesting.find_place(index)}
      >
        <Icon name={icons.wand_sparkles}/>
        if suggesting.find_place.running { "Looking…" } else { "Find a better place" }
      </button>
      <button
        class="ghost icon small"
        aria-label="Remove {name}"
        title="Remove"
        disabled={studio.design.supports.size == 1}
        on.click={studio.change(it => edits.remove_support(edit it, index))}
      >
        <Icon name={icons.x}/>
      </button>
    </header>
    <Sizes index={index} support={support}/>
    if support.kind == :pedestal { <small class="muted">{wording.assumed_feet}</small> }
    <Choices index={index} support={support}/>
  </div>
}

view Sizes(index: Int, support: Support) {
  <div class="field-grid">
    <LengthField
      label={if studio.design.leaves.are_at_ends() { "From middle" } else { "From joint" }}
      amount={support.x}
      limits={limits.offset}
      on.set={change(index, it => it.x = value)}
    />
    <LengthField
      label="From midline"
      amount={support.y}
      limits={limits.offset}
      on.set={change(index, it => it.y = value)}
    />
    <LengthField
      label={if support.kind == :leg { "Leg size" } else { "Column size" }}
      amount={support.size}
      limits={limits.post_size}
      on.set={change(index, it => it.size = value)}
    />
    if support.kind == :pedestal {
      <LengthField
        label="Feet along"
        amount={support.base_length}
        limits={limits.base_size}
        on.set={change(index, it => it.base_length = value)}
      />
      <LengthField
        label="Feet across"
        amount={support.base_width}
        limits={limits.base_size}
        on.set={change(index, it => it.base_width = value)}
      />
    }
  </div>
}

view Choices(index: Int, support: Support) {
  has_end_leaves = studio.design.leaves.are_at_ends()

  <div class="choices">
    <label>
      <input
        type="checkbox"
        role="switch"
        disabled={has_end_leaves or support.x == 0}
        checked={support.travels_with(studio.design.leaves)}
        on.change={change(index, it => it.travels = checked)}
      />
      "Travels with the ends"
    </label>
    if has_end_leaves {
      <small class="muted">"With end leaves, nothing travels."</small>
    } else if support.x == 0 {
      <small class="muted">"It's on the joint. Move it toward an end, and it can travel."</small>
    }
  </div>
  <div class="choices">
    if support.x > 0 {
      <MirrorBox
        label="At both ends"
        halves={support.along}
        on.set={change(index, it => it.along = value)}
      />
    }
    if support.y > 0 {
      <MirrorBox
        label="On both sides"
        halves={support.across}
        on.set={change(index, it => it.across = value)}
      />
    }
  </div>
}

view MirrorBox(label: Str, halves: Halves, on.set: Halves) {
  <label>
    <input
      type="checkbox"
      checked={halves == :both}
      on.change={on.set(if checked { :both } else { :second })}
    />
    {label}
  </label>
}
