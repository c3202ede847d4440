// The fields for the top, its leaves and the people round it.
import widgets/toasts
import ./design { Ends, Leaves, Wood, max_end_leaves, max_leaves }
import ./edits
import ./fields { EntryInput, LengthField, WeightField }
import ./limits
import ./studio

pub view TopForm() {
  top = studio.design.top

  <section class="form-section">
    <header>
      <h2>"The top"</h2>
      <div class="segmented" role="group" aria-label="Shape of the ends">
        <EndsButton ends={:square} label="Square"/>
        <EndsButton ends={:round} label="Round"/>
      </div>
    </header>
    <div class="field-grid">
      <LengthField
        label="Closed length"
        amount={top.length}
        limits={limits.top_length}
        on.set={studio.change(it => edits.set_length(edit it, value))}
      />
      <LengthField
        label="Width"
        amount={top.width}
        limits={limits.top_width}
        on.set={studio.change(it => edits.set_width(edit it, value))}
      />
      <LengthField
        label="Thickness"
        amount={studio.design.thickness}
        limits={limits.thickness}
        on.set={studio.change(it => it.thickness = value)}
      />
      <LeavesGo/>
      <LeafFields/>
      <label>
        "Wood"
        <select value={studio.design.wood} on.change={studio.change(it => it.wood = value)}>
          for wood in Wood.all { <option value={wood.name}>{wood.label}</option> }
        </select>
      </label>
    </div>
  </section>
}

view EndsButton(ends: Ends, label: Str) {
  <button class="small" aria-pressed={studio.design.top.ends == ends} on.click={choose_ends(ends)}>
    {label}
  </button>
}

fn choose_ends(ends: Ends) {
  had_end_leaves = studio.design.leaves.are_at_ends()
  studio.change(it => edits.set_ends(edit it, ends))
  if had_end_leaves and ends == :round {
    toasts.show("The leaves are now in the middle, since end leaves need square ends.")
  }
}

view LeavesGo() {
  is_round = studio.design.top.ends == :round
  has_end_leaves = studio.design.leaves.are_at_ends()

  <div class="leaves-go">
    <span id="leaves-go">"Leaves go"</span>
    <div class="segmented" role="group" aria-labelledby="leaves-go">
      <button
        class="small"
        disabled={is_round}
        aria-pressed={not has_end_leaves}
        on.click={studio.change(it => edits.put_leaves_in_middle(edit it))}
      >
        "In the middle"
      </button>
      <button
        class="small"
        disabled={is_round}
        aria-pressed={has_end_leaves}
        on.click={studio.change(it => edits.put_leaves_at_ends(edit it))}
      >
        "At the ends"
      </button>
    </div>
    if is_round { <small class="muted">"End leaves need square ends."</small> }
  </div>
}

fn set_leaves(leaves: Leaves) { studio.change(it => it.leaves = leaves) }

view LeafFields() {
  match studio.design.leaves {
    :middle(count) => <CountField
      label="Leaves"
      count={count}
      most={max_leaves}
      on.set={set_leaves(:middle(value))}
    />
    :ends(left, right) => {
      <CountField
        label="Left end"
        count={left}
        most={max_end_leaves}
        on.set={set_leaves(:ends(value, right))}
      />
      <CountField
        label="Right end"
        count={right}
        most={max_end_leaves}
        on.set={set_leaves(:ends(left, value))}
      />
    }
  }
  <LengthField
    label="Each leaf"
    amount={studio.design.leaf_width}
    limits={limits.leaf_width}
    on.set={studio.change(it => it.leaf_width = value)}
  />
}

view CountField(label: Str, count: Int, most: Int, on.set: Int) {
  <label>
    {label}
    <select value={count} on.change={on.set(value)}>
      for choice in 0..=most { <option value="{choice}">"{choice}"</option> }
    </select>
  </label>
}

pub view DinerForm() {
  diner = studio.design.diner

  <section class="form-section">
    <h2>"Room for each person"</h2>
    <div class="field-grid">
      <LengthField
        label="Elbow width"
        amount={diner.elbow_width}
        limits={limits.elbow_width}
        on.set={studio.change(it => it.diner.elbow_width = value)}
      />
      <LengthField
        label="Knee width"
        amount={diner.knee_width}
        limits={limits.knee_width}
        on.set={studio.change(it => it.diner.knee_width = value)}
      />
      <LengthField
        label="Knee depth"
        amount={diner.knee_depth}
        limits={limits.knee_depth}
        on.set={studio.change(it => it.diner.knee_depth = value)}
      />
    </div>
  </section>
}

pub view TippingForm() {
  <section class="form-section">
    <h2>"The tipping check"</h2>
    <div class="field-grid">
      <WeightField
        label="Hard lean"
        amount={studio.design.diner.lean}
        limits={limits.lean}
        on.set={studio.change(it => it.diner.lean = value)}
      />
      <WeightField
        label="Frame weight"
        amount={studio.design.frame_weight}
        limits={limits.frame_weight}
        on.set={studio.change(it => it.frame_weight = value)}
      />
    </div>
    <small class="muted">
      "A hard lean is someone pushing down on the edge to get up. The frame is the aprons and slides."
    </small>
  </section>
}

pub view PrintForm() {
  <section class="form-section">
    <h2>"The printout"</h2>
    <label>
      "Title on each sheet"
      <EntryInput
        shown={studio.design.title}
        on.enter={studio.change(it => it.title = value.text.trim())}
        maxlength="80"
        placeholder="Oak table for the Okafors"
      />
    </label>
  </section>
}
