import icons { Icon }
import widgets/menus
import ./examples { Example }
import ./sharing
import ./studio
import ./units { Units }
import ./wording

pub view Toolbar() {
  <div class="row toolbar">
    <ExamplesMenu/>
    <HistoryButtons/>
    <div class="segmented" role="group" aria-label="Units">
      for choice in Units.all {
        <button aria-pressed={studio.units == choice} on.click={studio.set_units(choice)}>
          {choice.length.symbol}
        </button>
      }
    </div>
    <button class="ghost" aria-label="Copy link" on.click={sharing.copy_link()}>
      <Icon name={icons.link}/><span class="wide-only">"Copy link"</span>
    </button>
    <button class="primary" on.click={Window.print()}><Icon name={icons.printer}/>"Print"</button>
  </div>
}

view ExamplesMenu() {
  <menus.Menu class="ghost" popup_class="examples">
    view label() { "Examples" <Icon name={icons.chevron_down}/> }
    for example in Example.all {
      <menus.MenuItem on.click={studio.start_from(example)}>{example.label}</menus.MenuItem>
    }
    if not studio.shelved.is_empty() { <hr/> }
    for i, design in studio.shelved key i {
      <menus.MenuItem on.click={studio.open(design)}>
        <span>
          "Bring back {wording.table_name(design)}, "
          <span class="unbroken">{wording.table_size(design, studio.units)}</span>
        </span>
      </menus.MenuItem>
    }
  </menus.Menu>
}

view HistoryButtons() {
  <button
    class="ghost icon"
    aria-label="Undo"
    title="Undo"
    disabled={not studio.can_undo}
    on.click={studio.undo_change()}
  >
    <Icon name={icons.undo_2}/>
  </button>
  <button
    class="ghost icon"
    aria-label="Redo"
    title="Redo"
    disabled={not studio.can_redo}
    on.click={studio.redo_change()}
  >
    <Icon name={icons.redo_2}/>
  </button>
}
