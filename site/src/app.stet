import site
import widgets/shortcuts
import widgets/tabs
import widgets/toasts
import ./board { Board }
import ./forms { DinerForm, PrintForm, TippingForm, TopForm }
import ./reasons { Reasons }
import ./results { LengthTabs, Warnings }
import ./sheets { Sheets }
import ./studio
import ./support_form { SupportsForm }
import ./toolbar { Toolbar }
import ./wording

const config = site.Config { base: "./" }

type Shortcut = undo | redo | cancel_drag

const commands = [
  shortcuts.Command { id: Shortcut.undo, label: "Undo", keys: "mod+z" },
  shortcuts.Command { id: Shortcut.redo, label: "Redo", keys: "mod+shift+z" },
  shortcuts.Command { id: Shortcut.cancel_drag, label: "Cancel a drag", keys: "escape" },
]

fn run(shortcut: Shortcut) {
  match shortcut {
    :undo => studio.undo_change()
    :redo => studio.redo_change()
    :cancel_drag => studio.cancel_drag()
  }
}

view Page() {
  var listener = shortcuts.Listener()

  <div class="planner" on.keydown={if @listener.press(event, commands) is some(id) { run(id) }}>
    <header class="masthead">
      <h1>"Table Legs " <em>"and"</em> " Knees"</h1>
      <Toolbar/>
    </header>
    <main>
      <div class="summary" role="status">
        <h2>{wording.seats_headline(studio.report.best_outcomes)}</h2>
        <Warnings/>
      </div>
      <LengthTabs/>
      <tabs.Panel id="lengths" class="length-panel">
        <Board/><Reasons outcome={studio.shown}/>
      </tabs.Panel>
      <small class="muted">{wording.caution}</small>
    </main>
    <aside aria-label="The design">
      <TopForm/>
      <SupportsForm/>
      <DinerForm/>
      <TippingForm/>
      <PrintForm/>
    </aside>
    // Nobody prints in the middle of a drag, so the sheets aren't redrawn at every move.
    if not studio.is_dragging { <Sheets/> }
    <toasts.ToastList/>
  </div>
}
