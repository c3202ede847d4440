import page
import widgets/shortcuts
import widgets/toasts
import ./entries { Entry }
import ./limits { Limits }
import ./studio
import ./units { Unit }

pub view LengthField(label: Str, amount: Int, limits: Limits, on.set: Int) {
  <AmountField
    label={label}
    amount={amount}
    limits={limits}
    unit={studio.units.length}
    on.set={on.set(value)}
  />
}

pub view WeightField(label: Str, amount: Int, limits: Limits, on.set: Int) {
  <AmountField
    label={label}
    amount={amount}
    limits={limits}
    unit={studio.units.weight}
    on.set={on.set(value)}
  />
}

// If an entry is turned down, the field says why and goes back to what it had.
view AmountField(label: Str, amount: Int, limits: Limits, unit: Unit, on.set: Int) {
  fn enter(entry: Entry) {
    match entry.answer(amount, limits, unit) {
      :unchanged => {}
      :accepted(entered) => on.set(entered)
      :refused(wanted) => toasts.show("{label} must be {wanted}.", kind: :warning)
    }
  }

  <label>
    {label}
    <span class="input">
      // A browser's number field drops the keys that it doesn't know, and so reads 7,5 as 75.
      // A phone's decimal keyboard has no slash or space.
      <EntryInput
        shown={unit.marked_text(amount)}
        has_steps={true}
        on.enter={enter(value)}
        inputmode={if unit == :inches { "text" } else { "decimal" }}
        autocomplete="off"
        aria-label={label}
        aria-description={unit.name}
      />
      <span aria-hidden="true">{unit.symbol}</span>
    </span>
  </label>
}

// What has become of the text in an EntryInput.
// - `idle`: nothing has been typed since the field last had its value, which is `shown`.
// - `unentered`: something has, even if it left the same text. Ctrl+Z then takes back just that.
// - `dropped`: the text is being thrown away, so the change that's on its way isn't an entry.
type Typing = idle | unentered | dropped

// Every field that's typed in is one of these. It never lets the browser undo, since the browser's
// history of typing runs through all the fields, and knows nothing of the table.
//
// Stet leaves a field's text alone while someone types, and only puts `shown` back once a change
// has been handled. So all typing has to end in a change, which `finish` hears. The browser doesn't
// always send one, so the field sends its own with `Window.report_change`, and `typing` tells
// `finish` what that change means:
//
//   A key edits the text        `typing` becomes unentered.
//   Enter, or leaving           `report_typing` sends a change, and `finish` enters the text.
//   Ctrl+Z over typing          `drop_typing` sends a change, and `finish` ignores the text.
//   An arrow key                `step` enters the text with its step, and then drops it.
//
// After `finish`, the field is idle and has `shown` again. A second change for the same typing, as
// from the browser, then has nothing new to enter.
pub view EntryInput(shown: Str, has_steps: Bool = false, on.enter: Entry, ...input) {
  var id: HtmlName = "entry-{page.uuid()}"
  var typing = Typing.idle

  fn finish(text: Str) {
    was = replace(edit @typing, :idle)
    if was != :dropped and text != shown { on.enter(Entry { text }) }
  }

  fn step(text: Str, plus: F64, event: KeyEvent) {
    if not has_steps { return }
    event.prevent_default()
    on.enter(Entry { text, plus })
    drop_typing()
  }

  fn drop_typing() {
    @typing = :dropped
    Window.report_change(@id)
  }

  // The browser reports no change if the text ends up as it was when typing began.
  fn report_typing() {
    if @typing == :unentered { Window.report_change(@id) }
  }

  fn undo() {
    if @typing == :unentered { drop_typing() } else { studio.undo_change() }
  }

  fn hear_shortcut(event: KeyEvent) {
    match shortcuts.keys_of(event) {
      some("mod+z") => undo()
      some("mod+shift+z") => if @typing != :unentered { studio.redo_change() }
      else => return
    }

    event.prevent_default()
  }

  // The browser's menus have an Undo too. Their Redo never has anything to do.
  fn hear_edit(event: TextEvent) {
    match event.input_type {
      "historyUndo" => {
        event.prevent_default()
        undo()
      }
      "historyRedo" | "insertLineBreak" => {}
      else => @typing = :unentered
    }
  }

  <input
    id={@id}
    value={shown}
    // With on.input, Stet wouldn't enter the typing ahead of a press on the plan.
    on.beforeinput={hear_edit(event)}
    on.change={finish(value)}
    on.keydown.enter={report_typing()}
    on.blur={report_typing()}
    on.keydown.up={step(value, 1.0, event)}
    on.keydown.down={step(value, -1.0, event)}
    on.keydown={hear_shortcut(event)}
    ...
  />
}
