import widgets/toasts
import ./limits { Limits }
import ./studio
import ./units { Unit, rounded_mark }

pub view LengthField(label: Str, amount: Int, limits: Limits, on.set: Int) {
  <AmountField
    label={label}
    amount={amount}
    limits={limits}
    unit={studio.units.length}
    on.set={on.set(value)}
  />
}

pub view WeightField(label: Str, amount: Int, limits: Limits, on.set: Int) {
  <AmountField
    label={label}
    amount={amount}
    limits={limits}
    unit={studio.units.weight}
    on.set={on.set(value)}
  />
}

// An entry that's outside the limits is turned down, and the field goes back to what it had.
view AmountField(label: Str, amount: Int, limits: Limits, unit: Unit, on.set: Int) {
  fn enter(text: Str, plus: F64 = 0.0) {
    // A rounded size that's entered as it's shown, with its mark, hasn't been changed.
    entry = text.trim()
    if entry == unit.number(amount) and entry.starts_with(rounded_mark) and plus == 0.0 { return }

    typed = unit.read(entry.strip_prefix(rounded_mark) else entry)
    if typed is some(number) and limits.read(number + plus, unit) is some(entered) {
      return on.set(entered)
    }

    wanted = if typed is not none or text.is_blank() {
      "from {unit.digits(limits.least)} to {unit.show_unmarked(limits.most)}"
    } else if unit == :inches {
      "a number, such as 18.5 or 18 1/2, in sixteenths at the finest"
    } else {
      "a number, such as 18 or 18.5"
    }

    toasts.show("{label} must be {wanted}.", kind: :warning)
  }

  <label>
    {label}
    <span class="input" class.fractions={unit == :inches}>
      // A browser's number field drops the keys that it doesn't know, and so reads 7,5 as 75.
      // A phone's decimal keyboard has no slash or space.
      <input
        inputmode={if unit == :inches { "text" } else { "decimal" }}
        autocomplete="off"
        aria-label={label}
        aria-description={unit.name}
        value={unit.number(amount)}
        on.change={enter(value)}
        on.keydown.up.prevent={enter(value, plus: 1.0)}
        on.keydown.down.prevent={enter(value, plus: -1.0)}
      />
      <span aria-hidden="true">{unit.symbol}</span>
    </span>
  </label>
}
