import widgets/toasts
import ./limits { Limits }
import ./studio
import ./units { Unit }

pub view LengthField(label: Str, amount: Int, limits: Limits, on.set: Int) {
  <AmountField
    label={label}
    amount={amount}
    limits={limits}
    unit={studio.units.length}
    on.set={on.set(value)}
  />
}

pub view WeightField(label: Str, amount: Int, limits: Limits, on.set: Int) {
  <AmountField
    label={label}
    amount={amount}
    limits={limits}
    unit={studio.units.weight}
    on.set={on.set(value)}
  />
}

// An entry that's outside the limits is turned down, and the field goes back to what it had.
view AmountField(label: Str, amount: Int, limits: Limits, unit: Unit, on.set: Int) {
  fn enter(text: Str) {
    if limits.read(text, unit) is some(entered) { return on.set(entered) }
    range = "{unit.number(limits.least)} to {unit.show(limits.most)}"
    toasts.show("{label} must be from {range}.", kind: :warning)
  }

  <label>
    {label}
    <span class="input">
      <input
        type="number"
        step="any"
        aria-label={label}
        aria-description={unit.name}
        value={unit.number(amount)}
        on.change={enter(value)}
      />
      <span aria-hidden="true">{unit.symbol}</span>
    </span>
  </label>
}
