// Fields that report a value when it's been entered. One that's turned down goes back to what it
// was.
import widgets/toasts
import ../rules/meters { range_message }

type Meters = Decimal(2)

// It's typed in meters, and `on.set` is given centimeters.
pub view LengthField(label: Str, length: Int, least: Int, most: Int, hint: Str = "", on.set: Int) {
  fn enter(typed: Meters) {
    if least <= typed.units <= most {
      on.set(typed.units)
    } else {
      toasts.show("Not changed. {range_message(label, least, most)}")
    }
  }

  <label>
    {label}
    <span class="input">
      <input
        type="number"
        step="any"
        aria-label={label}
        value={Meters.units(length)}
        on.change={enter(value)}
      />
      <span>"m"</span>
    </span>
    if hint != "" { <small>{hint}</small> }
  </label>
}

// A blank name is turned down.
pub view NameField(label: Str, name: Text, on.set: Text) {
  <label>
    {label}
    <input
      maxlength="60"
      value={name}
      on.change={if not value.is_blank() { on.set(value.trim()) }}
    />
  </label>
}

pub view Switch(label: Str, is_on: Bool, on.set: Bool) {
  <label>
    <input type="checkbox" role="switch" checked={is_on} on.change={on.set(checked)}/>{label}
  </label>
}
