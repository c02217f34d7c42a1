// The buttons and fields that several views use.
import icons { Icon }
import ./maker
import ./rules/edits { Number }

pub view IconButton(label: Str, icon: icons.Drawing, is_enabled: Bool = true, on.click) {
  <button
    class="ghost icon"
    aria-label={label}
    data-tip={label}
    disabled={not is_enabled}
    on.click={on.click()}
  >
    <Icon name={icon}/>
  </button>
}

// Whatever is typed, the field then goes back to showing `number`.
pub view NumberField(label: Str, number: Int, on.enter: Number) {
  fn enter(typed: Str) {
    if typed.to_float() is some(exact) and exact == exact.round() {
      // A number that's too large to hold is still refused, by the limit that it breaks.
      on.enter(i32(exact.to_int_clamped(-1_000_000, 1_000_000)))
    } else {
      maker.complain(:not_whole)
    }
  }

  <label>{label}<input type="number" value="{number}" on.change={enter(value)}/></label>
}
