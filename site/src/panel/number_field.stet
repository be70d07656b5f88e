import widgets/toasts
import ../rules/place { Units, most_units }

// It may have commas just where the page would print them, or none at all.
fn read_number(typed: Str) -> Int? {
  text = typed.trim()
  number = try text.replace(",", "").to_int()
  if text.has(',') and (text.strip_prefix("+") else text) != number.with_commas() { return none }
  number
}

// A field for a whole number from 0 to `most`. Anything else is turned down, with the reason.
pub view NumberField(number: Int, most: Int, on.enter: Int, ...input) {
  fn enter(text: Str) {
    if read_number(text) is some(typed) and 0 <= typed <= most {
      on.enter(typed)
    } else {
      toasts.show("Use a whole number from 0 to {most}. It's still {number}.")
    }
  }

  <input inputmode="numeric" value="{number}" on.change={enter(value)} .../>
}

// A field for some units, which may also be left empty.
pub view LimitField(limit: Units?, on.enter: Units?, ...input) {
  live shown = if limit is some(units) { "{units}" } else { "" }

  fn enter(text: Str) {
    if text.is_blank() { return on.enter(none) }
    if read_number(text) is some(typed) and 0 <= typed <= most_units { return on.enter(typed) }
    still = if limit is none { "empty" } else { @shown }
    toasts.show("Use a whole number from 0 to {most_units}, or leave it empty. It's still {still}.")
  }

  <input inputmode="numeric" value={@shown} on.change={enter(value)} .../>
}
