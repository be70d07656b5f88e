import widgets/toasts

fn read_number(typed: Str) -> Int? { typed.trim().to_int() }

// A field for a whole number from 0 to `most`. Anything else is turned down, with the reason.
pub view NumberField(number: Int, most: Int, on.enter: Int, ...input) {
  fn enter(text: Str) {
    if read_number(text) is some(typed) and 0 <= typed <= most {
      on.enter(typed)
    } else {
      toasts.show("Use a whole number from 0 to {most}. It's still {number}.")
    }
  }

  <input inputmode="numeric" value="{number}" on.change={enter(value)} .../>
}
