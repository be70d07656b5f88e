test "a number reads as the page prints it, with its commas or without" (number: u32) {
  expect read_number(Int(number).with_commas()) == Int(number)
  expect read_number(" {number} ") == Int(number)
}

test "a number is refused if it has a comma where the page wouldn't print one" (
  number: u32,
  at: u8,
  is_grouped: Bool,
) {
  printed = Int(number).with_commas()
  plain = if is_grouped { copy printed } else { "{number}" }
  cut = Int(at) % (plain.size + 1)
  typed = "{plain[..cut]},{plain[cut..]}"
  expect typed == printed or read_number(typed) is none
}

expect ["0,500", "05,000", "5, 000", ","].all(typed => read_number(typed) is none)
