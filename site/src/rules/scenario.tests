import ./sample
import ./fixtures { Growth, busy, file_of, fork, grown, mill, steady }

test "a scenario reads back as it was saved, unless it breaks a limit" (growth: List<Growth>) {
  basin = grown(growth)
  is_misnamed = basin.places.any(each => each.name.is_blank() or each.name.char_count() > 24)
  if basin.places.size > 40 or is_misnamed {
    expect read(file_of(basin, [])) is none
    return
  }

  var saved = Scenario(basin)
  saved.add_withdrawal(0, 5, 3)
  expect read(json.encode(saved)) == saved
}

type Edit =
  | tributary
  | downstream(Kind)
  | remove_place
  | lead(u8)
  | set_place(Place)
  | set_rainfall(Rainfall)
  | add_withdrawals(u8, Units, Month)
  | set_withdrawal(Withdrawal)
  | remove_withdrawal(Int)

test "a scenario reads back as it was saved, whatever edits made it" (edits: List<(u8, Edit)>) {
  var saved = Scenario(sample.basin())
  for (spot, step) in edits {
    at = Int(spot) % saved.basin.places.size
    match step {
      :tributary => _ = saved.add_tributary(at)
      :downstream(kind) => _ = saved.add_downstream(at, kind)
      :remove_place => if saved.basin.sea() > 1 and saved.basin.overstretched_without(at) is none {
        saved.remove_place(at)
      }
      :lead(end) => {
        to = Int(end) % (saved.basin.sea() + 1)
        if saved.basin.can_lead(at, to) { saved.lead(at, to) }
      }
      :set_place(place) => if is_name(place.name) { saved.set_place(at, place) }
      :set_rainfall(rainfall) => saved.set_rainfall(at % 3, rainfall)
      :add_withdrawals(count, amount, first) => for _ in 0..count {
        saved.add_withdrawal(at, amount, first)
      }
      :set_withdrawal(changed) => saved.set_withdrawal(changed)
      :remove_withdrawal(id) => saved.remove_withdrawal(id)
    }
  }

  expect read(json.encode(saved)) == saved
}

test "a file may have 40 places, and no more" {
  var basin = fork()
  while basin.places.size < 40 { basin.add_below(0, steady("Farm", :farm, 1)) }
  expect read(file_of(basin, [])) == Scenario(basin)
  basin.add_below(0, steady("Farm", :farm, 1))
  expect read(file_of(basin, [])) is none
}

test "a river that runs uphill, or a withdrawal from nowhere, is refused" {
  var saved = Scenario(fork())
  saved.add_withdrawal(mill, 5, 3)
  text = json.encode(saved)
  expect read(text.replace(`"downstream":[1,3`, `"downstream":[1,0`)) is none
  expect read(text.replace(`"place_id":2`, `"place_id":99`)) is none
  expect read(text.replace(`"amount":5`, `"amount":-5`)) is none
  expect read(text.replace(`"last":35`, `"last":1`)) is none
}

test "a file whose ids are at either limit can be added to, and still reads back" {
  id = each(Int.max_value(), Int.max_value() - 1, Int.min_value())
  written = file_of(Basin(Place { ..steady("Source", :headwater, 50), id }), [
    Withdrawal { id, place_id: id, amount: 5 },
  ])

  var opened = read(written) else panic("any id will do")
  for _ in 0..2 {
    at = opened.add_tributary(0) else panic("there's room")
    opened.add_withdrawal(at, 5, 0)
  }

  expect (opened.basin.places.size, opened.withdrawals.size) == (3, 3)
  expect read(json.encode(opened)) == opened
}

test "a file that uses an id twice is refused" {
  var saved = Scenario(fork())
  saved.add_withdrawal(mill, 5, 3)
  expect read(json.encode(saved).replace(`"id":4`, `"id":3`)) is none
  expect read(file_of(saved.basin, saved.withdrawals + saved.withdrawals)) is none
}

fn busy_file() -> Text {
  (basin, withdrawals) = busy()
  file_of(basin, withdrawals)
}

// No name in the file has a brace, so each one opens an object.
test "a key that the page doesn't know is refused, in any object of a file" {
  text = busy_file()
  for at in 0..text.size {
    if text[at] != '{' { continue }
    mistyped = text[..=at] + `"extra":1,` + text[at + 1..]
    expect read(mistyped) is none and fault_in(mistyped) == "It has an unknown key, “extra”."
  }
}

test "a mistyped key is named even if it's needed, and no other fault is taken for one" {
  text = busy_file()
  expect fault_in(text.replace(`"name"`, `"nmae"`)) == "It has an unknown key, “nmae”."
  others = [text, "", text.first_bytes(500), text.replace("farm", "factory"), `{"basin":{}}`]
  expect others.all(other => fault_in(other) is none)
}

type Letter = space | tab | no_break | plain | accented | emoji

table spelling(letter: Letter) -> Str {
  :space    => " "
  :tab      => "\t"
  :no_break => "\u{a0}"
  :plain    => "a"
  :accented => "é"
  :emoji    => "🌊"
}

test "a name is taken just when it isn't blank and has at most 24 characters" (
  first: Letter,
  rest: Letter,
  count: u8,
) {
  size = Int(count) % 28
  letters = List.filled_by(size, i => if i == 0 { first } else { rest })
  name = letters.map(letter => Text(spelling(letter))).join("")
  is_fit = size <= 24 and letters.any(letter => letter is :plain | :accented | :emoji)
  expect (read(busy_file().replace(`"Ashford"`, json.quote(name))) is not none) == is_fit
}

test "every key that has a default may be left out" {
  place = `{"id":1,"name":"Spring","kind":"headwater","monthly":[5,5,5,5,5,5,5,5,5,5,5,5]`
  basin = `{"basin":{"downstream":[1],"places":[` + place
  expected = Scenario(Basin(Place { ..steady("Spring", :headwater, 5), id: 1 }))
  expect read(basin + `}]}}`) == expected
  expect read(basin + `,"reach":{},"reservoir":{}}]},"withdrawals":null}`) == expected
  expect read(basin + `}]},"withdrawals":[{"id":1,"place_id":1,"amount":5.0}]}`)?.withdrawals
    == [Withdrawal { id: 1, place_id: 1, amount: 5 }]
}

test "a file is refused if a key belongs elsewhere, or is unknown and repeated or deeply nested" {
  deep = "[".repeat(5_000) + "]".repeat(5_000)
  member = each(`"delay":1`, `"x":1,"x":2`, `"x":` + deep, `"stet_version":1`)
  expect read(busy_file().replace(`"is_on"`, member + `,"is_on"`)) is none
}

test "a limit of 0 reads back as 0, and a month with none as none" {
  var saved = Scenario(fork())
  saved.add_withdrawal(mill, 5, 3)
  var limited = copy saved.withdrawals[0]
  limited.limits[0] = 0
  limited.limits[35] = 99_999
  saved.set_withdrawal(limited)
  expect read(json.encode(saved))?.withdrawals == [limited]
}

test "a file with an unsound limit, or too many or too few, is refused" {
  with_first = `"limits":[`
  expect read(busy_file().replace(`"limits":[null,`, with_first + "99999,")) is not none
  unsound = each("100000,", "-1,", "2.5,", `"5",`, "true,", "[5],", `{"units":5},`, "5,5,", "")
  expect read(busy_file().replace(`"limits":[null,`, with_first + unsound)) is none
}

test "a name that was cut inside an emoji still reads" {
  expect read(busy_file().replace("Ashford", `Ash\ud83c`))?.basin.places[2].name == "Ash\u{fffd}"
}

test "withdrawals are numbered from the oldest if their places have the same name" {
  var named = Scenario(fork())
  for at in [mill, 0, mill, 1] { named.add_withdrawal(at, 5, 0) }
  expect named.withdrawal_names() == ["Orchard", "Mill #2", "Peak", "Mill #1"]
  named.set_place(1, steady("Mill", :farm, 30))
  expect named.withdrawal_names() == ["Mill #3", "Mill #2", "Peak", "Mill #1"]
}
