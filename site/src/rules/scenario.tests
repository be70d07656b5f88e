import ./fixtures { Growth, file_of, fork, grown, mill, steady }

test "a scenario reads back as it was saved, unless it has too many places" (growth: List<Growth>) {
  basin = grown(growth)
  if basin.places.size > 40 {
    expect read(file_of(basin, [])) is none
    return
  }

  var saved = Scenario(basin)
  saved.add_withdrawal(0, 5, 3)
  expect read(json.encode(saved)) == saved
}

test "a file may have 40 places, and no more" {
  var basin = fork()
  while basin.places.size < 40 { basin.add_below(0, steady("Farm", :farm, 1)) }
  expect read(file_of(basin, [])) == Scenario(basin)
  basin.add_below(0, steady("Farm", :farm, 1))
  expect read(file_of(basin, [])) is none
}

test "a river that runs uphill, or a withdrawal from nowhere, is refused" {
  var saved = Scenario(fork())
  saved.add_withdrawal(mill, 5, 3)
  text = json.encode(saved)
  expect read(text.replace(`"downstream":[1,3`, `"downstream":[1,0`)) is none
  expect read(text.replace(`"place_id":2`, `"place_id":99`)) is none
  expect read(text.replace(`"amount":5`, `"amount":-5`)) is none
  expect read(text.replace(`"last":35`, `"last":1`)) is none
}

test "a file whose ids are at either limit can be added to, and still reads back" {
  id = each(Int.max_value(), Int.max_value() - 1, Int.min_value())
  written = file_of(Basin(Place { ..steady("Source", :headwater, 50), id }), [
    Withdrawal { id, place_id: id, amount: 5 },
  ])

  var opened = read(written) else panic("any id will do")
  for _ in 0..2 {
    at = opened.add_tributary(0) else panic("there's room")
    opened.add_withdrawal(at, 5, 0)
  }

  expect (opened.basin.places.size, opened.withdrawals.size) == (3, 3)
  expect read(json.encode(opened)) == opened
}

test "a file that uses an id twice is refused" {
  var saved = Scenario(fork())
  saved.add_withdrawal(mill, 5, 3)
  expect read(json.encode(saved).replace(`"id":4`, `"id":3`)) is none
  expect read(file_of(saved.basin, saved.withdrawals + saved.withdrawals)) is none
}
