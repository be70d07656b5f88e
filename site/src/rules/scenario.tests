import ./fixtures { Growth, fork, grown, mill }

test "a scenario reads back as it was saved, unless it has too many places" (growth: List<Growth>) {
  var saved = Scenario { basin: grown(growth) }
  saved.add_withdrawal(0, 5, 3)
  expect read(json.encode(saved)) == if saved.basin.places.size <= 40 { some(saved) } else { none }
}

test "a river that runs uphill, or a withdrawal from nowhere, is refused" {
  var saved = Scenario { basin: fork() }
  saved.add_withdrawal(mill, 5, 3)
  text = json.encode(saved)
  expect read(text.replace(`"downstream":[1,3`, `"downstream":[1,0`)) is none
  expect read(text.replace(`"place_id":2`, `"place_id":99`)) is none
  expect read(text.replace(`"amount":5`, `"amount":-5`)) is none
  expect read(text.replace(`"last":35`, `"last":1`)) is none
}
