import ./fixtures { Growth, fork, grown, mill, steady }

test "a scenario reads back as it was saved, unless it has too many places" (growth: List<Growth>) {
  var saved = Scenario { basin: grown(growth) }
  saved.add_withdrawal(0, 5, 3)
  expect read(json.encode(saved)) == if saved.basin.places.size <= 40 { some(saved) } else { none }
}

test "a river that runs uphill, or a withdrawal from nowhere, is refused" {
  var saved = Scenario { basin: fork() }
  saved.add_withdrawal(mill, 5, 3)
  text = json.encode(saved)
  expect read(text.replace(`"downstream":[1,3`, `"downstream":[1,0`)) is none
  expect read(text.replace(`"place_id":2`, `"place_id":99`)) is none
  expect read(text.replace(`"amount":5`, `"amount":-5`)) is none
  expect read(text.replace(`"last":35`, `"last":1`)) is none
}

test "a file whose ids are at either limit can be added to, and still reads back" {
  id = each(Int.max_value(), Int.max_value() - 1, Int.min_value())
  written = Scenario {
    basin: Basin(Place { ..steady("Source", :headwater, 50), id }),
    withdrawals: [Withdrawal { id, place_id: id, amount: 5 }],
  }

  var opened = read(json.encode(written)) else panic("any id will do")
  for _ in 0..2 {
    at = opened.add_tributary(0)
    opened.add_withdrawal(at, 5, 0)
  }

  expect (opened.basin.places.size, opened.withdrawals.size) == (3, 3)
  expect read(json.encode(opened)) == opened
}

test "a file that uses an id twice is refused" {
  var saved = Scenario { basin: fork() }
  saved.add_withdrawal(mill, 5, 3)
  expect read(json.encode(saved).replace(`"id":4`, `"id":3`)) is none
  saved.withdrawals.push(saved.withdrawals[0])
  expect read(json.encode(saved)) is none
}
