import test_tabs { css, open_tab }
import ../rules/fixtures { file_of, fork }
import ../rules/withdrawal { Withdrawal }
import ../steps {
  card_button, costs, ending, in_card, keep_from_another_tab, losers, need_not_add_up, pick_month,
  supplied, table_rows, unfold, verdict, withdraw,
}

with test_tabs

// The older one is served first, so the newer one costs it nothing. Their costs to Heron Delta come
// to more than its loss, since each is judged with the other still on.
test "of two withdrawals at one place, each has its own water and its own cost" {
  set_time_limit(120s)
  tab = open_tab("/")
  withdraw(tab, "Meridian", 10)
  withdraw(tab, "Meridian", 20)
  expect tab.texts(css(".withdrawal header strong"))
    == ["Withdraw at Meridian #2", "Withdraw at Meridian #1"]
  expect supplied(tab, "Meridian #1") == "It gets 350 of the 360 units asked for."
  expect supplied(tab, "Meridian #2") == "It gets 688 of the 720 units asked for."
  for (name, in_october) in [("Meridian #1", "gets 10"), ("Meridian #2", "gets 8")] {
    unfold(tab, name, "Monthly limits")
    expect tab.texts(in_card(name, ".got"))[33] == in_october
  }

  expect costs(tab, "Meridian #1") == [
    "Heron Delta 256 short",
    "The withdrawal at Meridian #2 10 less",
    "The basin ends 2029 with 0 fewer units stored and 10 fewer in transit.",
  ]
  expect costs(tab, "Meridian #2") == [
    "Heron Delta 330 short",
    "The basin ends 2029 with 0 fewer units stored and 19 fewer in transit.",
  ]

  expect losers(tab) == ["Heron Delta 340"] and verdict(tab).last() == ending(0, 29)
  pick_month(tab, "Dec 2029")
  tab.click("Water balance")
  expect table_rows(tab, 4)[1] == "Used by new withdrawals|0|1,038|+1,038"
}

test "a newer withdrawal upstream costs an older one, and an ending that's no worse isn't listed" {
  set_time_limit(120s)
  tab = open_tab("/")
  withdraw(tab, "Cotton Flats", 40, season: "Apr–Sep")
  withdraw(tab, "Highgate Dam", 60)
  expect supplied(tab, "Highgate Dam") == "It gets 1,170 of the 2,160 units asked for."
  expect costs(tab, "Highgate Dam") == [
    "Barley Plain 64 short",
    "Cotton Flats 202 short",
    "Meridian 203 short",
    "Heron Delta 6 short",
    "The withdrawal at Cotton Flats 193 less",
    "The basin ends 2029 with 168 fewer units stored and 86 fewer in transit.",
  ]

  expect supplied(tab, "Cotton Flats") == "It gets 487 of the 720 units asked for."
  expect costs(tab, "Cotton Flats") == ["Meridian 50 short", "Heron Delta 215 short"]
}

test "only a withdrawal that's on has a cost, and only several that are on needn't add up" {
  set_time_limit(120s)
  tab = open_tab("/")
  withdraw(tab, "Cotton Flats", 30)
  expect not tab.is_visible(need_not_add_up)
  withdraw(tab, "Heron Delta", 5)
  expect tab.is_visible(need_not_add_up)
  expect costs(tab, "Heron Delta") == ["It takes only spare water."]
  tab.click("Withdraw at Heron Delta")
  expect not tab.is_visible(need_not_add_up) and not tab.is_visible("It takes only spare water.")
  expect tab.count(card_button("Heron Delta", "What it costs")) == 0
}

test "a cost that's unfolded follows its own card as others come and go" {
  set_time_limit(120s)
  tab = open_tab("/")
  withdraw(tab, "Meridian", 10)
  alone = costs(tab, "Meridian")
  withdraw(tab, "Meridian", 20)
  expect tab.texts(css(".costs li"))[0] == "Heron Delta 256 short"
  tab.click("Remove the withdrawal at Meridian #2")
  expect tab.texts(css(".costs li")) == alone
  tab.click("Remove the withdrawal at Meridian")
  tab.click("Undo")
  expect costs(tab, "Meridian") == alone
}

test "an unfolded card keeps up when a smaller scenario takes this one's place" {
  set_time_limit(120s)
  tab = open_tab("/")
  withdraw(tab, "Meridian", 10)
  withdraw(tab, "Cotton Flats", 20)
  for title in ["What it costs", "Monthly limits"] { unfold(tab, "Meridian", title) }
  keep_from_another_tab(tab, file_of(fork(), [Withdrawal { id: 1, place_id: 3, amount: 15 }]))
  expect tab.texts(css(".spare")) == ["It takes only spare water."]
  expect tab.texts(css(".got")) == List.filled(36, "gets 10")
}
