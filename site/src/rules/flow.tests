import ./place { Reach, Reservoir, all_year }

const town = Place {
  id: 1,
  name: "Town",
  kind: :town,
  monthly: all_year(30),
  reach: Reach { evaporation: 10 },
}

const dam = Place {
  id: 2,
  name: "Dam",
  kind: :dam,
  monthly: all_year(40),
  reservoir: Reservoir { capacity: 100, evaporation: 5 },
}

test "a town is served before a withdrawal, and the rest flows on" {
  flow = settle(town, 0, Supply { arrived: 99 }, 20)
  expect (flow.used, flow.withdrawn, flow.reach_loss, flow.sent) == (30, 20, 4, 45)

  tight = settle(town, 0, Supply { arrived: 35 }, 20)
  expect (tight.used, tight.withdrawn, tight.outflow()) == (30, 5, 0)
}

test "a town takes only what reaches it" {
  flow = settle(town, 0, Supply { arrived: 12 }, 20)
  expect (flow.used, flow.shortfall(), flow.withdrawn) == (12, 18, 0)
}

test "a dam releases its schedule, stores what fits and spills the rest" {
  filling = settle(dam, 0, Supply { arrived: 50, carried: 60 }, 0)
  expect (filling.lake_loss, filling.stored, filling.sent) == (3, 67, 40)

  spilling = settle(dam, 0, Supply { arrived: 200, carried: 60 }, 0)
  expect (spilling.stored, spilling.sent) == (100, 157)
}

test "a withdrawal at a dam drains the lake, but leaves this month's release" {
  flow = settle(dam, 0, Supply { carried: 60 }, 50)
  expect (flow.withdrawn, flow.stored, flow.sent) == (17, 0, 40)
}
