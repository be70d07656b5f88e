import ../rules/fixtures { fork, mill, port }

expect months_seen(fork(), mill, 10, :with_water) == [7, 8, 10, 10, 11, 11]
expect months_seen(fork(), mill, 10, :same_month) == [10, 10, 10, 10, 10, 10]

test "a reach has a strand for each headwater, as wide as its water" {
  river = River(fork(), [])
  months = months_seen(fork(), mill, 35, :with_water)
  reaches = braids(river, Origins(river), Layout(fork()), months, 0.5)
  expect reaches[mill].map(strand => (strand.source, strand.width)) == [(1, 5.0), (0, 15.0)]

  // The port is seen after the calendar has ended.
  expect reaches[port].is_empty()
}
