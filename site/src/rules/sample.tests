import ./calendar
import ./river { River }

test "in the sample, nobody goes short until the dry year, and then someone does" {
  river = River(basin(), [])
  dry_year = calendar.lead_in + 24
  expect river.flows.all(row => row[calendar.lead_in..dry_year].all(flow => flow.shortfall() == 0))
  expect river.flows.any(row => row[dry_year..].any(flow => flow.shortfall() > 0))
}
