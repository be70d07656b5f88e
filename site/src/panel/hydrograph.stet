// A bar for the water that reaches the center in each month. It's also the slider that picks a
// month.
import ../rules/calendar
import ../state/center
import ../state/plan
import ../symbols
import ./slider { Slider }

// The drawing has a unit of width for each month.
const height = 100.0

live flows = List.filled_by(calendar.month_count, month => plan.river.flow(center.at, month))
live tallest = @flows.map(flow => max(flow.supply.total(), flow.demand)).max() else 0
live scale = height / F64(max(@tallest, 1))

pub view Hydrograph() {
  <figure>
    <figcaption>
      <span>"Water here each month, 0 to {@tallest.with_commas()}"</span>
      if center.place.kind.uses_water { <span class="key">"Demand"</span> }
    </figcaption>
    <div class="plot">
      <svg
        viewBox="0 -6 {calendar.month_count} {height + 6.0}"
        preserveAspectRatio="none"
        aria-hidden="true"
      >
        for month in 0..calendar.month_count { <Bar month={month}/> }
        if center.place.kind.uses_water { <path class="demand" d={demand_line()}/> }
        <rect class="cursor" x={center.month} y="-6" width="1" height={height + 8.0}/>
      </svg>
      <Slider
        min="0"
        max={calendar.last_month}
        aria-label="Month"
        aria-valuetext={calendar.long_name(center.month)}
        number={center.month}
        on.slide={center.set_month(value)}
      />
    </div>
    <div class="years" aria-hidden="true">
      for year in 0..calendar.year_count { <span>"{calendar.first_year + year}"</span> }
    </div>
  </figure>
}

view Bar(month: Int) {
  live parts = plan.origins.divide(center.at, month, @flows[month].supply.total())

  <g data-month={month}>
    for source, units in @parts key source {
      if units == 0 { continue }
      top = height - @scale * F64(@parts[..=source].sum())
      <rect
        class="water source-{symbols.color_of(source)}"
        x={F64(month) + 0.1}
        y={top}
        width="0.8"
        height={@scale * F64(units)}
      />
    }
  </g>
}

fn demand_line() -> Text {
  levels = @flows.map(flow => (height - @scale * F64(flow.demand)).to_fixed(1))
  "M0 {levels.join("h1V")}h1"
}
