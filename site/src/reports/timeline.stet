// A chart of every place in every month, on which a withdrawal's effect steps down the river.
import icons { Icon }
import ../rules/calendar
import ../rules/impact { Condition }
import ../rules/place { Place }
import ../state/center
import ../state/plan
import ../symbols

table label_of(condition: Condition) -> Str {
  :harmed    => "Units short because of withdrawals"
  :short     => "Units short anyway"
  :lower     => "Less water"
  :too_early => "Too soon to feel it"
  :untouched => "No change"
}

// This is about how many pixels wide a month is, when the chart is too narrow to show them all.
const narrowest_month = 18

pub view Timeline() {
  task keep_month_in_view {
    restart on center.month

    Window.scroll("timeline", max(center.month - 4, 0) * narrowest_month, 0)
  }

  <Legend/>
  <div id="timeline" class="scroller">
    <div
      class="timeline"
      role="img"
      aria-label="Shortfalls by place and month. The next tab has them as a table."
    >
      <div class="line years">
        <span class="place"></span>
        for year, rainfall in plan.basin.rainfall key year {
          <span>
            <strong>"{calendar.first_year + year}"</strong> if rainfall != 100 {
              " · {rainfall}% rain"
            }
          </span>
        }
      </div>
      <div class="line initials">
        <span class="place"></span>
        for month in 0..calendar.month_count {
          <span>{calendar.abbreviation(month).first_bytes(1)}</span>
        }
      </div>
      for at, place in plan.basin.places { <Line at={at} place={place}/> }
    </div>
  </div>

  // The cells don't take the focus, so this is how a keyboard reads one.
  <p class="reading">
    {describe(center.at, center.month, plan.impact.condition(center.at, center.month))}
  </p>
}

view Legend() {
  <ul class="legend">
    <li><i class="swatch flowing"></i>"Low to high water"</li>
    for condition in Condition.all {
      if condition != :untouched {
        <li><i class="swatch is-{condition.name}"></i>{label_of(condition)}</li>
      }
    }
    <li><i class="swatch followed"></i>"The water you're following"</li>
  </ul>
}

view Line(at: Int, place: Place) {
  live passing = center.month_passing(at)
  live water =
    List.filled_by(calendar.month_count, month => plan.river.flow(at, month).supply.total())
  live highest = max(@water.max() else 0, 1)

  <div class="line" class.centered={at == center.at} data-place={at}>
    <span class="place"><Icon name={symbols.icon_of(place.kind)}/><span>{place.name}</span></span>
    for month, units in @water key month {
      <Cell
        at={at}
        month={month}
        level={F64(units) / F64(@highest)}
        is_followed={@passing == month}
      />
    }
  </div>
}

// `level` is the water here, as a fraction of the most that the place ever has.
view Cell(at: Int, month: Int, level: F64, is_followed: Bool) {
  live condition = plan.impact.condition(at, month)
  live anyway = plan.impact.before.flow(at, month).shortfall()
  live extra = plan.impact.extra_shortfall(at, month)

  <span
    class="cell is-{@condition.name}"
    class.followed={is_followed}
    style.--level={level}
    role="presentation"
    data-month={month}
    data-tip={describe(at, month, @condition)}
    on.click={center.go_to(at, month)}
  >
    if @extra > 0 { {compact(@extra)} } else if @anyway > 0 { {compact(@anyway)} }
  </span>
}

fn describe(at: Int, month: Int, condition: Condition) -> Text {
  anyway = plan.impact.before.flow(at, month).shortfall().with_commas()
  detail = match condition {
    :harmed => "{plan.impact.extra_shortfall(at, month).with_commas()} short because of withdrawals, {anyway} anyway"
    :short => "{anyway} short anyway"
    :lower => "{plan.impact.missing(at, month).with_commas()} less water"
    :too_early | :untouched => label_of(condition).lower_ascii()
  }

  "{plan.basin.places[at].name}, {calendar.short_name(month)}: {detail}"
}

// A cell has room for about three characters.
fn compact(units: Int) -> Text {
  if units < 1000 { "{units}" } else { "{(units + 500) / 1000}k" }
}
