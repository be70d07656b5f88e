// A chart of every place in every month, on which a withdrawal's effect steps down the river.
import icons { Icon }
import ../rules/calendar
import ../rules/impact { Condition }
import ../state/center
import ../state/plan
import ../symbols

table label_of(condition: Condition) -> Str {
  :harmed    => "Units short because of withdrawals"
  :short     => "Units short anyway"
  :lower     => "Less water"
  :too_early => "Too soon to feel it"
  :untouched => "No change"
}

pub view Timeline() {
  <div class="scroller">
    <div
      class="timeline"
      role="img"
      aria-label="Shortfalls by place and month. The next tab has them as a table."
    >
      <div class="line years">
        <span class="place"></span>
        for year, rainfall in plan.basin.rainfall key year {
          <span>
            <strong>"{calendar.first_year + year}"</strong> if rainfall != 100 {
              " · {rainfall}% rain"
            }
          </span>
        }
      </div>
      <div class="line initials">
        <span class="place"></span>
        for month in 0..calendar.month_count {
          <span>{calendar.abbreviation(month).first_bytes(1)}</span>
        }
      </div>
      for at, place in plan.basin.places {
        <div class="line" class.centered={at == center.at} data-place={at}>
          <span class="place">
            <Icon name={symbols.icon_of(place.kind)}/><span>{place.name}</span>
          </span>
          passing = center.month_passing(at)
          for month in 0..calendar.month_count {
            <Cell at={at} month={month} is_followed={passing == month}/>
          }
        </div>
      }
    </div>
  </div>
  <ul class="legend">
    for condition in Condition.all {
      if condition != :untouched {
        <li><i class="swatch is-{condition.name}"></i>{label_of(condition)}</li>
      }
    }
    <li><i class="swatch followed"></i>"The water you're following"</li>
  </ul>
}

view Cell(at: Int, month: Int, is_followed: Bool) {
  live condition = plan.impact.condition(at, month)
  live anyway = plan.impact.before.flow(at, month).shortfall()
  live extra = plan.impact.extra_shortfall(at, month)
  live detail = match @condition {
    :harmed => "{@extra.with_commas()} short because of withdrawals, {@anyway.with_commas()} anyway"
    :short => "{@anyway.with_commas()} short anyway"
    :lower => "{plan.impact.missing(at, month).with_commas()} less water"
    :too_early | :untouched => label_of(@condition).lower_ascii()
  }

  <span
    class="cell is-{@condition.name}"
    class.followed={is_followed}
    role="presentation"
    data-month={month}
    data-tip="{plan.basin.places[at].name}, {calendar.short_name(month)}: {@detail}"
    on.click={center.go_to(at, month)}
  >
    if @extra > 0 { {compact(@extra)} } else if @anyway > 0 { {compact(@anyway)} }
  </span>
}

// A cell has room for about three characters.
fn compact(units: Int) -> Text {
  if units < 1000 { "{units}" } else { "{(units + 500) / 1000}k" }
}
