// Where the center's water came from this month, and where it goes next.
import icons { Icon }
import ../rules/calendar
import ../rules/fate { Stop }
import ../state/center
import ../state/plan
import ../symbols
import ../words

live flow = plan.river.flow(center.at, center.month)
live total = @flow.supply.total()

pub view Water() {
  <p class="summary">
    <strong>{words.units(@total)}</strong>
    " here. {summary()}"
    if @flow.shortfall() > 0 {
      extra = plan.impact.extra_shortfall(center.at, center.month)
      <strong class="shortfall" class.harm={extra > 0}>
        " It's {@flow.shortfall().with_commas()} short"
        if extra > 0 { ", {extra.with_commas()} of that from withdrawals." } else { "." }
      </strong>
    }
  </p>
  if @total > 0 {
    <Sources/>
    <Destinations/>
  }
}

fn summary() -> Text {
  supply = @flow.supply
  match center.place.kind {
    :headwater => "The inflow is {supply.entered.with_commas()}."
    :dam => "The lake had {supply.carried.with_commas()}, gets {supply.arrived.with_commas()} and lets out {@flow.outflow().with_commas()}."
    :town | :farm | :wetland =>
      "It needs {@flow.demand.with_commas()} and passes on {@flow.outflow().with_commas()}."
  }
}

view Sources() {
  <section id="sources">
    <h3>"Where it came from"</h3>
    <ul>
      for source, units in plan.origins.divide(center.at, center.month, @total) key source {
        if units == 0 { continue }
        at = plan.origins.headwaters[source]
        <Share
          class="source-{symbols.color_of(source)}"
          icon={icons.mountain_snow}
          name={plan.basin.places[at].name}
          when={passing(at)}
          units={units}
        />
      }
    </ul>
  </section>
}

view Destinations() {
  live ends = fate.follow(plan.river, center.at, center.month)

  <section id="destinations">
    <h3>"Where it goes next"</h3>
    <ul>
      for stop in @ends.stops { <Taker stop={stop}/> }
      <Share
        icon={icons.sailboat}
        name="The sea"
        when={if @ends.to_sea > 0 { passing(plan.basin.sea()) } else { "" }}
        units={@ends.to_sea}
      />
      <Share icon={icons.sun} name="Evaporates" units={@ends.lost}/>
      if @ends.remaining > 0 {
        <Share
          icon={icons.hourglass}
          name="Still in the basin"
          when="when the calendar ends"
          units={@ends.remaining}
        />
      }
    </ul>
  </section>
}

view Taker(stop: Stop) {
  live place = plan.basin.places[stop.at]

  if stop.used > 0 {
    <Share
      icon={symbols.icon_of(@place.kind)}
      name={@place.name}
      when={passing(stop.at)}
      units={stop.used}
    />
  }
  if stop.withdrawn > 0 {
    <Share
      class="withdrawn"
      icon={symbols.withdrawal}
      name="Withdrawn at {@place.name}"
      when={passing(stop.at)}
      units={stop.withdrawn}
    />
  }
}

view Share(icon: icons.Drawing, name: Str, when: Str = "", units: Int, ...li) {
  <li ...>
    <span class="bar" style.width="{100.0 * @flow.fraction(units)}%"></span>
    <Icon name={icon}/>
    <span class="name">"{name} " <small>"{when} "</small></span>
    <b>{units.with_commas()}</b>
  </li>
}

// When the water is at another place. A reservoir on the way can hold it for longer than the travel
// time.
fn passing(other: Int) -> Text {
  month = calendar.short_name(center.month_passing(other) else panic("it's upstream or downstream"))
  (from, to) = (min(other, center.at), max(other, center.at))
  may_linger = plan.basin.course(from).any(at => at <= to and plan.basin.places[at].capacity() > 0)
  if not may_linger { return month }
  "{month} or {if other < center.at { "before" } else { "after" }}"
}
