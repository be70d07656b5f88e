// The fields that describe a place. Each change takes effect as soon as it's entered.
import ../rules/basin
import ../rules/calendar
import ../rules/outlets
import ../rules/place { Kind, Percent, Place }
import ../state/center
import ../state/plan
import ../words
import ./number_field { NumberField }
import ./reshape { Reshape }

table monthly_title(kind: Kind) -> Str {
  :headwater => "Inflow"
  :dam       => "Release"
  :farm      => "Irrigation demand"
  else       => "Demand"
}

fn change(at: Int, make_change: fn(edit Place)) {
  var changed = plan.basin.places[at]
  make_change(edit changed)
  plan.change(it => it.set_place(at, changed))
}

fn rename(at: Int, typed: Str) {
  if place.is_name(typed.trim()) { change(at, it => it.name = typed.trim()) }
}

// A pick reorders the places, so this goes by ids. The sea has none.
fn lead_into(id: Int?) {
  at = center.at
  to = if id is some(picked) { plan.basin.find(picked) else return } else { plan.basin.sea() }
  if not plan.basin.can_lead(at, to) { return }

  // The center may only be standing in for a place that has gone, and it has to stay put.
  center.go_to(at, center.month)
  plan.change(it => it.lead(at, to))
}

pub view Editor(at: Int) {
  live shown = plan.basin.places[at]

  <label>
    "Name"
    <input value={@shown.name} maxlength={place.longest_name} on.change={rename(at, value)}/>
  </label>
  <MonthlyFields at={at} shown={@shown}/>
  if @shown.kind == :dam { <ReservoirFields at={at} shown={@shown}/> }
  <ReachFields at={at} shown={@shown}/>
  <Reshape at={at}/>
  <RainfallFields/>
}

view MonthlyFields(at: Int, shown: Place) {
  live largest = max(shown.monthly.max() else 0, 1)

  <section>
    <h3 id="yearly">"{monthly_title(shown.kind)} · {words.units(shown.monthly.sum())} a year"</h3>
    <div class="months">
      for month, units in shown.monthly key month {
        <label>
          {calendar.abbreviation(month)}
          <NumberField
            aria-label={calendar.month_names[month]}
            style.background-size="100% {100 * units / @largest}%"
            most={place.most_units}
            number={units}
            on.enter={change(at, it => it.monthly[month] = value)}
          />
        </label>
      }
    </div>
  </section>
}

view ReservoirFields(at: Int, shown: Place) {
  <section>
    <h3>"Reservoir"</h3>
    <div class="fields">
      <label>
        "Capacity"
        <NumberField
          most={place.most_units}
          number={shown.reservoir.capacity}
          on.enter={change(at, it => it.reservoir.capacity = value)}
        />
      </label>
      <PercentField
        label="Evaporation, % a month"
        percent={shown.reservoir.evaporation}
        on.enter={change(at, it => it.reservoir.evaporation = value)}
      />
    </div>
  </section>
}

view ReachFields(at: Int, shown: Place) {
  <section>
    <h3>"The reach to {outlets.name_below(plan.basin, at)}"</h3>
    <OutletChoice at={at}/>
    <div class="fields">
      <label>
        "Travel time"
        <select value={shown.reach.delay} on.change={change(at, it => it.reach.delay = value)}>
          for delay in 0..=place.longest_delay {
            <option value={delay}>
              if delay == 0 { "Same month" } else { {words.months(delay)} }
            </option>
          }
        </select>
      </label>
      <PercentField
        label="Evaporation on the way, %"
        percent={shown.reach.evaporation}
        on.enter={change(at, it => it.reach.evaporation = value)}
      />
    </div>
  </section>
}

view OutletChoice(at: Int) {
  live places = outlets.others(plan.basin, at)
  live below: Int? = plan.basin.place_below(at)?.id

  <label class="outlet">
    "Flows into"
    <select value={@below} on.change={lead_into(value)}>
      <option value="">{outlets.sea_label}</option>
      for outlet in @places {
        if not outlet.is_upstream { <option value={outlet.id}>{outlet.label}</option> }
      }
      if @places.any(outlet => outlet.is_upstream) {
        <optgroup label="Upstream, so the water would go in a circle">
          for outlet in @places {
            if outlet.is_upstream {
              <option value={outlet.id} disabled>{outlet.label}</option>
            }
          }
        </optgroup>
      }
    </select>
  </label>
}

view PercentField(label: Str, percent: Percent, on.enter: Percent) {
  <label>{label}<NumberField most={100} number={percent} on.enter={on.enter(value)}/></label>
}

view RainfallFields() {
  <section>
    <h3>"Rain over the whole basin, % of normal"</h3>
    <div class="fields">
      for year, rainfall in plan.basin.rainfall key year {
        <label>
          "Rain in {calendar.first_year + year}"
          <NumberField
            most={basin.most_rainfall}
            number={rainfall}
            on.enter={plan.change(it => it.set_rainfall(year, value))}
          />
        </label>
      }
    </div>
  </section>
}
