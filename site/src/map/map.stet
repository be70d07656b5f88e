// The map: the river as a braid of its headwaters' water, and a marker to press for each place.
import ../rules/calendar
import ../state/center
import ../state/plan
import ../symbols
import ./curve { Curve }
import ./following
import ./layout { Layout }
import ./marker { Marker }
import ./scene { Strand, Timing }
import ./terrain { Terrain }

pub var timing = Timing.with_water

live layout = Layout(plan.basin)
live months = scene.months_seen(plan.basin, center.at, center.month, @timing)
live scale = scene.width_per_unit(plan.impact.before)
live braids = scene.braids(plan.river, plan.origins, @layout, @months, @scale)

pub view BasinMap() {
  <section class="map" aria-label="Map">
    <following.Frame layout={@layout}><Drawing/></following.Frame>
    <footer>
      <ul class="legend" aria-label="Whose water">
        for source, at in plan.origins.headwaters key at {
          <li class="source-{symbols.color_of(source)}">
            <i class="swatch"></i>{plan.basin.places[at].name}
          </li>
        }
      </ul>
      <div class="segmented" role="group" aria-label="When each place is seen">
        for choice in Timing.all {
          <button class="small" aria-pressed={choice == @timing} on.click={@timing = choice}>
            {choice.label}
          </button>
        }
      </div>
    </footer>
  </section>
}

view Drawing() {
  <svg viewBox="0 0 {@layout.width} {@layout.height}" role="group" aria-label="Places">
    <Terrain basin={plan.basin} layout={@layout}/>
    for at, place in plan.basin.places {
      <Reach at={at} strands={@braids[at]} is_faded={center.month_passing(at) is none}/>
    }
    for at, place in plan.basin.places {
      <Marker
        at={at}
        month={@months[at]}
        point={@layout.points[at]}
        has_label_above={@layout.has_label_above(plan.basin, at)}
        is_faded={center.month_passing(at) is none}
        tip={describe_reach(@braids[at])}
        on.focus={following.follow_focus(@layout, at, event)}
      />
    }
    <Mouth/>
  </svg>
}

view Reach(at: Int, strands: [Strand], is_faded: Bool) {
  <g class="reach" class.faded={is_faded} data-from={at}>
    if strands.is_empty() {
      bed = Curve { from: @layout.points[at], to: @layout.points[plan.basin.downstream[at]] }
      <path class="bed" d={bed.path()}/>
    }
    for strand in strands {
      <path
        class="strand source-{symbols.color_of(strand.source)}"
        d={strand.path}
        stroke-width={strand.width}
        data-tip={describe(strand)}
      />
      <path class="ripple" d={strand.path} stroke-width={min(strand.width / 2.5, 1.6)}/>
    }
  </g>
}

fn describe(strand: Strand) -> Text {
  headwater = plan.basin.places[plan.origins.headwaters[strand.source]]
  "{strand.units.with_commas()} from {headwater.name}"
}

// Strands don't take the focus, so the place that they leave speaks for them.
fn describe_reach(strands: [Strand]) -> Text? {
  if strands.is_empty() { return none }
  "Sends on {strands.map(strand => describe(strand)).join(", ")}"
}

view Mouth() {
  live point = @layout.points[plan.basin.sea()]
  live month = @months[plan.basin.sea()]

  <g class="mouth" transform="translate({@point.x + 36.0} {@point.y})">
    <text class="name" y="-2">"Sea"</text>
    if plan.river.covers(@month) {
      <text y="16">
        "{calendar.abbreviation(@month)} · {plan.river.to_sea(@month).with_commas()}"
      </text>
    }
  </g>
}
