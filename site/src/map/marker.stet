// A place on the map, as it is in one month.
import icons { Icon }
import ../rules/calendar
import ../state/center
import ../state/plan
import ../symbols
import ./curve { Point }

pub view Marker(
  at: Int,
  month: Int,
  point: Point,
  has_label_above: Bool,
  is_faded: Bool,
  tip: Text?,
  ...g,
) {
  live place = plan.basin.places[at]
  live is_known = plan.river.covers(month)
  live shortfall = if @is_known { plan.river.flow(at, month).shortfall() } else { 0 }

  <g
    class="marker"
    class.faded={is_faded}
    class.short={@shortfall > 0}
    class.harmed={@is_known and plan.impact.extra_shortfall(at, month) > 0}
    transform="translate({point.x} {point.y})"
    role="button"
    tabindex="0"
    aria-label="Center {@place.name}"
    aria-pressed={at == center.at}
    data-tip={tip}
    on.click={center.go_to(at, month)}
    on.keydown.enter={center.go_to(at, month)}
    on.keydown.space.prevent={center.go_to(at, month)}
    ...
  >
    if @place.capacity() > 0 {
      <ellipse class="shore" cx="-12" rx="42" ry="27"/>
      if @is_known {
        // The lake's area shows how full it is.
        size = (F64(plan.river.flow(at, month).stored) / F64(@place.capacity())).sqrt()
        <ellipse class="lake" cx="-12" rx={42.0 * size} ry={27.0 * size}/>
      }
    }
    <circle class="halo" r="24"/>
    <circle class="disc" r="16"/>
    <g class="symbol" transform="translate(-9 -9)">
      <Icon name={symbols.icon_of(@place.kind)} width="18" height="18"/>
    </g>
    <g transform="translate(0 {if has_label_above { -48 } else { 42 }})">
      <text class="name">{@place.name}</text>
      <text class="figure" y="16">{caption(at, month)}</text>
    </g>
    if @is_known and plan.withdrawals.any(each => each.is_on and each.place_id == @place.id) {
      <Pump withdrawn={plan.river.flow(at, month).withdrawn} is_below={has_label_above}/>
    }
  </g>
}

// A pipe out of the river, with what it takes this month.
view Pump(withdrawn: Int, is_below: Bool) {
  live side = if is_below { 1 } else { -1 }
  live label = if withdrawn == 0 { "idle" } else { "−{withdrawn.with_commas()}" }
  live half_width = 8 + 4 * @label.char_count()

  <g class="pump">
    <path d="M0 {16 * @side}V{30 * @side}"/>
    <rect x={-@half_width} y={38 * @side - 10} width={2 * @half_width} height="20" rx="10"/>
    <text y={38 * @side + 5}>{@label}</text>
  </g>
}

fn caption(at: Int, month: Int) -> Text {
  if not plan.river.covers(month) { return "after {calendar.year(calendar.last_month)}" }
  flow = plan.river.flow(at, month)
  when = calendar.abbreviation(month)
  if flow.shortfall() > 0 { return "{when} · {flow.shortfall().with_commas()} short" }
  "{when} · {(flow.supply.entered + flow.supply.arrived).with_commas()}"
}
