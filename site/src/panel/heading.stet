// The top of the panel: where and when the page is centered, and the ways to move from there.
import icons { Icon }
import ../rules/calendar
import ../state/center
import ../state/plan
import ../symbols
import ../words
import ./hydrograph { Hydrograph }

pub view Heading() {
  <header>
    <div class="title">
      <span class="emblem"><Icon name={symbols.icon_of(center.place.kind)}/></span>
      <hgroup>
        <h2>{center.place.name}</h2>
        <p>
          "{center.place.kind.label} · "
          <strong id="month">{calendar.long_name(center.month)}</strong>
        </p>
      </hgroup>
      <MonthButtons/>
    </div>
    <Hydrograph/>
    <Neighbors/>
  </header>
}

view MonthButtons() {
  var is_playing = false

  task play {
    run while @is_playing

    if center.month == calendar.last_month { center.set_month(0) }
    while center.month < calendar.last_month {
      await sleep(700ms)
      center.set_month(center.month + 1)
    }

    @is_playing = false
  }

  <div class="months">
    <button
      class="ghost icon"
      aria-label="Previous month"
      disabled={center.month == 0}
      on.click={center.set_month(center.month - 1)}
    >
      <Icon name={icons.chevron_left}/>
    </button>
    <button
      class="ghost icon"
      aria-label={if @is_playing { "Pause" } else { "Play the months" }}
      on.click={@is_playing = not @is_playing}
    >
      <Icon name={if @is_playing { icons.pause } else { icons.play }}/>
    </button>
    <button
      class="ghost icon"
      aria-label="Next month"
      disabled={center.month == calendar.last_month}
      on.click={center.set_month(center.month + 1)}
    >
      <Icon name={icons.chevron_right}/>
    </button>
  </div>
}

view Neighbors() {
  live below = plan.basin.downstream[center.at]

  <nav aria-label="Along the river" tabindex="-1">
    <div>
      above = plan.basin.upstream(center.at)
      for from in above {
        <Move to={from} shift={-plan.basin.places[from].reach.delay}/>
      }
      if above.is_empty() { <p>"Nothing upstream"</p> }
    </div>
    <div>
      if @below == plan.basin.sea() {
        <p>"The sea, {words.shift(center.place.reach.delay)}"</p>
      } else {
        <Move to={@below} shift={center.place.reach.delay}/>
      }
    </div>
  </nav>
}

view Move(to: Int, shift: Int) {
  live name = plan.basin.places[to].name
  live is_down = to > center.at

  <button
    class="move"
    class.down={@is_down}
    aria-label="{if @is_down { "Downstream" } else { "Upstream" }} to {@name}"
    on.click={center.go_to(to, center.month + shift)}
  >
    <Icon name={if @is_down { icons.arrow_right } else { icons.arrow_left }}/>
    <span>"{@name} " <small>{words.shift(shift)}</small></span>
  </button>
}
