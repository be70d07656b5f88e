// The proposed withdrawals, each of which can be changed while its effects are in view.
import icons { Icon }
import widgets/toasts
import ../rules/calendar { Month }
import ../rules/place { Units }
import ../rules/trim { trimmed }
import ../rules/withdrawal { End, Season, Withdrawal, no_limits }
import ../state/center
import ../state/plan { Gesture }
import ../words
import ./costs { Costs }
import ./limits { MonthlyLimits }
import ./number_field { NumberField }
import ./slider { Slider }

const usual_amount = 30
const usual_scale = 150

pub fn add_here() {
  (at, month) = (center.at, center.month)
  plan.change(it => it.add_withdrawal(at, usual_amount, month))
}

pub view Withdrawals() {
  for index, withdrawal in plan.withdrawals {
    <Card withdrawal={withdrawal} index={index}/>
  }
  if plan.withdrawals.is_empty() {
    <p class="muted">
      "Nothing has been proposed yet. Add a withdrawal to see which places fall short, when, and by how much."
    </p>
  } else {
    <Verdict/>
  }
}

fn save(changed: Withdrawal) { plan.change(it => it.set_withdrawal(changed)) }

fn trim(index: Int) {
  changed = trimmed(plan.river, index)
  if plan.change(it => it.set_withdrawal(changed)) is none { return }
  got = words.units(plan.allotments.total(index))
  toasts.show("Trimmed. The withdrawal at {plan.withdrawal_names[index]} now gets {got}.")
}

view Card(withdrawal: Withdrawal, index: Int) {
  live name = plan.withdrawal_names[index]
  live got = plan.allotments.total(index)
  live limit_count = withdrawal.limits.count(limit => limit is not none)

  <div class="withdrawal" role="group" aria-label="Withdrawal at {@name}">
    <header>
      <label>
        <input
          type="checkbox"
          role="switch"
          checked={withdrawal.is_on}
          on.change={save(Withdrawal { ..withdrawal, is_on: checked })}
        />
        <strong>"Withdraw at {@name}"</strong>
      </label>
      if @limit_count > 0 {
        <span class="badge primary">{@limit_count.with_noun("limit", "limits")}</span>
      }
      <button
        class="ghost icon small"
        aria-label="Remove the withdrawal at {@name}"
        on.click={plan.change(it => it.remove_withdrawal(withdrawal.id))}
      >
        <Icon name={icons.trash_2}/>
      </button>
    </header>
    <Amount withdrawal={withdrawal}/>
    <Period withdrawal={withdrawal}/>
    <small class="supplied">{supplied(withdrawal, @got)}</small>
    if withdrawal.is_on { <Fold title="What it costs"><Costs index={index}/></Fold> }
    // This takes the focus when "Clear limits" goes.
    <div class="row" tabindex="-1">
      <button class="small" disabled={not withdrawal.is_on} on.click={trim(index)}>
        "Trim to spare water"
      </button>
      if @limit_count > 0 {
        <button class="small" on.click={save(Withdrawal { ..withdrawal, limits: no_limits })}>
          "Clear limits"
        </button>
      }
    </div>
    <Fold title="Monthly limits">
      <MonthlyLimits
        withdrawal={withdrawal}
        index={index}
        on.change={save(Withdrawal { ..withdrawal, limits: value })}
      />
    </Fold>
  </div>
}

// What's folded away isn't worked out or drawn, which keeps a long list of cards quick.
view Fold(title: Str, children: view()) {
  var is_open = false

  <div class="fold">
    <button class="plain" aria-expanded={@is_open} on.click={@is_open = not @is_open}>
      <Icon name={if @is_open { icons.chevron_down } else { icons.chevron_right }}/>{title}
    </button>
    if @is_open { children() }
  </div>
}

// Where the slider ends. That's past the amount if it can be, so the right arrow has room to move.
fn scale_for(amount: Units) -> Int {
  claim usual_scale <= result <= place.most_units
  claim result > amount or result == amount == place.most_units

  var scale = usual_scale
  while scale <= amount { scale *= 2 }
  min(scale, place.most_units)
}

data Drag { amount: Units, scale: Int }

fn is_stepping_key(key: Str) -> Bool { key.starts_with("Arrow") or key.starts_with("Page") }

view Amount(withdrawal: Withdrawal) {
  // A drag keeps the scale that it began with, unless the amount is set in another way meanwhile.
  var drag: Drag? = none
  live scale = if @drag is some(drag) and drag.amount == withdrawal.amount {
    drag.scale
  } else {
    scale_for(withdrawal.amount)
  }

  live sliding = Gesture.sliding(withdrawal.id)

  // The slider lets go at each repeat of a held key, but the gesture goes on until it's lifted.
  var is_key_held = false

  fn slide(amount: Units) {
    @drag = Drag { amount, scale: @scale }
    plan.change(it => it.set_withdrawal(Withdrawal { ..withdrawal, amount }), gesture: @sliding)
  }

  fn let_go() {
    @drag = none
    if not @is_key_held { plan.finish(@sliding) }
  }

  fn lift_key() {
    @is_key_held = false
    plan.finish(@sliding)
  }

  <div class="amount">
    <Slider
      aria-label="Amount"
      min="0"
      max={@scale}
      number={withdrawal.amount}
      on.slide={slide(value)}
      on.let_go={let_go()}
      on.keydown={if is_stepping_key(event.key) { @is_key_held = true }}
      on.keyup={if is_stepping_key(event.key) { lift_key() }}
      on.blur={lift_key()}
    />
    <NumberField
      aria-label="Units a month"
      most={place.most_units}
      number={withdrawal.amount}
      on.enter={save(Withdrawal { ..withdrawal, amount: value })}
    />
    <span>"a month"</span>
  </div>
}

view Period(withdrawal: Withdrawal) {
  <div class="period">
    for end in End.all { <DateChoice withdrawal={withdrawal} end={end}/> }
    <label>
      "Season"
      <select
        value={withdrawal.season}
        on.change={save(Withdrawal { ..withdrawal, season: value })}
      >
        for season in Season.all { <option value={season.name}>{season.label}</option> }
      </select>
    </label>
  </div>
}

// On the way to "Sep 2029", the browser picks Sep 2027 at the "S". It doesn't say when typing has
// ended, so that lasts from the first letter until the focus leaves.
view DateChoice(withdrawal: Withdrawal, end: End) {
  var is_typing = false
  live typing = Gesture.typing(withdrawal.id, end)

  fn choose(month: Month) {
    plan.change(
      it => if it.withdrawals.first_where(each => each.id == withdrawal.id) is some(untouched) {
        it.set_withdrawal(untouched.with_date(end, month))
      },
      gesture: if @is_typing { @typing } else { none },
    )
  }

  fn leave() {
    @is_typing = false
    plan.finish(@typing)
  }

  <label>
    {end.label}
    <select
      value={withdrawal.date(end)}
      on.keydown={if event.key.char_count() == 1 and event.key != " " { @is_typing = true }}
      on.change={choose(value)}
      on.blur={leave()}
    >
      for each in 0..calendar.month_count {
        <option value={each}>{calendar.short_name(each)}</option>
      }
    </select>
  </label>
}

fn supplied(withdrawal: Withdrawal, got: Int) -> Text {
  if not withdrawal.is_on { return "It's switched off." }
  if withdrawal.first_draw() is none { return "It asks for no water in these months." }
  "It gets {got.with_commas()} of the {words.units(withdrawal.total_asked())} asked for."
}

view Verdict() {
  live losses = List.filled_by(plan.basin.sea(), at => plan.impact.losses(at))

  <section id="verdict">
    <h3>"Who falls short"</h3>
    if plan.withdrawals.count(each => each.is_on) > 1 {
      <small class="together">
        "This judges all the withdrawals together. The cards' costs needn't add up to it."
      </small>
    }
    if @losses.all(row => row.is_empty()) {
      <p class="muted">"Nobody goes any shorter before the calendar ends."</p>
    }
    for at, loser in plan.basin.places {
      first = @losses[at].first() else continue
      <button class="plain loser" on.click={center.go_to(at, first.month)}>
        <strong>"{loser.name} "</strong>
        <b>"{@losses[at].sum(loss => loss.units).with_commas()} short "</b>
        <small>{words.spans(@losses[at].map(loss => loss.month))}</small>
      </button>
    }
    if plan.impact.drawdown() is some(less) {
      <p class="drawdown">
        "{words.ending(less.stored, less.in_transit)}, so places may fall short later."
      </p>
    }
  </section>
}
