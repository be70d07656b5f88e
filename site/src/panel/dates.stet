// When a withdrawal runs: its two dates and its season.
import ../rules/calendar { Month }
import ../rules/withdrawal { End, Season, Withdrawal }
import ../state/plan { Gesture }

pub view Period(withdrawal: Withdrawal) {
  <div class="period">
    for end in End.all { <DateChoice withdrawal={withdrawal} end={end}/> }
    <label>
      "Season"
      <select
        value={withdrawal.season}
        on.change={plan.change_withdrawal(withdrawal.id, it => it.season = value)}
      >
        for season in Season.all { <option value={season.name}>{season.label}</option> }
      </select>
    </label>
  </div>
}

// On the way to "Sep 2029", the browser picks Sep 2027 at the "S". It doesn't say when typing has
// ended, so that lasts from the first letter until the focus leaves.
view DateChoice(withdrawal: Withdrawal, end: End) {
  var is_typing = false
  live typing = Gesture.typing(withdrawal.id, end)

  fn choose(month: Month) {
    plan.change_withdrawal(
      withdrawal.id,
      it => it = it.with_date(end, month),
      gesture: if @is_typing { @typing } else { none },
    )
  }

  fn leave() {
    @is_typing = false
    plan.finish(@typing)
  }

  <label>
    {end.label}
    <select
      value={withdrawal.date(end)}
      on.keydown={if event.key.char_count() == 1 and event.key != " " { @is_typing = true }}
      on.change={choose(value)}
      on.blur={leave()}
    >
      for each in 0..calendar.month_count {
        <option value={each}>{calendar.short_name(each)}</option>
      }
    </select>
  </label>
}
