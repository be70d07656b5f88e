// When a withdrawal runs: its two dates and its season.
import ../rules/calendar { Month }
import ../rules/withdrawal { End, Season, Withdrawal }
import ../state/history { Control }
import ../state/plan

pub view Period(withdrawal: Withdrawal) {
  <div class="period">
    for end in End.all { <DateChoice withdrawal={withdrawal} end={end}/> }
    <label>
      "Season"
      <select
        value={withdrawal.season}
        on.change={plan.change_withdrawal(withdrawal.id, it => it.season = value)}
      >
        for season in Season.all { <option value={season.name}>{season.label}</option> }
      </select>
    </label>
  </div>
}

view DateChoice(withdrawal: Withdrawal, end: End) {
  var control = Control(:typing(withdrawal.id, end))

  fn choose(month: Month) {
    gesture = @control.current_gesture()
    plan.change_withdrawal(withdrawal.id, it => it = it.with_date(end, month), gesture: gesture)
  }

  <label>
    {end.label}
    <select
      value={withdrawal.date(end)}
      on.keydown={@control.hear(:key_down(event.key))}
      on.change={choose(value)}
      on.blur={@control.hear(:blur)}
    >
      for each in 0..calendar.month_count {
        <option value={each}>{calendar.short_name(each)}</option>
      }
    </select>
  </label>
}
