// One withdrawal's card: its controls, what it gets and what it costs.
import icons { Icon }
import widgets/toasts
import ../rules/trim { trimmed }
import ../rules/withdrawal { Limits, Withdrawal, no_limits }
import ../state/plan
import ../words
import ./amount { Amount }
import ./costs { Costs }
import ./dates { Period }
import ./fold { Fold }
import ./limits { MonthlyLimits }

pub view Card(withdrawal: Withdrawal, index: Int) {
  live name = plan.withdrawal_names[index]
  live got = plan.allotments.total(index)
  live limit_count = withdrawal.limits.count(limit => limit is not none)

  fn set_limits(limits: Limits) {
    plan.change_withdrawal(withdrawal.id, it => it.limits = limits)
  }

  <div class="withdrawal" role="group" aria-label="Withdrawal at {@name}">
    <header>
      <label>
        <input
          type="checkbox"
          role="switch"
          checked={withdrawal.is_on}
          on.change={plan.change_withdrawal(withdrawal.id, it => it.is_on = checked)}
        />
        <strong>"Withdraw at {@name}"</strong>
      </label>
      if @limit_count > 0 {
        <span class="badge primary">{@limit_count.with_noun("limit", "limits")}</span>
      }
      <button
        class="ghost icon small"
        aria-label="Remove the withdrawal at {@name}"
        on.click={plan.change(it => it.remove_withdrawal(withdrawal.id))}
      >
        <Icon name={icons.trash_2}/>
      </button>
    </header>
    <Amount withdrawal={withdrawal}/>
    <Period withdrawal={withdrawal}/>
    <small class="supplied">{supplied(withdrawal, @got)}</small>
    if withdrawal.is_on { <Fold title="What it costs"><Costs index={index}/></Fold> }
    // This takes the focus when "Clear limits" goes.
    <div class="row" tabindex="-1">
      <button class="small" disabled={not withdrawal.is_on} on.click={trim(index)}>
        "Trim to spare water"
      </button>
      if @limit_count > 0 {
        <button class="small" on.click={set_limits(no_limits)}>"Clear limits"</button>
      }
    </div>
    <Fold title="Monthly limits">
      <MonthlyLimits withdrawal={withdrawal} index={index} on.change={set_limits(value)}/>
    </Fold>
  </div>
}

fn supplied(withdrawal: Withdrawal, got: Int) -> Text {
  if not withdrawal.is_on { return "It's switched off." }
  if withdrawal.first_draw() is none { return "It asks for no water in these months." }
  "It gets {got.with_commas()} of the {words.units(withdrawal.total_asked())} asked for."
}

fn trim(index: Int) {
  changed = trimmed(plan.river, index)
  if plan.change(it => it.set_withdrawal(changed)) is none { return }
  got = words.units(plan.allotments.total(index))
  toasts.show("Trimmed. The withdrawal at {plan.withdrawal_names[index]} now gets {got}.")
}
