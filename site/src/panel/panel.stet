// The panel beside the map, which is all about the centered place.
import icons { Icon }
import widgets/tabs
import ../rules/scenario
import ../state/center
import ../state/plan
import ../symbols
import ./editor { Editor }
import ./heading { Heading }
import ./water { Water }
import ./withdrawals { Withdrawals }

table Topic   | label: Str {
  water       | "Its water"
  withdrawals | "Withdrawals"
  editor      | "Edit"
}

pub view Panel() {
  var topic = Topic.water
  live has_room = plan.current.can_add_withdrawal()

  fn propose() {
    withdrawals.add_here()
    @topic = :withdrawals
  }

  <aside class="panel" aria-label="The centered place">
    <Heading/>
    <button class="primary" disabled={not @has_room} on.click={propose()}>
      <Icon name={symbols.withdrawal}/>"Add a withdrawal here"
    </button>
    if not @has_room { <small class="muted">{scenario.withdrawal_limit}</small> }
    <tabs.Tabs
      id="topics"
      aria-label="Topics"
      items={Topic.all}
      selected={@topic}
      on.select={@topic = value}
    >
      view label(item) {
        {item.label}
        if item == :withdrawals and not plan.withdrawals.is_empty() { " ({plan.withdrawals.size})" }
      }
    </tabs.Tabs>
    <tabs.Panel id="topics">
      match @topic {
        :water => <Water/>
        :withdrawals => <Withdrawals/>
        :editor => <Editor key={center.place.id} at={center.at}/>
      }
    </tabs.Panel>
  </aside>
}
