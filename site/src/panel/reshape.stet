// Buttons that add places to the basin and take them away. A new place becomes the center.
import icons { Icon }
import widgets/menus
import widgets/toasts
import ../rules/place { Kind, longest_delay }
import ../rules/scenario
import ../state/center
import ../state/plan
import ../symbols
import ../words

const no_room = "A basin has room for {scenario.max_places} places."

pub view Reshape(at: Int) {
  live has_room = plan.current.can_add_place()

  <div class="row">
    <menus.Menu disabled={not @has_room}>
      view label() { <Icon name={icons.plus}/>"Add a place" }
      <menus.MenuItem on.click={add_tributary(at)}>
        <Icon name={symbols.icon_of(:headwater)}/>"Tributary that joins here"
      </menus.MenuItem>
      for kind in Kind.all {
        if kind == :headwater { continue }
        <menus.MenuItem on.click={add_downstream(at, kind)}>
          <Icon name={symbols.icon_of(kind)}/>"{kind.label} just downstream"
        </menus.MenuItem>
      }
    </menus.Menu>
    <button class="ghost end" disabled={plan.basin.places.size == 1} on.click={remove(at)}>
      <Icon name={icons.trash_2}/>"Remove this place"
    </button>
  </div>
  if not @has_room {
    <small class="muted">{no_room}</small>
  }
}

fn add_tributary(at: Int) {
  show_added(plan.change(it => it.add_tributary(at)) else return)
}

fn add_downstream(at: Int, kind: Kind) {
  show_added(plan.change(it => it.add_downstream(at, kind)) else return)
}

// Another tab may have filled the basin while the menu was open.
fn show_added(added: Int?) {
  if added is some(at) { center.go_to(at, center.month) } else { toasts.show(no_room) }
}

fn remove(at: Int) {
  if plan.basin.overstretched_without(at) is some(from) {
    (name, above) = (plan.basin.places[at].name, plan.basin.places[from].name)
    limit = words.months(longest_delay)
    return toasts.show(
      "{name} can't be removed, since the reach from {above} would take over {limit}."
    )
  }

  below = plan.basin.downstream[at]
  if below < plan.basin.sea() { center.go_to(below, center.month) }
  plan.change(it => it.remove_place(at))
}
