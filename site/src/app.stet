import widgets/dialog
import widgets/toasts
import widgets/tooltips
import ./map/map { BasinMap }
import ./panel/panel { Panel }
import ./reports/reports { Reports }
import ./state/center
import ./state/plan
import ./toolbar { Toolbar, UnreadableNotice }

// Undo doesn't outlast a reload, so a person's own scenario is only replaced if they agree.
claim before plan.replace_all(_) {
  plan.has_own_work returned false or dialog.confirm returned true
}

view Page() {
  <div class="app">
    <header class="masthead">
      <hgroup>
        <h1>"Upstream " <em>"and"</em> " Downstream"</h1>
        <p>"Pick a place to see whose water it gets. Add a withdrawal to see who feels it."</p>
      </hgroup>
      <Toolbar/>
    </header>
    <UnreadableNotice/>
    <main class="desk">
      <BasinMap/>
      <Panel/>
      <Reports/>
    </main>
    <dialog.ConfirmDialog/>
    <toasts.ToastList class="notices"/>
    // A tooltip reads its words once, so it's closed when anything that they come from changes.
    <tooltips.Tooltips key={(plan.current, center.at, center.month, map.timing)} popup_class="tip"/>
  </div>
}
