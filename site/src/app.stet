import widgets/toasts
import widgets/tooltips
import ./map/map { BasinMap }
import ./panel/panel { Panel }
import ./reports/reports { Reports }
import ./toolbar { Toolbar, UnreadableNotice }

view Page() {
  <div class="app">
    <header class="masthead">
      <hgroup>
        <h1>"Upstream " <em>"and"</em> " Downstream"</h1>
        <p>"Pick a place to see whose water it gets. Add a withdrawal to see who feels it."</p>
      </hgroup>
      <Toolbar/>
    </header>
    <UnreadableNotice/>
    <main class="desk">
      <BasinMap/>
      <Panel/>
      <Reports/>
    </main>
    <toasts.ToastList/>
    <tooltips.Tooltips/>
  </div>
}
