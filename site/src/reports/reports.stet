// The views of the whole basin that go under the map.
import widgets/tabs
import ./balance { Balance }
import ./shortfalls { Shortfalls }
import ./timeline { Timeline }

table Report | label: Str {
  timeline   | "Who feels it"
  shortfalls | "Every shortfall"
  balance    | "Water balance"
}

pub view Reports() {
  var report = Report.timeline

  <section class="reports" aria-label="The whole basin">
    <tabs.Tabs
      id="reports"
      aria-label="Reports"
      items={Report.all}
      selected={@report}
      on.select={@report = value}
    >
      view label(item) { {item.label} }
    </tabs.Tabs>
    <tabs.Panel id="reports">
      match @report {
        :timeline => <Timeline/>
        :shortfalls => <Shortfalls/>
        :balance => <Balance/>
      }
    </tabs.Panel>
  </section>
}
