// A row for each place and month in which demand isn't met.
import fields
import extra/data_table
import ../rules/calendar
import ../state/center
import ../state/plan

pub data Row { at: Int, place: Text, month: Int, needed: Int, got: Int, short: Int, extra: Int }
pub Row is fields.Fields

live rows = List.filled_by(plan.basin.sea(), at => at).flat_map(at => rows_for(at))

fn rows_for(at: Int) -> List<Row> {
  place = plan.basin.places[at].name
  all = List.filled_by(calendar.month_count, month => {
    flow = plan.river.flow(at, month)
    extra = plan.impact.extra_shortfall(at, month)
    Row { at, place, month, needed: flow.demand, got: flow.used, short: flow.shortfall(), extra }
  })

  all.filter(row => row.short > 0)
}

pub view Shortfalls() {
  live columns = [
    data_table.column("place", "Place"),
    data_table.column("month", "Month"),
    data_table.column("needed", "Needed"),
    data_table.column("got", "Got"),
    data_table.column("short", "Short"),
    data_table.column("extra", "Due to withdrawals"),
  ]
  live table =
    data_table.table(@rows, row => "{row.at}-{row.month}", @columns, default_sort: "month")

  <data_table.Table
    table={@table}
    label="Shortfalls"
    empty="Every place gets all that it needs, in every month."
    style.max-height="22rem"
  >
    view cell(row, field) {
      match field {
        "place" => <button class="link" on.click={center.go_to(row.at, row.month)}>
          {row.place}
        </button>
        "month" => "{calendar.short_name(row.month)}"
        "extra" => <span class.danger={row.extra > 0}>{row.extra.with_commas()}</span>
        "needed" => "{row.needed.with_commas()}"
        "got" => "{row.got.with_commas()}"
        else => "{row.short.with_commas()}"
      }
    }
  </data_table.Table>
  <data_table.Footer table={@table}/>
}
