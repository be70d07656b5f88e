// The basin's ledger, from the start of the calendar to the end of the centered month.
import fields
import extra/data_table
import ../rules/calendar
import ../rules/ledger { Ledger }
import ../state/center
import ../state/plan

table Outcome | label: Str {
  used        | "Used by towns, farms and wetlands"
  withdrawn   | "Used by new withdrawals"
  lost        | "Lost to evaporation"
  stored      | "Stored in reservoirs"
  in_transit  | "In transit"
  to_sea      | "Delivered to the sea"
}

fn Outcome.units(self, account: Ledger) -> Int {
  match self {
    :used => account.used
    :withdrawn => account.withdrawn
    :lost => account.lost
    :stored => account.stored
    :in_transit => account.in_transit
    :to_sea => account.to_sea
  }
}

pub data Row { outcome: Outcome?, before: Int, after: Int, change: Int }
pub Row is fields.Fields

live before = Ledger.through(plan.impact.before, center.month)
live after = Ledger.through(plan.river, center.month)

// The row that has no outcome is the total of all the others.
fn row_for(outcome: Outcome?) -> Row {
  counted = Outcome.all.filter(each => outcome is none or outcome == each)
  (was, now) = (counted.sum(each => each.units(@before)), counted.sum(each => each.units(@after)))
  Row { outcome, before: was, after: now, change: now - was }
}

pub view Balance() {
  <p id="income">
    "The basin began {calendar.first_year} with {@after.opening.with_commas()} units in its lakes and reaches, "
    "and {@after.entered.with_commas()} more entered by the end of {calendar.long_name(center.month)}. "
    <strong>"Here is where all {(@after.opening + @after.entered).with_commas()} are."</strong>
  </p>
  <div class="parts" aria-hidden="true">
    for outcome in Outcome.all {
      <span
        class="is-{outcome.name}"
        style.flex-grow={outcome.units(@after)}
        data-tip={outcome.label}
      ></span>
    }
  </div>
  <Outcomes/>
}

view Outcomes() {
  live rows = Outcome.all.map(outcome => row_for(outcome)) + [row_for(none)]
  live columns = [
    data_table.column("outcome", "Where the water is", sortable: false),
    data_table.column("before", "Without withdrawals", sortable: false),
    data_table.column("after", "With them", sortable: false),
    data_table.column("change", "Change", sortable: false),
  ]
  live table = data_table.table(@rows, row => row.outcome?.name else "total", @columns)

  <data_table.Table table={@table} label="Water balance">
    view cell(row, field) {
      match field {
        "outcome" => if row.outcome is some(outcome) {
          <span><i class="swatch is-{outcome.name}"></i>{outcome.label}</span>
        } else {
          <strong>"Total"</strong>
        }
        "change" => "{if row.change > 0 { "+" } else { "" }}{row.change.with_commas().replace("-", "−")}"
        "before" => "{row.before.with_commas()}"
        else => "{row.after.with_commas()}"
      }
    }
  </data_table.Table>
}
