// A pantry's own loans, or for staff, everyone's.
import fields
import extra/data_table
import ../../share/terms { Status }
import ../../src/account
import ../../src/loans
import ./layout { Shell }
import ./loan_parts { StatusBadge, gear_of }
import ./times

data LoanRow { id: Text, pickup: Moment, pantry: Text, gear: Text, back: Moment, status: Status }

LoanRow is fields.Fields

view LoansScreen(edit past: Bool = false) at "/loans" in Shell {
  live me = await Server.account.me()
  live all = await Server.loans.list()
  live is_staff = @me.role.may(:work_desk)
  live rows = @all.filter(loan => is_over(loan.status) == @past).map(loan => LoanRow {
    id: loan.booking.id,
    pickup: loan.booking.terms.pickup,
    pantry: loan.pantry,
    gear: gear_of(loan),
    back: loan.back,
    status: loan.status,
  })

  live columns = [
    data_table.column("pickup", "Pickup"),
    data_table.column("status", "Status", cell_class: "card-top"),
    data_table.column("pantry", "Pantry", hidden: not @is_staff),
    data_table.column("gear", "Gear", cell_class: "wrap"),
    data_table.column("back", "Return"),
  ]
  live table = data_table.table(
    @rows,
    row => row.id,
    @columns,
    default_sort: if @past { "-pickup" } else { "pickup" },
  )

  <title>"Loans"</title>
  <header>
    <h1>
      if @is_staff { "Loans" } else { "Your loans" }
    </h1>
    <div class="segmented">
      <button aria-pressed={not @past} on.click={@past = false}>"Open"</button>
      <button aria-pressed={@past} on.click={@past = true}>"Past"</button>
    </div>
    <a class="button primary" href="/catalog">"Book gear"</a>
  </header>
  <data_table.DataTable
    table={@table}
    label="Loans"
    empty={if @past { "No loans have ended yet." } else { "Nothing is booked or out." }}
  >
    view cell(row, field) {
      match field {
        "pickup" => <a class="row-link" href="/loans/{row.id}">{times.full(row.pickup)}</a>
        "back" => "{times.full(row.back)}"
        "status" => <StatusBadge status={row.status}/>
        else => "{@table.cell_text(row, field)}"
      }
    }
  </data_table.DataTable>
}

fn is_over(status: Status) -> Bool { status is :returned | :canceled | :lapsed }
