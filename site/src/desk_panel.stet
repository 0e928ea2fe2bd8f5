// What's beside the grid: bookings that are at risk, overdue loans, and the next pickups.
import ../../src/loans { Summary }
import ./desk_warnings { warnings }
import ./loan_parts { gear_of }
import ./risks { RiskCard, are_just_short }
import ./times

pub view DeskPanel(
  warnings: warnings,
  loans: List<Summary>,
  now: Moment,
  on.hand_over: Text,
  on.late: Text,
) {
  live overdue = loans.filter(loan => loan.status is :overdue).sorted_by(loan => loan.back)
  live pickups = loans
    .filter(loan => loan.status is :booked | :at_risk and loan.booking.terms.pickup < now + 72h)
    .sorted_by(loan => loan.booking.terms.pickup)

  <aside id="attention" class="desk-panel" tabindex="-1" aria-label="Needs attention">
    <section>
      <h2>
        if are_just_short(warnings.at_risk) { "Will miss their chill" } else { "At risk" }
      </h2>
      if warnings.standing is not :loaded {
        <p class="warning">"The warnings haven't loaded, so some bookings may be at risk."</p>
      } else if warnings.at_risk.is_empty() {
        <p class="status success">"Every booking is on track."</p>
      }
      for loan in warnings.at_risk key loan.summary.booking.id { <RiskCard loan={loan}/> }
    </section>
    if not @overdue.is_empty() {
      <section class="overdue">
        <h2>"Overdue"</h2>
        <ul class="list">
          for loan in @overdue key loan.booking.id {
            <LoanLine
              loan={loan}
              when="Was due {times.brief(loan.back, now)}"
              verb="New time"
              on.press={on.late(loan.booking.id)}
            />
          }
        </ul>
      </section>
    }
    <section class="pickups">
      <h2>"Next pickups"</h2>
      if @pickups.is_empty() {
        <p class="muted">"There are none in the next three days."</p>
      }
      <ul class="list">
        for loan in @pickups key loan.booking.id {
          <LoanLine
            loan={loan}
            when={times.brief(loan.booking.terms.pickup, now)}
            verb="Hand over"
            on.press={on.hand_over(loan.booking.id)}
          />
        }
      </ul>
    </section>
  </aside>
}

view LoanLine(loan: Summary, when: Str, verb: Str, on.press) {
  <li>
    <div>
      <a href="/loans/{loan.booking.id}">{loan.pantry}</a>
      <small>{when}</small>
      <small>{gear_of(loan)}</small>
    </div>
    <button class="small" aria-label="{verb} for {loan.pantry}" on.click={on.press()}>
      {verb}
    </button>
  </li>
}
