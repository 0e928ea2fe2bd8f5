// Changing a booking's day or gear. It stays as it is unless the change is accepted.
import calls
import router
import widgets/toasts
import ../../src/bookings
import ../../src/catalog
import ../../src/hours
import ../../src/loans
import ./basket { Basket }
import ./layout { Shell }
import ./offers { Offers }
import ./period_fields { PeriodFields, When }

view ChangeScreen(id: Text) at "/loans/{id}/change" in Shell {
  live loan = await Server.loans.one(id)
  live open = await Server.hours.show()
  live decision = calls.deciding_on(@loan.summary.booking)
  var when = When.of(@loan.summary.booking.terms.pickup, @loan.summary.booking.terms.due)
  var lines = @loan.summary.booking.terms.lines
  live found = Server.catalog.search(@when.period(), id)
  live shown = calls.keep_previous(@found)

  <title>"Change a booking"</title>
  <header>
    <hgroup>
      <h1>"Change the booking for {@loan.summary.pantry}"</h1>
      <p>"It stays as it is unless the change fits."</p>
    </hgroup>
    <button class="ghost" on.click={router.push("/loans/{id}")}>"Leave it as it is"</button>
  </header>
  if @shown.value is some(result) {
    <div class="with-panel">
      <div class="stack">
        <PeriodFields when={edit @when} open={@open} problem={result.problem}/>
        <Offers offers={result.offers} lines={edit @lines}/>
      </div>
      <Basket
        listed={result.offers}
        period={@when.period()}
        lines={edit @lines}
        changing={id}
        verb="Save changes"
        on.submit={
          await Server.bookings.change(@decision.seen, value)
          toasts.show("The booking has been changed.", kind: :success)
          router.push("/loans/{id}")
        }
      />
    </div>
  }
}
