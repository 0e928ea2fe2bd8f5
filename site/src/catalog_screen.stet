// Searching the catalog for a pickup day, and booking from it.
import calls
import router
import widgets/toasts
import ../../share/gear { Line }
import ../../share/terms { name_ends }
import ../../src/account
import ../../src/bookings
import ../../src/catalog
import ../../src/hours
import ../../src/loans
import ../../src/pantries
import ./basket { Basket }
import ./layout { Shell }
import ./offers { Offers }
import ./period_fields { PeriodFields, When }
import ./times

view CatalogScreen() at "/catalog" in Shell {
  live me = await Server.account.me()
  live open = await Server.hours.show()
  var when = When.suggested(Clock.now(), @open)
  var lines: List<Line> = []
  var note = ""
  var pantry_id = ""
  live found = Server.catalog.search(@when.period(), none)
  live shown = calls.keep_previous(@found)

  <title>"Catalog"</title>
  <hgroup>
    <h1>"Book cold gear"</h1>
    <p>"What's shown as free can be washed, dried and frozen by the time you come."</p>
  </hgroup>
  if @me.pantry is not none { <RiskNotices/> }
  if @found.failure is some(refusal) {
    <p class="alert warning">{refusal.message}</p>
  } else if @shown.value is some(result) {
    <div class="with-panel">
      <div class="stack">
        <PeriodFields when={edit @when} open={@open} problem={result.problem}/>
        <Offers offers={result.offers} lines={edit @lines}/>
      </div>
      <Basket
        listed={result.offers}
        period={@when.period()}
        lines={edit @lines}
        changing={none}
        verb="Book"
        on.submit={
          id = await Server.bookings.book(
            value,
            @note,
            if @pantry_id.is_empty() { none } else { @pantry_id },
          )
          toasts.show("Booked.", kind: :success)
          router.push("/loans/{id}")
        }
      >
        if @me.role.may(:work_desk) { <PantryField pantry_id={edit @pantry_id}/> }
        <label>
          "Note for the warehouse" <textarea maxlength="300" value={edit @note}></textarea>
        </label>
      </Basket>
    </div>
  }
}

// A lead arrives at this screen, so it's where they hear of a booking that needs them.
view RiskNotices() {
  live at_risk = Server.loans.at_risk()

  for loan in @at_risk else [] key loan.summary.booking.id {
    booking = loan.summary.booking
    day = times.day(booking.terms.pickup)
    <p class="alert danger notice">
      <span>
        if not loan.closed_ends.is_empty() {
          "The warehouse is closed at the {name_ends(loan.closed_ends)} of your booking for {day}. "
          <a href="/loans/{booking.id}/change">"Change its times"</a>
          " "
        }
        if not loan.warnings.is_empty() {
          "Some of your gear for {day} won't be ready in time. "
          <a href="/loans/{booking.id}">"See what could substitute"</a>
        }
      </span>
    </p>
  }
}

view PantryField(edit pantry_id: Text) {
  live pantries = Server.pantries.list()

  <label>
    "For pantry"
    <select value={edit @pantry_id} required>
      <option value="">"Choose…"</option>
      for pantry in @pantries else [] { <option value={pantry.id}>{pantry.details.name}</option> }
    </select>
  </label>
}
