// One loan: what's booked, whether it's on track, and what has happened to it.
import calls
import widgets/dialog
import ../../share/terms { Happening }
import ../../src/account
import ../../src/bookings
import ../../src/handling
import ../../src/loans { ShownLoan, Summary }
import ./counter_dialogs { HandOverDialog, LateDialog }
import ./layout { Shell }
import ./loan_parts { ClosedTimes, Shortfall, StatusBadge }
import ./risks { RiskCard }
import ./times

view LoanScreen(id: Text) at "/loans/{id}" in Shell {
  live loan = await Server.loans.one(id)
  live me = await Server.account.me()
  live is_staff = @me.role.may(:work_desk)
  live summary = @loan.summary

  <title>"{@summary.pantry}, {times.day(@summary.booking.terms.pickup)}"</title>
  <header>
    <hgroup>
      <h1>"{times.day(@summary.booking.terms.pickup)} " <StatusBadge status={@summary.status}/></h1>
      <p>{@summary.pantry}</p>
    </hgroup>
    if @summary.status is :booked | :at_risk {
      <BookingButtons loan={@summary} is_staff={@is_staff}/>
    }
    if @is_staff and @summary.status is :out | :overdue { <ReturnButtons loan={@loan}/> }
  </header>
  if not @loan.closed_ends.is_empty() { <div class="card risk"><ClosedTimes loan={@loan}/></div> }
  for warning in @loan.warnings key warning.item.model_id {
    <div class="card risk"><Shortfall loan={@summary} warning={warning}/></div>
  }
  if @is_staff and not @loan.pieces.is_empty() { <KnockOn loan={@summary}/> }
  <div class="columns loan">
    <Details loan={@loan}/>
    <Gear loan={@loan}/>
    <section class="card stack">
      <h2>"History"</h2>
      <ul class="list history">
        for i, event in @loan.history key i {
          <li>
            <div>{describe(event.what)} <small>"{times.full(event.at)}, by {event.by}"</small></div>
          </li>
        }
      </ul>
    </section>
  </div>
}

view BookingButtons(loan: Summary, is_staff: Bool) {
  live decision = calls.deciding_on(loan.booking)
  var is_handing_over = false

  <button
    class="ghost"
    on.click={
      detail = "Its gear will be free for other pantries straight away."
      if await dialog.confirm(
        "Cancel this booking?",
        detail: detail,
        accept: "Yes, cancel it",
        decline: "Keep it",
        is_destructive: true,
      ) {
        await Server.bookings.cancel(@decision.seen)
      }
    }
  >
    "Cancel booking"
  </button>
  <a class="button" href="/loans/{loan.booking.id}/change">"Change"</a>
  if is_staff {
    <button class="primary" on.click={@is_handing_over = true}>"Hand over"</button>
  }
  if @is_handing_over {
    <HandOverDialog loan={loan} on.close={@is_handing_over = false}/>
  }
}

view ReturnButtons(loan: ShownLoan) {
  var is_recording = false

  <button on.click={@is_recording = true}>"Running late"</button>
  <button
    class="primary"
    on.click={
      out = loan.pieces.filter_map(piece => piece.still_out)
      if await dialog.confirm(
        "Is all of this back?",
        detail: out.map(it => it.tag).join(", "),
        accept: "Check in",
      ) {
        await Server.handling.move(:check_in, out)
        risks.announce("Checked in.", loan.summary.items.map(item => item.model_id))
      }
    }
  >
    "Check in all"
  </button>
  if @is_recording {
    <LateDialog loan={loan.summary} on.close={@is_recording = false}/>
  }
}

view KnockOn(loan: Summary) {
  live at_risk = Server.loans.at_risk()
  live short = risks.short_of(@at_risk else [], loan.items.map(item => item.model_id))

  if not @short.is_empty() {
    <div class="stack">
      <h2>"Later bookings that are short of this gear"</h2>
      for later in @short key later.summary.booking.id { <RiskCard loan={later}/> }
    </div>
  }
}

view Details(loan: ShownLoan) {
  live booked = loan.summary.booking.terms

  <section class="card stack">
    <h2>"Details"</h2>
    <dl class="facts">
      <div><dt>"Pickup"</dt><dd>{times.full(@booked.pickup)}</dd></div>
      <div><dt>"Return"</dt><dd>{times.full(@booked.due)}</dd></div>
      if loan.summary.back != @booked.due {
        <div><dt>"Expected"</dt><dd class="warning">{times.full(loan.summary.back)}</dd></div>
      }
      if not loan.contact.is_empty() { <div><dt>"Contact"</dt><dd>{loan.contact}</dd></div> }
      if not loan.note.is_empty() { <div><dt>"Note"</dt><dd>{loan.note}</dd></div> }
    </dl>
  </section>
}

// Until it's handed over, a loan has no particular pieces.
view Gear(loan: ShownLoan) {
  <section class="card stack">
    <h2>"Gear"</h2>
    <ul class="list gear">
      if loan.pieces.is_empty() {
        for item in loan.summary.items { <li>"{item.quantity} × {item.name}"</li> }
      }
      for piece in loan.pieces {
        <li>
          <div><span class="tag">{piece.tag}</span>" {piece.name}"</div>
          if piece.still_out is not none { <span class="badge loan-out">"Out"</span> }
        </li>
      }
    </ul>
  </section>
}

fn describe(what: Happening) -> Text {
  match what {
    :booked => "Booked"
    :changed => "Changed"
    :canceled => "Canceled"
    :handed_over => "Handed over"
    :expected_back(at) => "Running late, and expected {times.full(at)}"
    :checked_in(tags) => "Checked in {tags.join(", ")}"
    :written_off(tags) => "Written off {tags.join(", ")}"
  }
}
