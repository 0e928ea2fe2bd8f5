// The staff's dialogs for handing a booking over, and for recording that a loan will be late.
import calls
import locale
import time
import widgets/dialog
import widgets/toasts
import ../../src/counter { Shelf }
import ../../src/loans { Summary }
import ./layout { DialogButtons, Field }
import ./risks
import ./times

pub view HandOverDialog(loan: Summary, on.close) {
  live shelves = Server.counter.shelves(loan.booking.id)

  <dialog.Dialog aria-label="Hand over" on.close={on.close()}>
    if @shelves is some(found) {
      <HandOverForm loan={loan} shelves={found} on.close={on.close()}/>
    }
  </dialog.Dialog>
}

view HandOverForm(loan: Summary, shelves: List<Shelf>, on.close) {
  live decision = calls.deciding_on(loan.booking)
  var is_early = loan.booking.terms.pickup > Clock.now() + 2h
  var ticked = shelves.flat_map(
    shelf => shelf.ready[..min(shelf.quantity, shelf.ready.size)].map(tag => Text(tag))
  )

  // A piece may stop being ready while this is open.
  live going = @ticked.filter(tag => shelves.any(shelf => shelf.ready.has(tag)))

  <form
    on.submit={
      await Server.counter.hand_over(@decision.seen, @going)
      toasts.show("Handed over to {loan.pantry}.", kind: :success)
      await on.close()
    }
  >
    <hgroup>
      <h2>"Hand over to {loan.pantry}"</h2>
      <p>"Only clean, cold pieces are listed. Tick the ones that are going."</p>
    </hgroup>
    if @is_early {
      <p class="alert warning">
        "This isn't due to be collected until {times.full(loan.booking.terms.pickup)}."
      </p>
    }
    for shelf in shelves {
      count = shelf.ready.count(tag => @going.has(tag))
      <fieldset class="shelf">
        <legend class.danger={count != shelf.quantity}>
          "{shelf.name}: {count} of {shelf.quantity}"
        </legend>
        if shelf.ready.is_empty() { <p class="muted">"None is ready yet."</p> }
        for tag in shelf.ready {
          <label>
            <input
              type="checkbox"
              checked={@going.has(tag)}
              on.change={if checked { @ticked.push(tag) } else { @ticked.retain(it => it != tag) }}
            />
            <span class="tag">{tag}</span>
          </label>
        }
      </fieldset>
    }
    <footer>
      <button type="button" on.click={on.close()}>"Cancel"</button>
      <button class="primary" autofocus>
        "Hand over {@going.size.with_noun("piece", "pieces")}"
      </button>
    </footer>
  </form>
}

pub view LateDialog(loan: Summary, on.close) {
  var day: time.Date? = times.date_of(max(loan.back, Clock.now())).plus_days(1)
  var clock: time.TimeOfDay? = times.on_the_hour(9)

  action record() {
    skip if running

    at = locale.moment_at(@day else return, @clock else return) else return
    await Server.counter.expect_back(loan.booking.id, at)
    risks.announce("Expected back {times.full(at)}.", loan.items.map(item => item.model_id))
    await on.close()
  }

  <dialog.Dialog aria-label="Running late" on.close={on.close()}>
    <form on.submit={record()}>
      <hgroup>
        <h2>"{loan.pantry} is running late"</h2>
        <p>"It was due {times.full(loan.booking.terms.due)}. When will it be back?"</p>
      </hgroup>
      <Field label="Day" type="date" required autofocus value={edit @day}/>
      <Field label="Time" type="time" required value={edit @clock}/>
      <DialogButtons verb="Record" on.cancel={on.close()}/>
    </form>
  </dialog.Dialog>
}
