// What's shown of a loan on more than one screen.
import calls
import icons { Icon }
import widgets/toasts
import ../../share/terms { Status, name_ends }
import ../../src/bookings
import ../../src/loans { Holder, ShownLoan, Summary, Warning }
import ../../src/remedies { Fix }
import ./times

pub view StatusBadge(status: Status) {
  <span class="badge loan-{status.name}">{status.title}</span>
}

pub fn gear_of(loan: Summary) -> Text {
  loan.items.map(item => "{item.quantity} × {item.name}").join(", ")
}

pub view ClosedTimes(loan: ShownLoan) {
  <p class="closed-times">
    <strong>"The warehouse is closed"</strong>
    " at this booking's {name_ends(loan.closed_ends)}. "
    <a href="/loans/{loan.summary.booking.id}/change">"Change its times"</a>
  </p>
}

// What a booking will be short of and who has it, with a button for each way to mend that.
pub view Shortfall(loan: Summary, warning: Warning) {
  live decision = calls.deciding_on(loan.booking)

  <div class="shortfall">
    <p>
      <strong>"{warning.missing} of {warning.item.quantity} × {warning.item.name}"</strong>
      match warning.cause {
        :not_in_time(some(ready)) => " won't be ready until {times.full(ready)}."
        :not_in_time(none) => " can't be counted on, with gear overdue or set aside."
        :no_room => " won't fit in the freezer to chill."
      }
    </p>
    if not warning.holders.is_empty() {
      <ul class="holders" aria-label="Who has this gear">
        for holder in warning.holders { <HolderLine holder={holder}/> }
      </ul>
    }
    for remedy in warning.remedies key label_of(remedy.fix, warning) {
      <button
        class="small"
        on.click={
          await Server.bookings.change(@decision.seen, remedy.terms)
          toasts.show("The booking for {loan.pantry} has been changed.", kind: :success)
        }
      >
        match remedy.fix {
          :substitute(_, _) => <Icon name={icons.replace}/>
          :pick_up_later(_) => <Icon name={icons.clock}/>
          :go_without => <Icon name={icons.minus}/>
        }
        {label_of(remedy.fix, warning)}
      </button>
    }
    if not warning.remedies.any(it => it.fix is :substitute(_, _)) {
      <small class="muted">"Nothing else is free to substitute."</small>
    }
  </div>
}

view HolderLine(holder: Holder) {
  live pieces = holder.quantity.with_noun("piece", "pieces")

  <li>
    <a href="/loans/{holder.loan_id}">{holder.pantry}</a>
    match holder.progress {
      :to_collect => " will have {@pieces} first, due back "
      :out => " has {@pieces}, due back "
      :running_late => " has {@pieces}, now expected "
      :overdue => " has {@pieces}, overdue since "
    }
    <span>"{times.full(holder.back)}."</span>
    if not holder.contact.is_empty() { <div>{holder.contact}</div> }
  </li>
}

fn label_of(fix: Fix, warning: Warning) -> Text {
  match fix {
    :substitute(name, quantity) => "Substitute {quantity} × {name}"
    :pick_up_later(at) => "Move pickup to {times.full(at)}"
    :go_without => "Go with {warning.missing} fewer"
  }
}
