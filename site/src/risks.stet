// The bookings that are at risk, as staff see them.
import widgets/toasts
import ../../src/loans { ShownLoan }
import ./loan_parts { ClosedTimes, Shortfall }
import ./times

pub fn short_of(at_risk: [ShownLoan], model_ids: [Text]) -> List<ShownLoan> {
  at_risk.filter(loan => loan.warnings.any(warning => model_ids.has(warning.item.model_id)))
}

pub fn are_just_short(at_risk: [ShownLoan]) -> Bool {
  at_risk.all(loan => loan.closed_ends.is_empty())
}

// Says what's been recorded about some gear, and whether any booking is now short of it.
pub action announce(news: Text, model_ids: List<Text>) {
  overlap if running

  at_risk = await Server.loans.at_risk() catch _ {
    return toasts.show("{news} The warnings couldn't be checked.", kind: :warning, duration: 10s)
  }

  short = short_of(at_risk, model_ids)
  if short.is_empty() {
    return toasts.show("{news} No booking is affected.", kind: :success)
  }

  toasts.show(
    "{news} {short.size.with_noun("booking", "bookings")} will be short.",
    kind: :warning,
    duration: 10s,
  )
}

pub view RiskCard(loan: ShownLoan) {
  live summary = loan.summary

  <article class="card risk">
    <h3>
      <a href="/loans/{@summary.booking.id}">{@summary.pantry}</a>
      " "
      <small>{times.full(@summary.booking.terms.pickup)}</small>
    </h3>
    if not loan.closed_ends.is_empty() { <ClosedTimes loan={loan}/> }
    for warning in loan.warnings key warning.item.model_id {
      <Shortfall loan={@summary} warning={warning}/>
    }
  </article>
}
