// The booking that's being put together, with the server's word on whether it would be accepted.
import icons { Icon }
import ../../share/gear { Line }
import ../../share/terms { Terms }
import ../../src/bookings
import ../../src/catalog { Offer, Period }
import ./offers { add }
import ./times

// `children` are any other fields that the form needs.
pub view Basket(
  listed: List<Offer>,
  period: Period?,
  edit lines: List<Line>,
  changing: Text?,
  verb: Str,
  children: view(),
  on.submit: Terms,
) {
  live wanted = terms_of(period, @lines)

  <form
    id="basket"
    class="card panel"
    aria-label="Your booking"
    on.submit={if @wanted is some(chosen) { await on.submit(chosen) }}
  >
    <h2>"Your booking"</h2>
    if period is some(times_chosen) {
      <dl class="facts">
        <div><dt>"Pickup"</dt><dd>{times.full(times_chosen.pickup)}</dd></div>
        <div><dt>"Return"</dt><dd>{times.full(times_chosen.due)}</dd></div>
      </dl>
    }
    if @lines.is_empty() {
      <p class="empty">"Add a kit or some gear from the catalog."</p>
    }
    <ul class="list lines" tabindex="-1">
      for line in @lines key line.model_id {
        name = listed.first_where(it => it.id == line.model_id)?.model.name else "Withdrawn gear"
        <li>
          <div>"{line.quantity} × {name}"</div>
          <button
            type="button"
            class="icon small"
            aria-label="One fewer {name}"
            on.click={add(edit @lines, line.model_id, -1)}
          >
            <Icon name={icons.minus}/>
          </button>
          <button
            type="button"
            class="icon small"
            aria-label="One more {name}"
            on.click={add(edit @lines, line.model_id, 1)}
          >
            <Icon name={icons.plus}/>
          </button>
        </li>
      }
    </ul>
    if @wanted is some(chosen) { <Verdict wanted={chosen} changing={changing}/> }
    children()
    <button class="primary" disabled={@wanted is none}>{verb}</button>
  </form>
  if not @lines.is_empty() {
    <a class="button primary narrow-only to-basket" href="#basket">
      "Review {@lines.sum(it => it.quantity).with_noun("piece", "pieces")}"
    </a>
  }
}

view Verdict(wanted: Terms, changing: Text?) {
  live answer = Server.bookings.preview(wanted, changing)

  <div role="status" class="verdict">
    match @answer {
      none => <p class="alert">"Checking…"</p>
      some(:fits) => <p class="alert success">"All of this can be clean and cold by pickup."</p>
      some(:refused(reason)) => <p class="alert danger">{reason}</p>
    }
  </div>
}

fn terms_of(period: Period?, lines: [Line]) -> Terms? {
  Period { pickup, due } = try period
  if pickup < due and 1 <= lines.size <= terms.max_lines {
    Terms { pickup, due, lines }
  } else {
    none
  }
}
