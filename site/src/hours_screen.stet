// Where the coordinator sets the opening hours, and sees first what they'd do to the bookings.
import editing { Draft }
import locale
import text_search
import widgets/combobox
import widgets/toasts
import ../../share/opening { OpeningHours, Shift }
import ../../share/terms { name_ends }
import ../../src/hours { Affected }
import ./layout { Shell }
import ./times

view HoursScreen() at "/hours" in Shell {
  live zones = await Server.hours.zones()
  live shown = await Server.hours.show()
  live saved = @shown?.hours
  var draft = Draft.of(@saved).preset((edit new) => if @saved is none { new.set(usual_hours()) })

  <title>"Opening hours"</title>
  <hgroup>
    <h1>"Opening hours"</h1>
    <p>"Pickups, returns, washes and the start of a chill are planned for when someone is in."</p>
  </hgroup>
  if @saved is none {
    <p class="alert">"Until you save some hours, the warehouse counts as always open."</p>
  }
  <form
    class="with-panel hours-form"
    edits={edit @draft}
    key="hours"
    on.submit={
      await Server.hours.change(form)
      toasts.show("The hours have been saved.", kind: :success)
    }
  >
    <div class="stack">
      <ZoneField zone={edit @draft.zone} zones={@zones}/>
      <fieldset class="week" form-part={edit @draft.week}>
        <legend>"Each week"</legend>
        for i, _ in @draft.week key i {
          <ShiftFields day={times.weekday(i)} shift={edit @draft.week[i]}/>
        }
        <small class="muted">"To close at midnight, enter 12:00 AM (00:00)."</small>
      </fieldset>
      <fieldset class="closed-dates">
        <legend>"Closed dates"</legend>
        for i, _ in @draft.closed_dates key i {
          <div class="row">
            <input
              aria-label="Closed date {i + 1}"
              type="date"
              required
              value={edit @draft.closed_dates[i]}
            />
            <button
              type="button"
              class="small ghost"
              aria-label="Remove closed date {i + 1}"
              on.click={_ = @draft.closed_dates.remove(i)}
            >
              "Remove"
            </button>
          </div>
        }
        <div>
          <button type="button" class="small" on.click={_ = @draft.closed_dates.add()}>
            "Add a closed date"
          </button>
        </div>
      </fieldset>
    </div>
    <section class="card stack panel">
      <h2>"Before you save"</h2>
      if @draft.value() is some(hours) {
        <Preview hours={hours}/>
      } else {
        <p class="muted">"Finish the hours to see what they'd do to the bookings."</p>
        <button class="primary">"Save hours"</button>
      }
    </section>
  </form>
}

fn usual_shift() -> Shift {
  Shift { opens: times.on_the_hour(8), closes: times.on_the_hour(17) }
}

fn usual_hours() -> OpeningHours {
  week = List.filled_by(7, day => if day < 5 { some(usual_shift()) } else { none })
  OpeningHours { zone: locale.zone_name() else "UTC", week, closed_dates: [] }
}

view ZoneField(edit zone: Draft<Text>, zones: List<Text>) {
  live matching = zones.filter(name => text_search.contains(name, @zone.text().replace(" ", "_")))

  <label class="zone">
    "Time zone"
    <combobox.Combobox
      text={@zone.text()}
      options={@matching[..min(50, @matching.size)]}
      form-part={edit @zone}
      on.input={@zone.set(value)}
      on.pick={@zone.set(value)}
    >
      view row(name) { {name} }
    </combobox.Combobox>
  </label>
}

view ShiftFields(day: Str, edit shift: Draft<Shift?>) {
  <div class="row shift" form-part={edit @shift}>
    <label>
      <input
        type="checkbox"
        checked={edit @shift}
        on.change={if checked and @shift.value() is none { @shift.set(usual_shift()) }}
      />
      {day}
    </label>
    if @shift.is_on() {
      <span class="row">
        <input aria-label="{day} opens" type="time" required value={edit @shift.opens}/>
        "to"
        <input aria-label="{day} closes" type="time" required value={edit @shift.closes}/>
      </span>
    } else {
      <span class="muted">"Closed"</span>
    }
  </div>
}

// They can't be saved until their effect has been shown.
view Preview(hours: OpeningHours) {
  live affected = Server.hours.preview(hours)

  <div class="stack" role="status">
    if @affected.failure is some(refusal) {
      <p class="alert danger">{refusal.message}</p>
    } else if @affected is some(bookings) {
      <AffectedList bookings={bookings}/>
    } else {
      <p class="alert">"Checking…"</p>
    }
  </div>
  <button class="primary" disabled={@affected is none}>"Save hours"</button>
}

view AffectedList(bookings: List<Affected>) {
  if bookings.is_empty() {
    <p class="alert success">"No booking would be newly put at risk."</p>
    return
  }

  <p class="alert warning">
    "{bookings.size.with_noun("booking", "bookings")} would be newly put at risk. None will be changed or canceled."
  </p>
  <ul class="list affected">
    for booking in bookings {
      <li>
        <div>
          {booking.pantry}
          <small>{times.full(booking.pickup)}</small>
          if not booking.closed_ends.is_empty() {
            <small>"Closed at its {name_ends(booking.closed_ends)}"</small>
          }
          if booking.is_short { <small>"Short of gear that's ready in time"</small> }
        </div>
      </li>
    }
  </ul>
}
