// Two desks that look alike have the same bookings waiting, and show a lead the same loans.
part of privacy

proof fn same_waiting(a: State, b: State, now: Moment) {
  require every id: Text {
    identical(held_terms(a.loans.row(id), now), held_terms(b.loans.row(id), now))
  }

  claim identical(a.waiting(now), b.waiting(now))

  waiting_is_in_order(a, now)
  waiting_is_in_order(b, now)
  same_members_sorted(a.waiting(now), b.waiting(now), (x, y) => x.0 < y.0)
}

proof fn waiting_is_in_order(db: State, now: Moment) {
  claim db.waiting(now).strictly_sorted((x, y) => x.0 < y.0)
  claim every it in db.waiting(now) { identical(held_terms(db.loans.row(it.0), now), some(it.1)) }
  claim every id: Text {
    if held_terms(db.loans.row(id), now) is some(booked) {
      any it in db.waiting(now) { it.0 == id and identical(it.1, booked) }
    }
  }

  rows = db.loans.entries().filter(row => is_waiting(row.1, now))
  prove every j in 0..rows.size {
    every i in 0..j { rows[i].0 < rows[j].0 }
  }
}

proof fn same_visible(a: State, b: State, user_id: Str, rank: Int, now: Moment) {
  require look_alike(a, b, user_id, rank, now)
  claim every viewer: Viewer {
    every ids: List<Text> {
      if viewer.pantry_id is not none and viewer.pantry_id == a.leads.row(user_id) {
        identical(
          ids.filter_map(id => access.visible_to(a, viewer, id)),
          ids.filter_map(id => access.visible_to(b, viewer, id)),
        )
      }
    }
  } by {
    prove every id: Text {
      identical(access.visible_to(a, viewer, id), access.visible_to(b, viewer, id))
    }
  }
}

proof fn same_listing(a: State, b: State, user_id: Str, rank: Int, now: Moment) {
  require look_alike(a, b, user_id, rank, now)
  claim every viewer: Viewer {
    if viewer.pantry_id is not none and viewer.pantry_id == a.leads.row(user_id) {
      identical(access.listing(a, viewer, now), access.listing(b, viewer, now))
    }
  } by {
    (one, other) = (access.ids_for(a, viewer), access.ids_for(b, viewer))
    own_ids_are_in_order(a, viewer)
    own_ids_are_in_order(b, viewer)
    same_members_sorted(one, other, (x, y) => x < y)
    prove every id in one { identical(a.loans.row(id), b.loans.row(id)) }
    filter_same(
      one[..max(0, one.size - 300)],
      id => access.is_open(a.loans.row(id), now),
      id => access.is_open(b.loans.row(id), now),
    )
  }
}

proof fn own_ids_are_in_order(db: State, viewer: Viewer) {
  require viewer.pantry_id is not none
  claim access.ids_for(db, viewer).strictly_sorted((x, y) => x < y)
  claim every id: Text {
    access.ids_for(db, viewer).has(id) == (db.loans.row(id)?.owner == viewer.pantry_id)
  }

  rows =
    db.loans.entries().filter(row => viewer.pantry_id is none or viewer.pantry_id == row.1.owner)
  prove every j in 0..rows.size {
    every i in 0..j { rows[i].0 < rows[j].0 }
  }
}
