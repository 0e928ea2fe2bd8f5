import ./helpers { line }
import ./outlook_helpers { always, hour, pack, packs }
import ./state_helpers { Workshop, is_in, time_when_ready }

test "a deadline leaves time for the drying and the whole chill" {
  next = packs("a", 1, 20, 22)
  expect next_step(:dirty(hour(0)), always(), pack, next, hour(0)) == :wash_by(hour(15))
  expect next_step(:shelved, always(), pack, next, hour(0)) == :chill_by(hour(16))
  expect next_step(:chilling(hour(0)), always(), pack, next, hour(0)) is none
  expect next_step(:dirty(hour(0)), always(), pack, none, hour(0)) is none
}

test "the bars show each loan with its recovery, up to a week ahead" {
  drawn = bars(
    :out("x", hour(5)),
    always(),
    pack,
    [packs("a", 1, 20, 22), packs("b", 1, 170, 172)],
    hour(0),
  )
  expect drawn.map(bar => (bar.phase, (bar.from - hour(0)) / 1h, (bar.until - hour(0)) / 1h)) == [
    (:out, 0, 5),
    (:cleaning, 5, 8),
    (:chilling, 16, 20),
    (:out, 20, 22),
    (:cleaning, 22, 25),
    (:chilling, 166, 168),
  ]
}

test "a deadline is the last open moment that will do" (shop: Workshop) {
  (now, recovery, booked) = (shop.now(), shop.recovery(), shop.wanted()[0])
  calendar = shop.saved().calendar(now)
  need = Need(calendar, "a", line("gel", 1), recovery, booked.pickup, booked.due)
  open = List.filled_by(24 * 4, n => booked.pickup - 1h * n).filter(it => is_in(shop.rota, it))
  wash_by = open.first_where(
    it => (time_when_ready(:washed(it), recovery, shop.rota, it) else never) <= booked.pickup
  )
  expect next_step(:dirty(now), calendar, recovery, need, now)
    == wash_by.map(it => Step.wash_by(it))
  in_by = open.first_where(
    it => recovery.chill_hours > 0 and it + 1h * recovery.chill_hours <= booked.pickup
  )
  expect next_step(:shelved, calendar, recovery, need, now) == in_by.map(it => Step.chill_by(it))
}
