import ./schedule { always, hour, pack, packs }

test "a deadline leaves time for the drying and the whole chill" {
  next = [packs("a", 1, 20, 22), packs("b", 1, 50, 52)]
  expect next_step(:dirty(hour(0)), always(), pack, next, hour(0)) == :wash_by(hour(15))
  expect next_step(:shelved, always(), pack, next, hour(0)) == :chill_by(hour(16))
  expect next_step(:chilling(hour(0)), always(), pack, next, hour(0)) is none
  expect next_step(:dirty(hour(0)), always(), pack, [], hour(0)) is none
}

test "the bars show each loan with its recovery, up to a week ahead" {
  drawn = bars(
    :out("x", hour(5)),
    always(),
    pack,
    [packs("a", 1, 20, 22), packs("b", 1, 170, 172)],
    hour(0),
  )
  expect drawn.map(bar => (bar.phase, (bar.from - hour(0)) / 1h, (bar.until - hour(0)) / 1h)) == [
    (:out, 0, 5),
    (:cleaning, 5, 8),
    (:chilling, 16, 20),
    (:out, 20, 22),
    (:cleaning, 22, 25),
    (:chilling, 166, 168),
  ]
}
