import ./helpers/books { open_to, scores }

test "a time is rounded up to tenths of a second" {
  (ticks, text) =
    each((1, "0.1"), (640, "16.0"), (641, "16.1"), (644, "16.1"), (645, "16.2"), (3600, "90.0"))
  expect time_of(ticks).text() == text
}

test "each record is judged by itself, and a tie isn't new" {
  // Level 2 has four balls, so only four home comes with a time.
  (records, scored, beaten, after) = each(
    (scores(4, 17, 161), scores(4, 17, 161), Beaten {}, scores(4, 17, 161)),
    (scores(4, 17, 161), scores(0, 0, none), Beaten {}, scores(4, 17, 161)),
    (scores(4, 17, 161), scores(4, 16, 162), Beaten {}, scores(4, 17, 161)),
    (scores(2, 17, none), scores(3, 16, none), Beaten { balls_home: true }, scores(3, 17, none)),
    (scores(4, 17, 161), scores(2, 18, none), Beaten { longest_juggle: true }, scores(4, 18, 161)),
    (scores(4, 17, 161), scores(4, 0, 160), Beaten { time: true }, scores(4, 17, 160)),
  )
  book = Book.empty().including(2, records)
  expect scored.beats(book.records(2)) == beaten
  expect book.including(2, scored) == Book.empty().including(2, after)
}

test "any time beats no time, and an outing that scores nothing beats nothing" {
  expect scores(8, 9, 1500).beats(scores(7, 9, none)) == Beaten { balls_home: true, time: true }
  expect unplayed.beats(unplayed) == Beaten {}
}

test "a level opens once the one before has three balls home" {
  played: Level = each(1..=5)
  balls_home = each(2..=level.ball_count(played))
  tenths = if balls_home == level.ball_count(played) { some(Size(600)) } else { none }
  book = open_to(played).including(played, scores(balls_home, 99, tenths))
  highest = if balls_home >= 3 { played + 1 } else { played }
  expect book.highest_open() == highest
  for at in 1..=6 { expect book.is_open(at) == (at <= highest) }
}

test "the mark steps over a locked level, if a book has one between two that are open" {
  book = Book.empty().including(3, scores(3, 0, none))
  expect book.highest_open() == 4 and book.open_before(4) == 1 and book.open_after(1) == 4
}
