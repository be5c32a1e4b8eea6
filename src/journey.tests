// The token stays in each place for that many ticks, of which all but the first are skipped.
fn summary_of(stays: [(Whereabouts, Int)]) -> Summary {
  var journey = Journey(stays[0].0, 100), now = 100 + stays[0].1
  for (place, ticks) in stays[1..] {
    journey.note(place, now)
    now += ticks
  }

  journey.summary(now - 1)
}

test "the longest stay is given, if it's longer than the last" {
  expect summary_of([(:held_by(3), 2), (:waiting_for(2), 76), (:on_its_way_to(2), 3)])
    == Summary { end: :on_its_way_to(2), longest: Stay { place: :waiting_for(2), ticks: 76 } }
  expect summary_of([(:held_by(3), 5), (:lost_by(3), each(5, 6))]) == Summary { end: :lost_by(3) }
  expect summary_of([(:held_by(3), 1)]) == Summary { end: :held_by(3) }
}

test "separate stays in one place are added together" {
  stays: List<(Whereabouts, Int)> = [(:waiting_for(2), 3), (:held_by(2), 4), (:waiting_for(2), 2)]
  expect summary_of(stays).longest is none
  expect summary_of(stays + [(:lost_by(2), 1)]).longest == Stay { place: :waiting_for(2), ticks: 5 }
}

test "of places that tie, the one that was reached first is given" {
  summary = summary_of([(:held_by(3), 1), (:held_by(2), 4), (:held_by(3), 3), (:lost_by(3), 1)])
  expect summary.longest == Stay { place: :held_by(3), ticks: 4 }
}
