const five_ms = Precision { places: 3, tolerance: 5_000 }

// Restores times in ms, each of which is predicted at the same moment.
fn restore(logged: [Int], predicted: Int, precision: Precision = five_ms) -> List<Int> {
  var timeline = Timeline.new(precision), last_logged: LastLogged = none, restored = List<Int>()
  for ms in logged {
    offset = timeline.measure(ms * 1000, last_logged, predicted * 1000)
    restored.push((timeline.place(offset, predicted * 1000) else panic("it's in range")) / 1000)
    last_logged = ms * 1000
  }

  restored
}

test "a departure within the tolerance is dropped, and a larger one is kept" {
  expect restore([each(95, 100, 105)], 100) == [100]
  expect restore([94], 100) == [89] and restore([106], 100) == [111]
}

test "close strikes stay apart, and simultaneous ones stay together" {
  expect restore([96, 97, 97, 98, 106], 100) == [100, 101, 101, 102, 111]
}

test "no time is restored before zero" { expect restore([0, 1], 6) == [0, 6] }

test "a tolerance of less than a tick keeps every time" {
  expect restore([3, 4, 200], 100, Precision { places: 3, tolerance: each(0, 999) }) == [3, 4, 200]
}

test "an offset that leads out of range is refused" {
  var timeline = Timeline.new(five_ms)
  expect timeline.place(each(:tied, :steps(time_limit), :steps(Int.max_value())), 0) is none
}
