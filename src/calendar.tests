fn at(hour: Int) -> Moment { Moment.epoch() + 1h * hour }

fn booking(stay: StayId, start: Int, end: Int) -> Hold {
  Hold { stay, term: :booking(Period { start: at(start), end: at(end) }) }
}

test "one booking can begin as another ends, in whichever order they're made" {
  var calendar = Calendar.new()
  expect calendar.add(booking("bo", 10, 11))
  expect calendar.add(booking("ann", 9, 10))
  expect [8, 9, 10, 11].map(hour => calendar.hold_at(at(hour))?.stay else "-")
    == ["-", "ann", "bo", "-"]
}

test "a booking can't overlap another" {
  var calendar = Calendar.new()
  expect calendar.add(booking("ann", 9, 12))
  for (start, end) in [(9, 12), (8, 10), (11, 13), (10, 11), (0, 80_000_000)] {
    expect not calendar.add(booking("bo", start, end))
  }
}

test "a room can't be both lived in and booked" {
  var calendar = Calendar.new()
  lodger = Hold { stay: "ann", term: :whole_stay }
  expect calendar.add(lodger)
  expect not calendar.add(booking("bo", 9, 10))

  expect calendar.remove_where(hold => hold.stay == "ann")
  expect not calendar.remove_where(hold => hold.stay == "ann")
  expect calendar.add(booking("bo", 9, 10))
  expect not calendar.add(lodger)
}
