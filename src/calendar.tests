fn at(hour: Int) -> Moment { Moment.epoch() + 1h * hour }

fn booking(stay: StayId, start: Int, end: Int, setup: Setup = 0) -> Hold {
  Hold { stay, term: :booking(Period { start: at(start), end: at(end) }), setup }
}

test "one booking can begin as another ends, in whichever order they're made" {
  var calendar = Calendar.new()
  expect calendar.add(booking("bo", 10, 11))
  expect calendar.add(booking("ann", 9, 10))
  expect [8, 9, 10, 11].map(hour => calendar.hold_at(at(hour))?.stay else "-")
    == ["-", "ann", "bo", "-"]
}

test "a booking can't overlap another" {
  var calendar = Calendar.new()
  expect calendar.add(booking("ann", 9, 12))
  for (start, end) in [(9, 12), (8, 10), (11, 13), (10, 11), (0, 80_000_000)] {
    expect not calendar.add(booking("bo", start, end))
  }
}

test "a room can't be both lived in and booked" {
  var calendar = Calendar.new()
  lodger = Hold { stay: "ann", term: :whole_stay }
  expect calendar.add(lodger)
  expect not calendar.add(booking("bo", 9, 10))

  expect calendar.remove_where(hold => hold.stay == "ann")
  expect not calendar.remove_where(hold => hold.stay == "ann")
  expect calendar.add(booking("bo", 9, 10))
  expect not calendar.add(lodger)
}

// ## Set-up time

fn Calendar.setting_up(self, time: Moment) -> Text { @setup_at(time)?.stay else "-" }

test "set-up time includes its start, and ends as the booking begins" {
  var calendar = Calendar.new()
  expect calendar.add(booking("ann", 10, 11, setup: 900))
  expect [-15m - 1us, -15m, -1us, 0s, 1h].map(offset => calendar.setting_up(at(10) + offset))
    == ["-", "ann", "ann", "-", "-"]
  expect calendar.hold_at(at(10) - 1us) is none
}

test "set-up time keeps nobody out, and gives way to an earlier booking and its set-up time" {
  short = Period { start: at(9) + 30m, end: at(9) + 45m }
  holds = [
    booking("ann", 10, 11, setup: 3600),
    Hold { stay: "bo", term: :booking(short), setup: 900 },
  ]
  first = each(0, 1)
  var calendar = Calendar.new()
  expect calendar.add(holds[first]) and calendar.add(holds[1 - first])
  expect [0m, 15m, 30m, 45m].map(offset => calendar.setting_up(at(9) + offset))
    == ["ann", "bo", "-", "ann"]
}

test "an earlier booking is set up first, even if a later one's set-up time began before" {
  var calendar = Calendar.new()
  for (stay, start, setup) in [("cy", 20m, 3600), ("ann", 0m, 60), ("bo", 10m, 1200)] {
    period = Period { start: at(10) + start, end: at(10) + start + 10m }
    expect calendar.add(Hold { stay, term: :booking(period), setup })
  }

  expect [-40m, -10m, -1m].map(offset => calendar.setting_up(at(10) + offset))
    == ["cy", "bo", "ann"]
}
