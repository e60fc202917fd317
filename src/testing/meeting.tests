// The day that the tests of meetings start from.
import server/scenarios { kill, move_clock, start }
import ./day { Day, with_broker }

const meeting_devices: List<(Text, Text)> = [
  ("tv-101", "101"),
  ("tv-102", "102"),
  ("screen", "oak"),
  ("board", "elm"),
]

// It's 09:00, and then `minutes` later. Ann has booked oak from 10:00 to 11:00, and invited Bo.
pub fn with_meeting(minutes: Int, setup: Str = "", scenario: fn(edit Day)) {
  with_broker(day => {
    for (id, room) in meeting_devices { day.add_tv(id, room) }
    for (stay, room) in [("ann", "101"), ("bo", "102"), ("cy", "103")] {
      day.check_in(stay, room)
      _ = day.news(stay)
    }

    expect day.run("book ann oak 10:00 11:00 {setup}") == "ok"
    expect day.run("invite ann oak 10:00 bo") == "ok"
    move_clock(1m * minutes)
    for stay in ["ann", "bo"] { _ = day.news(stay) }
    scenario(edit day)
  })
}

// It's that many minutes after 09:00, and Ann's meeting has set-up time from 09:45.
pub fn with_setup(minutes: Int, scenario: fn(edit Day)) {
  with_meeting(minutes, setup: "900", day => scenario(edit day))
}

// Kills the broker and starts it again, and has the devices announce.
pub fn restart(edit day: Day) {
  kill()
  start([])
  for (id, _) in meeting_devices { expect day.announce(id) == "ok" }
}

// What the phones list, as `Day.list` gives it.
pub const ann_alone = "tv-101: TV"
pub const ann_in_oak = "screen: TV (oak), tv-101: TV (101)"
pub const bo_alone = "tv-102: TV"
pub const bo_in_oak = "screen: TV (oak), tv-102: TV (102)"
