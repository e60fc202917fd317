fn at(hour: Int) -> Moment { Moment.epoch() + 1h * hour }

fn hours(start: Int, end: Int) -> Period { Period { start: at(start), end: at(end) } }

// Ann is in room 101, and Bo is in 201.
fn sample_hotel() -> Hotel {
  var hotel = Hotel.new()
  hotel.arrive("ann", ids.hash_key("ann"), "101", at(0))
  hotel.arrive("bo", ids.hash_key("bo"), "201", at(0))
  hotel
}

test "a suite can be joined and split, but only with a free room" {
  var hotel = sample_hotel()
  hotel.join("ann", "102", at(0))
  expect hotel.rooms_of("ann") == ["101", "102"]
  expect hotel.join("bo", "102", at(0)) fails :room_taken
  expect hotel.split("bo", "102") fails :not_held
  expect hotel.join("cy", "301", at(0)) fails :no_stay

  hotel.split("ann", "101")
  expect hotel.rooms_of("ann") == ["102"]
}

test "a move leaves the whole suite, and keeps bookings" {
  var hotel = sample_hotel()
  hotel.join("ann", "102", at(0))
  hotel.book("ann", "oak", hours(9, 10), at(0))
  hotel.move("ann", "301", at(0))
  expect hotel.rooms_of("ann") == ["301", "oak"]
}

test "a checkout frees the stay's rooms and bookings, and nobody else's" {
  var hotel = sample_hotel()
  hotel.book("ann", "oak", hours(9, 10), at(0))
  hotel.book("bo", "oak", hours(10, 11), at(0))
  hotel.check_out("ann")
  expect hotel.rooms_of("ann").is_empty() and hotel.rooms_of("bo") == ["201", "oak"]
}

test "a stay can cancel one of its own bookings" {
  var hotel = sample_hotel()
  for start in [9, 10] { hotel.book("ann", "oak", hours(start, start + 1), at(0)) }
  expect hotel.rooms_of("ann") == ["101", "oak"]
  expect hotel.cancel("bo", "oak", at(9)) fails :not_held

  hotel.cancel("ann", "oak", at(9))
  expect hotel.audience("oak", at(9)).is_empty() and hotel.audience("oak", at(10)) == ["ann"]
}

test "a booking that has ended can't be made, and keeps nobody out" {
  var hotel = sample_hotel()
  expect hotel.book("ann", "oak", hours(9, 10), at(10)) fails :past
  hotel.book("ann", "oak", hours(9, 10), at(9))
  expect hotel.join("bo", "oak", at(9)) fails :room_taken
  expect hotel.join("bo", "oak", at(10)) succeeds
}

test "a stay's rooms and a room's bookings have quotas, which ended bookings don't use" {
  var hotel = sample_hotel()
  for room in 1..max_rooms_per_stay { hotel.book("ann", "hall-{room}", hours(0, 1), at(0)) }
  for hour in 0..max_bookings_per_room { hotel.book("bo", "oak", hours(hour, hour + 1), at(0)) }

  var draft = copy hotel
  expect draft.join("ann", "102", at(0)) fails :full
  expect draft.book("bo", "oak", hours(900, 901), at(0)) fails :full
  expect hotel.join("ann", "102", at(1)) succeeds
  expect hotel.book("bo", "oak", hours(900, 901), at(1)) succeeds
}

// ## Meetings

// Ann has booked oak from 9 to 10, and invited Bo.
fn sample_meeting() -> Hotel {
  var hotel = sample_hotel()
  hotel.book("ann", "oak", hours(9, 10), at(0))
  hotel.invite("ann", "oak", at(9), "bo", at(0))
  hotel
}

fn Hotel.guests_in(self, room: RoomId, start: Int, end: Int) -> List<Text> {
  @guests_of(Slot { room, period: hours(start, end) }).map(pass => pass.stay)
}

// A refused change is discarded, so this tries it on a copy.
fn Hotel.refusal(self, change: fn(edit Hotel) fails Refusal) -> Refusal? {
  var draft = copy self
  change(edit draft) catch reason { return reason }
  none
}

test "an invitation needs two current stays, then the host's open booking, and then a new guest" {
  cases: List<(StayId, RoomId, Int, StayId, Int, Refusal, Refusal?)> = [
    // The host, room, start, guest and time, and then how `invite` and `uninvite` end.
    ("nobody", "elm", 9, "bo", 0, :no_stay, :no_stay),
    ("ann", "elm", 9, "nobody", 0, :no_stay, :no_stay),
    ("bo", "oak", 9, "bo", 0, :not_held, :not_held),
    ("ann", "oak", 8, "bo", 0, :not_held, :not_held),
    ("ann", "101", 0, "bo", 0, :not_held, :not_held),
    ("ann", "oak", 9, "bo", 10, :not_held, :not_held),
    ("ann", "oak", 9, "ann", 9, :exists, :not_held),
    ("ann", "oak", 9, "bo", 9, :exists, none),
  ]

  hotel = sample_meeting()
  for (host, room, start, guest, now, inviting, uninviting) in cases {
    expect hotel.refusal(it => it.invite(host, room, at(start), guest, at(now))) == inviting
    expect hotel.refusal(it => it.uninvite(host, room, at(start), guest, at(now))) == uninviting
  }
}

test "a booking is named by its start, and not by any other time in it" {
  hotel = sample_meeting()
  expect hotel.booking_at("ann", "oak", at(9)) == Slot { room: "oak", period: hours(9, 10) }
  expect hotel.booking_at("ann", "oak", at(9) + 1ms) is none
}

test "a guest list goes with its booking, and a new booking in its place has no guests" {
  var hotel = sample_meeting()
  match each("cancel", "checkout", "end") {
    "cancel" => hotel.cancel("ann", "oak", at(9))
    "checkout" => hotel.check_out("ann")
    else => hotel.book("bo", "oak", hours(9, 11), at(10))
  }

  expect hotel.guest_lists.size() == 0
}

test "a booking may have 500 guests, not counting those who have checked out" {
  var hotel = sample_meeting()
  for i in 1..=500 { hotel.visit("day-{i}", ids.hash_key("day-{i}")) }
  for i in 1..500 { hotel.invite("ann", "oak", at(9), "day-{i}", at(0)) }
  expect hotel.refusal(it => it.invite("ann", "oak", at(9), "day-500", at(0))) == :full
  expect hotel.refusal(it => it.invite("ann", "oak", at(9), "bo", at(0))) == :exists

  hotel.check_out("bo")
  hotel.visit("bo", ids.hash_key("another key"))
  expect not hotel.guests_in("oak", 9, 10).has("bo")
  hotel.invite("ann", "oak", at(9), "day-500", at(0))
  expect hotel.guest_lists.all().values().map(it => it.passes.size) == [500]
}

test "a room counts once toward a stay's 32 while it's booked or the stay is invited to it" {
  var hotel = sample_meeting()
  for room in 0..29 { hotel.join("bo", "suite-{room}", at(0)) }
  hotel.book("bo", "ash", hours(1, 2), at(0))
  hotel.book("bo", "oak", hours(1, 2), at(0))
  for room in ["ash", "elm", "oak"] { hotel.book("ann", room, hours(14, 15), at(0)) }

  expect hotel.refusal(it => it.join("bo", "202", at(0))) == :full
  expect hotel.refusal(it => it.invite("ann", "elm", at(14), "bo", at(0))) == :full
  expect hotel.refusal(it => it.invite("ann", "ash", at(14), "bo", at(0))) is none
  expect hotel.refusal(it => it.invite("ann", "oak", at(14), "bo", at(0))) is none

  // Bo's own bookings end at 2, and his invitation at 10.
  hotel.invite("ann", "elm", at(14), "bo", at(2))
  expect hotel.refusal(it => it.book("bo", "fir", hours(20, 21), at(9))) == :full
  expect hotel.refusal(it => it.book("bo", "fir", hours(20, 21), at(10))) is none
}

// Tries to move Ann's booking from oak at 9.
fn Hotel.rebooking(self, room: RoomId, start: Int, end: Int, now: Int = 9) -> Refusal? {
  @refusal(it => it.rebook("ann", "oak", at(9), Slot { room, period: hours(start, end) }, at(now)))
}

test "a rebooking takes its guests along, and leaves none behind" {
  var hotel = sample_meeting()
  (room, start, end): (RoomId, Int, Int) =
    each(("oak", 9, 10), ("oak", 9, 12), ("oak", 8, 10), ("elm", 9, 10))
  to = Slot { room, period: hours(start, end) }
  hotel.rebook("ann", "oak", at(9), to, at(9))
  expect hotel.bookings_of("ann") == [to] and hotel.guest_lists.all().keys() == [to]
  expect hotel.guests_in(room, start, end) == ["bo"]
}

test "a rebooking needs an open booking, then a time that isn't past, and then a free room" {
  var hotel = sample_meeting()
  hotel.book("ann", "oak", hours(11, 12), at(0))
  expect hotel.rebooking("201", 7, 8, now: 10) == :not_held
  expect hotel.rebooking("201", 8, 9) == :past
  expect hotel.rebooking("201", 9, 10) == :room_taken
  expect hotel.rebooking("oak", 9, 12) == :room_taken
  expect hotel.rebooking("oak", 9, 11) is none

  hotel.check_out("ann")
  expect hotel.rebooking("201", 7, 8) == :no_stay
}

test "a rebooking isn't counted twice, for the room, the host or a guest" {
  var hotel = sample_meeting()
  for hour in 1..max_bookings_per_room {
    hotel.book("bo", "oak", hours(hour + 20, hour + 21), at(0))
  }

  for hour in 0..max_bookings_per_room {
    hotel.book("bo", "ash", hours(hour + 20, hour + 21), at(0))
  }

  for room in 0..30 { hotel.join("ann", "suite-{room}", at(0)) }
  expect hotel.rebooking("oak", 9, 11) is none and hotel.rebooking("elm", 9, 10) is none
  expect hotel.rebooking("ash", 9, 10) == :full

  // Whoever has another booking of oak would have both rooms.
  for room in 0..29 { hotel.join("bo", "wing-{room}", at(0)) }
  expect hotel.rebooking("elm", 9, 10) == :full
  hotel.split("bo", "201")
  expect hotel.rebooking("elm", 9, 10) is none
  hotel.cancel("bo", "oak", at(21))
  hotel.book("ann", "oak", hours(21, 22), at(0))
  expect hotel.rebooking("elm", 9, 10) == :full
}

// ## Bookings that have ended

// Bo's commands and Ann's moves never need Ann's booking out of the way, nor do her other bookings.
type Errand = move(is_host: Bool) | book(is_host: Bool, in_oak: Bool) | arrive

test "until 48 hours after its end, a meeting outlasts whatever doesn't need its room" (
  errands: List<(Errand, u8)>,
) {
  var hotel = sample_hotel()
  hotel.book("ann", "oak", hours(9, 10), at(0), setup: 900)
  hotel.invite("ann", "oak", at(9), "bo", at(0))
  for i, (errand, hour) in errands.first_items(20) {
    now = at(10 + 48) - 1ms - 1h * (hour % 58)
    match errand {
      :move(is_host) => hotel.move(if is_host { "ann" } else { "bo" }, "room-{i}", now)
      :book(is_host, in_oak) => {
        room: RoomId = if in_oak { "oak" } else { "elm" }
        hotel.book(if is_host { "ann" } else { "bo" }, room, hours(60 + i, 61 + i), now)
      }
      :arrive => hotel.arrive("stay-{i}", ids.hash_key("stay-{i}"), "wing-{i}", now)
    }

    expect hotel.audience("oak", at(9) - 15m) == ["ann"]
    expect hotel.audience("oak", at(9)) == ["ann", "bo"]
  }
}

test "a booking that has ended goes with its guests when its time is given away, or after 48 hours" {
  var hotel = sample_meeting()
  hotel.book("ann", "oak", hours(10, 11), at(0))
  hotel.book("bo", "oak", hours(10, 13), at(12))
  expect hotel.bookings_of("ann") == [Slot { room: "oak", period: hours(9, 10) }]

  match each("arrival", "host", "room") {
    "arrival" => hotel.join("bo", "oak", at(13))
    "host" => hotel.move("ann", "102", at(10 + 48))
    else => hotel.book("bo", "oak", hours(90, 91), at(10 + 48))
  }

  expect hotel.bookings_of("ann").is_empty() and hotel.guest_lists.size() == 0
}

test "a full room gives up just the booking that ended first, and only for another booking" {
  var hotel = sample_hotel()
  slots = List.filled_by(256, i => Slot {
    room: "oak",
    period: Period { start: at(1) + 1m * i, end: at(1) + 1m * (i + 1) },
  })

  for slot in slots.reversed() { hotel.book("ann", "oak", slot.period, at(0)) }
  hotel.invite("ann", "oak", at(1), "bo", at(0))
  hotel.rebook("ann", "oak", slots[255].period.start, slots[255], at(2))
  expect hotel.bookings_of("ann").size == 256

  hotel.book("bo", "oak", hours(9, 10), at(2))
  expect hotel.bookings_of("ann").sorted() == slots[1..] and hotel.guest_lists.size() == 0
}

test "bookings that reopen may take their host past 32 rooms" {
  var hotel = sample_hotel()
  for room in 1..32 { hotel.book("ann", "hall-{room}", hours(9, 10), at(0)) }
  for room in 1..32 { hotel.join("ann", "suite-{room}", at(24)) }
  pass = hotel.pass_of("ann")
  expect [24, 9].map(hour => hotel.rooms_open_to(pass, at(hour)).size) == [32, 63]
}

// ## Devices

fn device(key: Str, room: RoomId, is_public: Bool = false) -> Device {
  Device { key: ids.hash_key(key), room, is_public }
}

test "a device is known by its key until it's removed" {
  var hotel = Hotel.new()
  hotel.install("tv", device("first", "101"))
  expect hotel.install("tv", device("second", "102")) fails :exists
  expect hotel.device_with_key(ids.hash_key("first")) is some(("tv", _))

  hotel.remove("tv")
  expect hotel.remove("tv") fails :no_device
  hotel.install("tv", device("second", "102"))
  expect hotel.device_with_key(ids.hash_key("first")) is none
}

test "a room's devices and the public ones have quotas" {
  var hotel = Hotel.new()
  for i in 0..max_devices_per_room { hotel.install("tv-{i}", device("tv-{i}", "101")) }
  for i in 0..max_public_devices { hotel.install("bar-{i}", device("bar-{i}", "bar-{i}", true)) }
  hotel.install("private", device("private", "102"))

  var draft = copy hotel
  expect draft.install("more", device("more", "101")) fails :full
  expect hotel.install("more", device("more", "102", true)) fails :full
}

// ## The rules for every write
// No command breaks these, so nothing else would notice if one were weakened.

fn receipt(number: Number, outcome: Outcome = :done) -> Receipt {
  Receipt { number, fingerprint: [0; 32], outcome }
}

fn may_save(make_edit: fn(edit Hotel) fails Refusal) -> Bool {
  var before = sample_hotel()
  before.receipts.put("desk", receipt(5))
  var after = copy before, tx = saved_state.fake_tx("", at(0))
  make_edit(edit after)
  saved_state.run_rules(before, after, edit tx)
  tx.broken_rule is none
}

test "a terminal's receipt can only be replaced by one with a higher number" {
  expect may_save(hotel => hotel.receipts.put("desk", receipt(6)))
  expect may_save(hotel => hotel.receipts.put("back", receipt(1)))
  expect not may_save(hotel => hotel.receipts.put("desk", receipt(5, :refused(:full))))
  expect not may_save(hotel => hotel.receipts.put("desk", receipt(4)))
  expect not may_save(hotel => hotel.receipts.remove("desk"))
}

test "a stay can't be removed while it has a room" {
  expect may_save(hotel => hotel.check_out("ann"))
  expect not may_save(hotel => hotel.stays.remove("ann"))
}
