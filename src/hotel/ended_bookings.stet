// When a booking that has ended is dropped. The date may be wrong and then be put right, so it's
// kept for 48 hours, unless its time or its place in the room is needed sooner.
//
// Nothing runs on a timer. Apart from a `cancel` or its host's checkout, only `make_way` drops one.
part of hotel

const grace = 48h

fn is_past_grace(booking: Hold, now: Moment) -> Bool { booking.term.has_ended(now - grace) }

// A booking that has ended keeps nobody from having some of its time.
fn is_displaced(booking: Hold, newcomer: Hold, now: Moment) -> Bool {
  booking.term.has_ended(now) and booking.overlaps(newcomer)
}

// Before `newcomer` is added to the room, this drops:
// - its stay's bookings and the room's that ended at least 48 hours ago
// - the room's that have ended and overlap it
// - the room's that ended first, if the room would still have no place for it
fn Hotel.make_way(edit self, room: RoomId, newcomer: Hold, now: Moment) {
  claim @keeps_guests(old self)

  // A booking that's dropped for its place leaves 255, so that the newcomer is the room's 256th.
  claim every place: RoomId, hold: Hold {
    if @has_hold(place, hold) {
      (old self).has_hold(place, hold)
    } else {
      not (old self).has_hold(place, hold)
        or is_past_grace(hold, now)
        or (place == room
          and hold.term.has_ended(now)
          and (is_displaced(hold, newcomer, now) or @rooms.row(room)?.holds.size == 255))
    }
  }

  @release_everywhere(newcomer.stay, hold => is_past_grace(hold, now))
  _ = @release(room, hold => is_past_grace(hold, now) or is_displaced(hold, newcomer, now))
  if @crowded_out(room, now) is some(oldest) { _ = @release(room, hold => hold == oldest) }
}

// Returns the booking that ended first, if the room has no place for another beside it.
fn Hotel.crowded_out(self, room: RoomId, now: Moment) -> Hold? {
  try @rooms.read(room, calendar => {
    oldest = try first_ended(calendar, now)
    others = calendar.holds.count(hold => hold != oldest)
    if others == max_bookings_per_room - 1 { some(oldest) } else { none }
  })
}

fn first_ended(calendar: Calendar, now: Moment) -> Hold? {
  claim if result is some(hold) { calendar.holds.has(hold) and hold.term.has_ended(now) }

  ended = calendar.holds.filter_map(hold => {
    if hold.term is :booking(period) and period.end <= now { (period.end, hold) } else { none }
  })

  ended.min_by(it => it.0)?.1
}

// ## The rule, as every command claims it
// It has its own numbers and calls none of the code above, so that a slip there can't change it.

// The date may be wrong, so a booking that has ended is only lost after 48 hours, or once someone
// has its room for some of its time, or if the room is left with no place for it.
spec fn Hotel.may_have_dropped(self, room: RoomId, hold: Hold, now: Moment) -> Bool {
  hold.term is :booking(period)
    and period.end <= now
    and (period.end <= now - 48h
      or (@rooms.row(room) is some(calendar)
        and (calendar.holds.size == 256 or any other in calendar.holds {
          if other.term is :booking(it) { max(it.start, period.start) < min(it.end, period.end) }
        })))
}

// The hold is there just if it was before, except that one which has ended may have been dropped.
pub spec fn Hotel.keeps(self, earlier: Hotel, room: RoomId, hold: Hold, now: Moment) -> Bool {
  if @has_hold(room, hold) {
    earlier.has_hold(room, hold)
  } else {
    not earlier.has_hold(room, hold) or @may_have_dropped(room, hold, now)
  }
}
