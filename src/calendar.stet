// Who has one room, and when. Guest rooms and meeting rooms differ only in how they're held.
import server/store
import ./ids { RoomId, StayId }

// It includes its start and not its end, so one booking can begin as another ends.
pub data Period { start: Moment, end: Moment } where start < end

pub Period is Ordered

// Where and when a booking is. No two bookings of a room overlap, so this tells them apart.
pub data Slot is Ordered { room: RoomId, period: Period }

pub type Term = whole_stay | booking(Period)

pub fn Term.covers(self, time: Moment) -> Bool {
  match self {
    :whole_stay => true
    :booking(period) => period.start <= time < period.end
  }
}

pub fn Term.has_ended(self, now: Moment) -> Bool { self is :booking(period) and period.end <= now }

// Nobody knows when a stay will end, so it overlaps everything.
fn Term.overlaps(self, other: Term) -> Bool {
  match (self, other) {
    (:booking(a), :booking(b)) => a.start < b.end and b.start < a.end
    else => true
  }
}

// How many seconds before its start a booking's host sees the room.
pub type Setup = Int where 0 <= it <= 3600, "must be 0 to 3600 seconds"

// Set-up time isn't booked time, so it may overlap other holds and their set-up time.
pub data Hold { stay: StayId, term: Term, setup: Setup = 0 } where setup == 0 or term is :booking(_)

pub fn Hold.is_setup_time(self, time: Moment) -> Bool {
  @term is :booking(period) and period.start - 1s * @setup <= time < period.start
}

// Says whether a booking for that period would end during this one's set-up time.
pub fn Hold.gives_way_to(self, earlier: Period) -> Bool {
  @term is :booking(period) and period.start - 1s * @setup < earlier.end <= period.start
}

// Returns none unless it's a booking.
pub fn Hold.slot(self, room: RoomId) -> Slot? {
  if @term is :booking(period) { Slot { room, period } } else { none }
}

pub type Calendar { pub readonly holds: List<Hold> = [] }
  // allow(slow-guard): hotel.stet limits the number of holds on a room.
  claim every a in @holds {
    every b in @holds { a == b or not a.term.overlaps(b.term) }
  }

pub Calendar is store.Row

pub fn Calendar.new() -> Calendar { Calendar {} }

pub spec fn Calendar.is_held_by(self, stay: StayId, time: Moment) -> Bool {
  any hold in @holds { hold.stay == stay and hold.term.covers(time) }
}

// Rule 2 in NOTES.md: nobody else has my room while I do.
pub proof fn room_is_never_shared(calendar: Calendar, me: StayId, other: StayId, time: Moment) {
  require calendar.is_held_by(me, time), calendar.is_held_by(other, time)
  claim me == other
}

pub fn Calendar.hold_at(self, time: Moment) -> Hold? {
  claim every hold: Hold {
    (result == hold) == (@holds.has(hold) and hold.term.covers(time))
  }

  @holds.first_where(hold => hold.term.covers(time))
}

// It's the hold's set-up time, nobody has booked that time, and no earlier booking is being set up.
pub spec fn Calendar.lets_set_up(self, hold: Hold, time: Moment) -> Bool {
  @holds.has(hold)
    and hold.term is :booking(period)
    and 0s < period.start - time <= 1s * hold.setup
    and every other in @holds {
      not other.term.covers(time)
        and not (other.term is :booking(it)
          and it.start < period.start
          and other.is_setup_time(time))
    }
}

// Returns the booking whose host has the room to set up in.
pub fn Calendar.setup_at(self, time: Moment) -> Hold? {
  claim every hold: Hold { (result == hold) == @lets_set_up(hold, time) }
  claim result is not none
    or @holds.any(hold => hold.term.covers(time))
    or not @holds.any(hold => hold.is_setup_time(time))

  if @holds.any(hold => hold.term.covers(time)) { return none }
  waiting = @holds.filter_map(hold => {
    if hold.term is :booking(period) and hold.is_setup_time(time) {
      (period.start, hold)
    } else {
      none
    }
  })

  waiting.min_by(it => it.0)?.1
}

// Returns false if the room is taken for any of that time.
pub fn Calendar.add(edit self, hold: Hold) -> Bool {
  claim result == not (old @holds).any(other => other.term.overlaps(hold.term))
  claim @holds == if result { old @holds + [hold] } else { old @holds }

  if @holds.any(other => other.term.overlaps(hold.term)) { return false }
  @holds.push(hold)
  true
}

// Returns whether it removed any.
pub fn Calendar.remove_where(edit self, matches: pure fn(Hold) -> Bool) -> Bool {
  claim every hold: Hold {
    @holds.has(hold) == ((old @holds).has(hold) and not matches(hold))
  }

  claim result == (old @holds).any(hold => matches(hold))
  claim @holds.size == (old @holds).count(hold => not matches(hold))

  size_before = @holds.size
  @holds.retain(hold => not matches(hold))
  @holds.size < size_before
}

pub fn Hold.overlaps(self, other: Hold) -> Bool { @term.overlaps(other.term) }
