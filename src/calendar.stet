// Who has one room, and when. Guest rooms and meeting rooms differ only in how they're held.
import server/store
import ./ids { RoomId, StayId }

// It includes its start and not its end, so one booking can begin as another ends.
pub data Period { start: Moment, end: Moment } where start < end

pub Period is Ordered

// Where and when a booking is. No two bookings of a room overlap, so this tells them apart.
pub data Slot is Ordered { room: RoomId, period: Period }

pub type Term = whole_stay | booking(Period)

pub fn Term.covers(self, time: Moment) -> Bool {
  match self {
    :whole_stay => true
    :booking(period) => period.start <= time < period.end
  }
}

pub fn Term.has_ended(self, now: Moment) -> Bool { self is :booking(period) and period.end <= now }

// Nobody knows when a stay will end, so it overlaps everything.
fn Term.overlaps(self, other: Term) -> Bool {
  match (self, other) {
    (:booking(a), :booking(b)) => a.start < b.end and b.start < a.end
    else => true
  }
}

pub data Hold { stay: StayId, term: Term }

// Returns none unless it's a booking.
pub fn Hold.slot(self, room: RoomId) -> Slot? {
  if @term is :booking(period) { Slot { room, period } } else { none }
}

pub type Calendar { pub readonly holds: List<Hold> = [] }
  // allow(slow-guard): hotel.stet limits the number of holds on a room.
  claim every a in @holds {
    every b in @holds { a == b or not a.term.overlaps(b.term) }
  }

pub Calendar is store.Row

pub fn Calendar.new() -> Calendar { Calendar {} }

pub spec fn Calendar.is_held_by(self, stay: StayId, time: Moment) -> Bool {
  any hold in @holds { hold.stay == stay and hold.term.covers(time) }
}

// Nobody else has my room while I do.
pub proof fn room_is_never_shared(calendar: Calendar, me: StayId, other: StayId, time: Moment) {
  require calendar.is_held_by(me, time), calendar.is_held_by(other, time)
  claim me == other
}

pub fn Calendar.hold_at(self, time: Moment) -> Hold? {
  claim every hold: Hold {
    (result == hold) == (@holds.has(hold) and hold.term.covers(time))
  }

  @holds.first_where(hold => hold.term.covers(time))
}

// Returns false if the room is taken for any of that time.
pub fn Calendar.add(edit self, hold: Hold) -> Bool {
  claim result == not (old @holds).any(other => other.term.overlaps(hold.term))
  claim @holds == if result { old @holds + [hold] } else { old @holds }

  if @holds.any(other => other.term.overlaps(hold.term)) { return false }
  @holds.push(hold)
  true
}

// Returns whether it removed any.
pub fn Calendar.remove_where(edit self, matches: pure fn(Hold) -> Bool) -> Bool {
  claim every hold: Hold {
    @holds.has(hold) == ((old @holds).has(hold) and not matches(hold))
  }

  claim result == (old @holds).any(hold => matches(hold))

  size_before = @holds.size
  @holds.retain(hold => not matches(hold))
  @holds.size < size_before
}
