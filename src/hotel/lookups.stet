// Finds the holds, bookings and invitations in the records, whether or not they're in force.
part of hotel

// ## Rooms

pub spec fn Hotel.has_hold(self, room: RoomId, hold: Hold) -> Bool {
  @rooms.row(room) is some(calendar) and calendar.holds.has(hold)
}

// This includes the rooms that the stay has booked for another time.
pub fn Hotel.rooms_of(self, stay: StayId) -> List<RoomId> {
  claim every room: RoomId, hold: Hold {
    if hold.stay == stay and @has_hold(room, hold) { result.has(room) }
  }

  @rooms.all_with_key(it => it.stay, stay).keys()
}

fn Hotel.hold_at(self, room: RoomId, time: Moment) -> Hold? { (try @rooms.get(room)).hold_at(time) }

// ## Bookings

spec fn Hotel.is_booked(self, slot: Slot) -> Bool {
  any hold: Hold {
    @has_hold(slot.room, hold) and hold.term == :booking(slot.period)
  }
}

pub spec fn Hotel.has_booking(self, host: StayId, room: RoomId, period: Period) -> Bool {
  any hold: Hold {
    @has_hold(room, hold) and hold.stay == host and hold.term == :booking(period)
  }
}

// Returns the host's booking that a command names by its room and start. It may have ended.
pub fn Hotel.booking_at(self, host: StayId, room: RoomId, start: Moment) -> Slot? {
  claim every period: Period {
    if period.start == start and @has_booking(host, room, period) {
      result == Slot { room, period }
    }
  }

  hold = try @hold_at(room, start)
  slot = try hold.slot(room)
  if hold.stay == host and slot.period.start == start { slot } else { none }
}

// This may include bookings that have ended.
pub fn Hotel.bookings_of(self, host: StayId) -> List<Slot> {
  claim every room: RoomId, hold: Hold {
    if hold.stay == host and @has_hold(room, hold) and hold.slot(room) is some(slot) {
      result.has(slot)
    }
  }

  @rooms_of(host).flat_map(room => {
    calendar = @rooms.get(room) else panic("the index only has rooms that exist")
    calendar.holds.filter_map(hold => if hold.stay == host { hold.slot(room) } else { none })
  })
}

// ## Invitations

// The hold is one of the room's bookings, and its guest list has this pass.
pub spec fn Hotel.is_invited(self, guest: Pass, room: RoomId, hold: Hold) -> Bool {
  @has_hold(room, hold)
    and hold.term is :booking(period)
    and @guest_lists.row(Slot { room, period }) is some(list)
    and list.passes.has(guest)
}

// This may include invitations to bookings that have ended.
pub fn Hotel.invitations_of(self, guest: Pass) -> List<Slot> {
  claim every room: RoomId, hold: Hold {
    if @is_invited(guest, room, hold) { hold.slot(room) is some(slot) and result.has(slot) }
  }

  @guest_lists.all_with_key(it => it.key, guest.key).keys()
}

// This leaves out those who have checked out.
pub fn Hotel.guests_of(self, slot: Slot) -> List<Pass> {
  list = @guest_lists.get(slot) else return []
  list.passes.filter(pass => @honors(pass))
}
