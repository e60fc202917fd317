// Every change that the desk can make. One that fails is discarded whole, so these needn't undo
// their edits when they refuse.
part of hotel

const max_rooms_per_stay = 32  // This counts the rooms that it has booked or is invited to.
const max_bookings_per_room = 256
const max_guests_per_booking = 500
const max_devices_per_room = 16
const max_public_devices = 64

// ## Stays

pub fn Hotel.visit(edit self, stay: StayId, key: KeyHash) {
  if @stays.has(stay) { fail Refusal.exists }
  @stays.insert(stay, Stay { key })
}

pub fn Hotel.arrive(edit self, stay: StayId, key: KeyHash, room: RoomId, now: Moment) {
  @visit(stay, key)
  @join(stay, room, now)
}

// The stay leaves its whole suite, and keeps its bookings and invitations.
pub fn Hotel.move(edit self, stay: StayId, room: RoomId, now: Moment) {
  @release_everywhere(stay, hold => hold.term is :whole_stay)
  @join(stay, room, now)
}

pub fn Hotel.join(edit self, stay: StayId, room: RoomId, now: Moment) {
  @add_hold(room, Hold { stay, term: :whole_stay }, now)
}

pub fn Hotel.split(edit self, stay: StayId, room: RoomId) {
  @check_stay(stay)
  if not @release(room, hold => hold == Hold { stay, term: :whole_stay }) { fail Refusal.not_held }
}

pub fn Hotel.book(
  edit self,
  stay: StayId,
  room: RoomId,
  period: Period,
  now: Moment,
  setup: Setup = 0,
) {
  if period.end <= now { fail Refusal.past }
  @add_hold(room, Hold { stay, term: :booking(period), setup }, now)
}

pub fn Hotel.cancel(edit self, stay: StayId, room: RoomId, start: Moment) {
  @check_stay(stay)
  was_booked = @release(room, hold => {
    hold.stay == stay and hold.term is :booking(period) and period.start == start
  })

  if not was_booked { fail Refusal.not_held }
}

pub fn Hotel.check_out(edit self, stay: StayId) {
  @check_stay(stay)
  @release_everywhere(stay, _ => true)
  @stays.remove(stay)
}

fn Hotel.check_stay(self, stay: StayId) {
  if not @stays.has(stay) { fail Refusal.no_stay }
}

fn Hotel.pass_of(self, stay: StayId) -> Pass {
  Pass { stay, key: @stays.get(stay)?.key else fail Refusal.no_stay }
}

// ## Meetings

// The guest lists are as they were, except that those of bookings which have gone have gone too.
spec fn Hotel.keeps_guests(self, earlier: Hotel) -> Bool {
  every slot: Slot {
    if earlier.is_booked(slot) and not @is_booked(slot) {
      @guest_lists.row(slot) is none
    } else {
      identical(@guest_lists.row(slot), earlier.guest_lists.row(slot))
    }
  }
}

pub fn Hotel.invite(
  edit self,
  host: StayId,
  room: RoomId,
  start: Moment,
  guest: StayId,
  now: Moment,
) {
  pass = @pass_of(guest)
  slot = @open_booking(host, room, start, now)
  var guests = @guests_of(slot)
  if guest == host or guests.has(pass) { fail Refusal.exists }
  if guests.size >= max_guests_per_booking { fail Refusal.full }
  guests.push(pass)
  @set_guests(slot, guests)
  @check_room_quota(pass, now)
}

pub fn Hotel.uninvite(
  edit self,
  host: StayId,
  room: RoomId,
  start: Moment,
  guest: StayId,
  now: Moment,
) {
  pass = @pass_of(guest)
  slot = @open_booking(host, room, start, now)
  guests = @guests_of(slot)
  if not guests.has(pass) { fail Refusal.not_held }
  @set_guests(slot, guests.filter(other => other != pass))
}

// Without `setup`, the booking keeps what it had.
pub fn Hotel.rebook(
  edit self,
  host: StayId,
  room: RoomId,
  start: Moment,
  to: Slot,
  now: Moment,
  setup: Setup? = none,
) {
  guests = @guests_of(@open_booking(host, room, start, now))
  booking = @hold_at(room, start) else panic("a booking has its room at its start")
  @cancel(host, room, start)
  @book(host, to.room, to.period, now, setup else booking.setup)
  @set_guests(to, guests)
  for guest in guests { @check_room_quota(guest, now) }
}

// Returns the host's booking that a command names, unless it has ended.
fn Hotel.open_booking(self, host: StayId, room: RoomId, start: Moment, now: Moment) -> Slot {
  claim if succeeds {
    result.room == room
      and result.period.start == start
      and now < result.period.end
      and @has_booking(host, room, result.period)
  }

  @check_stay(host)
  slot = @booking_at(host, room, start) else fail Refusal.not_held
  if slot.period.end <= now { fail Refusal.not_held }
  slot
}

fn Hotel.drop_guests(edit self, slots: [Slot]) {
  claim every slot: Slot {
    identical(
      @guest_lists.row(slot),
      if slots.has(slot) { none } else { (old self).guest_lists.row(slot) },
    )
  }

  for slot in slots { @guest_lists.remove(slot) }
}

fn Hotel.set_guests(edit self, slot: Slot, take passes: List<Pass>) {
  if passes.is_empty() {
    @guest_lists.remove(slot)
  } else {
    @guest_lists.put(slot, GuestList { passes })
  }
}

// ## Rooms

fn Hotel.add_hold(edit self, room: RoomId, hold: Hold, now: Moment) {
  claim if succeeds {
    @has_hold(room, hold)
      and @stays.row(hold.stay) is not none
      and every place: RoomId, other: Hold {
        (place == room and other == hold) or @keeps(old self, place, other, now)
      }
  }

  claim if succeeds and not hold.term.has_ended(now) {
    not (old self).has_hold(room, hold) and @keeps_guests(old self)
  }

  pass = @pass_of(hold.stay)
  @make_way(room, hold, now)

  var calendar = @rooms.get(room) else Calendar.new()
  if not calendar.add(hold) { fail Refusal.room_taken }
  if calendar.holds.size > max_bookings_per_room { fail Refusal.full }
  @rooms.put(room, calendar)
  @check_room_quota(pass, now)
}

fn Hotel.check_room_quota(self, pass: Pass, now: Moment) {
  var rooms = Set<RoomId>()
  for room in @rooms_of(pass.stay) {
    has_room = @rooms.read(room, calendar => {
      calendar.holds.any(hold => hold.stay == pass.stay and not hold.term.has_ended(now))
    })

    if has_room == true { rooms.add(room) }
  }

  for slot in @invitations_of(pass) {
    if now < slot.period.end { rooms.add(slot.room) }
  }

  if rooms.size > max_rooms_per_stay { fail Refusal.full }
}

// Returns whether any of the room's holds matched. A booking's invitations go with it.
fn Hotel.release(edit self, room: RoomId, matches: pure fn(Hold) -> Bool) -> Bool {
  claim every place: RoomId, hold: Hold {
    @has_hold(place, hold)
      == ((old self).has_hold(place, hold) and not (place == room and matches(hold)))
  }

  claim @keeps_guests(old self)

  var calendar = @rooms.get(room) else return false
  slots = calendar.holds.filter_map(hold => if matches(hold) { hold.slot(room) } else { none })
  @drop_guests(slots)
  if not calendar.remove_where(matches) { return false }
  if calendar.holds.is_empty() { @rooms.remove(room) } else { @rooms.put(room, calendar) }
  true
}

fn Hotel.release_everywhere(edit self, stay: StayId, matches: pure fn(Hold) -> Bool) {
  claim every room: RoomId, hold: Hold {
    @has_hold(room, hold)
      == ((old self).has_hold(room, hold) and not (hold.stay == stay and matches(hold)))
  }

  claim @keeps_guests(old self)

  rooms = @rooms_of(stay)
  for done, room in rooms {
    invariant every place: RoomId, hold: Hold {
      @has_hold(place, hold)
        == ((old self).has_hold(place, hold)
          and not (hold.stay == stay and matches(hold) and rooms[..done].has(place)))
    }

    _ = @release(room, hold => hold.stay == stay and matches(hold))
  }
}

// ## Devices

pub fn Hotel.install(edit self, id: DeviceId, device: Device) {
  if @devices.has(id) { fail Refusal.exists }
  @devices.insert(id, device)
  if @devices.count_by(it => it.room, device.room) > max_devices_per_room { fail Refusal.full }
  if @devices.count_by(it => it.is_public, true) > max_public_devices { fail Refusal.full }
}

pub fn Hotel.remove(edit self, id: DeviceId) {
  if not @devices.has(id) { fail Refusal.no_device }
  @devices.remove(id)
}
