// What the front desk has published. This is all that the broker saves.
import server/saved_state
import server/store
import ./calendar { Calendar, Hold, Period, Setup, Slot, Term }
import ./ids { DeviceId, Id, KeyHash, RoomId, StayId }
import ./wire { Number, Refusal }

const max_rooms_per_stay = 32  // This counts the rooms that it has booked or is invited to.
const max_bookings_per_room = 256
const max_guests_per_booking = 500
const max_devices_per_room = 16
const max_public_devices = 64

// A booking is kept for this long after its end, in case the date is wrong and is then put right.
const grace = 48h

pub data Stay { key: KeyHash }

pub data StayIndexes { key: store.Index<KeyHash> }

pub StayIndexes is store.Indexes<StayId, Stay> {
  fn add_keys(edit self, _id: StayId, stay: Stay) { @key.add_unique(stay.key) }
}

// What a phone signed in with. It has the key as well, since the desk may use a stay's id again.
pub data Pass { stay: StayId, key: KeyHash }

pub data RoomIndexes { stay: store.Index<Text> }

pub RoomIndexes is store.Indexes<RoomId, Calendar> {
  fn add_keys(edit self, _room: RoomId, calendar: Calendar) {
    claim every stay: Text {
      @stay.has(stay) == ((old @stay).has(stay) or any hold in calendar.holds { hold.stay == stay })
    }

    for hold in calendar.holds { @stay.add(hold.stay) }
  }
}

// Who is invited to one booking. A guest's checkout ends their pass, and leaves it here until the
// list is next written. Rewriting all of a guest's lists could be too much for one change.
pub data GuestList { passes: List<Pass> }

pub data GuestIndexes { key: store.Index<KeyHash> }

pub GuestIndexes is store.Indexes<Slot, GuestList> {
  fn add_keys(edit self, _slot: Slot, list: GuestList) {
    claim every key: KeyHash {
      @key.has(key) == ((old @key).has(key) or any pass in list.passes { pass.key == key })
    }

    for pass in list.passes { @key.add(pass.key) }
  }
}

// Only the desk says where a device is and who may see it. The device has no say in either.
pub data Device { key: KeyHash, room: RoomId, is_public: Bool }

pub data DeviceIndexes {
  key: store.Index<KeyHash>,
  room: store.Index<Text>,
  is_public: store.Index<Bool>,
}

pub DeviceIndexes is store.Indexes<DeviceId, Device> {
  fn add_keys(edit self, _id: DeviceId, device: Device) {
    @key.add_unique(device.key)
    @room.add(device.room)
    @is_public.add(device.is_public)
  }
}

// How a terminal's latest command ended, so that a copy of it gets the same reply.
pub data Receipt { number: Number, fingerprint: [u8; 32], outcome: Outcome }
pub type Outcome = done | gave_key(salt: List<u8>) | refused(Refusal)

pub type Hotel {
  pub readonly stays: store.Table<StayId, Stay, store.InMemory, StayIndexes> = store.Table(),
  pub readonly rooms: store.Table<RoomId, Calendar, store.InMemory, RoomIndexes> = store.Table(),
  pub readonly guest_lists: store.Table<Slot, GuestList, store.InMemory, GuestIndexes> =
    store.Table(),
  pub readonly devices: store.Table<DeviceId, Device, store.InMemory, DeviceIndexes> =
    store.Table(),
  pub receipts: store.Table<Id, Receipt> = store.Table(),
}

pub Hotel is store.Tables

pub Hotel is saved_state.Stored {
  fn rules(before: Hotel, after: Hotel, edit tx: saved_state.Tx) {
    numbers_rise = after.receipts.all_changes(before.receipts, (_, earlier, later) => {
      (earlier?.number else 0) < (later?.number else 0)
    })

    tx.guard_rule("a terminal's commands take effect once each, and in order", numbers_rise)

    // Otherwise the next stay with that id would inherit the room.
    rooms_are_freed = after.stays.all_changes(before.stays, (stay, _, _) => {
      after.stays.has(stay) or after.rooms.count_by(it => it.stay, stay) == 0
    })

    tx.guard_rule("a checkout frees all of the stay's rooms", rooms_are_freed)

    if not tx.skips_proof {
      proved require if before.has_no_stray_holds() { after.has_no_stray_holds() }
      proved require if before.has_no_stray_guests() { after.has_no_stray_guests() }
    }
  }
}

pub const database = saved_state.Database<Hotel>.new()

pub fn Hotel.new() -> Hotel { Hotel {} }

// Every room is held by a current stay, so a new one that's given an old id inherits nothing.
pub spec fn Hotel.has_no_stray_holds(self) -> Bool {
  every room: RoomId, hold: Hold {
    if @has_hold(room, hold) { @stays.row(hold.stay) is not none }
  }
}

pub proof fn new_hotel_has_no_stray_holds() { claim Hotel {}.has_no_stray_holds() }

// Every guest list has its booking, so a new booking in the same place inherits no guests.
pub spec fn Hotel.has_no_stray_guests(self) -> Bool {
  every slot: Slot { @guest_lists.row(slot) is none or @is_booked(slot) }
}

pub proof fn new_hotel_has_no_stray_guests() { claim Hotel {}.has_no_stray_guests() }

// ## Stays
// A change that fails is discarded whole, so these needn't undo their edits when they refuse.

pub fn Hotel.visit(edit self, stay: StayId, key: KeyHash) {
  if @stays.has(stay) { fail Refusal.exists }
  @stays.insert(stay, Stay { key })
}

pub fn Hotel.arrive(edit self, stay: StayId, key: KeyHash, room: RoomId, now: Moment) {
  @visit(stay, key)
  @join(stay, room, now)
}

// The stay leaves its whole suite, and keeps its bookings and invitations.
pub fn Hotel.move(edit self, stay: StayId, room: RoomId, now: Moment) {
  @release_everywhere(stay, hold => hold.term is :whole_stay)
  @join(stay, room, now)
}

pub fn Hotel.join(edit self, stay: StayId, room: RoomId, now: Moment) {
  @add_hold(room, Hold { stay, term: :whole_stay }, now)
}

pub fn Hotel.split(edit self, stay: StayId, room: RoomId) {
  @check_stay(stay)
  if not @release(room, hold => hold == Hold { stay, term: :whole_stay }) { fail Refusal.not_held }
}

pub fn Hotel.book(
  edit self,
  stay: StayId,
  room: RoomId,
  period: Period,
  now: Moment,
  setup: Setup = 0,
) {
  if period.end <= now { fail Refusal.past }
  @add_hold(room, Hold { stay, term: :booking(period), setup }, now)
}

pub fn Hotel.cancel(edit self, stay: StayId, room: RoomId, start: Moment) {
  @check_stay(stay)
  was_booked = @release(room, hold => {
    hold.stay == stay and hold.term is :booking(period) and period.start == start
  })

  if not was_booked { fail Refusal.not_held }
}

pub fn Hotel.check_out(edit self, stay: StayId) {
  @check_stay(stay)
  @release_everywhere(stay, _ => true)
  @stays.remove(stay)
}

pub fn Hotel.pass_for(self, key: KeyHash) -> Pass? {
  (stay, _) = try @stays.find(it => it.key, key)
  Pass { stay, key }
}

pub fn Hotel.honors(self, pass: Pass) -> Bool { @stays.get(pass.stay)?.key == pass.key }

fn Hotel.check_stay(self, stay: StayId) {
  if not @stays.has(stay) { fail Refusal.no_stay }
}

fn Hotel.pass_of(self, stay: StayId) -> Pass {
  Pass { stay, key: @stays.get(stay)?.key else fail Refusal.no_stay }
}

// ## Meetings

spec fn Hotel.is_booked(self, slot: Slot) -> Bool {
  any hold: Hold {
    @has_hold(slot.room, hold) and hold.term == :booking(slot.period)
  }
}

pub spec fn Hotel.has_booking(self, host: StayId, room: RoomId, period: Period) -> Bool {
  any hold: Hold {
    @has_hold(room, hold) and hold.stay == host and hold.term == :booking(period)
  }
}

// The guest lists are as they were, except that those of bookings which have gone have gone too.
spec fn Hotel.keeps_guests(self, earlier: Hotel) -> Bool {
  every slot: Slot {
    if earlier.is_booked(slot) and not @is_booked(slot) {
      @guest_lists.row(slot) is none
    } else {
      identical(@guest_lists.row(slot), earlier.guest_lists.row(slot))
    }
  }
}

// The hold is one of the room's bookings, and its guest list has this pass.
pub spec fn Hotel.is_invited(self, guest: Pass, room: RoomId, hold: Hold) -> Bool {
  @has_hold(room, hold)
    and hold.term is :booking(period)
    and @guest_lists.row(Slot { room, period }) is some(list)
    and list.passes.has(guest)
}

pub fn Hotel.invite(
  edit self,
  host: StayId,
  room: RoomId,
  start: Moment,
  guest: StayId,
  now: Moment,
) {
  pass = @pass_of(guest)
  slot = @open_booking(host, room, start, now)
  var guests = @guests_of(slot)
  if guest == host or guests.has(pass) { fail Refusal.exists }
  if guests.size >= max_guests_per_booking { fail Refusal.full }
  guests.push(pass)
  @set_guests(slot, guests)
  @check_room_quota(pass, now)
}

pub fn Hotel.uninvite(
  edit self,
  host: StayId,
  room: RoomId,
  start: Moment,
  guest: StayId,
  now: Moment,
) {
  pass = @pass_of(guest)
  slot = @open_booking(host, room, start, now)
  guests = @guests_of(slot)
  if not guests.has(pass) { fail Refusal.not_held }
  @set_guests(slot, guests.filter(other => other != pass))
}

// Without `setup`, the booking keeps what it had.
pub fn Hotel.rebook(
  edit self,
  host: StayId,
  room: RoomId,
  start: Moment,
  to: Slot,
  now: Moment,
  setup: Setup? = none,
) {
  guests = @guests_of(@open_booking(host, room, start, now))
  booking = @hold_at(room, start) else panic("a booking has its room at its start")
  @cancel(host, room, start)
  @book(host, to.room, to.period, now, setup else booking.setup)
  @set_guests(to, guests)
  for guest in guests { @check_room_quota(guest, now) }
}

// Returns the host's booking that a command names, unless it has ended.
fn Hotel.open_booking(self, host: StayId, room: RoomId, start: Moment, now: Moment) -> Slot {
  claim if succeeds {
    result.room == room
      and result.period.start == start
      and now < result.period.end
      and @has_booking(host, room, result.period)
  }

  @check_stay(host)
  slot = @bookings_at(host, room, start).first() else fail Refusal.not_held
  if slot.period.end <= now { fail Refusal.not_held }
  slot
}

// There's at most one, which may have ended.
pub fn Hotel.bookings_at(self, host: StayId, room: RoomId, start: Moment) -> List<Slot> {
  claim every period: Period {
    if period.start == start and @has_booking(host, room, period) {
      result.has(Slot { room, period })
    }
  }

  @bookings_in(host, room).filter(slot => slot.period.start == start)
}

// This may include bookings that have ended.
pub fn Hotel.bookings_of(self, host: StayId) -> List<Slot> {
  claim every room: RoomId, hold: Hold {
    if hold.stay == host and @has_hold(room, hold) and hold.slot(room) is some(slot) {
      result.has(slot)
    }
  }

  @rooms_of(host).flat_map(room => @bookings_in(host, room))
}

fn Hotel.bookings_in(self, host: StayId, room: RoomId) -> List<Slot> {
  calendar = @rooms.get(room) else return []
  calendar.holds.filter_map(hold => if hold.stay == host { hold.slot(room) } else { none })
}

// This may include invitations to bookings that have ended.
pub fn Hotel.invitations_of(self, guest: Pass) -> List<Slot> {
  claim every room: RoomId, hold: Hold {
    if @is_invited(guest, room, hold) { hold.slot(room) is some(slot) and result.has(slot) }
  }

  @guest_lists.all_with_key(it => it.key, guest.key).keys()
}

// This leaves out those who have checked out.
pub fn Hotel.guests_of(self, slot: Slot) -> List<Pass> {
  list = @guest_lists.get(slot) else return []
  list.passes.filter(pass => @honors(pass))
}

fn Hotel.drop_guests(edit self, slots: [Slot]) {
  claim every slot: Slot {
    identical(
      @guest_lists.row(slot),
      if slots.has(slot) { none } else { (old self).guest_lists.row(slot) },
    )
  }

  for slot in slots { @guest_lists.remove(slot) }
}

fn Hotel.set_guests(edit self, slot: Slot, take passes: List<Pass>) {
  if passes.is_empty() {
    @guest_lists.remove(slot)
  } else {
    @guest_lists.put(slot, GuestList { passes })
  }
}

// ## Rooms

pub spec fn Hotel.has_hold(self, room: RoomId, hold: Hold) -> Bool {
  @rooms.row(room) is some(calendar) and calendar.holds.has(hold)
}

// This includes the rooms that the stay has booked for another time.
pub fn Hotel.rooms_of(self, stay: StayId) -> List<RoomId> {
  claim every room: RoomId, hold: Hold {
    if hold.stay == stay and @has_hold(room, hold) { result.has(room) }
  }

  @rooms.all_with_key(it => it.stay, stay).keys()
}

fn Hotel.hold_at(self, room: RoomId, time: Moment) -> Hold? { (try @rooms.get(room)).hold_at(time) }

pub spec fn Hotel.lets_set_up(self, host: StayId, room: RoomId, time: Moment) -> Bool {
  @rooms.row(room) is some(calendar)
    and any hold in calendar.holds { hold.stay == host and calendar.lets_set_up(hold, time) }
}

fn Hotel.host_setting_up(self, room: RoomId, time: Moment) -> StayId? {
  claim every host: StayId { (result == host) == @lets_set_up(host, room, time) }

  try @rooms.read(room, calendar => calendar.setup_at(time)?.stay)
}

// Returns those who would lose some of their set-up time to a booking in this slot.
pub fn Hotel.hosts_giving_way_to(self, slot: Slot) -> List<StayId> {
  claim every hold: Hold {
    if @has_hold(slot.room, hold) and hold.gives_way_to(slot.period) { result.has(hold.stay) }
  }

  @rooms.read(slot.room, calendar => {
    calendar.holds.filter(hold => hold.gives_way_to(slot.period)).map(hold => hold.stay)
  }) else []
}

// The stay has the room at that time, is invited to the booking that does, or is setting up there.
pub spec fn Hotel.admits(self, pass: Pass, room: RoomId, time: Moment) -> Bool {
  @lets_set_up(pass.stay, room, time) or any hold: Hold {
    @has_hold(room, hold)
      and hold.term.covers(time)
      and (hold.stay == pass.stay or @is_invited(pass, room, hold))
  }
}

pub fn Hotel.rooms_open_to(self, pass: Pass, time: Moment) -> List<RoomId> {
  claim every room: RoomId { result.has(room) == @admits(pass, room, time) }

  var rooms = @rooms_of(pass.stay)
  invitations = @invitations_of(pass)
  for done, slot in invitations {
    invariant every it in invitations[..done] {
      if it.period.start <= time < it.period.end { rooms.has(it.room) }
    }

    if slot.period.start <= time < slot.period.end { rooms.push_unique(slot.room) }
  }

  rooms.filter(room => @is_open_to(pass, room, time))
}

fn Hotel.is_open_to(self, pass: Pass, room: RoomId, time: Moment) -> Bool {
  claim result == @admits(pass, room, time)

  hold = @hold_at(room, time) else return @host_setting_up(room, time) == pass.stay
  if hold.stay == pass.stay { return true }
  slot = hold.slot(room) else return false
  @guest_lists.read(slot, list => list.passes.has(pass)) == true
}

// Returns the stay that has the room at that time, and any guests of its booking once it has begun.
pub fn Hotel.audience(self, room: RoomId, time: Moment) -> List<StayId> {
  if @host_setting_up(room, time) is some(host) { return [host] }
  hold = @hold_at(room, time) else return []
  slot = hold.slot(room) else return [hold.stay]
  [hold.stay] + @guests_of(slot).map(guest => guest.stay)
}

// The date may be wrong, so a booking that has ended is only lost after 48 hours, or once someone
// has its room for some of its time, or if the room is left with no place for it.
spec fn Hotel.may_have_dropped(self, room: RoomId, hold: Hold, now: Moment) -> Bool {
  hold.term is :booking(period)
    and period.end <= now
    and (period.end <= now - 48h
      or (@rooms.row(room) is some(calendar)
        and (calendar.holds.size == 256 or any other in calendar.holds {
          if other.term is :booking(it) { max(it.start, period.start) < min(it.end, period.end) }
        })))
}

// The hold is there just if it was before, except that one which has ended may have been dropped.
pub spec fn Hotel.keeps(self, earlier: Hotel, room: RoomId, hold: Hold, now: Moment) -> Bool {
  if @has_hold(room, hold) {
    earlier.has_hold(room, hold)
  } else {
    not earlier.has_hold(room, hold) or @may_have_dropped(room, hold, now)
  }
}

fn Hotel.add_hold(edit self, room: RoomId, hold: Hold, now: Moment) {
  claim if succeeds {
    @has_hold(room, hold)
      and @stays.row(hold.stay) is not none
      and every place: RoomId, other: Hold {
        (place == room and other == hold) or @keeps(old self, place, other, now)
      }
  }

  claim if succeeds and not hold.term.has_ended(now) {
    not (old self).has_hold(room, hold) and @keeps_guests(old self)
  }

  pass = @pass_of(hold.stay)

  @release_everywhere(hold.stay, other => other.term.has_ended(now - grace))
  @make_way(room, hold.term, now)

  var calendar = @rooms.get(room) else Calendar.new()
  if not calendar.add(hold) { fail Refusal.room_taken }
  if calendar.holds.size > max_bookings_per_room { fail Refusal.full }
  @rooms.put(room, calendar)
  @check_room_quota(pass, now)
}

// A booking that has ended doesn't keep anyone out, or count toward the room's quota.
fn Hotel.make_way(edit self, room: RoomId, term: Term, now: Moment) {
  claim @keeps_guests(old self)
  claim every place: RoomId, hold: Hold {
    if @has_hold(place, hold) {
      (old self).has_hold(place, hold)
    } else {
      not (old self).has_hold(place, hold)
        or hold.term.has_ended(now - grace)
        or (place == room
          and hold.term.has_ended(now)
          and (hold.term.is_displaced_by(term, now) or @rooms.row(room)?.holds.size == 255))
    }
  }

  _ = @release(room, it => it.term.has_ended(now - grace) or it.term.is_displaced_by(term, now))

  if @crowded_out(room, now) is some(oldest) { _ = @release(room, hold => hold == oldest) }
}

// Returns the booking that ended first, if the room has no place for another beside it.
fn Hotel.crowded_out(self, room: RoomId, now: Moment) -> Hold? {
  try @rooms.read(room, calendar => {
    oldest = try calendar.first_ended(now)
    others = calendar.holds.count(hold => hold != oldest)
    if others == max_bookings_per_room - 1 { some(oldest) } else { none }
  })
}

fn Hotel.check_room_quota(self, pass: Pass, now: Moment) {
  var rooms = Set<RoomId>()
  for room in @rooms_of(pass.stay) {
    has_room = @rooms.read(room, calendar => {
      calendar.holds.any(hold => hold.stay == pass.stay and not hold.term.has_ended(now))
    })

    if has_room == true { rooms.add(room) }
  }

  for slot in @invitations_of(pass) {
    if now < slot.period.end { rooms.add(slot.room) }
  }

  if rooms.size > max_rooms_per_stay { fail Refusal.full }
}

// Returns whether any of the room's holds matched. A booking's invitations go with it.
fn Hotel.release(edit self, room: RoomId, matches: pure fn(Hold) -> Bool) -> Bool {
  claim every place: RoomId, hold: Hold {
    @has_hold(place, hold)
      == ((old self).has_hold(place, hold) and not (place == room and matches(hold)))
  }

  claim @keeps_guests(old self)

  var calendar = @rooms.get(room) else return false
  slots = calendar.holds.filter_map(hold => if matches(hold) { hold.slot(room) } else { none })
  @drop_guests(slots)
  if not calendar.remove_where(matches) { return false }
  if calendar.holds.is_empty() { @rooms.remove(room) } else { @rooms.put(room, calendar) }
  true
}

fn Hotel.release_everywhere(edit self, stay: StayId, matches: pure fn(Hold) -> Bool) {
  claim every room: RoomId, hold: Hold {
    @has_hold(room, hold)
      == ((old self).has_hold(room, hold) and not (hold.stay == stay and matches(hold)))
  }

  claim @keeps_guests(old self)

  rooms = @rooms_of(stay)
  for done, room in rooms {
    invariant every place: RoomId, hold: Hold {
      @has_hold(place, hold)
        == ((old self).has_hold(place, hold)
          and not (hold.stay == stay and matches(hold) and rooms[..done].has(place)))
    }

    _ = @release(room, hold => hold.stay == stay and matches(hold))
  }
}

// ## Devices

pub fn Hotel.install(edit self, id: DeviceId, device: Device) {
  if @devices.has(id) { fail Refusal.exists }
  @devices.insert(id, device)
  if @devices.count_by(it => it.room, device.room) > max_devices_per_room { fail Refusal.full }
  if @devices.count_by(it => it.is_public, true) > max_public_devices { fail Refusal.full }
}

pub fn Hotel.remove(edit self, id: DeviceId) {
  if not @devices.has(id) { fail Refusal.no_device }
  @devices.remove(id)
}

pub fn Hotel.device_with_key(self, key: KeyHash) -> (DeviceId, Device)? {
  @devices.find(it => it.key, key)
}
