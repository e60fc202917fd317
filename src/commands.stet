// The front desk's commands. README.md describes each.
import json { Json }
import ./calendar { Hold, Period, Slot }
import ./hotel { Device, Hotel }
import ./ids { DeviceId, KeyHash, RoomId, StayId }
import ./notices { Subject }

pub data OfStay { stay: StayId }
pub data OfRoom { stay: StayId, room: RoomId }

pub data Booking { stay: StayId, room: RoomId, start: Moment, end: Moment }
  where start < end, "must start before it ends"

pub data OfBooking { stay: StayId, room: RoomId, start: Moment }
pub data Invitation { stay: StayId, room: RoomId, start: Moment, guest: StayId }

pub data Rebooking {
  stay: StayId,
  room: RoomId,
  start: Moment,
  to_room: RoomId,
  to_start: Moment,
  to_end: Moment,
} where to_start < to_end, "must start before it ends"

fn Rebooking.to(self) -> Slot {
  Slot { room: @to_room, period: Period { start: @to_start, end: @to_end } }
}

pub data Installation { device: DeviceId, room: RoomId, public: Bool = false }
pub data OfDevice { device: DeviceId }

pub type Command =
  | arrive(OfRoom)
  | visit(OfStay)
  | move(OfRoom)
  | join(OfRoom)
  | split(OfRoom)
  | book(Booking)
  | cancel(OfBooking)
  | invite(Invitation)
  | uninvite(Invitation)
  | rebook(Rebooking)
  | checkout(OfStay)
  | install(Installation)
  | remove(OfDevice)

pub Command is Json { tag = :member("type") }

pub fn Command.gives_key(self) -> Bool { self is :arrive(_) | :visit(_) | :install(_) }

// These have to work when the store is full, or a guest would keep what isn't theirs.
pub fn Command.ends_access(self) -> Bool {
  claim result
    or (self is not :uninvite(_) | :remove(_)
      and every room: RoomId, hold: Hold { not @takes(room, hold) })

  self is :move(_) | :split(_) | :cancel(_) | :uninvite(_) | :rebook(_) | :checkout(_) | :remove(_)
}

// Returns whom the command may affect. Ask before it runs, since a booking's guest list goes with
// it.
pub fn Command.subjects(self, hotel: Hotel) -> List<Subject> {
  match self {
    :arrive(it) | :move(it) | :join(it) | :split(it) => [:stay(it.stay)]
    :visit(it) => [:stay(it.stay)]
    :book(it) => [:stay(it.stay)]
    :cancel(OfBooking { stay, room, start }) | :rebook(Rebooking { stay, room, start, .. }) =>
      host_and_guests(hotel, stay, hotel.bookings_at(stay, room, start))
    :invite(it) | :uninvite(it) => [:stay(it.guest)]
    :checkout(it) => host_and_guests(hotel, it.stay, hotel.bookings_of(it.stay))
    :install(it) => [:device(it.device)]
    :remove(it) => [:device(it.device)]
  }
}

fn host_and_guests(hotel: Hotel, host: StayId, bookings: [Slot]) -> List<Subject> {
  var stays = Set<StayId>()
  stays.add(host)
  for slot in bookings {
    for guest in hotel.guests_of(slot) { stays.add(guest.stay) }
  }

  stays.map(stay => Subject.stay(stay))
}

spec fn Command.gives(self, room: RoomId, hold: Hold) -> Bool {
  match self {
    :arrive(it) | :move(it) | :join(it) =>
      room == it.room and hold.stay == it.stay and hold.term is :whole_stay
    :book(it) => room == it.room
      and hold.stay == it.stay
      and hold.term is :booking(period)
      and period.start == it.start
      and period.end == it.end
    :rebook(it) => room == it.to_room
      and hold.stay == it.stay
      and hold.term is :booking(period)
      and period.start == it.to_start
      and period.end == it.to_end
    :visit(_)
      | :split(_)
      | :cancel(_)
      | :invite(_)
      | :uninvite(_)
      | :checkout(_)
      | :install(_)
      | :remove(_) => false
  }
}

spec fn Command.takes(self, room: RoomId, hold: Hold) -> Bool {
  match self {
    :move(it) => room != it.room and hold.stay == it.stay and hold.term is :whole_stay
    :split(it) => room == it.room and hold.stay == it.stay and hold.term is :whole_stay
    :cancel(it) => room == it.room
      and hold.stay == it.stay
      and hold.term is :booking(period)
      and period.start == it.start
    :rebook(it) => room == it.room
      and hold.stay == it.stay
      and hold.term is :booking(period)
      and period.start == it.start
      and not @gives(room, hold)
    :checkout(it) => hold.stay == it.stay
    :arrive(_)
      | :visit(_)
      | :join(_)
      | :book(_)
      | :invite(_)
      | :uninvite(_)
      | :install(_)
      | :remove(_) => false
  }
}

// `new_key` is for a command that gives one out.
pub fn Command.apply(self, edit hotel: Hotel, new_key: KeyHash, now: Moment) {
  // It gives and takes the rooms that it names, and leaves the rest alone.
  claim if succeeds {
    every room: RoomId, hold: Hold {
      if @gives(room, hold) {
        hotel.has_hold(room, hold)
      } else if @takes(room, hold) {
        not hotel.has_hold(room, hold)
      } else {
        hotel.keeps(old hotel, room, hold, now)
      }
    }
  }

  // Only an arrival or a visit starts a stay, and only a checkout ends one. Its key never changes.
  claim if succeeds {
    every stay: StayId {
      match self {
        :arrive(OfRoom { stay: id, .. }) | :visit(OfStay { stay: id }) if id == stay =>
          (old hotel).stays.row(stay) is none and hotel.stays.row(stay)?.key == new_key
        :checkout(it) if it.stay == stay => hotel.stays.row(stay) is none
        else => hotel.stays.row(stay) == (old hotel).stays.row(stay)
      }
    }
  }

  // A device stays as it was installed until it's removed.
  claim if succeeds {
    every id: DeviceId {
      match self {
        :install(it) if it.device == id => (old hotel).devices.row(id) is none
          and hotel.devices.row(id) is some(device)
          and device.key == new_key
          and device.room == it.room
          and device.is_public == it.public
        :remove(it) if it.device == id => hotel.devices.row(id) is none
        else => hotel.devices.row(id) == (old hotel).devices.row(id)
      }
    }
  }

  // What there is to take away can always be taken.
  claim match self {
    :split(OfRoom { stay, .. }) | :cancel(OfBooking { stay, .. }) => succeeds
      == ((old hotel).stays.row(stay) is not none and any room: RoomId, hold: Hold {
        @takes(room, hold) and (old hotel).has_hold(room, hold)
      })
    :checkout(it) => succeeds == ((old hotel).stays.row(it.stay) is not none)
    :remove(it) => succeeds == ((old hotel).devices.row(it.device) is not none)
    else => true
  }

  match self {
    :arrive(it) => hotel.arrive(it.stay, new_key, it.room, now)
    :visit(it) => hotel.visit(it.stay, new_key)
    :move(it) => hotel.move(it.stay, it.room, now)
    :join(it) => hotel.join(it.stay, it.room, now)
    :split(it) => hotel.split(it.stay, it.room)
    :book(it) => hotel.book(it.stay, it.room, Period { start: it.start, end: it.end }, now)
    :cancel(it) => hotel.cancel(it.stay, it.room, it.start)
    :invite(it) => hotel.invite(it.stay, it.room, it.start, it.guest, now)
    :uninvite(it) => hotel.uninvite(it.stay, it.room, it.start, it.guest, now)
    :rebook(it) => hotel.rebook(it.stay, it.room, it.start, it.to(), now)
    :checkout(it) => hotel.check_out(it.stay)
    :install(it) =>
      hotel.install(it.device, Device { key: new_key, room: it.room, is_public: it.public })
    :remove(it) => hotel.remove(it.device)
  }
}
