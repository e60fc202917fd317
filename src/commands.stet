// The front desk's commands. README.md describes each.
import json { Json }
import ./calendar { Hold, Period, Setup, Slot }
import ./hotel { Device, Hotel, Pass }
import ./ids { DeviceId, KeyHash, RoomId, StayId }
import ./notices { Subject }

pub data OfStay { stay: StayId }
pub data OfRoom { stay: StayId, room: RoomId }

// A `setup` that's left out stays out of the command's fingerprint, so older receipts still match.
pub data Booking { stay: StayId, room: RoomId, start: Moment, end: Moment, setup: Setup? = none }
  where start < end, "must start before it ends"

pub Booking is Json { null_is_none = false }

fn Booking.slot(self) -> Slot {
  Slot { room: @room, period: Period { start: @start, end: @end } }
}

pub data OfBooking { stay: StayId, room: RoomId, start: Moment }
pub data Invitation { stay: StayId, room: RoomId, start: Moment, guest: StayId }

pub data Rebooking {
  stay: StayId,
  room: RoomId,
  start: Moment,
  to_room: RoomId,
  to_start: Moment,
  to_end: Moment,
  setup: Setup? = none,
} where to_start < to_end, "must start before it ends"

pub Rebooking is Json { null_is_none = false }

fn Rebooking.to(self) -> Slot {
  Slot { room: @to_room, period: Period { start: @to_start, end: @to_end } }
}

pub data Installation { device: DeviceId, room: RoomId, public: Bool = false }
pub data OfDevice { device: DeviceId }

pub type Command =
  | arrive(OfRoom)
  | visit(OfStay)
  | move(OfRoom)
  | join(OfRoom)
  | split(OfRoom)
  | book(Booking)
  | cancel(OfBooking)
  | invite(Invitation)
  | uninvite(Invitation)
  | rebook(Rebooking)
  | checkout(OfStay)
  | install(Installation)
  | remove(OfDevice)

pub Command is Json { tag = :member("type") }

pub fn Command.gives_key(self) -> Bool { self is :arrive(_) | :visit(_) | :install(_) }

// These have to work when the store is full, or a guest would keep what isn't theirs.
pub fn Command.ends_access(self) -> Bool {
  claim result
    or (self is not :uninvite(_) | :remove(_)
      and every room: RoomId, hold: Hold { not @takes(room, hold) })

  self is :move(_) | :split(_) | :cancel(_) | :uninvite(_) | :rebook(_) | :checkout(_) | :remove(_)
}

// Returns whom the command may affect. Ask before it runs, since a booking's guest list goes with
// it.
pub fn Command.subjects(self, hotel: Hotel) -> List<Subject> {
  match self {
    :arrive(it) | :move(it) | :join(it) | :split(it) => [:stay(it.stay)]
    :visit(it) => [:stay(it.stay)]
    :book(it) => [Subject.stay(it.stay)] + later_hosts(hotel, it.slot())
    :cancel(it) => affected_by_booking(hotel, it.stay, it.room, it.start)
    :rebook(it) =>
      affected_by_booking(hotel, it.stay, it.room, it.start) + later_hosts(hotel, it.to())
    :invite(it) | :uninvite(it) => [:stay(it.guest)]
    :checkout(it) => affected_by(hotel, it.stay, hotel.bookings_of(it.stay))
    :install(it) => [:device(it.device)]
    :remove(it) => [:device(it.device)]
  }
}

fn later_hosts(hotel: Hotel, booking: Slot) -> List<Subject> {
  hotel.hosts_giving_way_to(booking).map(host => Subject.stay(host))
}

fn affected_by_booking(hotel: Hotel, host: StayId, room: RoomId, start: Moment) -> List<Subject> {
  booking = hotel.booking_at(host, room, start) else return [:stay(host)]
  affected_by(hotel, host, [booking])
}

// Returns the host, the bookings' guests, and the hosts whose set-up time gives way to them.
fn affected_by(hotel: Hotel, host: StayId, bookings: [Slot]) -> List<Subject> {
  claim result.has(:stay(host))
  claim every slot in bookings {
    (every guest in hotel.guests_of(slot) { result.has(:stay(guest.stay)) })
      and every other in hotel.hosts_giving_way_to(slot) { result.has(:stay(other)) }
  }

  var stays = Set<StayId>()
  stays.add(host)
  for done, slot in bookings {
    invariant every it in bookings[..done] {
      (every guest in hotel.guests_of(it) { stays.has(guest.stay) })
        and every other in hotel.hosts_giving_way_to(it) { stays.has(other) }
    }

    stays.extend(hotel.guests_of(slot).map(guest => guest.stay))
    stays.extend(hotel.hosts_giving_way_to(slot))
  }

  stays.map(stay => Subject.stay(stay))
}

spec fn Command.gives(self, before: Hotel, room: RoomId, hold: Hold) -> Bool {
  match self {
    :arrive(it) | :move(it) | :join(it) =>
      room == it.room and hold.stay == it.stay and hold.term is :whole_stay
    :book(it) => room == it.room
      and hold.stay == it.stay
      and hold.term is :booking(period)
      and period.start == it.start
      and period.end == it.end
      and hold.setup == (it.setup else 0)
    :rebook(it) => room == it.to_room
      and hold.stay == it.stay
      and hold.term is :booking(period)
      and period.start == it.to_start
      and period.end == it.to_end
      and any earlier: Hold {
        before.has_hold(it.room, earlier)
          and is_booking(earlier, it.stay, it.start)
          and hold.setup == (it.setup else earlier.setup)
      }
    :visit(_)
      | :split(_)
      | :cancel(_)
      | :invite(_)
      | :uninvite(_)
      | :checkout(_)
      | :install(_)
      | :remove(_) => false
  }
}

// A `rebook` that changes nothing takes a hold and gives it back.
spec fn Command.takes(self, room: RoomId, hold: Hold) -> Bool {
  match self {
    :move(it) => room != it.room and hold.stay == it.stay and hold.term is :whole_stay
    :split(it) => room == it.room and hold.stay == it.stay and hold.term is :whole_stay
    :cancel(OfBooking { stay, room: named, start })
      | :rebook(Rebooking { stay, room: named, start, .. }) =>
        room == named and is_booking(hold, stay, start)
    :checkout(it) => hold.stay == it.stay
    :arrive(_)
      | :visit(_)
      | :join(_)
      | :book(_)
      | :invite(_)
      | :uninvite(_)
      | :install(_)
      | :remove(_) => false
  }
}

// A command names a booking of a room by its host and its start.
pub spec fn is_booking(hold: Hold, host: StayId, start: Moment) -> Bool {
  hold.stay == host and hold.term is :booking(period) and period.start == start
}

// Says whether a current stay is invited to a booking that's there once the command has run.
spec fn Command.leaves_invited(self, before: Hotel, guest: Pass, room: RoomId, hold: Hold) -> Bool {
  match self {
    :invite(it) | :uninvite(it)
      if it.guest == guest.stay and it.room == room and is_booking(hold, it.stay, it.start) =>
        self is :invite(_)
    :rebook(it) if @gives(before, room, hold) => any earlier: Hold {
      is_booking(earlier, it.stay, it.start) and before.is_invited(guest, it.room, earlier)
    }
    else => before.is_invited(guest, room, hold)
  }
}

// `new_key` is for a command that gives one out.
pub fn Command.apply(self, edit hotel: Hotel, new_key: KeyHash, now: Moment) {
  // It gives and takes the rooms that it names, and leaves the rest alone.
  claim if succeeds {
    every room: RoomId, hold: Hold {
      if @gives(old hotel, room, hold) {
        hotel.has_hold(room, hold)
      } else if @takes(room, hold) {
        not hotel.has_hold(room, hold)
      } else {
        hotel.keeps(old hotel, room, hold, now)
      }
    }
  }

  claim if succeeds and (old hotel).has_no_stray_guests() { hotel.has_no_stray_guests() }

  // A rebooking never takes the place of another booking.
  claim if succeeds and self is :rebook(it) {
    every room: RoomId, hold: Hold {
      if @gives(old hotel, room, hold) and (old hotel).has_hold(room, hold) {
        room == it.room and is_booking(hold, it.stay, it.start)
      }
    }
  }

  // Only `invite` makes an invitation, which then stays with its booking until it's taken back.
  claim if succeeds and (old hotel).has_no_stray_guests() {
    every guest: Pass, room: RoomId, hold: Hold {
      if hotel.honors(guest) and hotel.has_hold(room, hold) {
        hotel.is_invited(guest, room, hold) == @leaves_invited(old hotel, guest, room, hold)
      } else {
        not hotel.is_invited(guest, room, hold) or (old hotel).is_invited(guest, room, hold)
      }
    }
  }

  // Only an arrival or a visit starts a stay, and only a checkout ends one. Its key never changes.
  claim if succeeds {
    every stay: StayId {
      match self {
        :arrive(OfRoom { stay: id, .. }) | :visit(OfStay { stay: id }) if id == stay =>
          (old hotel).stays.row(stay) is none and hotel.stays.row(stay)?.key == new_key
        :checkout(it) if it.stay == stay => hotel.stays.row(stay) is none
        else => hotel.stays.row(stay) == (old hotel).stays.row(stay)
      }
    }
  }

  // A device stays as it was installed until it's removed.
  claim if succeeds {
    every id: DeviceId {
      match self {
        :install(it) if it.device == id => (old hotel).devices.row(id) is none
          and hotel.devices.row(id) is some(device)
          and device.key == new_key
          and device.room == it.room
          and device.is_public == it.public
        :remove(it) if it.device == id => hotel.devices.row(id) is none
        else => hotel.devices.row(id) == (old hotel).devices.row(id)
      }
    }
  }

  // What there is to take away can always be taken.
  claim match self {
    :split(OfRoom { stay, .. }) | :cancel(OfBooking { stay, .. }) => succeeds
      == ((old hotel).stays.row(stay) is not none and any room: RoomId, hold: Hold {
        @takes(room, hold) and (old hotel).has_hold(room, hold)
      })
    :uninvite(it) => succeeds
      == ((old hotel).stays.row(it.stay) is not none and any guest: Pass, hold: Hold {
        guest.stay == it.guest
          and (old hotel).honors(guest)
          and is_booking(hold, it.stay, it.start)
          and not hold.term.has_ended(now)
          and (old hotel).is_invited(guest, it.room, hold)
      })
    :checkout(it) => succeeds == ((old hotel).stays.row(it.stay) is not none)
    :remove(it) => succeeds == ((old hotel).devices.row(it.device) is not none)
    else => true
  }

  match self {
    :arrive(it) => hotel.arrive(it.stay, new_key, it.room, now)
    :visit(it) => hotel.visit(it.stay, new_key)
    :move(it) => hotel.move(it.stay, it.room, now)
    :join(it) => hotel.join(it.stay, it.room, now)
    :split(it) => hotel.split(it.stay, it.room)
    :book(it) => hotel.book(it.stay, it.room, it.slot().period, now, it.setup else 0)
    :cancel(it) => hotel.cancel(it.stay, it.room, it.start)
    :invite(it) => hotel.invite(it.stay, it.room, it.start, it.guest, now)
    :uninvite(it) => hotel.uninvite(it.stay, it.room, it.start, it.guest, now)
    :rebook(it) => hotel.rebook(it.stay, it.room, it.start, it.to(), now, it.setup)
    :checkout(it) => hotel.check_out(it.stay)
    :install(it) =>
      hotel.install(it.device, Device { key: new_key, room: it.room, is_public: it.public })
    :remove(it) => hotel.remove(it.device)
  }
}
