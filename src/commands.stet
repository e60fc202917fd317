// The front desk's commands. README.md describes each.
import json { Json }
import ./calendar { Period }
import ./hotel { Device, Hotel }
import ./ids { DeviceId, KeyHash, RoomId, StayId }
import ./notices { Subject }

pub data OfStay { stay: StayId }
pub data OfRoom { stay: StayId, room: RoomId }

pub data Booking { stay: StayId, room: RoomId, start: Moment, end: Moment }
  where start < end, "must start before it ends"

pub data OfBooking { stay: StayId, room: RoomId, start: Moment }
pub data Installation { device: DeviceId, room: RoomId, public: Bool = false }
pub data OfDevice { device: DeviceId }

pub type Command =
  | arrive(OfRoom)
  | move(OfRoom)
  | join(OfRoom)
  | split(OfRoom)
  | book(Booking)
  | cancel(OfBooking)
  | checkout(OfStay)
  | install(Installation)
  | remove(OfDevice)

pub Command is Json { tag = :member("type") }

pub fn Command.gives_key(self) -> Bool { self is :arrive(_) | :install(_) }

// These have to work when the store is full, or a guest would keep what isn't theirs.
pub fn Command.ends_access(self) -> Bool {
  self is :move(_) | :split(_) | :cancel(_) | :checkout(_) | :remove(_)
}

// No command changes what more than one stay has, or more than one device.
pub fn Command.subject(self) -> Subject {
  match self {
    :arrive(it) | :move(it) | :join(it) | :split(it) => :stay(it.stay)
    :book(it) => :stay(it.stay)
    :cancel(it) => :stay(it.stay)
    :checkout(it) => :stay(it.stay)
    :install(it) => :device(it.device)
    :remove(it) => :device(it.device)
  }
}

// `new_key` is for a command that gives one out.
pub fn Command.apply(self, edit hotel: Hotel, new_key: KeyHash, now: Moment) {
  match self {
    :arrive(it) => hotel.arrive(it.stay, new_key, it.room, now)
    :move(it) => hotel.move(it.stay, it.room, now)
    :join(it) => hotel.join(it.stay, it.room, now)
    :split(it) => hotel.split(it.stay, it.room)
    :book(it) => hotel.book(it.stay, it.room, Period { start: it.start, end: it.end }, now)
    :cancel(it) => hotel.cancel(it.stay, it.room, it.start)
    :checkout(it) => hotel.check_out(it.stay)
    :install(it) =>
      hotel.install(it.device, Device { key: new_key, room: it.room, is_public: it.public })
    :remove(it) => hotel.remove(it.device)
  }
}
