// The front desk's commands. README.md describes each.
import json { Json }
import ./hotel { Hotel }
import ./ids { KeyHash, StayId }

pub data OfStay { stay: StayId }

pub type Command = arrive(OfStay) | checkout(OfStay)

pub Command is Json { tag = :member("type") }

pub fn Command.gives_key(self) -> Bool { self is :arrive(_) }

// `new_key` is for a command that gives one out.
pub fn Command.apply(self, edit hotel: Hotel, new_key: KeyHash) {
  match self {
    :arrive(it) => hotel.arrive(it.stay, new_key)
    :checkout(it) => hotel.check_out(it.stay)
  }
}
