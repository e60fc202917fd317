// What the front desk has published. This is all that the broker saves. Here are the saved types,
// and the rules for every write.
part hotel/lookups, hotel/access, hotel/changes, hotel/ended_bookings

import server/saved_state
import server/store
import ./calendar { Calendar, Hold, Period, Setup, Slot, Term }
import ./ids { DeviceId, Id, KeyHash, RoomId, StayId }
import ./wire { Number, Refusal }

pub data Stay { key: KeyHash }

pub data StayIndexes { key: store.Index<KeyHash> }

pub StayIndexes is store.Indexes<StayId, Stay> {
  fn add_keys(edit self, _id: StayId, stay: Stay) { @key.add_unique(stay.key) }
}

// What a phone signed in with. It has the key as well, since the desk may use a stay's id again.
pub data Pass { stay: StayId, key: KeyHash }

pub data RoomIndexes { stay: store.Index<Text> }

pub RoomIndexes is store.Indexes<RoomId, Calendar> {
  fn add_keys(edit self, _room: RoomId, calendar: Calendar) {
    claim every stay: Text {
      @stay.has(stay) == ((old @stay).has(stay) or any hold in calendar.holds { hold.stay == stay })
    }

    for hold in calendar.holds { @stay.add(hold.stay) }
  }
}

// Who is invited to one booking. A guest's checkout ends their pass, and leaves it here until the
// list is next written. Rewriting all of a guest's lists could be too much for one change.
pub data GuestList { passes: List<Pass> }

pub data GuestIndexes { key: store.Index<KeyHash> }

pub GuestIndexes is store.Indexes<Slot, GuestList> {
  fn add_keys(edit self, _slot: Slot, list: GuestList) {
    claim every key: KeyHash {
      @key.has(key) == ((old @key).has(key) or any pass in list.passes { pass.key == key })
    }

    for pass in list.passes { @key.add(pass.key) }
  }
}

// Only the desk says where a device is and who may see it. The device has no say in either.
pub data Device { key: KeyHash, room: RoomId, is_public: Bool }

pub data DeviceIndexes {
  key: store.Index<KeyHash>,
  room: store.Index<Text>,
  is_public: store.Index<Bool>,
}

pub DeviceIndexes is store.Indexes<DeviceId, Device> {
  fn add_keys(edit self, _id: DeviceId, device: Device) {
    @key.add_unique(device.key)
    @room.add(device.room)
    @is_public.add(device.is_public)
  }
}

// How a terminal's latest command ended, so that a copy of it gets the same reply.
pub data Receipt { number: Number, fingerprint: [u8; 32], outcome: Outcome }
pub type Outcome = done | gave_key(salt: List<u8>) | refused(Refusal)

pub type Hotel {
  pub readonly stays: store.Table<StayId, Stay, store.InMemory, StayIndexes> = store.Table(),
  pub readonly rooms: store.Table<RoomId, Calendar, store.InMemory, RoomIndexes> = store.Table(),
  pub readonly guest_lists: store.Table<Slot, GuestList, store.InMemory, GuestIndexes> =
    store.Table(),
  pub readonly devices: store.Table<DeviceId, Device, store.InMemory, DeviceIndexes> =
    store.Table(),
  pub receipts: store.Table<Id, Receipt> = store.Table(),
}

pub Hotel is store.Tables

pub Hotel is saved_state.Stored {
  fn rules(before: Hotel, after: Hotel, edit tx: saved_state.Tx) {
    numbers_rise = after.receipts.all_changes(before.receipts, (_, earlier, later) => {
      (earlier?.number else 0) < (later?.number else 0)
    })

    tx.guard_rule("a terminal's commands take effect once each, and in order", numbers_rise)

    // Otherwise the next stay with that id would inherit the room.
    rooms_are_freed = after.stays.all_changes(before.stays, (stay, _, _) => {
      after.stays.has(stay) or after.rooms.count_by(it => it.stay, stay) == 0
    })

    tx.guard_rule("a checkout frees all of the stay's rooms", rooms_are_freed)

    if not tx.skips_proof {
      proved require if before.has_no_stray_holds() { after.has_no_stray_holds() }
      proved require if before.has_no_stray_guests() { after.has_no_stray_guests() }
    }
  }
}

pub const database = saved_state.Database<Hotel>.new()

pub fn Hotel.new() -> Hotel { Hotel {} }

// Every room is held by a current stay, so a new one that's given an old id inherits nothing.
pub spec fn Hotel.has_no_stray_holds(self) -> Bool {
  every room: RoomId, hold: Hold {
    if @has_hold(room, hold) { @stays.row(hold.stay) is not none }
  }
}

pub proof fn new_hotel_has_no_stray_holds() { claim Hotel {}.has_no_stray_holds() }

// Every guest list has its booking, so a new booking in the same place inherits no guests.
pub spec fn Hotel.has_no_stray_guests(self) -> Bool {
  every slot: Slot { @guest_lists.row(slot) is none or @is_booked(slot) }
}

pub proof fn new_hotel_has_no_stray_guests() { claim Hotel {}.has_no_stray_guests() }
