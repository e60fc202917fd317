// The order in which a phone's entries are announced.
//
// An update takes as many entries as fit from the front of the list. A device that keeps changing
// is news again each time, so if it stayed at the front it could fill every update. Entries take
// turns instead: a list that's made anew goes round from the last that the phone acknowledged.
import ./directory { ServiceType }
import ./hotel { Device, Hotel }
import ./ids { DeviceId }
import ./view { Entry }

// What stays the same when an entry is replaced.
data Place { device: DeviceId, service: ServiceType }

// How far one phone has got. It has no place at first, nor once it has caught up.
pub type Turns { reached: Place? = none }

pub fn Turns.new() -> Turns { Turns {} }

pub fn Turns.go_past(edit self, device: DeviceId, service: ServiceType) {
  @reached = Place { device, service }
}

pub fn Turns.start_over(edit self) { @reached = none }

// In every round, a guest's private devices go before the public ones.
fn goes_later(device: Device) -> Bool { device.is_public }

// A phone with no place is told of the devices in this order.
pub fn line_up(edit devices: List<(DeviceId, Device)>) { devices.sort_by(it => goes_later(it.1)) }

// This needs only a place, so that a round can go on even if the entry that was there has gone. A
// device that has been removed counts as private.
fn rank(hotel: Hotel, device: DeviceId, service: Str) -> (Bool, Str, Str) {
  (hotel.devices.read(device, it => goes_later(it)) == true, device[..], service)
}

// Puts the entries that come after the phone's place first.
pub fn Turns.go_round(self, edit entries: List<Entry>, hotel: Hotel) {
  place = @reached else return
  last = rank(hotel, place.device, place.service)
  entries.sort_by(entry => {
    own = rank(hotel, entry.device, entry.service)
    has_had_its_turn = own <= last
    (has_had_its_turn, own)
  })
}
