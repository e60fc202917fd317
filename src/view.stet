// Works out what a phone's list should be at this moment.
import addr
import codec
import json { Json }
import sha256
import ./calendar { Hold }
import ./directory { Directory, Offer, Service, ServiceType, Txt }
import ./hotel { Device, Hotel, Pass }
import ./ids { DeviceId, RoomId }
import ./names { Candidate }
import ./turns { Turns }

// Bookings go by the date, and lifetimes by a clock that can't be set.
pub data Now { date: Moment, steady: MonotonicTime }

pub fn Now.read() -> Now { Now { date: Clock.now(), steady: Clock.monotonic() } }

// A hash of the rest of an entry. An entry never changes, and is replaced by one with another tag.
pub type Tag = Text where is_tag(it), "must be a tag from an announcement"

// A phone's own tags come back to it in goodbyes, so they mustn't grow when they're written as
// JSON.
fn is_tag(text: Str) -> Bool {
  text.size == 16 and text.bytes.all(c => c is 'A'..='Z' | 'a'..='z' | '0'..='9' | '-' | '_')
}

// One service of one device, as a phone is told of it.
pub data Entry is Json {
  tag: Tag,
  device: DeviceId,
  name: Text,
  service: ServiceType,
  address: addr.Endpoint,
  txt: Txt,
}

pub fn Entry.new(device: DeviceId, name: Str, offered: Service) -> Entry {
  hash = sha256.sha256("{device}\n{name}\n{json.encode(offered)}")
  tag = Tag.of(codec.base64_url(hash[..12])) else panic("12 bytes make 16 characters of base64url")
  Entry { tag, device, name, service: offered.service, address: offered.address, txt: offered.txt }
}

// Rule 1 in NOTES.md: the stay is current, and the device is public or in a room that the stay
// has or is setting up, or where it's a guest at a meeting.
pub spec fn may_hear(hotel: Hotel, pass: Pass, id: DeviceId, date: Moment) -> Bool {
  hotel.stays.row(pass.stay) is some(stay)
    and stay.key == pass.key
    and hotel.devices.row(id) is some(device)
    and (device.is_public or hotel.admits(pass, device.room, date))
}

// Rule 2: two stays hear about the same private device only during a booking of its room that each
// is the host of or invited to.
pub proof fn private_device_has_one_audience(
  hotel: Hotel,
  mine: Pass,
  theirs: Pass,
  id: DeviceId,
  date: Moment,
) {
  require hotel.devices.row(id) is some(device) and not device.is_public
  require may_hear(hotel, mine, id, date), may_hear(hotel, theirs, id, date)
  claim mine == theirs or any room: RoomId, hold: Hold {
    hotel.devices.row(id)?.room == room
      and hotel.has_hold(room, hold)
      and hold.term is :booking(period)
      and period.start <= date < period.end
      and (hold.stay == mine.stay or hotel.is_invited(mine, room, hold))
      and (hold.stay == theirs.stay or hotel.is_invited(theirs, room, hold))
  }
}

// The offer that the device installed under this id has made, unless its lifetime has ended.
pub spec fn live_offer(hotel: Hotel, directory: Directory, id: DeviceId, now: Now) -> Offer? {
  listing = try directory.listings.get(id)
  if hotel.devices.row(id) != listing.device or now.steady >= listing.expires { return none }
  (try listing.offer).value
}

pub spec fn Entry.is_from(self, offer: Offer) -> Bool {
  any it in offer.services {
    it.service == @service and it.address == @address and it.txt == @txt
  }
}

// The stay may hear of the entry's device, and the entry has that device's own address and details.
pub spec fn may_list(
  hotel: Hotel,
  directory: Directory,
  pass: Pass,
  entry: Entry,
  now: Now,
) -> Bool {
  may_hear(hotel, pass, entry.device, now.date)
    and live_offer(hotel, directory, entry.device, now) is some(offer)
    and entry.is_from(offer)
}

// If devices in one room have the same name, the order here decides which gets which number.
fn devices_for(hotel: Hotel, pass: Pass, date: Moment) -> List<(DeviceId, Device)> {
  claim every it in result {
    may_hear(hotel, pass, it.0, date) and hotel.devices.row(it.0) == it.1
  }

  claim every id: DeviceId {
    if may_hear(hotel, pass, id, date) {
      any it in result { it.0 == id }
    }
  }

  var found = List<(DeviceId, Device)>()
  if not hotel.honors(pass) { return found }

  rooms = hotel.rooms_open_to(pass, date)
  for done, room in rooms {
    invariant every id: DeviceId {
      if may_hear(hotel, pass, id, date)
          and hotel.devices.row(id) is some(device)
          and not device.is_public
          and rooms[..done].has(device.room) {
        any it in found { it.0 == id }
      }
    }

    invariant every it in found {
      may_hear(hotel, pass, it.0, date) and hotel.devices.row(it.0) == it.1
    }

    var private = hotel.devices.all_with_key(it => it.room, room).to_list()
    private.retain(it => not it.1.is_public)
    prove every id: DeviceId {
      if hotel.devices.row(id) is some(device) and not device.is_public and device.room == room {
        any it in private { it.0 == id }
      }
    }

    found.append(private)
  }

  found.append(hotel.devices.all_with_key(it => it.is_public, true).to_list())
  turns.line_up(edit found)
  found
}

// A device that the stay may see, and that has something to offer.
data Sighting { id: DeviceId, room: RoomId, offer: Frozen<Offer> }

fn sightings_for(hotel: Hotel, directory: Directory, pass: Pass, now: Now) -> List<Sighting> {
  claim every it in result {
    may_hear(hotel, pass, it.id, now.date)
      and live_offer(hotel, directory, it.id, now) == it.offer.value
  }

  claim every id: DeviceId {
    if may_hear(hotel, pass, id, now.date) and live_offer(hotel, directory, id, now) is not none {
      any it in result { it.id == id }
    }
  }

  devices_for(hotel, pass, now.date).filter_map(it => sight(directory, it.0, it.1, now))
}

fn sight(directory: Directory, id: DeviceId, device: Device, now: Now) -> Sighting? {
  Sighting { id, room: device.room, offer: try directory.offer(id, device, now.steady) }
}

// The two directories differ only in devices that the stay may not hear of.
pub spec fn look_alike(
  hotel: Hotel,
  pass: Pass,
  one: Directory,
  other: Directory,
  date: Moment,
) -> Bool {
  every id: DeviceId {
    if may_hear(hotel, pass, id, date) { identical(one.listings.get(id), other.listings.get(id)) }
  }
}

pub proof fn hidden_offers_are_not_seen(
  hotel: Hotel,
  one: Directory,
  other: Directory,
  pass: Pass,
  now: Now,
) {
  claim if look_alike(hotel, pass, one, other, now.date) {
    identical(sightings_for(hotel, one, pass, now), sightings_for(hotel, other, pass, now))
  }

  if look_alike(hotel, pass, one, other, now.date) {
    spec devices = devices_for(hotel, pass, now.date)
    prove every it in devices {
      identical(sight(one, it.0, it.1, now), sight(other, it.0, it.1, now))
    }

    prove identical(
      devices.filter_map(it => sight(one, it.0, it.1, now)),
      devices.filter_map(it => sight(other, it.0, it.1, now)),
    )
  }
}

spec fn all_come_from(entries: [Entry], sightings: [Sighting]) -> Bool {
  every entry in entries {
    any it in sightings { it.id == entry.device and entry.is_from(it.offer.value) }
  }
}

spec fn lists_all_of(
  entries: [Entry],
  id: DeviceId,
  services: [Service],
  types: [ServiceType],
) -> Bool {
  every it in services {
    if types.has(it.service) {
      any entry in entries { entry.device == id and entry.service == it.service }
    }
  }
}

spec fn all_are_listed(entries: [Entry], sightings: [Sighting], types: [ServiceType]) -> Bool {
  every it in sightings { lists_all_of(entries, it.id, it.offer.services, types) }
}

// No service of these types is missing, for any device that the stay may hear of.
pub spec fn is_complete(
  hotel: Hotel,
  directory: Directory,
  pass: Pass,
  view: View,
  now: Now,
) -> Bool {
  every id: DeviceId {
    if may_hear(hotel, pass, id, now.date)
        and live_offer(hotel, directory, id, now) is some(offer) {
      lists_all_of(view.entries, id, offer.services, view.types)
    }
  }
}

// A device has an entry for each of its services, and only those can share a name.
pub spec fn names_differ(entries: [Entry]) -> Bool {
  every a in entries {
    every b in entries {
      a.device == b.device or names.likeness(a.name) != names.likeness(b.name)
    }
  }
}

spec fn Entry.shows(self, sighting: Sighting, name: Str) -> Bool {
  @device == sighting.id and @name == name and @is_from(sighting.offer.value)
}

// Names are settled among all of the stay's devices, so its phones agree on them whichever types
// each has asked for.
fn entries_for(sightings: [Sighting], types: [ServiceType]) -> List<Entry> {
  claim all_come_from(result, sightings), names_differ(result)
  claim all_are_listed(result, sightings, types)

  shown = names.resolve(sightings.map(it => Candidate { name: it.offer.name, room: it.room }))
  var entries = List<Entry>()
  for at, sighting in sightings {
    invariant every entry in entries {
      any i in 0..at { entry.shows(sightings[i], shown[i]) }
    }

    invariant all_are_listed(entries, sightings[..at], types)

    for done, offered in sighting.offer.services {
      invariant all_are_listed(entries, sightings[..at], types)
      invariant lists_all_of(entries, sighting.id, sighting.offer.services[..done], types)
      invariant every entry in entries {
        any i in 0..=at { entry.shows(sightings[i], shown[i]) }
      }

      if types.has(offered.service) { entries.push(Entry(sighting.id, shown[at], offered)) }
    }
  }

  entries
}

// One phone's list, with what it was made from. A long list takes many datagrams, and this saves
// naming and hashing all of it for each. It's only a cache, which is freed when memory is low.
pub type View {
  pub readonly types: List<ServiceType>,
  sightings: List<Sighting> = [],
  pub readonly entries: List<Entry> = [],
}
  claim all_come_from(@entries, @sightings)
  claim all_are_listed(@entries, @sightings, @types)
  claim names_differ(@entries)

pub fn View.new(types: [ServiceType]) -> View { View { types } }

// What the stay may see is read again on every call, so nothing here can be out of date.
// A list is put in order when it's made, and keeps that order until it's made again.
pub fn View.refresh(
  edit self,
  hotel: Hotel,
  directory: Directory,
  pass: Pass,
  now: Now,
  turns: Turns,
) {
  claim every entry in @entries { may_list(hotel, directory, pass, entry, now) }
  claim is_complete(hotel, directory, pass, self, now)

  sightings = sightings_for(hotel, directory, pass, now)
  if sightings == @sightings { return }

  var entries = entries_for(sightings, @types)
  turns.go_round(edit entries, hotel)
  self = View { types: @types, entries, sightings }
}

// What `refresh` would make of this view.
pub spec fn View.refreshed(
  self,
  hotel: Hotel,
  directory: Directory,
  pass: Pass,
  now: Now,
  turns: Turns,
) -> View {
  var view = copy self
  view.refresh(hotel, directory, pass, now, turns)
  view
}

pub fn View.free_memory(edit self) { self = View(@types) }

// Returns the next time that the date alone may change the stay's list.
pub fn next_change(hotel: Hotel, pass: Pass, date: Moment) -> Moment? {
  var times = List<Moment>()
  for room in hotel.rooms_of(pass.stay) {
    calendar = hotel.rooms.get(room) else panic("the index only has rooms that exist")

    // During its set-up time, the stay may have to give way to other stays' bookings.
    is_setup_time = calendar.holds.any(hold => hold.stay == pass.stay and hold.is_setup_time(date))
    for hold in calendar.holds {
      if (hold.stay == pass.stay or is_setup_time) and hold.term is :booking(period) {
        times.extend([period.start - 1s * hold.setup, period.start, period.end])
      }
    }
  }

  for slot in hotel.invitations_of(pass) { times.extend([slot.period.start, slot.period.end]) }
  times.filter(time => time > date).min()
}
