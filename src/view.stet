// Works out what a phone's list should be at this moment.
import addr
import codec
import json { Json }
import sha256
import ./directory { Directory, Offer, Service, ServiceType }
import ./hotel { Device, Hotel, Pass }
import ./ids { DeviceId }
import ./names { Candidate }

// Bookings go by the date, and lifetimes by a clock that can't be set.
pub data Now { date: Moment, steady: MonotonicTime }

pub fn Now.read() -> Now { Now { date: Clock.now(), steady: Clock.monotonic() } }

// A hash of the rest of an entry. An entry never changes, and is replaced by one with another tag.
pub type Tag = Text where it.size == 16, "must be a tag from an announcement"

// One service of one device, as a phone is told of it.
pub data Entry is Json {
  tag: Tag,
  device: DeviceId,
  name: Text,
  service: ServiceType,
  address: addr.Endpoint,
  txt: List<Text>,
}

pub fn Entry.new(device: DeviceId, name: Str, offered: Service) -> Entry {
  tag = codec.base64_url(sha256.sha256("{device}\n{name}\n{json.encode(offered)}")[..12])
  Entry { tag, device, name, service: offered.service, address: offered.address, txt: offered.txt }
}

// Returns the stay's private devices, and then the public ones.
fn devices_for(hotel: Hotel, pass: Pass, date: Moment) -> List<(DeviceId, Device)> {
  var found = List<(DeviceId, Device)>()
  if not hotel.honors(pass) { return found }

  for room in hotel.rooms_of(pass.stay) {
    if hotel.holder(room, date) != pass.stay { continue }
    for (id, device) in hotel.devices.all_with_key(it => it.room, room).to_list() {
      if not device.is_public { found.push((id, device)) }
    }
  }

  found + hotel.devices.all_with_key(it => it.is_public, true).to_list()
}

// Names are settled among all of the stay's devices, so its phones agree on them whichever types
// each has asked for.
pub fn list_for(
  hotel: Hotel,
  directory: Directory,
  pass: Pass,
  types: [ServiceType],
  now: Now,
) -> List<Entry> {
  devices = devices_for(hotel, pass, now.date)
  var present = List<Present>()
  for (id, device) in devices {
    offer = directory.offer(id, device, now.steady) else continue
    present.push(Present { id, room: device.room, offer })
  }

  shown_names = names.resolve(present.map(it => Candidate { name: it.offer.name, room: it.room }))
  var entries = List<Entry>()
  for at, device in present {
    for offered in device.offer.services {
      if types.has(offered.service) { entries.push(Entry(device.id, shown_names[at], offered)) }
    }
  }

  entries
}

type Present { id: DeviceId, room: Str, offer: read Offer }

// Returns the next time that one of the stay's bookings starts or ends.
pub fn next_change(hotel: Hotel, pass: Pass, date: Moment) -> Moment? {
  var times = List<Moment>()
  for room in hotel.rooms_of(pass.stay) {
    calendar = hotel.rooms.get(room) else panic("the index only has rooms that exist")
    for hold in calendar.holds {
      if hold.stay == pass.stay and hold.term is :booking(period) {
        times.extend([period.start, period.end])
      }
    }
  }

  times.filter(time => time > date).min()
}
