// A plain model of the hotel, written from README.md. It calls none of the real code.
//
// Its times are in seconds from the start of the test. Holds go by `date`, which can be set, and
// no run lasts long enough for a booking to be 48 hours old.
import ../view { Entry }
import ./requests { OfferedService }

pub data ModelHold {
  stay: Text,
  room: Text,
  start: Int = -never_ends,
  end: Int = never_ends,
  setup: Int = 0,
  guests: List<Text> = [],
}

pub data ModelDevice {
  key: Text,
  room: Text,
  is_public: Bool,
  services: List<OfferedService> = [],
  name: Text = "",
  expires: Int = 0,
}

pub const never_ends = 1 << 40

pub data Model {
  time: Int = 0,
  date: Int = 0,
  keys: Map<Text, Text> = Map(),  // by stay
  holds: List<ModelHold> = [],
  devices: Map<Text, ModelDevice> = Map(),
}

// ## Commands
// Each returns whether it's allowed. If it isn't, it may have left the model half changed.

pub fn Model.visit(edit self, stay: Str, key: Str) -> Bool { @keys.put(stay, key) is none }

pub fn Model.arrive(edit self, stay: Str, room: Str, key: Str) -> Bool {
  @visit(stay, key) and @join(stay, room)
}

pub fn Model.move(edit self, stay: Str, room: Str) -> Bool {
  _ = @drop_holds(it => it.stay == stay and it.end == never_ends)
  @join(stay, room)
}

pub fn Model.join(edit self, stay: Str, room: Str) -> Bool { @take_room(ModelHold { stay, room }) }

pub fn Model.split(edit self, stay: Str, room: Str) -> Bool {
  @drop_holds(it => it == ModelHold { stay, room })
}

pub fn Model.check_out(edit self, stay: Str) -> Bool {
  _ = @drop_holds(it => it.stay == stay)
  for edit hold in @holds { hold.guests.retain(guest => guest != stay) }
  @keys.swap_remove(stay) is not none
}

pub fn Model.install(edit self, id: Str, device: ModelDevice) -> Bool {
  @devices.put(id, device) is none
}

pub fn Model.remove(edit self, id: Str) -> Bool { @devices.swap_remove(id) is not none }

pub fn Model.book(edit self, booking: ModelHold, setup: Int?) -> Bool {
  @take_room(ModelHold { ..booking, setup: setup else 0 })
}

fn Model.take_room(edit self, hold: ModelHold) -> Bool {
  in_the_way = @holds.filter(other => {
    other.room == hold.room and max(other.start, hold.start) < min(other.end, hold.end)
  })

  if in_the_way.any(it => it.end > @date) or not @keys.has(hold.stay) { return false }
  @holds.retain(it => not in_the_way.has(it))
  @holds.push(hold)
  true
}

fn Model.drop_holds(edit self, matches: fn(ModelHold) -> Bool) -> Bool {
  had_any = @holds.any(hold => matches(hold))
  @holds.retain(hold => not matches(hold))
  had_any
}

// Returns the host's booking with this room and start, unless it has ended.
fn Model.find_booking(self, named: ModelHold) -> Size? {
  @holds.find_where(it => {
    (it.stay, it.room, it.start) == (named.stay, named.room, named.start)
      and @date < it.end < never_ends
  })
}

// Even a booking that has ended can be canceled.
pub fn Model.cancel(edit self, named: ModelHold) -> Bool {
  @drop_holds(it => {
    (it.stay, it.room, it.start) == (named.stay, named.room, named.start) and it.end != never_ends
  })
}

pub fn Model.invite(edit self, named: ModelHold, guest: Str) -> Bool {
  at = @find_booking(named) else return false
  if not @keys.has(guest) or guest == named.stay or @holds[at].guests.has(guest) { return false }
  @holds[at].guests.push(guest)
  true
}

pub fn Model.uninvite(edit self, named: ModelHold, guest: Str) -> Bool {
  at = @find_booking(named) else return false
  @holds[at].guests.remove(@holds[at].guests.find(guest) else return false)
  true
}

pub fn Model.rebook(edit self, named: ModelHold, to: ModelHold, setup: Int?) -> Bool {
  booking = @holds.remove(@find_booking(named) else return false)
  moved = ModelHold { ..to, guests: booking.guests, setup: setup else booking.setup }
  to.end > @date and @take_room(moved)
}

// ## What a phone should have

// A host sees the room from the set-up time on, except while an earlier booking's host does.
fn Model.shows_host(self, hold: ModelHold) -> Bool {
  hold.start - hold.setup <= @date < hold.end
    and not @holds.any(
      it => it.room == hold.room and it.start < hold.start and it.start - it.setup <= @date < it.end
    )
}

// Returns each device and type that a phone with this key should have.
pub fn Model.list_for(self, key: Str, types: [Text]) -> Set<(Text, Text)> {
  var list = Set<(Text, Text)>()
  for stay, stay_key in @keys {
    for id, device in @devices {
      has_room = @holds.any(
        it => it.room == device.room
          and ((it.stay == stay and @shows_host(it))
            or (it.guests.has(stay) and it.start <= @date < it.end))
      )
      if stay_key == key and (has_room or device.is_public) and @time < device.expires {
        for it in device.services {
          if types.has(it.service) { list.add((id, it.service)) }
        }
      }
    }
  }

  list
}

// Returns whether the entry says what its own device last announced.
pub fn Model.is_current(self, entry: Entry) -> Bool {
  device = @devices.get(entry.device) else return false
  told = OfferedService { service: entry.service, address: "{entry.address}", txt: entry.txt.value }
  device.services.has(told)
    and (entry.name == device.name or entry.name.starts_with("{device.name} ({device.room})"))
}
