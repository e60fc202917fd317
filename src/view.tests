import ./calendar { Period }
import ./directory { Announcement }
import ./ids { RoomId, StayId }
import ./names { Name }

type World { hotel: Hotel = Hotel.new(), directory: Directory = Directory.new(), start: Now }

fn World.at(self, hour: Int) -> Now {
  Now { date: @start.date + 1h * hour, steady: @start.steady + 1h * hour }
}

fn pass(stay: StayId) -> Pass { Pass { stay, key: ids.hash_key(stay) } }

// The device offers one service for a day.
fn World.add(edit self, id: DeviceId, room: RoomId, name: Name, kind: ServiceType = "cast") {
  device = Device { key: ids.hash_key(id), room, is_public: room == "lobby" }
  @hotel.install(id, device)
  address = addr.Endpoint.read("10.0.0.5:8009") else panic("it's valid")
  services: List<Service> = [Service { service: kind, address }]
  announcement = Announcement { key: id, number: 1, name, services, lifetime: 86_400 }
  expect @directory.announce(id, device, announcement, @start.steady) is :changed
}

fn World.list(self, stay: StayId, hour: Int = 0, turns: Turns = Turns()) -> List<Entry> {
  var view = View(["cast"])
  view.refresh(@hotel, @directory, pass(stay), @at(hour), turns)
  view.entries
}

fn World.names_seen(self, stay: StayId, hour: Int = 0) -> List<Text> {
  @list(stay, hour).map(entry => entry.name)
}

fn sample_world() -> World {
  var world = World { start: Now.read() }
  world.hotel.arrive("ann", pass("ann").key, "101", world.start.date)
  world.hotel.arrive("bo", pass("bo").key, "201", world.start.date)
  for room in ["101", "102", "201"] { world.add("tv-{room}", room, "TV") }
  world.add("projector", "oak", "Projector")
  world.add("jukebox", "lobby", "Jukebox")
  world
}

test "a stay sees its own devices and the public ones, until their lifetimes end" {
  world = sample_world()
  expect world.list("ann").map(entry => entry.device) == ["tv-101", "jukebox"]
  expect world.names_seen("ann", 23) == ["TV", "Jukebox"]
  expect world.names_seen("ann", 24).is_empty()
}

test "a list goes round from the place that was reached, even if its device has gone" {
  var world = sample_world()
  world.add("amp", "101", "Amp")
  cases: List<(DeviceId, Text)> = [
    ("amp", "tv-101 jukebox amp"),
    ("gone", "tv-101 jukebox amp"),
    ("tv-101", "jukebox amp tv-101"),
    ("jukebox", "amp tv-101 jukebox"),
  ]

  for (device, order) in cases {
    var turns = Turns()
    turns.go_past(device, "cast")
    entries = world.list("ann", turns: turns)
    expect entries.map(it => it.device).join(" ") == order
  }
}

test "a joined suite's televisions are told apart, and other stays aren't affected" {
  var world = sample_world()
  world.hotel.join("ann", "102", world.start.date)
  expect world.names_seen("ann") == ["TV (101)", "TV (102)", "Jukebox"]
  expect world.names_seen("bo") == ["TV", "Jukebox"]
}

test "a device of another type isn't listed, but its name still counts" {
  var world = sample_world()
  world.add("radio", "lobby", "TV", "audio")
  expect world.names_seen("ann") == ["TV (101)", "Jukebox"]
}

test "a public device in the stay's own room is listed once" {
  var world = sample_world()
  world.hotel.join("ann", "lobby", world.start.date)
  expect world.names_seen("ann") == ["TV", "Jukebox"]
}

test "a meeting room's devices are seen only during the booking" {
  var world = sample_world()
  period = Period { start: world.at(1).date, end: world.at(2).date }
  world.hotel.book("ann", "oak", period, world.start.date)
  expect [0, 1, 2].map(hour => world.names_seen("ann", hour).has("Projector"))
    == [false, true, false]
  expect not world.names_seen("bo", 1).has("Projector")

  changes = [0, 1, 2].map(hour => next_change(world.hotel, pass("ann"), world.at(hour).date))
  expect changes == [period.start, period.end, none]
}

// Ann has booked oak for the second hour, and invited Bo.
fn sample_meeting() -> World {
  var world = sample_world()
  period = Period { start: world.at(1).date, end: world.at(2).date }
  world.hotel.book("ann", "oak", period, world.start.date)
  world.hotel.invite("ann", "oak", period.start, "bo", world.start.date)
  world
}

test "a guest sees the meeting room only during the booking, and none of the host's other rooms" {
  world = sample_meeting()
  expect world.list("bo", 1).map(entry => entry.device) == ["tv-201", "projector", "jukebox"]
  expect world.names_seen("bo", 1) == ["TV", "Projector", "Jukebox"]
  for hour in [0, 2] { expect world.names_seen("bo", hour) == ["TV", "Jukebox"] }

  changes = [0, 1, 2].map(hour => next_change(world.hotel, pass("bo"), world.at(hour).date))
  expect changes == [world.at(1).date, world.at(2).date, none]
}

test "a name that clashes in the host's list isn't changed in a guest's" {
  var world = sample_meeting()
  world.add("beamer", "101", "Projector")
  expect world.names_seen("ann", 1).has("Projector (oak)")
  expect world.names_seen("bo", 1).has("Projector")
}

test "a guest who has booked the same room for another time lists its devices once" {
  var world = sample_meeting()
  period = Period { start: world.at(2).date, end: world.at(3).date }
  world.hotel.book("bo", "oak", period, world.start.date)
  for hour in [1, 2] {
    expect world.names_seen("bo", hour) == ["TV", "Projector", "Jukebox"]
  }
}

test "a guest's invitation doesn't pass to a new stay with the same id" {
  var world = sample_meeting()
  world.hotel.check_out("bo")
  key = ids.hash_key("another key")
  world.hotel.visit("bo", key)
  expect world.names_seen("bo", 1).is_empty()
  expect world.hotel.rooms_open_to(Pass { stay: "bo", key }, world.at(1).date).is_empty()
  expect world.hotel.audience("oak", world.at(1).date) == ["ann"]
}

test "set-up time shows the room to the host, and not to a guest" {
  var world = sample_world()
  period = Period { start: world.at(2).date, end: world.at(3).date }
  world.hotel.book("ann", "oak", period, world.start.date, setup: 3600)
  world.hotel.invite("ann", "oak", period.start, "bo", world.start.date)
  audiences: List<List<Text>> = [[], ["ann"], ["ann", "bo"], []]
  for hour, audience in audiences {
    expect world.hotel.audience("oak", world.at(hour).date) == audience
    for stay in ["ann", "bo"] {
      expect world.names_seen(stay, hour).has("Projector") == audience.has(stay)
    }
  }

  changes = [0, 1, 2].map(hour => next_change(world.hotel, pass("ann"), world.at(hour).date))
  expect changes == [world.at(1).date, period.start, period.end]
  expect next_change(world.hotel, pass("bo"), world.start.date) == period.start
}

test "a host who has to wait for the meeting before is looked at again when it ends" {
  var world = sample_world()
  (early, late) = (world.at(1).date + 30m, world.at(2).date)
  world.hotel.book("bo", "oak", Period { start: world.at(0).date, end: early }, world.start.date)
  world.hotel.book("ann", "oak", Period { start: late, end: late + 1h }, world.start.date, 3600)
  expect not world.names_seen("ann", 1).has("Projector")
  expect next_change(world.hotel, pass("ann"), world.at(1).date) == early
  expect world.hotel.audience("oak", early) == ["ann"]
}

test "after a checkout the key shows nothing, even if the stay's id is used again" {
  var world = sample_world()
  world.hotel.check_out("ann")
  expect world.names_seen("ann").is_empty()
  world.hotel.arrive("ann", ids.hash_key("another key"), "101", world.start.date)
  expect world.names_seen("ann").is_empty()
}
