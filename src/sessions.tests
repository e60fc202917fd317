// Runs a phone beside devices that keep changing, on a network that's slow but loses nothing.
import json { Json }
import random
import ./broker { Broker }
import ./hotel { Device }
import ./ids
import ./view { Entry, Tag }
import ./wire

const tick = 100ms
const service_types: List<Text> = List.filled_by(8, i => "type-{i}")

// At each announcement, a device may say something new, go back to what it said before, or come or
// go. Or it may say something new of each service but its last.
type Habit = steady | counts | alternates | blinks | keeps_last

// It's public if it's in the lobby. `period` is in ticks.
data Gadget { room: Text, habit: Habit, period: Int = 5, services: Size = 1, padding: Size = 100 }

fn Gadget.holds_still(self, service: Str) -> Bool {
  @habit is :steady or (@habit is :keeps_last and service == service_types[@services - 1])
}

type Memory = spare | low | comes_and_goes

data OfferedService is Json { service: Text, address: Text = "10.0.0.5:8009", txt: List<Text> }

// Ann starts in room 101. Each gadget's position is its id, its name and its key.
type Run {
  gadgets: List<Gadget>,
  round_trip: Int,  // in ticks
  start: Now,
  ticks: Int = 0,
  memory: Memory = :spare,
  hotel: Hotel = Hotel.new(),
  broker: Broker = Broker.new(),
  session: Text = "",
  list: Map<Tag, Entry> = Map(),
  acks: List<(Int, Int)> = [],  // when each arrives, and its number
}

// The phone says that it knows `known` entries, which gives its list room for that many.
fn Run.new(gadgets: [Gadget], round_trip: Int, known: Size = 0) -> Run {
  var run = Run { gadgets: copy gadgets, round_trip, start: Now.read() }
  run.hotel.arrive("ann", ids.hash_key("ann"), "101", run.start.date)
  for at, Gadget { room, .. } in gadgets {
    run.hotel.install("{at}", Device {
      key: ids.hash_key("{at}"),
      room,
      is_public: room == "lobby",
    })

    run.announce(at)
  }

  subscription = request("subscribe", "ann", 1)
    .put("services", service_types)
    .put("known", List.filled_by(known, i => i.zero_pad(16)))
  some(:subscribed(it)) = run.ask(subscription) else panic("Ann has a stay")
  run.session = it.session
  run
}

fn Run.now(self) -> Now {
  Now { date: @start.date + tick * @ticks, steady: @start.steady + tick * @ticks }
}

fn request(kind: Str, key: Str, number: Int) -> json.Writer {
  json.object().put("type", kind).put("key", key).put("number", number)
}

fn Run.ask(edit self, take fields: json.Writer) -> wire.Reply? {
  bytes = fields.put("session", @session).finish().into_bytes()
  sender = net.fake_sender([10, 0, 0, 1], 1000)
  @broker.respond(@hotel, wire.Datagram { sender, bytes }, @now())
}

fn Run.announce(edit self, at: Int) {
  gadget = copy @gadgets[at]
  round = @ticks / gadget.period
  state = match gadget.habit {
    :counts | :keeps_last => round
    :alternates => round % 2
    :steady | :blinks => 0
  }

  lifetime = if gadget.habit is :blinks and round % 2 == 1 { 0 } else { 86_400 }
  services = service_types[..gadget.services].map(service => OfferedService {
    service,
    txt: ["x".repeat(gadget.padding), "{if gadget.holds_still(service) { 0 } else { state }}"],
  })

  fields = request("announce", "{at}", round + 1).put("name", "{at}").put("lifetime", lifetime)
  expect @ask(fields.put("services", services)) is some(:ok(_))
}

fn Run.move(edit self, room: Str) {
  @hotel.move("ann", room, @now().date)
  @broker.notice(@hotel, :stay("ann"), @now())
}

fn Run.take_tick(edit self) {
  if @ticks % 150 == 0 { expect @ask(request("renew", "ann", 1)) is some(:renewed(_)) }
  @ticks += 1
  for at, gadget in copy @gadgets {
    if gadget.habit is not :steady and @ticks % gadget.period == 0 { @announce(at) }
  }

  while @acks.first() is some((arrival, _)) and arrival <= @ticks {
    _ = @ask(request("ack", "", @acks.remove(0).1))
  }

  @broker.sweep(@hotel, @now())
  has_memory = @memory is :spare or (@memory is :comes_and_goes and @ticks % 20 < 7)
  while @broker.has_work() {
    some((_, :update(update))) = @broker.work(@hotel, @now(), has_memory) else continue
    for tag in update.goodbyes { @list.swap_remove(tag) }
    for entry in update.announcements { @list[entry.tag] = entry }
    @acks.push((@ticks + @round_trip, update.number))
  }
}

fn Run.lists(self, device: Str) -> Bool { @list.any((_, entry) => entry.device == device) }

// The phone has every service that holds still in these rooms, and nothing from other rooms.
fn Run.has_caught_up(self, rooms: [Text]) -> Bool {
  for at, gadget in @gadgets {
    listed = @list.count((_, entry) => entry.device == "{at}")
    if not rooms.has(gadget.room) and listed > 0 { return false }
    if rooms.has(gadget.room) and gadget.habit is :steady and listed != gadget.services {
      return false
    }

    if rooms.has(gadget.room) and gadget.habit is :keeps_last {
      has_last = @list.any((_, it) => it.device == "{at}" and gadget.holds_still(it.service))
      if not has_last { return false }
    }
  }

  true
}

fn Run.catches_up(edit self, rooms: [Text], max_ticks: Int) -> Bool {
  for _ in 0..max_ticks {
    @take_tick()
    if @has_caught_up(rooms) { return true }
  }

  false
}

test "a device that changes faster than the phone can answer doesn't keep others off its list" {
  padding: Size = each(100, 800)
  speakers = List.filled(10, Gadget { room: "lobby", habit: :steady, padding })
  var run = Run([Gadget { room: "101", habit: :counts, padding }] + speakers, round_trip: 6)
  expect run.catches_up(["101", "lobby"], max_ticks: 600)
}

// Each service may need an update of its own, and so may its goodbye. Twenty seconds is enough for
// one, even when it's repeated before the phone can answer.
test "whatever other devices do, those that hold still come and go with the stay" (
  seed: u32,
  memory: Memory,
) {
  var rng = random.new(seed)
  gadgets = List.filled_by(6, _ => Gadget {
    room: ["101", "102", "lobby"][rng.below(3)],
    habit: if rng.below(2) == 0 { :steady } else { Habit.all[rng.below(Habit.all.size)] },
    period: 5 + rng.below(6),
    services: [1, 8][rng.below(2)],
    padding: [0, 300, 800][rng.below(3)],
  })

  max_ticks = 2 * 200 * gadgets.sum(it => it.services)

  // While memory is low, the list has just the room that it needs.
  needed = max(
    gadgets.filter(it => it.room != "101").sum(it => it.services),
    gadgets.filter(it => it.room != "102").sum(it => it.services),
  )
  var run = Run(
    gadgets,
    round_trip: 1 + rng.below(30),
    known: if memory is :spare { 0 } else { Size(needed) },
  )
  run.memory = memory
  expect run.catches_up(["101", "lobby"], max_ticks)

  run.move("102")
  expect run.catches_up(["102", "lobby"], max_ticks)
}

test "a move doesn't wait for a phone that has yet to answer" {
  gadgets = ["101", "102"].map(room => Gadget { room, habit: :steady })
  var run = Run(gadgets, round_trip: 1000)
  for _ in 0..100 { run.take_tick() }
  run.move("102")
  expect run.catches_up(["102"], max_ticks: 1)
}

test "while memory is low, a list can change but not grow, and it catches up afterward" {
  gadgets = ["101", "102"].map(room => Gadget { room, habit: :steady, services: 3, padding: 800 })
  var run = Run(gadgets + [Gadget { room: "103", habit: :steady, services: 8 }], round_trip: 1)
  expect run.catches_up(["101"], max_ticks: 10)

  run.memory = :low
  run.move("102")
  expect run.catches_up(["102"], max_ticks: 10)

  run.move("103")
  expect not run.catches_up(["103"], max_ticks: 300)
  expect run.list.values().map(it => it.device) == ["2", "2", "2"]

  run.memory = :spare
  expect run.catches_up(["103"], max_ticks: 90)
}

test "while memory is low, an amplifier that keeps changing doesn't keep a television off the list" {
  old_room = Gadget { room: "101", habit: :steady, services: 8 }
  amp = Gadget { room: "104", habit: :counts, period: 10, services: 4, padding: 600 }
  var run =
    Run([old_room, amp, Gadget { room: "104", habit: :steady, padding: 600 }], round_trip: 3)
  expect run.catches_up(["101"], max_ticks: 10)
  for _ in 0..10 { run.take_tick() }

  run.memory = :low
  run.move("104")
  for _ in 0..200 {
    run.take_tick()
    expect not run.lists("0") or not (run.lists("1") or run.lists("2"))
  }

  expect run.has_caught_up(["104"])
}
