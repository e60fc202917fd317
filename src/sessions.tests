// Runs a phone beside devices that keep changing, on a network that's slow but loses nothing.
import random
import ./testing/phone { PhoneList }
import ./testing/requests { ack, announcement, made_up_tags, OfferedService, renewal, subscription }
import ./testing/rig { devices_sender, Rig }

const tick = 100ms
const service_types: List<Text> = List.filled_by(8, i => "type-{i}")

// At each announcement, a device may say something new, go back to what it said before, or come or
// go. Or it may say something new of each service but its last.
type Habit = steady | counts | alternates | blinks | keeps_last

// It's public if it's in the lobby. `period` is in ticks.
data Gadget { room: Text, habit: Habit, period: Int = 5, services: Size = 1, padding: Size = 100 }

fn Gadget.holds_still(self, service: Str) -> Bool {
  @habit is :steady or (@habit is :keeps_last and service == service_types[@services - 1])
}

type Memory = spare | low | comes_and_goes

const anns_phone: Size = 0

// The gadgets compete for updates to Ann's phone. She starts in room 101. Each gadget's position is
// its id, its name and its key.
type Contest {
  rig: Rig,
  gadgets: List<Gadget>,
  round_trip: Int,  // in ticks
  ticks: Int = 0,
  memory: Memory = :spare,
  session: Text = "",
  list: PhoneList = PhoneList(),
  acks: List<(Int, Int)> = [],  // when each arrives, and its number
}

// The phone says that it knows `known` entries, which gives its list room for that many.
fn Contest.new(gadgets: [Gadget], round_trip: Int, known: Size = 0) -> Contest {
  var contest = Contest { rig: Rig(), gadgets: copy gadgets, round_trip }
  contest.rig.run("arrive ann 101")
  for at, Gadget { room, .. } in gadgets {
    contest.rig.run("install {at} {room} {room == "lobby"}")
    contest.announce(at)
  }

  request = subscription("ann", types: service_types, known: made_up_tags(known))
  some(:subscribed(it)) = contest.rig.ask(anns_phone, request) else panic("Ann has a stay")
  contest.session = it.session
  contest
}

fn Contest.announce(edit self, at: Int) {
  gadget = copy @gadgets[at]
  round = @ticks / gadget.period
  state = match gadget.habit {
    :counts | :keeps_last => round
    :alternates => round % 2
    :steady | :blinks => 0
  }

  lifetime = if gadget.habit is :blinks and round % 2 == 1 { 0 } else { 86_400 }
  services = service_types[..gadget.services].map(service => OfferedService {
    service,
    txt: ["x".repeat(gadget.padding), "{if gadget.holds_still(service) { 0 } else { state }}"],
  })

  request = announcement("{at}", round + 1, "{at}", lifetime, services)
  expect @rig.ask(devices_sender, request) is some(:ok(_))
}

fn Contest.move(edit self, room: Str) { @rig.run("move ann {room}") }

fn Contest.take_tick(edit self) {
  if @ticks % 150 == 0 {
    expect @rig.ask(anns_phone, renewal(@session, "ann")) is some(:renewed(_))
  }

  @ticks += 1
  @rig.pass_time(tick)
  for at, gadget in copy @gadgets {
    if gadget.habit is not :steady and @ticks % gadget.period == 0 { @announce(at) }
  }

  while @acks.first() is some((arrival, _)) and arrival <= @ticks {
    _ = @rig.ask(anns_phone, ack(@session, @acks.remove(0).1))
  }

  @rig.has_memory = @memory is :spare or (@memory is :comes_and_goes and @ticks % 20 < 7)
  for (_, reply) in @rig.work() {
    :update(update) = reply else continue
    @list.apply(update.number, update.goodbyes, update.announcements)
    @acks.push((@ticks + @round_trip, update.number))
  }
}

fn Contest.lists(self, device: Str) -> Bool { @list.devices().has(device) }

// The phone has every service that holds still in these rooms, and nothing from other rooms.
fn Contest.has_caught_up(self, rooms: [Text]) -> Bool {
  for at, gadget in @gadgets {
    listed = @list.entries.count(entry => entry.device == "{at}")
    if not rooms.has(gadget.room) and listed > 0 { return false }
    if rooms.has(gadget.room) and gadget.habit is :steady and listed != gadget.services {
      return false
    }

    if rooms.has(gadget.room) and gadget.habit is :keeps_last {
      has_last = @list.entries.any(it => it.device == "{at}" and gadget.holds_still(it.service))
      if not has_last { return false }
    }
  }

  true
}

fn Contest.catches_up(edit self, rooms: [Text], max_ticks: Int) -> Bool {
  for _ in 0..max_ticks {
    @take_tick()
    if @has_caught_up(rooms) { return true }
  }

  false
}

test "a device that changes faster than the phone can answer doesn't keep others off its list" {
  padding: Size = each(100, 800)
  speakers = List.filled(10, Gadget { room: "lobby", habit: :steady, padding })
  var contest = Contest([Gadget { room: "101", habit: :counts, padding }] + speakers, round_trip: 6)
  expect contest.catches_up(["101", "lobby"], max_ticks: 600)
}

// Each service may need an update of its own, and so may its goodbye. Twenty seconds is enough for
// one, even when it's repeated before the phone can answer.
test "whatever other devices do, those that hold still come and go with the stay" (
  seed: u32,
  memory: Memory,
) {
  var rng = random.new(seed)
  gadgets = List.filled_by(6, _ => Gadget {
    room: ["101", "102", "lobby"][rng.below(3)],
    habit: if rng.below(2) == 0 { :steady } else { Habit.all[rng.below(Habit.all.size)] },
    period: 5 + rng.below(6),
    services: [1, 8][rng.below(2)],
    padding: [0, 300, 800][rng.below(3)],
  })

  max_ticks = 2 * 200 * gadgets.sum(it => it.services)

  // While memory is low, the list has just the room that it needs.
  needed = max(
    gadgets.filter(it => it.room != "101").sum(it => it.services),
    gadgets.filter(it => it.room != "102").sum(it => it.services),
  )
  var contest = Contest(
    gadgets,
    round_trip: 1 + rng.below(30),
    known: if memory is :spare { 0 } else { Size(needed) },
  )
  contest.memory = memory
  expect contest.catches_up(["101", "lobby"], max_ticks)

  contest.move("102")
  expect contest.catches_up(["102", "lobby"], max_ticks)
}

test "a move doesn't wait for a phone that has yet to answer" {
  gadgets = ["101", "102"].map(room => Gadget { room, habit: :steady })
  var contest = Contest(gadgets, round_trip: 1000)
  for _ in 0..100 { contest.take_tick() }
  contest.move("102")
  expect contest.catches_up(["102"], max_ticks: 1)
}

test "while memory is low, a list can change but not grow, and it catches up afterward" {
  gadgets = ["101", "102"].map(room => Gadget { room, habit: :steady, services: 3, padding: 800 })
  var contest =
    Contest(gadgets + [Gadget { room: "103", habit: :steady, services: 8 }], round_trip: 1)
  expect contest.catches_up(["101"], max_ticks: 10)

  contest.memory = :low
  contest.move("102")
  expect contest.catches_up(["102"], max_ticks: 10)

  contest.move("103")
  expect not contest.catches_up(["103"], max_ticks: 300)
  expect contest.list.devices() == ["2", "2", "2"]

  contest.memory = :spare
  expect contest.catches_up(["103"], max_ticks: 90)
}

test "while memory is low, an amplifier that keeps changing doesn't keep a television off the list" {
  old_room = Gadget { room: "101", habit: :steady, services: 8 }
  amp = Gadget { room: "104", habit: :counts, period: 10, services: 4, padding: 600 }
  var contest =
    Contest([old_room, amp, Gadget { room: "104", habit: :steady, padding: 600 }], round_trip: 3)
  expect contest.catches_up(["101"], max_ticks: 10)
  for _ in 0..10 { contest.take_tick() }

  contest.memory = :low
  contest.move("104")
  for _ in 0..200 {
    contest.take_tick()
    expect not contest.lists("0") or not (contest.lists("1") or contest.lists("2"))
  }

  expect contest.has_caught_up(["104"])
}
