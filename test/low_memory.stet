// Fills the built broker's memory, and checks what it refuses and what it still does. A simulated
// broker has no memory limit, so only a script can show this.
import exec
import tasks
import ./client { cast, Command, longest_id, Phone, Reply, Service, Staff }

// Short strings take the most memory for their size.
fn bulky_services() -> List<Service> {
  List.filled_by(8, i => Service { service: "s{i}", txt: List.filled(200, "a") })
}

// Each needs an update of its own.
fn large_services(types: [Text], version: Int) -> List<Service> {
  types.map(service => Service { service, txt: [version.zero_pad(600)] })
}

fn expect_outcome(what: Str, reply: Reply, expected: Str) {
  if reply.outcome() != expected { panic("{what} got {reply.outcome()}, and not {expected}") }
}

// Waits for the phone's list to have just these devices.
fn expect_list(edit phone: Phone, devices: List<Text>) {
  while phone.list.values().map(it => it.device).sorted() != devices { phone.apply_next_update() }
}

fn repeat_until_unavailable(what: Str, request: fn(Int) -> Reply) {
  for i in 0..20_000 {
    reply = request(i)
    if reply.outcome() != "ok" { return expect_outcome(what, reply, "unavailable") }
  }

  panic("{what} was never refused")
}

// Announcements are refused at 70% of the limit, and arrivals at 75%. The store keeps another 2%
// for commands that end access. The memory in use varies a little, so this goes about a third of
// the way into that reserve, with moves whose new terminals each need a receipt.
// Returns the keys of the devices that announced.
fn fill_memory(edit staff: Staff) -> List<Text> {
  // The store makes a change of its own soon after it starts, which takes memory.
  _ = tasks.sleep(2s)

  var keys = List<Text>()
  repeat_until_unavailable("a new device's announcement", i => {
    key = staff.command("install", "filler-{i}", "store-{i}")
    keys.push(key)
    staff.try_announce(key, "Filler", bulky_services())
  })

  repeat_until_unavailable("an arrival", i => {
    staff.try_command(Command { kind: "arrive", id: longest_id("s", i), room: longest_id("r", i) })
  })

  for i in 0..600 {
    move = Command { kind: "move", id: "bo", room: "201", terminal: longest_id("t", i) }
    expect_outcome("a move", staff.try_command(move), "ok")
  }

  keys
}

// The command comes from a new terminal, so that it needs room for a receipt, whatever it frees.
fn expect_when_full(edit staff: Staff, kind: Str, id: Str, room: Str, expected: Str) {
  // The commands before it may have freed enough for another arrival.
  repeat_until_unavailable("an arrival", i => {
    filler = longest_id("{kind}-{expected}-", i)
    staff.try_command(Command { kind: "arrive", id: filler, room: filler })
  })

  command = Command { kind, id, room, terminal: "{kind}-{expected}" }
  expect_outcome(kind, staff.try_command(command), expected)
}

// Whatever would take more memory is refused, and a device that phones know can carry on.
fn check_refusals(edit staff: Staff, edit phone: Phone, stay_key: Str, radio: Str, spare: Str) {
  expect_outcome("a subscription", client.try_subscribe(stay_key), "unavailable")
  expect_outcome("a first offer", staff.try_announce(spare, "Spare", cast), "unavailable")
  expect_outcome("a new device's goodbye", staff.try_announce(spare, "Spare", []), "ok")
  expect_outcome("an offer after it", staff.try_announce(spare, "Spare", cast), "unavailable")
  expect_outcome(
    "a larger offer",
    staff.try_announce(radio, "Radio", bulky_services()),
    "unavailable",
  )
  expect_outcome("a repeat", staff.try_announce(radio, "Radio", cast), "ok")

  moved: List<Service> = [Service { address: "10.0.0.66:8009" }]
  expect_outcome("a new address", staff.try_announce(radio, "Radio", moved), "ok")
  while not phone.list.values().any(it => it.address == "10.0.0.66:8009") {
    phone.apply_next_update()
  }

  expect_outcome("a goodbye", staff.try_announce(radio, "Radio", []), "ok")
  expect_list(edit phone, ["101", "102", "bar", "oak"])
}

fn check_recovery(edit staff: Staff, fillers: [Text], spare: Str) {
  for key in fillers {
    expect_outcome("a goodbye", staff.try_announce(key, "Filler", []), "ok")
  }

  expect_outcome("a first offer", staff.try_announce(spare, "Spare", cast), "ok")
  var phone = Phone(staff.command("arrive", "cy", "301"), ["cast"])
  expect_list(edit phone, ["spare"])
}

fn check_access_ends(edit staff: Staff, edit phone: Phone) {
  // A terminal repeats a command until it has an answer, so it has to get its refusals too.
  expect_when_full(edit staff, "move", "ann", "201", "room_taken")
  expect_when_full(edit staff, "checkout", "cy", "", "no_stay")

  expect_when_full(edit staff, "split", "ann", "102", "ok")
  expect_list(edit phone, ["101", "bar", "oak"])
  expect_when_full(edit staff, "move", "ann", "103", "ok")
  expect_list(edit phone, ["103", "bar", "oak"])
  expect_when_full(edit staff, "cancel", "ann", "oak", "ok")
  expect_list(edit phone, ["103", "bar"])
  expect_when_full(edit staff, "remove", "bar", "", "ok")
  expect_list(edit phone, ["103"])
  expect_when_full(edit staff, "checkout", "ann", "", "ok")
  expect_list(edit phone, [])
}

fn check_low_memory(edit staff: Staff) {
  for room in ["101", "102", "103", "bar", "oak"] {
    staff.add_device(room, room, room == "bar", "TV {room}", cast)
  }

  spare = staff.command("install", "spare", "301")
  radio = staff.command("install", "radio", "101")
  expect_outcome("an offer", staff.try_announce(radio, "Radio", cast), "ok")

  key = staff.command("arrive", "ann", "101")
  _ = staff.command("join", "ann", "102")
  _ = staff.command("book", "ann", "oak")
  _ = staff.command("arrive", "bo", "201")
  var phone = Phone(key, ["cast"])
  expect_list(edit phone, ["101", "102", "bar", "oak", "radio"])

  fillers = fill_memory(edit staff)
  check_refusals(edit staff, edit phone, key, radio, spare)
  check_access_ends(edit staff, edit phone)
  check_recovery(edit staff, fillers, spare)
}

// The meeting has all 500 guests, so that there's as much to write as there can be.
fn check_meeting(edit staff: Staff) {
  for room in ["oak", "elm"] { staff.add_device(room, room, false, "TV", cast) }
  _ = staff.command("arrive", "bo", "201")
  for room in ["oak", "ash"] { _ = staff.command("book", "bo", room) }
  guests = List.filled_by(500, i => longest_id("g", i))
  keys = guests.map(guest => staff.command("visit", guest, ""))
  for guest in guests { staff.invite("bo", "oak", guest) }
  var phone = Phone(keys[0], ["cast"])
  expect_list(edit phone, ["oak"])

  _ = fill_memory(edit staff)
  expect_when_full(edit staff, "visit", longest_id("v", 0), "", "unavailable")
  invitation = Command { kind: "invite", id: "bo", room: "ash", guest: guests[0] }
  expect_outcome("an invitation", staff.try_command(invitation), "unavailable")

  rebooking = Command { kind: "rebook", id: "bo", room: "oak", to_room: "elm", terminal: "rebook" }
  expect_outcome("a rebooking", staff.try_command(rebooking), "ok")
  expect_list(edit phone, ["elm"])
  ending = Command { ..invitation, kind: "uninvite", room: "elm", terminal: "uninvite" }
  expect_outcome("an uninvite", staff.try_command(ending), "ok")
  expect_list(edit phone, [])
  expect_when_full(edit staff, "checkout", "bo", "", "ok")
}

fn expect_arrival_beside(edit staff: Staff, take phones: List<Phone>) {
  for edit phone in phones { phone.confirm() }
  arrival = staff.try_command(Command { kind: "arrive", id: "bo", room: "201" })
  expect_outcome("an arrival beside {phones.size} phones", arrival, "ok")
}

// Subscriptions are small until they're confirmed. Then these phones' lists would take twice the
// limit.
fn check_long_lists(edit staff: Staff) {
  types = List.filled_by(8, i => "s{i}")
  services = types.map(service => Service { service })
  for i in 0..64 {
    staff.add_device("bar-{i}", "bar-{i}", true, "Bar {i}", services)
  }

  key = staff.command("arrive", "ann", "101")
  phones = List.filled_by(256, _ => Phone.unconfirmed(key, types) else panic("there's memory"))
  expect_arrival_beside(edit staff, phones)
}

// Phones subscribe until they're refused, and each is owed a datagram full of goodbyes.
fn check_many_goodbyes(edit staff: Staff) {
  keys = List.filled_by(8, i => staff.command("arrive", "stay-{i}", "{i}"))
  known = List.filled_by(65, i => i.zero_pad(16))
  var phones = List<Phone>()
  while Phone.unconfirmed(keys[phones.size % 8], ["cast"], known) is some(phone) {
    phones.push(phone)
  }

  expect_arrival_beside(edit staff, phones)
}

// The phone moves to a room with fewer entries, where an amplifier changes faster than they can be
// sent.
fn check_changing_device(edit staff: Staff) {
  types = List.filled_by(8, i => "s{i}")
  staff.add_device("hub", "100", false, "Hub", types.map(service => Service { service }))
  staff.add_device("tv", "104", false, "TV", large_services(types[..1], 0))
  amp = staff.command("install", "amp", "104")
  expect_outcome("an offer", staff.try_announce(amp, "Amp", large_services(types[..4], 0)), "ok")

  key = staff.command("arrive", "cy", "100")
  _ = staff.command("arrive", "bo", "201")
  var phone = Phone(key, types)
  phone.follow_until(8)
  _ = fill_memory(edit staff)
  expect_outcome("a subscription", client.try_subscribe(key), "unavailable")

  _ = staff.command("move", "cy", "104")
  start = Clock.monotonic()
  var changes = 0
  while not phone.list.any((_, it) => it.device == "tv") {
    seconds = (Clock.monotonic() - start).seconds()
    if seconds >= 20 { panic("the television wasn't listed") }
    if changes < seconds {
      changes = seconds
      expect_outcome(
        "a change",
        staff.try_announce(amp, "Amp", large_services(types[..4], changes)),
        "ok",
      )
    }

    phone.apply_next_update(delay: 300ms)
  }

  if phone.list.any((_, it) => it.device == "hub") { panic("both rooms are listed") }
  expect_outcome("a subscription", client.try_subscribe(key), "unavailable")
}

fn main() {
  limit = exec.EnvVar { name: "STET_MEMORY", value: "16M" }
  client.with_broker("full", [limit], staff => check_low_memory(edit staff))
  client.with_broker("meeting", [limit], staff => check_meeting(edit staff))
  client.with_broker("lists", [limit], staff => check_long_lists(edit staff))
  client.with_broker("goodbyes", [limit], staff => check_many_goodbyes(edit staff))
  client.with_broker("changing", [limit], staff => check_changing_device(edit staff))
}
