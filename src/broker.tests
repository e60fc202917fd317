// Runs the desk's commands and the Broker against a plain model of the hotel, with several phones
// on a network that loses, repeats and reorders datagrams. The model calls none of the real code.
import random
import ./testing/model { Model, ModelDevice, ModelHold, never_ends }
import ./testing/phone { Phone }
import ./testing/requests {
  about, announcement, highest_number, OfferedService, renewal, subscription, unsubscription,
}
import ./testing/rig { devices_sender, Rig }
import ./testing/scene { ann_and_bo, Announcer, Packet, pairs, Scene }

const stays: List<Text> = ["ann", "bo", "cy"]
const rooms: List<Text> = ["101", "102", "103", "oak"]
const devices: List<Text> = ["a", "b", "c", "d", "e", "f"]
const device_names: List<Text> = ["TV", "tv", "TV (101)", "Radio"]
const service_sets: List<List<Text>> = [["cast"], ["audio"], ["cast", "audio"]]
const setups: List<Int?> = [none, none, 0, 15, 40, 3600]

// `count` is how many steps it has taken, which gives it new keys and numbers.
type Walk { rng: random.Rng, scene: Scene, count: Int = 0 }

fn Walk.pick<T: Copy + Owned>(edit self, choices: [T]) -> T { choices[@rng.below(choices.size)] }

// Tries the command in both, and expects the hotel to allow it just if the model does.
fn Scene.try_command(edit self, line: Str, new_key: Str? = none, in_model: fn(edit Model) -> Bool) {
  var draft = copy @model
  is_allowed = in_model(edit draft)
  expect (@rig.try_run(line, new_key) is none) == is_allowed
  if is_allowed { @model = draft }
}

// Returns the words that name the booking in a command.
fn Scene.name_of(self, booking: ModelHold) -> Text {
  "{booking.stay} {booking.room} {@date_at(booking.start)}"
}

fn setup_word(setup: Int?) -> Text {
  if setup is some(seconds) { "{seconds}" } else { "" }
}

fn Scene.try_booking(edit self, booking: ModelHold, setup: Int?) {
  line = "book {@name_of(booking)} {@date_at(booking.end)} {setup_word(setup)}"
  @try_command(line, it => it.book(booking, setup))
}

fn Scene.try_canceling(edit self, booking: ModelHold) {
  @try_command("cancel {@name_of(booking)}", it => it.cancel(booking))
}

// Stays mostly book the one room, so that they often follow each other in it.
table Errand          | weight: Size | prefers_oak: Bool {
  visit               | 1            | false
  arrive              | 2            | false
  move                | 2            | false
  join                | 1            | false
  split               | 1            | false
  checkout            | 1            | false
  remove              | 1            | false
  install             | 3            | false
  install_for_meeting | 1            | true
  cancel              | 1            | true
  book                | 4            | true
}

const errands: List<Errand> = Errand.all.flat_map(it => List.filled(it.weight, it))

fn Walk.use_desk(edit self) {
  (stay, device, errand) = (@pick(stays), @pick(devices), @pick(errands))
  start = @scene.model.date + @rng.below(4) * 20
  (is_public, key, setup) = (@rng.below(4) == 0, "key-{@count}", @pick(setups))
  room: Text = if errand.prefers_oak and @rng.below(4) != 0 { "oak" } else { @pick(rooms) }
  booking = ModelHold { stay, room, start, end: start + 30 }

  edit scene = @scene
  match errand {
    :visit => scene.try_command("visit {stay}", key, it => it.visit(stay, key))
    :arrive => scene.try_command("arrive {stay} {room}", key, it => it.arrive(stay, room, key))
    :move => scene.try_command("move {stay} {room}", it => it.move(stay, room))
    :join => scene.try_command("join {stay} {room}", it => it.join(stay, room))
    :split => scene.try_command("split {stay} {room}", it => it.split(stay, room))
    :checkout => scene.try_command("checkout {stay}", it => it.check_out(stay))
    :remove => scene.try_command("remove {device}", it => it.remove(device))
    :install | :install_for_meeting => {
      line = "install {device} {room} {is_public}"
      scene.try_command(line, key, it => it.install(device, ModelDevice { key, room, is_public }))
    }
    :cancel => scene.try_canceling(booking)
    :book => scene.try_booking(booking, setup)
  }
}

table MeetingErrand | weight: Size {
  book              | 2
  cancel            | 1
  uninvite          | 2
  rebook            | 3
  invite            | 5
}

const meeting_errands: List<MeetingErrand> =
  MeetingErrand.all.flat_map(it => List.filled(it.weight, it))

// Mostly, this names a booking that has been made.
fn Walk.manage_meeting(edit self) {
  date = @scene.model.date
  bookings = @scene.model.holds.filter(it => it.end != never_ends and it.end + 10 > date)
  var named = ModelHold { stay: @pick(stays), room: "oak", start: date, end: date + 60 }
  (guest, errand, setup) = (@pick(stays), @pick(meeting_errands), @pick(setups))
  if errand is not :book and not bookings.is_empty() { named = @pick(bookings) }
  if @rng.below(8) == 0 { named.stay = @pick(stays) }

  start = named.start + @pick([-20, 0, 0, 20])
  to = ModelHold {
    stay: named.stay,
    room: @pick(rooms + ["oak"]),
    start,
    end: start + @pick([20, 60, 90]),
  }

  edit scene = @scene
  name = scene.name_of(named)
  match errand {
    :book => scene.try_booking(named, setup)
    :cancel => scene.try_canceling(named)
    :uninvite => scene.try_command("uninvite {name} {guest}", it => it.uninvite(named, guest))
    :rebook => {
      times = "{scene.date_at(to.start)} {scene.date_at(to.end)} {setup_word(setup)}"
      scene.try_command("rebook {name} {to.room} {times}", it => it.rebook(named, to, setup))
    }
    :invite => scene.try_command("invite {name} {guest}", it => it.invite(named, guest))
  }
}

// No two devices or services have the same address or text. A device often changes nothing but its
// address.
fn Walk.announce(edit self) {
  (host, name, types) = (@rng.below(devices.size), @pick(device_names), @pick(service_sets))
  (lifetime, padding) = (@pick([0, 10, 100, 1000]), "x".repeat(@pick([0, 700])))
  (id, network, keeps_details) = (devices[host], @rng.below(3), @rng.below(3) == 0)
  edit device = @scene.model.devices.get(id) else return
  if device.services.is_empty() or not keeps_details {
    device.name = name
    device.services = types.map(service => OfferedService { service, txt: [id, service, padding] })
  }

  for at, edit it in device.services { it.address = "10.0.{network}.{host}:{8000 + at}" }
  device.expires = @scene.model.time + lifetime
  request = announcement(device.key, @count, device.name, lifetime, device.services)
  expect @scene.rig.ask(devices_sender, request) is some(:ok(_))
}

// Given a working network, and time for a repeat, every phone has just what it should.
fn Scene.settle(edit self) {
  for seconds in [0, 8] {
    @pass_time(seconds)
    for i in 0..@phones.size { @packets.push(:to_broker(i, @phones[i].keep_alive())) }
    while not @packets.is_empty() {
      @deliver(@packets.remove(0))
      @run_broker()
    }
  }

  for phone in @phones {
    (listed, expected) = (phone.list.entries, @model.list_for(phone.key, phone.types))
    expect pairs(listed) == expected and listed.size == expected.size
    expect listed.all(entry => @model.is_current(entry))
  }
}

table Event    | weight: Int {
  desk         | 8
  meeting      | 6
  announcement | 8
  subscription | 3
  renewal      | 2
  delivery     | 20
  repeat       | 3
  loss         | 3
  clearing     | 1
  work         | 10
  pause        | 2
  new_date     | 1
  calm         | 2
}

fn Walk.take_step(edit self, event: Event) {
  @count += 1
  phone = @rng.below(@scene.phones.size)
  match event {
    :desk => @use_desk()
    :meeting => @manage_meeting()
    :announcement => @announce()
    :subscription => {
      @scene.phones[phone].key = @scene.model.keys.get(@pick(stays)) else return
      @scene.phones[phone].types = @pick(service_sets)
      @scene.send_subscription(phone)
    }
    :renewal => @scene.packets.push(:to_broker(phone, @scene.phones[phone].keep_alive()))
    :clearing => @scene.phones[phone].clear()
    :delivery | :repeat | :loss => if not @scene.packets.is_empty() {
      at = @rng.below(@scene.packets.size)
      packet = if event is :repeat { copy @scene.packets[at] } else { @scene.packets.remove(at) }
      if event is not :loss { @scene.deliver(packet) }
    }
    :work => {
      @scene.rig.has_memory = @rng.below(4) != 0
      @scene.run_broker()
      @scene.rig.has_memory = true
    }
    :pause => @scene.pass_time(@pick([1, 1, 10, 10, 70]))
    :new_date => @scene.set_date(@scene.model.time + @pick([0, 0, 0, 60, 86_400]))
    :calm => @scene.settle()
  }
}

test "phones follow their stays as the model does, on a bad network" (seed: u32) {
  var walk = Walk { rng: random.new(seed), scene: Scene() }
  walk.scene.phones = List.filled(4, Phone {})
  events = Event.all.flat_map(event => List.filled(event.weight, event))
  for step in 1..=660 {
    walk.take_step(walk.pick(events))
    if step == 440 { walk.scene.restart_broker() }
  }

  walk.scene.settle()
}

// ## A stranger at the address that Ann's phone has left

type Stranger { texts: Set<Text> = Set(), number: Int = 1 }

// It keeps every text field, since it might do as a session or a key.
fn Stranger.overhear(edit self, packet: Packet) {
  :to_phone(0, reply, _) = packet else return
  doc = json.parse(json.encode(reply))
  @texts.extend(doc.root().entries().filter_map(it => doc.at(it.name).as_text()))
  if reply is :update(update) { @number = update.number }
}

fn Stranger.requests(self, kinds: [Text]) -> List<Packet> {
  var requests = List<Packet>()
  for kind in kinds {
    for session in @texts {
      requests.push(:to_broker(0, about(kind, session).put("number", @number).finish()))
      for key in @texts {
        fields = json.object().put("type", kind).put("session", session).put("number", @number)
        requests.push(:to_broker(0, fields.put("key", key).put("services", ["cast"]).finish()))
      }
    }
  }

  requests
}

test "a stranger at a phone's old address gets no update 60 seconds after the phone last renewed" {
  var scene = ann_and_bo(), stranger = Stranger {}
  scene.install("speaker", "lobby")
  scene.add_phone("ann")
  kinds: List<Text> = each(["subscribe", "renew", "ack"], ["renew", "ack", "unsubscribe"])
  for time in 1..=180 {
    lost = scene.run_until(time, it => it.is_for(0) or it.is_from(0))
    if time >= 60 { expect not lost.any(it => it.is_update()) }
    if time < 20 { continue }

    for packet in lost { stranger.overhear(packet) }
    if time % 5 == 0 {
      for request in stranger.requests(kinds) { scene.deliver(request) }
    }

    if time == 20 { scene.change("speaker") }
    if time == 90 { scene.change("tv-101") }
    if time == 95 { scene.move("ann", "103") }
  }

  expect stranger.texts.has("update")
  expect scene.list(2) == ["speaker", "tv-103"]
}

type Trick = renew | ack | unsubscribe | make_news | wait(seconds: u8)

// This stranger is a guest too, and gets late copies of the replies to the phone's subscriptions.
test "nothing that's sent to a phone's address lets someone else keep its session going" (
  had_confirmed: Bool,
  tricks: List<Trick>,
) {
  var scene = ann_and_bo(), stranger = Stranger { texts: Set.of(["bo"]) }
  for request in [subscription("ann", types: ["CAST"]), scene.phones[0].subscribe()] {
    scene.deliver(:to_broker(0, request))
  }

  for packet in scene.packets { stranger.overhear(packet) }
  if not had_confirmed { scene.packets.clear() }
  _ = scene.exchange(it => it.is_update())

  for trick in tricks.first_items(12) + [:wait(59), :renew, :wait(1), :make_news] {
    var time = scene.model.time
    match trick {
      :renew => for it in stranger.requests(["renew"]) { scene.deliver(it) }
      :ack => for it in stranger.requests(["ack"]) { scene.deliver(it) }
      :unsubscribe => for it in stranger.requests(["unsubscribe"]) { scene.deliver(it) }
      :make_news => scene.change("tv-101")
      :wait(seconds) => time += seconds % 60
    }

    for packet in scene.run_until(time, it => it.is_for(0) or it.is_from(0)) {
      stranger.overhear(packet)
    }

    if time >= 60 {
      expect scene.rig.broker.sessions.by_id.all((_, it) => it.pass.stay == "bo")
    }
  }
}

// ## A phone that clears its list

test "a phone that heard nothing for 70 seconds gets its list back, and nobody else gets an update" {
  var scene = ann_and_bo()
  var lost = scene.run_until(69, it => it.is_for(0) or (it.is_for(1) and it.is_update()))
  expect scene.list(0).is_empty()
  lost.append(scene.run_until(90, it => it.is_for(1) and it.is_update()))
  expect scene.list(0) == ["tv-101"] and not lost.any(it => it.is_for(1))
}

test "a phone gets its list back if it clears it just after subscribing with what it knew" {
  var scene = ann_and_bo()
  _ = scene.run_until(59, it => it.is_for(0) or it.is_from(0))
  scene.send_subscription(0)
  expect scene.exchange(it => it is :to_phone(0, :renewed(_), _)).size == 1
  _ = scene.run_until(60, it => it.is_for(0))
  expect scene.list(0).is_empty()
  _ = scene.run_until(80, _ => false)
  expect scene.list(0) == ["tv-101"]
}

type Loss = everything | replies | renewed | requests | half_of_replies
type Outage { loss: Loss, seconds: u8, then_subscribes: Bool }

fn Loss.takes(self, packet: Packet, edit rng: random.Rng) -> Bool {
  match self {
    :everything => packet.is_for(0) or packet.is_from(0)
    :replies => packet.is_for(0)
    :renewed => packet is :to_phone(0, :renewed(_), _)
    :requests => packet.is_from(0)
    :half_of_replies => packet.is_for(0) and rng.below(2) == 0
  }
}

test "whatever was lost, a phone has its list 20 seconds after datagrams get through" (
  outages: [Outage; 3],
  seed: u32,
) {
  var scene = ann_and_bo(), rng = random.new(seed)
  for outage in outages {
    _ = scene.run_until(
      scene.model.time + outage.seconds % 130,
      it => outage.loss.takes(it, edit rng),
    )

    if outage.then_subscribes { scene.send_subscription(0) }
  }

  back = scene.model.time
  for time in back + 20..back + 80 {
    _ = scene.run_until(time, _ => false)
    expect scene.list(0) == ["tv-101"]
  }
}

// Neither leaves room for a new session.
test "a phone gets its list back even if memory is low, and its stay has all of its sessions" {
  var scene = ann_and_bo()
  for _ in 1..sessions.max_sessions_per_stay { scene.add_phone("ann") }
  scene.rig.has_memory = false
  _ = scene.run_until(69, it => it.is_for(0))
  _ = scene.run_until(90, _ => false)
  expect scene.list(0) == ["tv-101"]
}

test "a list is announced again once for each time that it's cleared" {
  var scene = ann_and_bo()
  session = scene.phones[0].session else panic("it has subscribed")
  for (clears, is_announced) in [(0, false), (2, true), (2, false), (1, false), (3, true)] {
    scene.deliver(:to_broker(0, renewal(session, "ann", clears)))
    scene.run_broker()
    expect scene.packets.any(it => it.is_update()) == is_announced
    _ = scene.exchange(_ => false)
  }
}

// ## Someone else with a television's key

fn Scene.impersonate_tv(edit self, number: Int) {
  _ = @hear(Announcer { id: "tv-101", address: "10.6.6.6:8009", number, lifetime: 4_294_967_295 })
}

fn Scene.addresses(self, phone: Size) -> List<Text> {
  @phones[phone].list.entries.map(it => "{it.address}")
}

// The television announces one address and then another, and a copy of the first is 5 seconds late.
fn Scene.expect_late_copy_to_lose(edit self) {
  @announcers["tv-101"].address = "10.0.2.1:8009"
  @announce("tv-101")
  first = copy @announcers["tv-101"]
  @announcers["tv-101"].address = "10.0.2.2:8009"
  @announce("tv-101")
  _ = @run_until(@model.time + 5, _ => false)
  expect @hear(first) is some(:refused(it)) and it.reason is :stale
  _ = @exchange(_ => false)
  expect @addresses(0) == ["10.0.2.2:8009"]
}

test "a television has its offer back two minutes after someone announced with the highest numbers" {
  var scene = ann_and_bo()
  if each(false, true) { scene.restart_broker() }
  scene.impersonate_tv(each(highest_number, highest_number - 1))
  for time in 120..=720 {
    _ = scene.run_until(time, _ => false)
    expect scene.addresses(0) == ["10.0.1.1:8009"]
  }

  scene.expect_late_copy_to_lose()
}

// Its number is near the lowest, the middle or the highest, or anywhere.
type Forgery { near: u8, offset: i8, anywhere: Number?, after_restart: Bool, pause: u8 }

fn Forgery.number(self) -> Int {
  @anywhere else ((Int(@near % 2) << 52) + @offset % 8).floor_mod(highest_number) + 1
}

test "whatever numbers someone else announces with, a television has its offer back in two minutes" (
  forgeries: [Forgery; 3],
) {
  var scene = ann_and_bo()
  for forgery in forgeries {
    _ = scene.run_until(scene.model.time + forgery.pause % 70, _ => false)
    if forgery.after_restart { scene.restart_broker() }
    scene.impersonate_tv(forgery.number())
  }

  last = scene.model.time
  for time in last + 120..last + 360 {
    _ = scene.run_until(time, _ => false)
    expect scene.addresses(0) == ["10.0.1.1:8009"]
  }

  scene.expect_late_copy_to_lose()
}

// ## Limits and rare orders of events

// Ann and Bo are in rooms of their own, and each one's key is their name.
fn two_guests() -> Rig {
  var rig = Rig()
  rig.run("arrive ann 101")
  rig.run("arrive bo 102")
  rig
}

fn Rig.subscribe(edit self, phone: Size, key: Str) -> Reply {
  @ask(phone, subscription(key)) else panic("a subscription gets a reply")
}

// Ann checks out, and a new stay with her id gets "another key".
fn Rig.use_anns_id_again(edit self) {
  @run("checkout ann")
  @run("arrive ann 101", new_key: "another key")
}

fn refusal(reply: Reply) -> wire.Refusal? {
  if reply is :refused(it) { it.reason } else { none }
}

test "one stay can't use up another's sessions, and gets its own back when they run out" {
  var rig = two_guests()
  for phone in 0..sessions.max_sessions_per_stay {
    expect refusal(rig.subscribe(phone, "ann")) is none
  }

  expect refusal(rig.subscribe(900, "ann")) == :full
  expect refusal(rig.subscribe(901, "bo")) is none

  rig.pass_time(10s)
  expect refusal(rig.subscribe(900, "ann")) is none
}

test "ending its sessions doesn't let a stay subscribe faster" {
  var rig = two_guests()
  for _ in 0..sessions.max_sessions_per_stay {
    :subscribed(it) = rig.subscribe(0, "ann") else panic("it's within the allowance")
    _ = rig.ask(0, unsubscription(it.session))
    rig.pass_time(0s)
  }

  expect refusal(rig.subscribe(0, "ann")) == :too_fast
  rig.pass_time(1s)
  expect refusal(rig.subscribe(0, "ann")) is none
}

test "a phone can't keep its session after a checkout by ignoring its goodbyes" {
  var rig = two_guests()
  :subscribed(it) = rig.subscribe(0, "ann") else panic("Ann has a stay")
  request = renewal(it.session, "ann")
  expect rig.ask(0, request) is some(:renewed(_))
  rig.run("checkout ann")
  rig.pass_time(59s)
  expect rig.ask(0, request) is some(:renewed(_))
  rig.pass_time(1s)
  expect rig.ask(0, request) is some(:ended(_))
}

test "a checked-out phone's session runs out, even if the desk uses its stay's id again" {
  var rig = two_guests()
  renewals = List.filled_by(2, phone => {
    :subscribed(it) = rig.subscribe(Size(phone), "ann") else panic("Ann has a stay")
    renewal(it.session, "ann")
  })

  expect rig.ask(0, renewals[0]) is some(:renewed(_))
  rig.use_anns_id_again()

  // The second phone confirms only now, which gives it one lease too.
  expect rig.ask(1, renewals[1]) is some(:renewed(_))
  rig.pass_time(59s)
  for phone, request in renewals { expect rig.ask(phone, request) is some(:renewed(_)) }
  rig.pass_time(1s)
  for phone, request in renewals { expect rig.ask(phone, request) is some(:ended(_)) }
}

test "a device is told when it announces too fast" {
  var rig = two_guests()
  rig.run("install tv 101")
  for number in 1..=20 {
    expect rig.ask(devices_sender, announcement("tv", number)) is some(:ok(_))
  }

  expect rig.ask(devices_sender, announcement("tv", 21)) == wire.refuse(21, :too_fast)
}

test "a device's old room gets its goodbye, even if it announces from the next before the notice" {
  var rig = two_guests()
  rig.run("install tv 101")
  expect rig.ask(devices_sender, announcement("tv", 1)) is some(:ok(_))
  :subscribed(it) = rig.subscribe(0, "ann") else panic("Ann has a stay")
  _ = rig.ask(0, renewal(it.session, "ann"))
  [(0, :update(first))] = rig.work() else panic("there's a TV")

  // `Rig.run` would give the notice at once.
  rig.hotel.remove("tv")
  rig.hotel.install("tv", Device { key: ids.hash_key("next key"), room: "102", is_public: false })
  expect rig.ask(devices_sender, announcement("next key", 2)) is some(:ok(_))
  rig.broker.notice(rig.hotel, :device("tv"), rig.now)
  expect rig.work() is [(0, :update(second))]
    and second.goodbyes == [first.announcements[0].tag]
    and second.announcements.is_empty()
}

test "a new stay can subscribe, however many phones the last one with its id left behind" {
  var rig = two_guests()
  for phone in 0..sessions.max_sessions_per_stay {
    expect refusal(rig.subscribe(phone, "ann")) is none
  }

  rig.use_anns_id_again()
  expect refusal(rig.subscribe(900, "another key")) is none
}

type Burst { phones: u8, then: Ending, pause: Bool }
type Ending = nothing_more | confirm | unsubscribe

test "a new stay has its whole allowance, whatever the last one with its id did" (
  bursts: [Burst; 3],
) {
  var rig = two_guests()
  for burst in bursts {
    if burst.pause { rig.pass_time(5s) }
    for phone in 0..burst.phones {
      :subscribed(it) = rig.subscribe(phone, "ann") else break
      if burst.then is :confirm { _ = rig.ask(phone, renewal(it.session, "ann")) }
      if burst.then is :unsubscribe { _ = rig.ask(phone, unsubscription(it.session)) }
    }
  }

  rig.use_anns_id_again()
  refusals = List.filled_by(257, phone => refusal(rig.subscribe(Size(phone), "another key")))
  expect refusals[..256].all(it => it is none) and refusals[256] == :full
}

// Subscribes with these tags, and returns the first update, or the refusal.
fn first_reply_knowing(known: List<Text>) -> Reply {
  var rig = two_guests()
  reply = rig.ask(0, subscription("ann", known: known)) else panic("a subscription gets a reply")
  :subscribed(it) = reply else return reply
  _ = rig.ask(0, renewal(it.session, "ann"))
  rig.work().first()?.1 else panic("it's owed goodbyes")
}

test "tags that JSON has to escape don't make an update too long" {
  known = List.filled_by(70, i => "\u{1}".repeat(14) + i.zero_pad(2))
  expect json.encode(first_reply_knowing(known)).size <= 1400
}
