// Runs the desk's commands and the Broker against a plain model of the hotel, with several phones
// on a network that loses, repeats and reorders datagrams. The model calls none of the real code.
import random
import ./commands { Command }
import ./view { Entry }
import ./testing/model { Model, ModelDevice, ModelHold, never_ends }
import ./testing/phone { Phone }
import ./testing/requests {
  about, announcement, highest_number, OfferedService, renewal, subscription, unsubscription,
}
import ./testing/rig { devices_sender, Rig }

const stays: List<Text> = ["ann", "bo", "cy"]
const rooms: List<Text> = ["101", "102", "103", "oak"]
const devices: List<Text> = ["a", "b", "c", "d", "e", "f"]
const device_names: List<Text> = ["TV", "tv", "TV (101)", "Radio"]
const service_sets: List<List<Text>> = [["cast"], ["audio"], ["cast", "audio"]]
const setups: List<Int?> = [none, none, 0, 15, 40, 3600]

fn pairs(entries: [Entry]) -> Set<(Text, Text)> {
  Set.of(entries.map(it => (it.device, it.service)))
}

// ## The network

// `allowed` is what the phone could have when the datagram was sent.
type Packet =
  | to_broker(phone: Size, Text)
  | to_phone(phone: Size, Reply, allowed: Set<(Text, Text)>)

type World {
  rng: random.Rng,
  start: Now,
  hotel: Hotel = Hotel.new(),
  broker: Broker = Broker.new(),
  model: Model = Model {},
  phones: List<Phone> = List.filled(4, Phone {}),
  packets: List<Packet> = [],
  key_of_session: Map<Text, (Text, List<Text>)> = Map(),  // and the types that it asked for
  count: Int = 0,
  has_memory: Bool = true,
}

fn World.now(self) -> Now {
  Now { date: @date_at(@model.date), steady: @start.steady + 1s * @model.time }
}

fn World.date_at(self, time: Int) -> Moment { @start.date + 1s * time }

fn World.pick<T: Copy + Owned>(edit self, choices: [T]) -> T { choices[@rng.below(choices.size)] }

fn address_of(phone: Size) -> net.Peer { net.fake_sender([10, 0, 0, 1], u16(1000 + phone)) }

fn World.ask(edit self, sender: Size, request: Str) -> Reply? {
  @broker.respond(
    @hotel,
    wire.Datagram { sender: address_of(sender), bytes: request.bytes },
    @now(),
  )
}

fn World.deliver(edit self, packet: Packet) {
  match packet {
    :to_broker(phone, request) => {
      reply = @ask(phone, request) else return
      if reply is :subscribed(it) and json.decode<Request>(request) is :subscribe(asked) {
        @key_of_session[it.session] = (asked.key, asked.services)
      }

      @packets.push(:to_phone(phone, reply, Set()))
    }
    :to_phone(phone, reply, allowed) => {
      answer = @phones[phone].receive(reply) else return
      @packets.push(:to_broker(phone, answer))

      // By the time that anything is announced, all of the goodbyes have come.
      if reply is :update(update) and not update.announcements.is_empty() {
        expect allowed.has_all(pairs(@phones[phone].list.entries))
      }
    }
  }
}

fn World.run_broker(edit self, has_memory: Bool = true) {
  while @broker.has_work() {
    (address, reply) = @broker.work(@hotel, @now(), has_memory) else continue
    phone =
      List.filled_by(@phones.size, i => address_of(i)).find(address) else panic("it's a phone's")
    var allowed = Set<(Text, Text)>()
    if reply is :update(update) {
      (key, types) = @key_of_session.get(update.session) else panic("it was subscribed")
      allowed = @model.list_for(key, types)
      expect allowed.has_all(pairs(update.announcements))
      expect update.announcements.all(entry => @model.is_current(entry))
      expect json.encode(reply).size <= 1400
    }

    @packets.push(:to_phone(phone, reply, allowed))
  }
}

fn World.pass_time(edit self, seconds: Int) {
  @model.time += seconds
  @model.date += seconds
  @broker.sweep(@hotel, @now())
}

// Given a working network, and time for a repeat, every phone has just what it should.
fn World.settle(edit self) {
  for seconds in [0, 8] {
    @pass_time(seconds)
    for i in 0..@phones.size { @packets.push(:to_broker(i, @phones[i].keep_alive())) }
    while not @packets.is_empty() {
      @deliver(@packets.remove(0))
      @run_broker()
    }
  }

  for phone in @phones {
    expected = @model.list_for(phone.key, phone.types)
    expect pairs(phone.list.entries) == expected and phone.list.entries.size == expected.size
    expect phone.list.entries.all(entry => @model.is_current(entry))
  }
}

// ## What happens

fn World.use_desk(edit self) {
  (stay, device, choice) = (@pick(stays), @pick(devices), @rng.below(18))
  (start, is_public, key) = (@model.date + @rng.below(4) * 20, @rng.below(4) == 0, "key-{@count}")
  (end, setup) = (start + 30, @pick(setups))

  // Stays mostly book the one room, so that they often follow each other in it.
  room: Text = if choice >= 12 and @rng.below(4) != 0 { "oak" } else { @pick(rooms) }
  var model = copy @model
  (kind, is_allowed) = match choice {
    0 => ("visit", model.keys.put(stay, key) is none)
    1 | 2 =>
      ("arrive", model.keys.put(stay, key) is none and model.take_room(ModelHold { stay, room }))
    3 | 4 => {
      _ = model.drop_holds(it => it.stay == stay and it.end == never_ends)
      ("move", model.take_room(ModelHold { stay, room }))
    }
    5 => ("join", model.take_room(ModelHold { stay, room }))
    6 => ("split", model.drop_holds(it => it == ModelHold { stay, room }))
    7 => {
      _ = model.drop_holds(it => it.stay == stay)
      for edit hold in model.holds { hold.guests.retain(guest => guest != stay) }
      ("checkout", model.keys.swap_remove(stay) is not none)
    }
    8 => ("remove", model.devices.swap_remove(device) is not none)
    9..=12 => ("install", model.devices.put(device, ModelDevice { key, room, is_public }) is none)
    13 => ("cancel", model.cancel(ModelHold { stay, room, start }))
    else => ("book", model.take_room(ModelHold { stay, room, start, end, setup: setup else 0 }))
  }

  fields = @fields(kind, ModelHold { stay, room, start, end }, setup)
  @command(fields.put("device", device).put("public", is_public), key, is_allowed, model)
}

// Mostly, this names a booking that has been made.
fn World.manage_meeting(edit self) {
  bookings = @model.holds.filter(it => it.end != never_ends and it.end + 10 > @model.date)
  var named = ModelHold {
    stay: @pick(stays),
    room: "oak",
    start: @model.date,
    end: @model.date + 60,
  }

  (guest, choice, setup) = (@pick(stays), @rng.below(13), @pick(setups))
  if choice > 1 and not bookings.is_empty() { named = @pick(bookings) }
  if @rng.below(8) == 0 { named.stay = @pick(stays) }

  start = named.start + @pick([-20, 0, 0, 20])
  to = ModelHold {
    stay: named.stay,
    room: @pick(rooms + ["oak"]),
    start,
    end: start + @pick([20, 60, 90]),
  }

  var model = copy @model
  (kind, is_allowed) = match choice {
    0 | 1 => ("book", model.take_room(ModelHold { ..named, setup: setup else 0 }))
    2 => ("cancel", model.cancel(named))
    3 | 4 => ("uninvite", model.uninvite(named, guest))
    5..=7 => ("rebook", model.rebook(named, to, setup))
    else => ("invite", model.invite(named, guest))
  }

  fields = @fields(kind, named, setup)
    .put("guest", guest)
    .put("to_room", to.room)
    .put("to_start", @date_at(to.start))
    .put("to_end", @date_at(to.end))
  @command(fields, "", is_allowed, model)
}

fn World.fields(self, kind: Str, hold: ModelHold, setup: Int?) -> json.Writer {
  fields = json.object()
    .put("type", kind)
    .put("stay", hold.stay)
    .put("room", hold.room)
    .put("start", @date_at(hold.start))
    .put("end", @date_at(hold.end))
  if setup is some(seconds) { fields.put("setup", seconds) } else { fields }
}

// `model` is what the hotel becomes if the command is allowed.
fn World.command(
  edit self,
  take fields: json.Writer,
  key: Str,
  is_allowed: Bool,
  take model: Model,
) {
  command = json.decode<Command>(fields.finish())
  subjects = command.subjects(@hotel)
  var draft = copy @hotel
  command.apply(edit draft, ids.hash_key(key), @now().date) catch _ {
    expect not is_allowed
    return
  }

  expect is_allowed
  @hotel = draft
  @model = model
  for subject in subjects { @broker.notice(@hotel, subject, @now()) }
}

// No two devices or services have the same address or text. A device often changes nothing but its
// address.
fn World.announce(edit self) {
  (host, name, types) = (@rng.below(devices.size), @pick(device_names), @pick(service_sets))
  (lifetime, padding) = (@pick([0, 10, 100, 1000]), "x".repeat(@pick([0, 700])))
  (id, network, keeps_details) = (devices[host], @rng.below(3), @rng.below(3) == 0)
  edit device = @model.devices.get(id) else return
  if device.services.is_empty() or not keeps_details {
    device.name = name
    device.services =
      types.map(service => OfferedService { service, address: "", txt: [id, service, padding] })
  }

  for at, edit it in device.services { it.address = "10.0.{network}.{host}:{8000 + at}" }
  device.expires = @model.time + lifetime
  request = announcement(device.key, @count, device.name, lifetime, device.services)
  expect @ask(99, request) is some(:ok(_))
}

table Event    | weight: Int {
  desk         | 8
  meeting      | 6
  announcement | 8
  subscription | 3
  renewal      | 2
  delivery     | 20
  repeat       | 3
  loss         | 3
  clearing     | 1
  work         | 10
  pause        | 2
  new_date     | 1
  calm         | 2
}

fn World.take_step(edit self, event: Event) {
  @count += 1
  phone = @rng.below(@phones.size)
  match event {
    :desk => @use_desk()
    :meeting => @manage_meeting()
    :announcement => @announce()
    :subscription => {
      @phones[phone].key = @model.keys.get(@pick(stays)) else return
      @phones[phone].types = @pick(service_sets)
      @packets.push(:to_broker(phone, @phones[phone].subscribe()))
    }
    :renewal => @packets.push(:to_broker(phone, @phones[phone].keep_alive()))
    :clearing => @phones[phone].clear()
    :delivery | :repeat | :loss => if not @packets.is_empty() {
      at = @rng.below(@packets.size)
      packet = if event is :repeat { copy @packets[at] } else { @packets.remove(at) }
      if event is not :loss { @deliver(packet) }
    }
    :work => @run_broker(has_memory: @rng.below(4) != 0)
    :pause => @pass_time(@pick([1, 1, 10, 10, 70]))
    :new_date => {
      @model.date = @model.time + @pick([0, 0, 0, 60, 86_400])
      @pass_time(0)
    }
    :calm => @settle()
  }
}

test "phones follow their stays as the model does, on a bad network" (seed: u32) {
  var world = World { rng: random.new(seed), start: Now.read() }
  events = Event.all.flat_map(event => List.filled(event.weight, event))
  for step in 1..=660 {
    world.take_step(world.pick(events))
    if step == 440 {  // The broker restarts, and devices have yet to announce again.
      world.broker = Broker.new()
      for _, edit device in world.model.devices { device.expires = 0 }
    }
  }

  world.settle()
}

// ## Phones and devices that keep to README.md's times

// A device with one service. Its key is its id.
type Gadget { id: Text, address: Text, txt: Text = "on", number: Int = 0, lifetime: Int = 90 }

fn Gadget.services(self) -> List<OfferedService> {
  [OfferedService { service: "cast", address: @address, txt: [@txt] }]
}

type Scene { world: World, gadgets: Map<Text, Gadget> = Map() }

// Ann is in 101, and Bo is in 102. Each stay's key is its name. Their phones, which are in that
// order, have just renewed and caught up.
fn Scene.new() -> Scene {
  var scene = Scene { world: World { rng: random.new(0), start: Now.read(), phones: [] } }
  for room in ["101", "102", "103"] { scene.install("tv-{room}", room) }
  scene.install("screen", "oak")
  for (stay, room) in [("ann", "101"), ("bo", "102")] {
    scene.world.hotel.visit(stay, ids.hash_key(stay))
    scene.world.model.keys[stay] = stay
    scene.move(stay, room)
    scene.add_phone(stay)
  }

  scene
}

// It's public if it's in the lobby.
fn Scene.install(edit self, id: Str, room: Str) {
  is_public = room == "lobby"
  @world.hotel.install(id, Device { key: ids.hash_key(id), room, is_public })
  @world.model.devices[id] = ModelDevice { key: id, room, is_public, name: id }
  @gadgets[id] = Gadget { id, address: "10.0.1.{@gadgets.size + 1}:8009" }
  @announce(id)
}

fn Scene.move(edit self, stay: Str, room: Str) {
  @world.hotel.move(stay, room, @world.now().date)
  _ = @world.model.drop_holds(it => it.stay == stay)
  expect @world.model.take_room(ModelHold { stay, room })
  @world.broker.notice(@world.hotel, :stay(stay), @world.now())
}

fn Scene.add_phone(edit self, key: Str) {
  var phone = Phone { key }
  @world.packets.push(:to_broker(@world.phones.size, phone.subscribe()))
  @world.phones.push(phone)
  _ = @world.exchange(_ => false)
}

// Sends the gadget's announcement as it stands, and returns the reply.
fn World.hear(edit self, gadget: Gadget) -> Reply? {
  request = announcement(gadget.id, gadget.number, gadget.id, gadget.lifetime, gadget.services())
  reply = @ask(99, request)
  if reply is some(:ok(_)) {
    edit device = @model.devices[gadget.id]
    device.services = gadget.services()
    device.expires = @model.time + gadget.lifetime
  }

  reply
}

fn Scene.announce(edit self, id: Str) {
  edit gadget = @gadgets[id]
  gadget.number = gadget.number % highest_number + 1
  if @world.hear(gadget) is some(:refused(it)) and it.last is some(last) { gadget.number = last }
}

fn Scene.change(edit self, id: Str) {
  @gadgets[id].txt += "!"
  @announce(id)
}

// Delivers datagrams until there are no more, and returns those that were lost.
fn World.exchange(edit self, is_lost: fn(Packet) -> Bool) -> List<Packet> {
  var lost = List<Packet>()
  loop {
    @run_broker(@has_memory)
    if @packets.is_empty() { return lost }
    packet = @packets.remove(0)
    if is_lost(packet) { lost.push(packet) } else { @deliver(packet) }
  }
}

// Runs up to and including that second, and returns the datagrams that were lost.
fn Scene.run_until(edit self, time: Int, is_lost: fn(Packet) -> Bool) -> List<Packet> {
  var lost = @world.exchange(packet => is_lost(packet))
  while @world.model.time < time {
    @world.pass_time(1)
    if @world.model.time % 30 == 0 {
      for id in @gadgets.keys() { @announce(id) }
    }

    for at, edit phone in @world.phones {
      if phone.take_second() is some(request) { @world.packets.push(:to_broker(at, request)) }
    }

    lost.append(@world.exchange(packet => is_lost(packet)))
  }

  lost
}

fn Scene.list(self, phone: Size) -> List<Text> { @world.phones[phone].list.devices() }

fn Packet.is_for(self, phone: Size) -> Bool { self is :to_phone(to, _, _) and to == phone }
fn Packet.is_from(self, phone: Size) -> Bool { self is :to_broker(from, _) and from == phone }
fn Packet.is_update(self) -> Bool { self is :to_phone(_, :update(_), _) }

// ## A stranger at the address that Ann's phone has left

type Stranger { texts: Set<Text> = Set(), number: Int = 1 }

// It keeps every text field, since it might do as a session or a key.
fn Stranger.overhear(edit self, packet: Packet) {
  :to_phone(0, reply, _) = packet else return
  doc = json.parse(json.encode(reply))
  @texts.extend(doc.root().entries().filter_map(it => doc.at(it.name).as_text()))
  if reply is :update(update) { @number = update.number }
}

fn Stranger.requests(self, kinds: [Text]) -> List<Packet> {
  var requests = List<Packet>()
  for kind in kinds {
    for session in @texts {
      requests.push(:to_broker(0, about(kind, session).put("number", @number).finish()))
      for key in @texts {
        fields = json.object().put("type", kind).put("session", session).put("number", @number)
        requests.push(:to_broker(0, fields.put("key", key).put("services", ["cast"]).finish()))
      }
    }
  }

  requests
}

test "a stranger at a phone's old address gets no update 60 seconds after the phone last renewed" {
  var scene = Scene.new(), stranger = Stranger {}
  scene.install("speaker", "lobby")
  scene.add_phone("ann")
  kinds: List<Text> = each(["subscribe", "renew", "ack"], ["renew", "ack", "unsubscribe"])
  for time in 1..=180 {
    lost = scene.run_until(time, it => it.is_for(0) or it.is_from(0))
    if time >= 60 { expect not lost.any(it => it.is_update()) }
    if time < 20 { continue }

    for packet in lost { stranger.overhear(packet) }
    if time % 5 == 0 {
      for request in stranger.requests(kinds) { scene.world.deliver(request) }
    }

    if time == 20 { scene.change("speaker") }
    if time == 90 { scene.change("tv-101") }
    if time == 95 { scene.move("ann", "103") }
  }

  expect stranger.texts.has("update")
  expect scene.list(2) == ["speaker", "tv-103"]
}

type Trick = renew | ack | unsubscribe | make_news | wait(seconds: u8)

// This stranger is a guest too, and gets late copies of the replies to the phone's subscriptions.
test "nothing that's sent to a phone's address lets someone else keep its session going" (
  had_confirmed: Bool,
  tricks: List<Trick>,
) {
  var scene = Scene.new(), stranger = Stranger { texts: Set.of(["bo"]) }
  edit world = scene.world
  subscription = world.phones[0].subscribe()
  for request in [subscription.replace("cast", "CAST"), subscription] {
    world.deliver(:to_broker(0, request))
  }

  for packet in world.packets { stranger.overhear(packet) }
  if not had_confirmed { world.packets.clear() }
  _ = world.exchange(it => it.is_update())

  for trick in tricks.first_items(12) + [:wait(59), :renew, :wait(1), :make_news] {
    var time = scene.world.model.time
    match trick {
      :renew => for it in stranger.requests(["renew"]) { scene.world.deliver(it) }
      :ack => for it in stranger.requests(["ack"]) { scene.world.deliver(it) }
      :unsubscribe => for it in stranger.requests(["unsubscribe"]) { scene.world.deliver(it) }
      :make_news => scene.change("tv-101")
      :wait(seconds) => time += seconds % 60
    }

    for packet in scene.run_until(time, it => it.is_for(0) or it.is_from(0)) {
      stranger.overhear(packet)
    }

    if time >= 60 {
      expect scene.world.broker.sessions.by_id.all((_, it) => it.pass.stay == "bo")
    }
  }
}

// ## A phone that clears its list

test "a phone that heard nothing for 70 seconds gets its list back, and nobody else gets an update" {
  var scene = Scene.new()
  var lost = scene.run_until(69, it => it.is_for(0) or (it.is_for(1) and it.is_update()))
  expect scene.list(0).is_empty()
  lost.append(scene.run_until(90, it => it.is_for(1) and it.is_update()))
  expect scene.list(0) == ["tv-101"] and not lost.any(it => it.is_for(1))
}

test "a phone gets its list back if it clears it just after subscribing with what it knew" {
  var scene = Scene.new()
  _ = scene.run_until(59, it => it.is_for(0) or it.is_from(0))
  scene.world.packets.push(:to_broker(0, scene.world.phones[0].subscribe()))
  expect scene.world.exchange(it => it is :to_phone(0, :renewed(_), _)).size == 1
  _ = scene.run_until(60, it => it.is_for(0))
  expect scene.list(0).is_empty()
  _ = scene.run_until(80, _ => false)
  expect scene.list(0) == ["tv-101"]
}

type Loss = everything | replies | renewed | requests | half_of_replies
type Outage { loss: Loss, seconds: u8, then_subscribes: Bool }

fn Loss.takes(self, packet: Packet, edit rng: random.Rng) -> Bool {
  match self {
    :everything => packet.is_for(0) or packet.is_from(0)
    :replies => packet.is_for(0)
    :renewed => packet is :to_phone(0, :renewed(_), _)
    :requests => packet.is_from(0)
    :half_of_replies => packet.is_for(0) and rng.below(2) == 0
  }
}

test "whatever was lost, a phone has its list 20 seconds after datagrams get through" (
  outages: [Outage; 3],
  seed: u32,
) {
  var scene = Scene.new(), rng = random.new(seed)
  for outage in outages {
    _ = scene.run_until(
      scene.world.model.time + outage.seconds % 130,
      it => outage.loss.takes(it, edit rng),
    )

    if outage.then_subscribes {
      scene.world.packets.push(:to_broker(0, scene.world.phones[0].subscribe()))
    }
  }

  back = scene.world.model.time
  for time in back + 20..back + 80 {
    _ = scene.run_until(time, _ => false)
    expect scene.list(0) == ["tv-101"]
  }
}

// Neither leaves room for a new session.
test "a phone gets its list back even if memory is low, and its stay has all of its sessions" {
  var scene = Scene.new()
  for _ in 1..sessions.max_sessions_per_stay { scene.add_phone("ann") }
  scene.world.has_memory = false
  _ = scene.run_until(69, it => it.is_for(0))
  _ = scene.run_until(90, _ => false)
  expect scene.list(0) == ["tv-101"]
}

test "a list is announced again once for each time that it's cleared" {
  var scene = Scene.new()
  session = scene.world.phones[0].session else panic("it has subscribed")
  for (clears, is_announced) in [(0, false), (2, true), (2, false), (1, false), (3, true)] {
    scene.world.deliver(:to_broker(0, renewal(session, "ann", clears)))
    scene.world.run_broker()
    expect scene.world.packets.any(it => it.is_update()) == is_announced
    _ = scene.world.exchange(_ => false)
  }
}

// ## Someone else with a television's key

fn Scene.impersonate_tv(edit self, number: Int) {
  _ = @world.hear(Gadget {
    id: "tv-101",
    address: "10.6.6.6:8009",
    number,
    lifetime: 4_294_967_295,
  })
}

fn Scene.restart(edit self) {
  @world.broker = Broker.new()
  for _, edit device in @world.model.devices { device.expires = 0 }
}

fn Scene.addresses(self, phone: Size) -> List<Text> {
  @world.phones[phone].list.entries.map(it => "{it.address}")
}

// The television announces one address and then another, and a copy of the first is 5 seconds late.
fn Scene.expect_late_copy_to_lose(edit self) {
  @gadgets["tv-101"].address = "10.0.2.1:8009"
  @announce("tv-101")
  first = copy @gadgets["tv-101"]
  @gadgets["tv-101"].address = "10.0.2.2:8009"
  @announce("tv-101")
  _ = @run_until(@world.model.time + 5, _ => false)
  expect @world.hear(first) is some(:refused(it)) and it.reason is :stale
  _ = @world.exchange(_ => false)
  expect @addresses(0) == ["10.0.2.2:8009"]
}

test "a television has its offer back two minutes after someone announced with the highest numbers" {
  var scene = Scene.new()
  if each(false, true) { scene.restart() }
  scene.impersonate_tv(each(highest_number, highest_number - 1))
  for time in 120..=720 {
    _ = scene.run_until(time, _ => false)
    expect scene.addresses(0) == ["10.0.1.1:8009"]
  }

  scene.expect_late_copy_to_lose()
}

// Its number is near the lowest, the middle or the highest, or anywhere.
type Forgery { near: u8, offset: i8, anywhere: Number?, after_restart: Bool, pause: u8 }

fn Forgery.number(self) -> Int {
  @anywhere else ((Int(@near % 2) << 52) + @offset % 8).floor_mod(highest_number) + 1
}

test "whatever numbers someone else announces with, a television has its offer back in two minutes" (
  forgeries: [Forgery; 3],
) {
  var scene = Scene.new()
  for forgery in forgeries {
    _ = scene.run_until(scene.world.model.time + forgery.pause % 70, _ => false)
    if forgery.after_restart { scene.restart() }
    scene.impersonate_tv(forgery.number())
  }

  last = scene.world.model.time
  for time in last + 120..last + 360 {
    _ = scene.run_until(time, _ => false)
    expect scene.addresses(0) == ["10.0.1.1:8009"]
  }

  scene.expect_late_copy_to_lose()
}

// ## Limits and rare orders of events

// Ann and Bo are in rooms of their own, and each one's key is their name.
fn two_guests() -> Rig {
  var rig = Rig()
  rig.run("arrive ann 101")
  rig.run("arrive bo 102")
  rig
}

fn Rig.subscribe(edit self, phone: Size, key: Str) -> Reply {
  @ask(phone, subscription(key)) else panic("a subscription gets a reply")
}

// Ann checks out, and a new stay with her id gets "another key".
fn Rig.use_anns_id_again(edit self) {
  @run("checkout ann")
  @run("arrive ann 101", new_key: "another key")
}

fn refusal(reply: Reply) -> wire.Refusal? {
  if reply is :refused(it) { it.reason } else { none }
}

test "one stay can't use up another's sessions, and gets its own back when they run out" {
  var rig = two_guests()
  for phone in 0..sessions.max_sessions_per_stay {
    expect refusal(rig.subscribe(phone, "ann")) is none
  }

  expect refusal(rig.subscribe(900, "ann")) == :full
  expect refusal(rig.subscribe(901, "bo")) is none

  rig.pass_time(10s)
  expect refusal(rig.subscribe(900, "ann")) is none
}

test "ending its sessions doesn't let a stay subscribe faster" {
  var rig = two_guests()
  for _ in 0..sessions.max_sessions_per_stay {
    :subscribed(it) = rig.subscribe(0, "ann") else panic("it's within the allowance")
    _ = rig.ask(0, unsubscription(it.session))
    rig.pass_time(0s)
  }

  expect refusal(rig.subscribe(0, "ann")) == :too_fast
  rig.pass_time(1s)
  expect refusal(rig.subscribe(0, "ann")) is none
}

test "a phone can't keep its session after a checkout by ignoring its goodbyes" {
  var rig = two_guests()
  :subscribed(it) = rig.subscribe(0, "ann") else panic("Ann has a stay")
  request = renewal(it.session, "ann")
  expect rig.ask(0, request) is some(:renewed(_))
  rig.run("checkout ann")
  rig.pass_time(59s)
  expect rig.ask(0, request) is some(:renewed(_))
  rig.pass_time(1s)
  expect rig.ask(0, request) is some(:ended(_))
}

test "a checked-out phone's session runs out, even if the desk uses its stay's id again" {
  var rig = two_guests()
  renewals = List.filled_by(2, phone => {
    :subscribed(it) = rig.subscribe(Size(phone), "ann") else panic("Ann has a stay")
    renewal(it.session, "ann")
  })

  expect rig.ask(0, renewals[0]) is some(:renewed(_))
  rig.use_anns_id_again()

  // The second phone confirms only now, which gives it one lease too.
  expect rig.ask(1, renewals[1]) is some(:renewed(_))
  rig.pass_time(59s)
  for phone, request in renewals { expect rig.ask(phone, request) is some(:renewed(_)) }
  rig.pass_time(1s)
  for phone, request in renewals { expect rig.ask(phone, request) is some(:ended(_)) }
}

test "a device is told when it announces too fast" {
  var rig = two_guests()
  rig.run("install tv 101")
  for number in 1..=20 {
    expect rig.ask(devices_sender, announcement("tv", number)) is some(:ok(_))
  }

  expect rig.ask(devices_sender, announcement("tv", 21)) == wire.refuse(21, :too_fast)
}

test "a device's old room gets its goodbye, even if it announces from the next before the notice" {
  var rig = two_guests()
  rig.run("install tv 101")
  expect rig.ask(devices_sender, announcement("tv", 1)) is some(:ok(_))
  :subscribed(it) = rig.subscribe(0, "ann") else panic("Ann has a stay")
  _ = rig.ask(0, renewal(it.session, "ann"))
  [(0, :update(first))] = rig.work() else panic("there's a TV")

  // `Rig.run` would give the notice at once.
  rig.hotel.remove("tv")
  rig.hotel.install("tv", Device { key: ids.hash_key("next key"), room: "102", is_public: false })
  expect rig.ask(devices_sender, announcement("next key", 2)) is some(:ok(_))
  rig.broker.notice(rig.hotel, :device("tv"), rig.now)
  expect rig.work() is [(0, :update(second))]
    and second.goodbyes == [first.announcements[0].tag]
    and second.announcements.is_empty()
}

test "a new stay can subscribe, however many phones the last one with its id left behind" {
  var rig = two_guests()
  for phone in 0..sessions.max_sessions_per_stay {
    expect refusal(rig.subscribe(phone, "ann")) is none
  }

  rig.use_anns_id_again()
  expect refusal(rig.subscribe(900, "another key")) is none
}

type Burst { phones: u8, then: Ending, pause: Bool }
type Ending = nothing_more | confirm | unsubscribe

test "a new stay has its whole allowance, whatever the last one with its id did" (
  bursts: [Burst; 3],
) {
  var rig = two_guests()
  for burst in bursts {
    if burst.pause { rig.pass_time(5s) }
    for phone in 0..burst.phones {
      :subscribed(it) = rig.subscribe(phone, "ann") else break
      if burst.then is :confirm { _ = rig.ask(phone, renewal(it.session, "ann")) }
      if burst.then is :unsubscribe { _ = rig.ask(phone, unsubscription(it.session)) }
    }
  }

  rig.use_anns_id_again()
  refusals = List.filled_by(257, phone => refusal(rig.subscribe(Size(phone), "another key")))
  expect refusals[..256].all(it => it is none) and refusals[256] == :full
}

// Subscribes with these tags, and returns the first update, or the refusal.
fn first_reply_knowing(known: List<Text>) -> Reply {
  var rig = two_guests()
  reply = rig.ask(0, subscription("ann", known: known)) else panic("a subscription gets a reply")
  :subscribed(it) = reply else return reply
  _ = rig.ask(0, renewal(it.session, "ann"))
  rig.work().first()?.1 else panic("it's owed goodbyes")
}

test "tags that JSON has to escape don't make an update too long" {
  known = List.filled_by(70, i => "\u{1}".repeat(14) + i.zero_pad(2))
  expect json.encode(first_reply_knowing(known)).size <= 1400
}
