// A rig with phones and devices around it, on a network that a test controls. Every update is
// checked against the model as it's sent, and again as it arrives.
import json { Json }
import ../broker { Broker }
import ../view { Entry }
import ../wire { Reply }
import ./model { Model, ModelDevice }
import ./phone { Phone }
import ./requests { announcement, highest_number, OfferedService }
import ./rig { devices_sender, Rig }

// `allowed` is what the phone could have when the datagram was sent.
pub type Packet =
  | to_broker(phone: Size, Text)
  | to_phone(phone: Size, Reply, allowed: Set<(Text, Text)>)

pub fn Packet.is_for(self, phone: Size) -> Bool { self is :to_phone(to, _, _) and to == phone }
pub fn Packet.is_from(self, phone: Size) -> Bool { self is :to_broker(from, _) and from == phone }
pub fn Packet.is_update(self) -> Bool { self is :to_phone(_, :update(_), _) }

// What a session was opened with.
pub data Subscribed is Json { key: Text, services: List<Text> }

pub data Scene {
  rig: Rig,
  start: Moment,  // the date at the model's 0
  model: Model = Model {},
  phones: List<Phone> = [],
  announcers: Map<Text, Announcer> = Map(),
  packets: List<Packet> = [],                    // on their way
  subscriptions: Map<Text, Subscribed> = Map(),  // by session
}

pub fn Scene.new() -> Scene {
  rig = Rig()
  Scene { start: rig.now.date, rig }
}

pub fn Scene.date_at(self, time: Int) -> Moment { @start + 1s * time }

pub fn Scene.pass_time(edit self, seconds: Int) {
  @model.time += seconds
  @model.date += seconds
  @rig.pass_time(1s * seconds)
}

pub fn Scene.set_date(edit self, date: Int) {
  @model.date = date
  @rig.now.date = @date_at(date)
  @pass_time(0)
}

// The devices then have yet to announce again.
pub fn Scene.restart_broker(edit self) {
  @rig.broker = Broker.new()
  for _, edit device in @model.devices { device.expires = 0 }
}

// ## The network

// Returns the entries' devices and types, as the model gives a list.
pub fn pairs(entries: [Entry]) -> Set<(Text, Text)> {
  Set.of(entries.map(it => (it.device, it.service)))
}

pub fn Scene.send_subscription(edit self, phone: Size) {
  @packets.push(:to_broker(phone, @phones[phone].subscribe()))
}

pub fn Scene.deliver(edit self, packet: Packet) {
  match packet {
    :to_broker(phone, request) => {
      reply = @rig.ask(phone, request) else return
      if reply is :subscribed(it) {
        @subscriptions[it.session] = json.decode<Subscribed>(request)
      }

      @packets.push(:to_phone(phone, reply, Set()))
    }
    :to_phone(phone, reply, allowed) => {
      answer = @phones[phone].receive(reply) else return
      @packets.push(:to_broker(phone, answer))

      // By the time that anything is announced, all of the goodbyes have come.
      if reply is :update(update) and not update.announcements.is_empty() {
        expect allowed.has_all(pairs(@phones[phone].list.entries))
      }
    }
  }
}

pub fn Scene.run_broker(edit self) {
  for (phone, reply) in @rig.work() {
    var allowed = Set<(Text, Text)>()
    if reply is :update(update) {
      asked = @subscriptions.get(update.session) else panic("it was subscribed")
      allowed = @model.list_for(asked.key, asked.services)
      expect allowed.has_all(pairs(update.announcements))
      expect update.announcements.all(entry => @model.is_current(entry))
      expect json.encode(reply).size <= 1400
    }

    @packets.push(:to_phone(phone, reply, allowed))
  }
}

// Delivers datagrams until there are no more, and returns those that were lost.
pub fn Scene.exchange(edit self, is_lost: fn(Packet) -> Bool) -> List<Packet> {
  var lost = List<Packet>()
  loop {
    @run_broker()
    if @packets.is_empty() { return lost }
    packet = @packets.remove(0)
    if is_lost(packet) { lost.push(packet) } else { @deliver(packet) }
  }
}

// ## Phones and devices that keep to README.md's times

// A device with one service. Its id is also its name and its key.
pub data Announcer {
  id: Text,
  address: Text,
  txt: Text = "on",
  number: Int = 0,
  lifetime: Int = 90,
}

// Ann is in 101, and Bo is in 102. Each stay's key is its name. Their phones, which are in that
// order, have just renewed and caught up.
pub fn ann_and_bo() -> Scene {
  var scene = Scene()
  for room in ["101", "102", "103"] { scene.install("tv-{room}", room) }
  scene.install("screen", "oak")
  for (stay, room) in [("ann", "101"), ("bo", "102")] {
    expect scene.model.arrive(stay, room, key: stay)
    scene.rig.run("arrive {stay} {room}")
    scene.add_phone(stay)
  }

  scene
}

// It's public if it's in the lobby.
pub fn Scene.install(edit self, id: Str, room: Str) {
  is_public = room == "lobby"
  expect @model.install(id, ModelDevice { key: id, room, is_public, name: id })
  @rig.run("install {id} {room} {is_public}")
  @announcers[id] = Announcer { id, address: "10.0.1.{@announcers.size + 1}:8009" }
  @announce(id)
}

pub fn Scene.move(edit self, stay: Str, room: Str) {
  expect @model.move(stay, room)
  @rig.run("move {stay} {room}")
}

pub fn Scene.add_phone(edit self, key: Str) {
  @phones.push(Phone { key })
  @send_subscription(@phones.size - 1)
  _ = @exchange(_ => false)
}

// Sends the device's announcement as it stands, and returns the reply.
pub fn Scene.hear(edit self, announcer: Announcer) -> Reply? {
  Announcer { id, address, txt, number, lifetime } = announcer
  services: List<OfferedService> = [OfferedService { address, txt: [txt] }]
  reply = @rig.ask(devices_sender, announcement(id, number, id, lifetime, services))
  if reply is some(:ok(_)) {
    edit device = @model.devices[id]
    device.services = services
    device.expires = @model.time + lifetime
  }

  reply
}

pub fn Scene.announce(edit self, id: Str) {
  @announcers[id].number = @announcers[id].number % highest_number + 1
  if @hear(@announcers[id]) is some(:refused(it)) and it.last is some(last) {
    @announcers[id].number = last
  }
}

pub fn Scene.change(edit self, id: Str) {
  @announcers[id].txt += "!"
  @announce(id)
}

// Runs up to and including that second, and returns the datagrams that were lost.
pub fn Scene.run_until(edit self, time: Int, is_lost: fn(Packet) -> Bool) -> List<Packet> {
  var lost = @exchange(packet => is_lost(packet))
  while @model.time < time {
    @pass_time(1)
    if @model.time % 30 == 0 {
      for id in @announcers.keys() { @announce(id) }
    }

    for at, edit phone in @phones {
      if phone.take_second() is some(request) { @packets.push(:to_broker(at, request)) }
    }

    lost.append(@exchange(packet => is_lost(packet)))
  }

  lost
}

pub fn Scene.list(self, phone: Size) -> List<Text> { @phones[phone].list.devices() }
