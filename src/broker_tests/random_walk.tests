// Takes random steps in a hotel and in its model: the desk's commands, devices' announcements, and
// several phones on a network that loses, repeats and reorders datagrams.
import random
import ../testing/model { Model, ModelDevice, ModelHold, never_ends }
import ../testing/phone { Phone }
import ../testing/requests { announcement, OfferedService }
import ../testing/rig { devices_sender }
import ../testing/scene { pairs, Scene }

const stays: List<Text> = ["ann", "bo", "cy"]
const rooms: List<Text> = ["101", "102", "103", "oak"]
const devices: List<Text> = ["a", "b", "c", "d", "e", "f"]
const device_names: List<Text> = ["TV", "tv", "TV (101)", "Radio"]
const service_sets: List<List<Text>> = [["cast"], ["audio"], ["cast", "audio"]]
const setups: List<Int?> = [none, none, 0, 15, 40, 3600]

// `count` is how many steps it has taken, which gives it new keys and numbers.
type Walk { rng: random.Rng, scene: Scene, count: Int = 0 }

fn Walk.pick<T: Copy + Owned>(edit self, choices: [T]) -> T { choices[@rng.below(choices.size)] }

// ## The desk

// Tries the command in both, and expects the hotel to allow it just if the model does.
fn Scene.try_command(edit self, line: Str, new_key: Str? = none, in_model: fn(edit Model) -> Bool) {
  var draft = copy @model
  is_allowed = in_model(edit draft)
  expect (@rig.try_run(line, new_key) is none) == is_allowed
  if is_allowed { @model = draft }
}

// Returns the words that name the booking in a command.
fn Scene.name_of(self, booking: ModelHold) -> Text {
  "{booking.stay} {booking.room} {@date_at(booking.start)}"
}

fn setup_word(setup: Int?) -> Text {
  if setup is some(seconds) { "{seconds}" } else { "" }
}

fn Scene.try_booking(edit self, booking: ModelHold, setup: Int?) {
  line = "book {@name_of(booking)} {@date_at(booking.end)} {setup_word(setup)}"
  @try_command(line, it => it.book(booking, setup))
}

fn Scene.try_canceling(edit self, booking: ModelHold) {
  @try_command("cancel {@name_of(booking)}", it => it.cancel(booking))
}

// Stays mostly book the one room, so that they often follow each other in it.
table Errand          | weight: Size | prefers_oak: Bool {
  visit               | 1            | false
  arrive              | 2            | false
  move                | 2            | false
  join                | 1            | false
  split               | 1            | false
  checkout            | 1            | false
  remove              | 1            | false
  install             | 3            | false
  install_for_meeting | 1            | true
  cancel              | 1            | true
  book                | 4            | true
}

const errands: List<Errand> = Errand.all.flat_map(it => List.filled(it.weight, it))

fn Walk.use_desk(edit self) {
  (stay, device, errand) = (@pick(stays), @pick(devices), @pick(errands))
  start = @scene.model.date + @rng.below(4) * 20
  (is_public, key, setup) = (@rng.below(4) == 0, "key-{@count}", @pick(setups))
  room: Text = if errand.prefers_oak and @rng.below(4) != 0 { "oak" } else { @pick(rooms) }
  booking = ModelHold { stay, room, start, end: start + 30 }

  edit scene = @scene
  match errand {
    :visit => scene.try_command("visit {stay}", key, it => it.visit(stay, key))
    :arrive => scene.try_command("arrive {stay} {room}", key, it => it.arrive(stay, room, key))
    :move => scene.try_command("move {stay} {room}", it => it.move(stay, room))
    :join => scene.try_command("join {stay} {room}", it => it.join(stay, room))
    :split => scene.try_command("split {stay} {room}", it => it.split(stay, room))
    :checkout => scene.try_command("checkout {stay}", it => it.check_out(stay))
    :remove => scene.try_command("remove {device}", it => it.remove(device))
    :install | :install_for_meeting => {
      line = "install {device} {room} {is_public}"
      scene.try_command(line, key, it => it.install(device, ModelDevice { key, room, is_public }))
    }
    :cancel => scene.try_canceling(booking)
    :book => scene.try_booking(booking, setup)
  }
}

table MeetingErrand | weight: Size {
  book              | 2
  cancel            | 1
  uninvite          | 2
  rebook            | 3
  invite            | 5
}

const meeting_errands: List<MeetingErrand> =
  MeetingErrand.all.flat_map(it => List.filled(it.weight, it))

// Mostly, this names a booking that has been made.
fn Walk.manage_meeting(edit self) {
  date = @scene.model.date
  bookings = @scene.model.holds.filter(it => it.end != never_ends and it.end + 10 > date)
  var named = ModelHold { stay: @pick(stays), room: "oak", start: date, end: date + 60 }
  (guest, errand, setup) = (@pick(stays), @pick(meeting_errands), @pick(setups))
  if errand is not :book and not bookings.is_empty() { named = @pick(bookings) }
  if @rng.below(8) == 0 { named.stay = @pick(stays) }

  start = named.start + @pick([-20, 0, 0, 20])
  to = ModelHold {
    stay: named.stay,
    room: @pick(rooms + ["oak"]),
    start,
    end: start + @pick([20, 60, 90]),
  }

  edit scene = @scene
  name = scene.name_of(named)
  match errand {
    :book => scene.try_booking(named, setup)
    :cancel => scene.try_canceling(named)
    :uninvite => scene.try_command("uninvite {name} {guest}", it => it.uninvite(named, guest))
    :rebook => {
      times = "{scene.date_at(to.start)} {scene.date_at(to.end)} {setup_word(setup)}"
      scene.try_command("rebook {name} {to.room} {times}", it => it.rebook(named, to, setup))
    }
    :invite => scene.try_command("invite {name} {guest}", it => it.invite(named, guest))
  }
}

// ## Devices and phones

// No two devices or services have the same address or text. A device often changes nothing but its
// address.
fn Walk.announce(edit self) {
  (host, name, types) = (@rng.below(devices.size), @pick(device_names), @pick(service_sets))
  (lifetime, padding) = (@pick([0, 10, 100, 1000]), "x".repeat(@pick([0, 700])))
  (id, network, keeps_details) = (devices[host], @rng.below(3), @rng.below(3) == 0)
  edit device = @scene.model.devices.get(id) else return
  if device.services.is_empty() or not keeps_details {
    device.name = name
    device.services = types.map(service => OfferedService { service, txt: [id, service, padding] })
  }

  for at, edit it in device.services { it.address = "10.0.{network}.{host}:{8000 + at}" }
  device.expires = @scene.model.time + lifetime
  request = announcement(device.key, @count, device.name, lifetime, device.services)
  expect @scene.rig.ask(devices_sender, request) is some(:ok(_))
}

// Given a working network, and time for a repeat, every phone has just what it should.
fn Scene.settle(edit self) {
  for seconds in [0, 8] {
    @pass_time(seconds)
    for i in 0..@phones.size { @packets.push(:to_broker(i, @phones[i].keep_alive())) }
    while not @packets.is_empty() {
      @deliver(@packets.remove(0))
      @run_broker()
    }
  }

  for phone in @phones {
    (listed, expected) = (phone.list.entries, @model.list_for(phone.key, phone.types))
    expect pairs(listed) == expected and listed.size == expected.size
    expect listed.all(entry => @model.is_current(entry))
  }
}

table Event    | weight: Int {
  desk         | 8
  meeting      | 6
  announcement | 8
  subscription | 3
  renewal      | 2
  delivery     | 20
  repeat       | 3
  loss         | 3
  clearing     | 1
  work         | 10
  pause        | 2
  new_date     | 1
  calm         | 2
}

fn Walk.take_step(edit self, event: Event) {
  @count += 1
  phone = @rng.below(@scene.phones.size)
  match event {
    :desk => @use_desk()
    :meeting => @manage_meeting()
    :announcement => @announce()
    :subscription => {
      @scene.phones[phone].key = @scene.model.keys.get(@pick(stays)) else return
      @scene.phones[phone].types = @pick(service_sets)
      @scene.send_subscription(phone)
    }
    :renewal => @scene.packets.push(:to_broker(phone, @scene.phones[phone].keep_alive()))
    :clearing => @scene.phones[phone].clear()
    :delivery | :repeat | :loss => if not @scene.packets.is_empty() {
      at = @rng.below(@scene.packets.size)
      packet = if event is :repeat { copy @scene.packets[at] } else { @scene.packets.remove(at) }
      if event is not :loss { @scene.deliver(packet) }
    }
    :work => {
      @scene.rig.has_memory = @rng.below(4) != 0
      @scene.run_broker()
      @scene.rig.has_memory = true
    }
    :pause => @scene.pass_time(@pick([1, 1, 10, 10, 70]))
    :new_date => @scene.set_date(@scene.model.time + @pick([0, 0, 0, 60, 86_400]))
    :calm => @scene.settle()
  }
}

test "phones follow their stays as the model does, on a bad network" (seed: u32) {
  var walk = Walk { rng: random.new(seed), scene: Scene() }
  walk.scene.phones = List.filled(4, Phone {})
  events = Event.all.flat_map(event => List.filled(event.weight, event))
  for step in 1..=660 {
    walk.take_step(walk.pick(events))
    if step == 440 { walk.scene.restart_broker() }
  }

  walk.scene.settle()
}
