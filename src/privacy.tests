// Runs the same steps twice, with Bo's and without them. Ann's phone and devices have to be sent
// just the same, so no reply, refusal, name or count can tell her what's in his rooms.
import json
import net
import ./broker { Broker }
import ./hotel { Device }
import ./ids
import ./wire

// Each guest has two rooms and two devices that are never the other's, and one address.
type Guest = ann | bo
type Which = first | second

type Action =
  | arrive
  | move(Which)
  | join(Which)
  | checkout
  | install(Which)
  | remove(Which)
  | announce(Which, name: Which, lifetime: u8)
  | subscribe
  | renew
  | ack
  | garble
  | guess_key

type Step = act(Guest, Action) | wait(seconds: u8)

type Run {
  now: Now,
  hotel: Hotel = Hotel.new(),
  broker: Broker = Broker.new(),
  sessions: [Text; 2] = ["", ""],
  update_numbers: [Int; 2] = [1, 1],
  heard_by_ann: List<Text> = [],
}

fn Guest.address(self) -> net.Peer { net.fake_sender([10, 0, 0, 1], u16(1000 + Int(self))) }

// A room and the device that goes in it have the same id, which is also the device's key.
fn Guest.id(self, which: Which) -> Text { "{@name}-{which.name}" }

fn Run.hear(edit self, guest: Guest, reply: wire.Reply) {
  if reply is :subscribed(it) { @sessions[Int(guest)] = it.session }
  if reply is :update(it) { @update_numbers[Int(guest)] = it.number }
  if guest is :bo { return }

  // Sessions' ids are random.
  text = json.encode(reply)
  session = json.parse(text).at("session").as_text() else "no session"
  @heard_by_ann.push(text.replace(session, "…"))
}

fn Run.command(edit self, kind: Str, guest: Guest, which: Which = :first) {
  id = guest.id(which)
  fields = json.object().put("type", kind).put("stay", guest.name).put("room", id).put("device", id)
  command = json.decode<Command>(fields.finish())
  var draft = copy @hotel
  key = ids.hash_key(if kind == "install" { id[..] } else { guest.name })
  command.apply(edit draft, key, @now.date) catch _ { return }
  subjects = command.subjects(@hotel)
  @hotel = draft
  for subject in subjects { @broker.notice(@hotel, subject, @now) }
}

fn Run.ask(edit self, guest: Guest, request: Str) {
  datagram = wire.Datagram { sender: guest.address(), bytes: request.bytes }
  if @broker.respond(@hotel, datagram, @now) is some(reply) { @hear(guest, reply) }
}

data OfferedService is json.Json { service: Text = "cast", address: Text }

fn request(kind: Str, key: Str, number: Int) -> json.Writer {
  json.object().put("type", kind).put("key", key).put("number", number)
}

fn Run.act(edit self, guest: Guest, action: Action, number: Int) {
  match action {
    :arrive => @command("arrive", guest)
    :move(room) => @command("move", guest, room)
    :join(room) => @command("join", guest, room)
    :checkout => @command("checkout", guest)
    :install(device) => @command("install", guest, device)
    :remove(device) => @command("remove", guest, device)
    :announce(device, name, lifetime) => {
      services = [OfferedService { address: "10.0.{Int(guest)}.{Int(device)}:8009" }]
      fields = request("announce", guest.id(device), number)
        .put("name", name.name)
        .put("lifetime", lifetime)
      @ask(guest, fields.put("services", services[..]).finish())
    }
    :subscribe =>
      @ask(guest, request("subscribe", guest.name, number).put("services", ["cast"]).finish())
    :renew | :ack => {
      kind = if action is :ack { "ack" } else { "renew" }
      fields = request(kind, guest.name, @update_numbers[Int(guest)])
      @ask(guest, fields.put("session", @sessions[Int(guest)]).finish())
    }
    :garble => @ask(guest, request("subscribe", guest.name, number).finish())
    :guess_key =>
      @ask(guest, request("subscribe", "guess", number).put("services", ["cast"]).finish())
  }
}

// Both have stays with no rooms yet, and share oak, whose device has the same name as theirs.
fn Run.start_meeting(edit self, host: Guest) {
  for guest in Guest.all { @hotel.visit(guest.name, ids.hash_key(guest.name)) }
  @hotel.book(host.name, "oak", Period { start: @now.date, end: @now.date + 5m }, @now.date)
  @hotel.invite(host.name, "oak", @now.date, if host is :ann { "bo" } else { "ann" }, @now.date)
  @hotel.install("screen", Device { key: ids.hash_key("screen"), room: "oak", is_public: false })
  services = [OfferedService { address: "10.0.9.9:8009" }]
  fields = request("announce", "screen", 1).put("name", "first").put("lifetime", 3600)
  @ask(:bo, fields.put("services", services[..]).finish())
}

// Bo's checkout is always run, since it ends any meeting that he hosts.
fn heard_by_ann(steps: [Step], is_bo_there: Bool, host: Guest? = none) -> List<Text> {
  var run = Run { now: Now.read() }
  if host is some(guest) { run.start_meeting(guest) }
  for at, step in steps {
    match step {
      :act(guest, action) => if guest is :ann or is_bo_there or action is :checkout {
        run.act(guest, action, at + 1)
      }
      :wait(seconds) => {
        pause = 1s * Int(seconds % 32)
        run.now = Now { date: run.now.date + pause, steady: run.now.steady + pause }
        run.broker.sweep(run.hotel, run.now)
      }
    }

    while run.broker.has_work() {
      (phone, reply) = run.broker.work(run.hotel, run.now, has_memory: true) else continue
      run.hear(if phone == Guest.ann.address() { :ann } else { :bo }, reply)
    }
  }

  run.heard_by_ann
}

// Each guest's phone hears of one device, and then of a second. All four have the same name.
const opening: List<Action> = [
  :arrive,
  :install(:first),
  :install(:second),
  :announce(:first, :first, 200),
  :subscribe,
  :renew,
  :ack,
  :join(:second),
  :announce(:second, :first, 200),
]

test "Ann can't tell that Bo, his phone or his devices are there" (more: List<Step>) {
  steps = [Guest.bo, :ann].flat_map(guest => opening.map(action => Step.act(guest, action))) + more
  alone = heard_by_ann(steps, is_bo_there: false)
  expect alone.any(it => it.contains("10.0.0.0:8009"))
  expect heard_by_ann(steps, is_bo_there: true) == alone
}

test "sharing a meeting tells Ann nothing of Bo's other rooms, his phone or his devices" (
  host: Guest,
  more: List<Step>,
) {
  actions = [Action.join(:first)] + opening
  steps = [Guest.bo, :ann].flat_map(guest => actions.map(action => Step.act(guest, action))) + more
  alone = heard_by_ann(steps, is_bo_there: false, host)
  expect alone.any(it => it.contains("first (oak)"))
  expect heard_by_ann(steps, is_bo_there: true, host) == alone
}
