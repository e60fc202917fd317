// Starts the built broker for the scripts here, and plays its desk, devices and phones on real
// sockets. PROGRAM is its path, and PORT is a free port.
import exec
import json { Json }
import net
import tasks

const desk_key = "the-front-desk-key"
const max_update_size = 1400

pub data Service is Json {
  service: Text = "cast",
  address: Text = "10.0.0.5:8009",
  txt: List<Text> = ["on"],
}

// What a device offers, where that doesn't matter.
pub const cast: List<Service> = [Service {}]

pub fn longest_id(prefix: Str, number: Int) -> Text { "{prefix}{number}".pad_end(40, '_') }

pub data Entry { tag: Text, device: Text, name: Text, address: Text = "" }

pub data Reply is Json {
  type: Text,
  reason: Text = "",
  number: Int = 0,
  key: Text = "",
  session: Text = "",
  goodbyes: List<Text> = [],
  announcements: List<Entry> = [],
}

// Returns a refusal's reason, or any other reply's type.
pub fn Reply.outcome(self) -> Text {
  if @type == "refused" { @reason } else { @type }
}

fn Reply.accepted(self) -> Reply {
  if @type == "refused" { panic("refused: {@reason}") }
  self
}

fn connect(port: Int) -> net.Socket {
  :ok(socket) = Udp.connect("127.0.0.1", net.Port(port)) else panic("there's no socket")
  socket
}

fn send(socket: net.Socket, request: Str) {
  if Udp.write(socket, request) is not :sent { panic("couldn't send {request}") }
}

fn receive(socket: net.Socket) -> Reply {
  var bytes = List<u8>()
  arrival = tasks.limit_waits(30s, () => Udp.receive(socket, edit bytes, 65_536))
  if arrival is not :ok(_, _) { panic("nothing arrived") }
  if bytes.size > max_update_size { panic("a datagram has {bytes.size} bytes") }
  json.decode<Reply>(bytes) catch e { panic("a reply can't be read: {e}") }
}

fn ask(socket: net.Socket, request: Str) -> Reply {
  send(socket, request)
  receive(socket)
}

// The desk, and one socket that speaks for every device.
pub type Staff { desk: net.Socket, devices: net.Socket, number: Int = 0 }

// `id` is a stay's or a device's. The broker ignores the fields that a command doesn't have.
pub data Command {
  kind: Text,
  id: Text,
  room: Text = "",
  is_public: Bool = false,
  terminal: Text = "desk",
  guest: Text = "",
  to_room: Text = "",
  // By default, a booking covers the present.
  start: Moment = Moment.epoch(),
  end: Moment = Moment.from_seconds(200_000_000_000),
  setup: Int = 0,
}

pub fn Staff.try_command(edit self, command: Command) -> Reply {
  @number += 1
  request = json.object()
    .put("type", command.kind)
    .put("key", desk_key)
    .put("terminal", command.terminal)
    .put("number", @number)
    .put("stay", command.id)
    .put("device", command.id)
    .put("room", command.room)
    .put("public", command.is_public)
    .put("guest", command.guest)
    .put("to_room", command.to_room)
    .put("start", command.start)
    .put("end", command.end)
    .put("to_start", command.start)
    .put("to_end", command.end)
    .put("setup", command.setup)
  ask(@desk, request.finish())
}

// Returns the key that the command gave out, if any.
pub fn Staff.command(edit self, kind: Str, id: Str, room: Str, is_public: Bool = false) -> Text {
  @try_command(Command { kind, id, room, is_public }).accepted().key
}

pub fn Staff.book(edit self, host: Str, room: Str, start: Moment, end: Moment, setup: Int) {
  _ = @try_command(Command { kind: "book", id: host, room, start, end, setup }).accepted()
}

pub fn Staff.invite(edit self, host: Str, room: Str, guest: Str) {
  _ = @try_command(Command { kind: "invite", id: host, room, guest }).accepted()
}

pub fn Staff.rebook(edit self, host: Str, room: Str, to_room: Str) {
  _ = @try_command(Command { kind: "rebook", id: host, room, to_room }).accepted()
}

pub fn Staff.try_announce(edit self, key: Str, name: Str, services: List<Service>) -> Reply {
  @number += 1
  request = json.object()
    .put("type", "announce")
    .put("key", key)
    .put("number", @number)
    .put("name", name)
    .put("lifetime", 3600)
    .put("services", services)
  ask(@devices, request.finish())
}

pub fn Staff.add_device(
  edit self,
  id: Str,
  room: Str,
  is_public: Bool,
  name: Str,
  services: List<Service>,
) {
  key = @command("install", id, room, is_public)
  _ = @try_announce(key, name, services).accepted()
}

// A script can't import the tests' PhoneList, so this one has a list of its own. It applies updates
// by the same rule, but leaves names to be checked afterward, since its lists are long and timed.
pub type Phone {
  socket: net.Socket,
  key: Text,
  session: Text,
  renewed: MonotonicTime,
  clears: Int = 0,
  last_update: Int = 0,
  pub readonly list: Map<Text, Entry>,
}

fn subscribe(socket: net.Socket, key: Str, types: List<Text>, known: List<Text>) -> Reply {
  request = json.object()
    .put("type", "subscribe")
    .put("key", key)
    .put("number", 1)
    .put("services", types)
    .put("known", known)
  ask(socket, request.finish())
}

pub fn try_subscribe(key: Str) -> Reply { subscribe(connect(guest_port()), key, ["cast"], []) }

pub fn Phone.new(key: Str, types: List<Text>, known: List<Text> = []) -> Phone {
  var phone =
    Phone.unconfirmed(key, types, known) else panic("the broker has no memory for a phone")
  phone.keep_alive()
  phone
}

// Returns none if the broker's memory is low.
pub fn Phone.unconfirmed(key: Str, types: List<Text>, known: List<Text> = []) -> Phone? {
  socket = connect(guest_port())
  reply = subscribe(socket, key, types, known)
  if reply.outcome() == "unavailable" { return none }
  session = reply.accepted().session
  list = Map.of(known, tag => (tag, Entry { tag, device: "unknown", name: tag }))
  Phone { socket, key, session, renewed: MonotonicTime.distant_past(), list }
}

// Returns once the broker has confirmed the session.
pub fn Phone.confirm(edit self) {
  @keep_alive()
  if receive(@socket).type != "renewed" { panic("the session wasn't confirmed") }
}

fn Phone.keep_alive(edit self) {
  if Clock.monotonic() - @renewed < 15s { return }
  @renewed = Clock.monotonic()
  renewal = json.object().put("type", "renew").put("session", @session).put("key", @key)
  send(@socket, renewal.put("clears", @clears).finish())
}

pub fn Phone.clear(edit self) {
  @list.clear()
  @clears += 1
  @renewed = MonotonicTime.distant_past()
  @keep_alive()
}

// The phone waits for `delay` before it answers.
pub fn Phone.apply_next_update(edit self, delay: Duration = 0s) {
  update = receive(@socket).accepted()
  if update.type == "ended" { panic("the session ended") }
  if update.type != "update" { return }
  if update.number > @last_update {
    @last_update = update.number
    for tag in update.goodbyes { @list.swap_remove(tag) }
    for entry in update.announcements { @list[entry.tag] = entry }
  }

  if delay > 0s { _ = tasks.sleep(delay) }
  ack = json.object().put("type", "ack").put("session", @session).put("number", update.number)
  send(@socket, ack.finish())
  @keep_alive()
}

// Applies updates until the list has `size` entries.
pub fn Phone.follow_until(edit self, size: Int) {
  while @list.size != size { @apply_next_update() }
}

// The guests' port. The desk has the next.
fn guest_port() -> Int { Env.get("PORT")?.to_int() else panic("PORT isn't set") }

// `data` is the folder for its records.
pub fn with_broker(data: Str, variables: List<exec.EnvVar>, check: fn(edit Staff)) {
  program = Env.get("PROGRAM") else panic("PROGRAM isn't set")
  port = guest_port()
  start = exec.Start {
    output: :pipe,
    error: :inherit,
    settings: variables + [exec.EnvVar { name: "DESK_KEY", value: desk_key }],
  }

  arguments: List<Text> = [
    "--listen",
    "127.0.0.1:{port}",
    "--desk",
    "127.0.0.1:{port + 1}",
    "--data",
    data,
  ]
  :started(server) =
    exec.start(exec.any_program(program, arguments), start) else panic("the broker didn't start")
  if Exec.stream(server, :output)?.next() is none { panic("the broker didn't start") }

  var staff = Staff { desk: connect(port + 1), devices: connect(port) }
  check(edit staff)
  if exec.stop(server, :term, 10s) is not :exited(0) { panic("the broker didn't stop cleanly") }
}
