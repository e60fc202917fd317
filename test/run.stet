// Checks the built broker on real sockets, with a busy hotel and then the largest stay. PROGRAM is
// its path, and PORT is a free port. ROOMS can set the size of the hotel.
import exec
import json { Json }
import net
import settings
import tasks

const desk_key = "the-front-desk-key"
const max_update_size = 1400

data Service is Json { service: Text, address: Text, txt: List<Text> }
data Entry { tag: Text, device: Text, name: Text }

data Reply is Json {
  type: Text,
  number: Int = 0,
  key: Text = "",
  session: Text = "",
  goodbyes: List<Text> = [],
  announcements: List<Entry> = [],
}

fn connect(port: Int) -> net.Socket {
  :ok(socket) = Udp.connect("127.0.0.1", net.Port(port)) else panic("there's no socket")
  socket
}

fn send(socket: net.Socket, request: Str) {
  if Udp.write(socket, request) is not :sent { panic("couldn't send {request}") }
}

fn receive(socket: net.Socket) -> Reply {
  var bytes = List<u8>()
  arrival = tasks.limit_waits(30s, () => Udp.receive(socket, edit bytes, 65_536))
  if arrival is not :ok(_, _) { panic("nothing arrived") }
  if bytes.size > max_update_size { panic("a datagram has {bytes.size} bytes") }
  reply = json.decode<Reply>(bytes) catch e { panic("a reply can't be read: {e}") }
  if reply.type == "refused" { panic("refused: {bytes.utf8_lossy()}") }
  reply
}

fn ask(socket: net.Socket, request: Str) -> Reply {
  send(socket, request)
  receive(socket)
}

// The desk, and one socket that speaks for every device.
type Staff { desk: net.Socket, devices: net.Socket, number: Int = 0 }

// Returns the key that the command gave out, if any. `id` is a stay's or a device's.
fn Staff.command(edit self, kind: Str, id: Str, room: Str, is_public: Bool = false) -> Text {
  @number += 1
  request = json.object()
    .put("type", kind)
    .put("key", desk_key)
    .put("number", @number)
    .put("stay", id)
    .put("device", id)
    .put("room", room)
    .put("public", is_public)
  ask(@desk, request.finish()).key
}

fn Staff.add_device(
  edit self,
  id: Str,
  room: Str,
  is_public: Bool,
  name: Str,
  services: List<Service>,
) {
  key = @command("install", id, room, is_public)
  request = json.object()
    .put("type", "announce")
    .put("key", key)
    .put("number", 1)
    .put("name", name)
    .put("lifetime", 3600)
    .put("services", services)
  _ = ask(@devices, request.finish())
}

type Phone { socket: net.Socket, session: Text, renewed: MonotonicTime, list: Map<Text, Entry> }

fn Phone.new(port: Int, key: Str, types: List<Text>, known: List<Text> = []) -> Phone {
  socket = connect(port)
  request = json.object()
    .put("type", "subscribe")
    .put("key", key)
    .put("number", 1)
    .put("services", types)
    .put("known", known)
  session = ask(socket, request.finish()).session
  list = Map.of(known, tag => (tag, Entry { tag, device: "unknown", name: tag }))
  var phone = Phone { socket, session, renewed: MonotonicTime.distant_past(), list }
  phone.keep_alive()
  phone
}

fn Phone.keep_alive(edit self) {
  if Clock.monotonic() - @renewed < 15s { return }
  @renewed = Clock.monotonic()
  send(@socket, json.object().put("type", "renew").put("session", @session).finish())
}

// Applies updates until the list has `size` entries. With no losses, a repeat can only be of the
// latest update, and applying that again changes nothing.
fn Phone.follow_until(edit self, size: Int) {
  while @list.size != size {
    update = receive(@socket)
    if update.type == "ended" { panic("the session ended") }
    if update.type != "update" { continue }
    for tag in update.goodbyes { @list.swap_remove(tag) }
    for entry in update.announcements { @list[entry.tag] = entry }
    ack = json.object().put("type", "ack").put("session", @session).put("number", update.number)
    send(@socket, ack.finish())
    @keep_alive()
  }
}

fn timed(what: Str, work: fn()) {
  start = Clock.monotonic()
  work()
  Console.print("{what}: {(Clock.monotonic() - start).ms()} ms")
}

fn longest_id(prefix: Str, number: Int) -> Text { "{prefix}{number}".pad_end(40, '_') }

// Each room has two devices and a phone, and there are 20 public devices.
fn check_busy_hotel(edit staff: Staff, port: Int, rooms: Size) {
  cast: List<Service> = [
    Service { service: "cast", address: "10.0.0.5:8009", txt: ["x".repeat(100)] },
  ]
  var keys = List<Text>(), phones = List<Phone>()
  timed("{rooms} rooms filled", () => {
    for i in 0..20 {
      staff.add_device("bar-{i}", "bar-{i}", true, "Bar {i}", cast)
    }

    for room in 0..=rooms {
      for name in ["tv", "speaker"] {
        staff.add_device("{name}-{room}", "{room}", false, name, cast)
      }

      if room > 0 { keys.push(staff.command("arrive", "stay-{room}", "{room}")) }
    }
  })

  timed("{rooms} phones subscribed", () => {
    for key in keys { phones.push(Phone(port, key, ["cast"])) }
    for edit phone in phones { phone.follow_until(22) }
  })

  timed("a public device reached them all", () => {
    staff.add_device("bar-20", "bar-20", true, "Bar 20", cast)
    for edit phone in phones { phone.follow_until(23) }
  })

  _ = staff.command("join", "stay-1", "0")
  phones[0].follow_until(25)
  for at, phone in phones[1..] {
    private = phone.list.values().map(it => it.device).filter(it => not it.starts_with("bar-"))
    if private.sorted() != ["speaker-{at + 2}", "tv-{at + 2}"] { panic("a phone has {private}") }
  }

  for i in 0..=20 { _ = staff.command("remove", "bar-{i}", "") }
}

// Every quota is used up, every field is as long as it can be, and every name clashes.
fn check_largest_stay(edit staff: Staff, port: Int) {
  types = List.filled_by(32, i => "type-{i}".pad_end(63, '_'))
  services = types[..8].map(service => {
    bare = Service { service, address: "10.0.0.5:8009", txt: [""] }
    Service { ..bare, txt: ["x".repeat(900 - json.encode(bare).size)] }
  })

  key = staff.command("arrive", "largest", longest_id("room-", 0))
  for room in 1..32 {
    _ = staff.command("join", "largest", longest_id("room-", room))
  }

  for i in 0..576 {
    room = longest_id("room-", i / 16)
    staff.add_device(longest_id("device-", i), room, i >= 512, "\"".repeat(61) + "é", services)
  }

  var phone = Phone(port, key, types, List.filled_by(512, i => i.zero_pad(16)))
  timed("the largest list arrived", () => phone.follow_until(576 * 8))
  if Set.of(phone.list.values().map(it => it.name)).size != 576 { panic("names clash") }

  _ = staff.command("checkout", "largest", "")
  timed("its goodbyes arrived", () => phone.follow_until(0))
}

fn main() {
  program = Env.get("PROGRAM") else panic("PROGRAM isn't set")
  port = Int(settings.port("PORT") else panic("PORT isn't set"))
  rooms = Size.of((Env.get("ROOMS") else "500").to_int() else -1) else panic("ROOMS isn't a count")
  start = exec.Start {
    output: :pipe,
    error: :inherit,
    settings: [exec.EnvVar { name: "DESK_KEY", value: desk_key }],
  }

  :started(server) = exec.start(
    exec.any_program(program, ["--listen", "127.0.0.1:{port}", "--desk", "127.0.0.1:{port + 1}"]),
    start,
  ) else panic("the broker didn't start")
  if Exec.stream(server, :output)?.next() is none { panic("the broker didn't start") }

  var staff = Staff { desk: connect(port + 1), devices: connect(port) }
  check_busy_hotel(edit staff, port, rooms)
  check_largest_stay(edit staff, port)
  if exec.stop(server, :term, 10s) is not :exited(0) { panic("the broker didn't stop cleanly") }
}
