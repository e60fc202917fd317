// Runs the same steps twice, with Bo's and without them. Ann's phone and devices have to be sent
// just the same, so no reply, refusal, name or count can tell her what's in his rooms.
import json
import ./testing/requests { announcement, OfferedService, request, subscription }
import ./testing/rig { Rig }
import ./wire

// Each guest has two rooms and two devices that are never the other's, and one address.
type Guest = ann | bo
type Which = first | second

type Action =
  | arrive
  | move(Which)
  | join(Which)
  | checkout
  | install(Which)
  | remove(Which)
  | announce(Which, name: Which, lifetime: u8)
  | subscribe
  | renew
  | ack
  | garble
  | guess_key

type Step = act(Guest, Action) | wait(seconds: u8)

// What a guest's phone has to remember. It keeps no list, since only what it's sent matters here.
type Bookmark { session: Text = "", update_number: Int = 1 }

type Recording {
  rig: Rig,
  bookmarks: [Bookmark; 2] = [Bookmark {}, Bookmark {}],
  heard_by_ann: List<Text> = [],
}

// A room and the device that goes in it have the same id, which is also the device's key.
fn Guest.id(self, which: Which) -> Text { "{@name}-{which.name}" }

fn Recording.hear(edit self, guest: Guest, reply: wire.Reply) {
  if reply is :subscribed(it) { @bookmarks[Int(guest)].session = it.session }
  if reply is :update(it) { @bookmarks[Int(guest)].update_number = it.number }
  if guest is :bo { return }

  // Sessions' ids are random.
  text = json.encode(reply)
  session = json.parse(text).at("session").as_text() else "no session"
  @heard_by_ann.push(text.replace(session, "…"))
}

// A command may be refused, which only the desk hears.
fn Recording.command(edit self, line: Str) { _ = @rig.try_run(line) }

fn Recording.ask(edit self, guest: Guest, datagram: Str) {
  if @rig.ask(Size(Int(guest)), datagram) is some(reply) { @hear(guest, reply) }
}

fn Recording.act(edit self, guest: Guest, action: Action, number: Int) {
  match action {
    :arrive => @command("arrive {guest.name} {guest.id(:first)}")
    :move(room) => @command("move {guest.name} {guest.id(room)}")
    :join(room) => @command("join {guest.name} {guest.id(room)}")
    :checkout => @command("checkout {guest.name}")
    :install(device) => @command("install {guest.id(device)} {guest.id(device)}")
    :remove(device) => @command("remove {guest.id(device)}")
    :announce(device, name, lifetime) => {
      service = OfferedService { address: "10.0.{Int(guest)}.{Int(device)}:8009" }
      @ask(guest, announcement(guest.id(device), number, name.name, lifetime, [service]))
    }
    :subscribe => @ask(guest, subscription(guest.name, number))
    :renew | :ack => {
      // With a key and a number, it gets a reply even if there's no session yet.
      Bookmark { session, update_number } = copy @bookmarks[Int(guest)]
      fields = request(if action is :ack { "ack" } else { "renew" }, guest.name, update_number)
      @ask(guest, fields.put("session", session).finish())
    }
    :garble => @ask(guest, request("subscribe", guest.name, number).finish())
    :guess_key => @ask(guest, subscription("guess", number))
  }
}

// Both have stays with no rooms yet, and share oak, whose device has the same name as theirs.
fn Recording.start_meeting(edit self, host: Guest) {
  for guest in Guest.all { @rig.run("visit {guest.name}") }
  (start, invited) = (@rig.now.date, if host is :ann { "bo" } else { "ann" })
  @rig.run("book {host.name} oak {start} {start + 5m}")
  @rig.run("invite {host.name} oak {start} {invited}")
  @rig.run("install screen oak")
  @ask(:bo, announcement("screen", 1, "first", 3600, [OfferedService { address: "10.0.9.9:8009" }]))
}

// Bo's checkout is always run, since it ends any meeting that he hosts.
fn heard_by_ann(steps: [Step], is_bo_there: Bool, host: Guest? = none) -> List<Text> {
  var recording = Recording { rig: Rig() }
  if host is some(guest) { recording.start_meeting(guest) }
  for at, step in steps {
    match step {
      :act(guest, action) => if guest is :ann or is_bo_there or action is :checkout {
        recording.act(guest, action, at + 1)
      }
      :wait(seconds) => recording.rig.pass_time(1s * Int(seconds % 32))
    }

    for (phone, reply) in recording.rig.work() { recording.hear(Guest.all[phone], reply) }
  }

  recording.heard_by_ann
}

// Each guest's phone hears of one device, and then of a second. All four have the same name.
const opening: List<Action> = [
  :arrive,
  :install(:first),
  :install(:second),
  :announce(:first, :first, 200),
  :subscribe,
  :renew,
  :ack,
  :join(:second),
  :announce(:second, :first, 200),
]

test "Ann can't tell that Bo, his phone or his devices are there" (more: List<Step>) {
  steps = [Guest.bo, :ann].flat_map(guest => opening.map(action => Step.act(guest, action))) + more
  alone = heard_by_ann(steps, is_bo_there: false)
  expect alone.any(it => it.contains("10.0.0.0:8009"))
  expect heard_by_ann(steps, is_bo_there: true) == alone
}

test "sharing a meeting tells Ann nothing of Bo's other rooms, his phone or his devices" (
  host: Guest,
  more: List<Step>,
) {
  actions = [Action.join(:first)] + opening
  steps = [Guest.bo, :ann].flat_map(guest => actions.map(action => Step.act(guest, action))) + more
  alone = heard_by_ann(steps, is_bo_there: false, host)
  expect alone.any(it => it.contains("first (oak)"))
  expect heard_by_ann(steps, is_bo_there: true, host) == alone
}
