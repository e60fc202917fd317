// These tests run the real main on a simulated network, disk and clock.
import json
import tasks
import server/scenarios {
  checkpoint, count_writes_containing, kill, move_clock, power_loss, run_command, send_sigterm,
  set_disk_fault, start, udp_connect_to, wait, write_bytes,
}
import ./testing/requests { desk_key }
import ./testing/sockets {
  desk_port, field, guest_port, outcome, renew, run_at_new_terminal, send, subscribe,
}
import ./view { Entry }
import ./wire

with scenarios

pub fn while_running(scenario: fn()) {
  addresses = ["--listen", "127.0.0.1:{guest_port}", "--desk", "127.0.0.1:{desk_port}"]
  scenarios.run(main, settings: ["DESK_KEY={desk_key}"] + addresses, () => scenario())
}

fn with_broker(scenario: fn()) {
  while_running(() => {
    udp_connect_to("desk", desk_port)
    scenario()
  })
}

fn request(key: Str, number: Int, fields: Str) -> Text {
  "\{\"key\":\"{key}\",\"number\":{number},{fields}}"
}

fn command(number: Int, fields: Str) -> Text { send("desk", request(desk_key, number, fields)) }

// ## Devices

const announce_tv = `"type":"announce","name":"TV","lifetime":60,`
  + `"services":[{"service":"cast","address":"10.0.0.5:8009"}]`

// ## Updates

// The keys are tags. `devices` keeps those that have left the list, since a goodbye can be
// repeated.
type Phone {
  name: Text,
  session: Text,
  list: Map<Text, Entry> = Map(),
  devices: Map<Text, Text> = Map(),
}

fn Phone.new(name: Str, key: Str) -> Phone {
  session = subscribe(name, key)
  expect renew(name, session, key) == "renewed"
  Phone { name, session }
}

// Applies an update, and describes it as in "-old-tv +new-tv".
fn Phone.apply(edit self, update: wire.Changes) -> Text {
  gone = update.goodbyes.map(tag => "-{@devices.get(tag) else tag}")
  for tag in update.goodbyes { @list.swap_remove(tag) }
  for entry in update.announcements {
    @list[entry.tag] = entry
    @devices[entry.tag] = entry.device
  }

  (gone + update.announcements.map(entry => "+{entry.device}")).join(" ")
}

// Acknowledges and describes what arrives, until there's a second of silence.
fn Phone.news(edit self, acknowledges: Bool = true) -> List<Text> {
  var news = List<Text>(), ack = ""
  loop {
    datagram = send(@name, ack)
    if datagram == "" { return news }
    :update(update) = json.decode<wire.Reply>(datagram) else return news + [outcome(datagram)]
    news.push(@apply(update))
    if not acknowledges { return news }
    ack = json.object()
      .put("type", "ack")
      .put("session", @session)
      .put("number", update.number)
      .finish()
  }
}

// Installs a device called "TV", which announces itself for a minute. Returns its key.
fn add_tv(number: Int, id: Str, room: Str, is_public: Bool = false) -> Text {
  fields = `"type":"install",` + "\"device\":\"{id}\",\"room\":\"{room}\",\"public\":{is_public}"
  key = field(command(number, fields), "key")
  udp_connect_to(id, guest_port)
  expect outcome(send(id, request(key, 1, announce_tv))) == "ok"
  key
}

// ## Meetings

const meeting_devices: List<(Text, Text)> = [
  ("tv-101", "101"),
  ("tv-102", "102"),
  ("screen", "oak"),
  ("board", "elm"),
]

// `keys` has those of stays and of devices, and `number` is the desk's last.
type Day { number: Int = 0, keys: Map<Text, Text> = Map(), phones: Map<Text, Phone> = Map() }

// A time such as +10:00 is on the next day.
fn date(time: Str) -> Text {
  if time.strip_prefix("+") is some(rest) {
    "2027-03-02T{rest}:00Z"
  } else {
    "2027-03-01T{time}:00Z"
  }
}

// Runs a command that's written as its type and then its fields' values, with times like 10:00.
// A `setup` is written as JSON.
fn Day.run(edit self, line: Str) -> Text {
  words = line.words().list()
  names = match words[0] {
    "book" => "type stay room start end setup"
    "invite" | "uninvite" => "type stay room start guest"
    "rebook" => "type stay room start to_room to_start to_end setup"
    else => "type stay room start"
  }

  @number += 1
  var fields = json.object().put("key", desk_key).put("number", @number)
  for at, name in names.words().list().first_items(words.size) {
    word = words[at]
    fields = if name == "setup" {
      fields.put(name, json.parse(word).root().raw())
    } else {
      fields.put(name, if word.has(':') { date(word) } else { copy word })
    }
  }

  reply = send("desk", fields.finish())
  if field(reply, "key") != "" { @keys[words[1]] = field(reply, "key") }
  outcome(reply)
}

fn Day.key(self, id: Str) -> Text { @keys.get(id) else panic("{id} has no key") }

// Gives the stay a new phone.
fn Day.subscribe(edit self, stay: Str) { @phones[stay] = Phone("{stay}-{@number}", @key(stay)) }

fn Day.news(edit self, stay: Str) -> List<Text> {
  edit phone = @phones.get(stay) else panic("{stay} has no phone")
  phone.news()
}

// Returns what the stay's phone lists once it has caught up, as in "screen: TV".
fn Day.list(edit self, stay: Str) -> Text {
  _ = @news(stay)
  phone = @phones.get(stay) else panic("{stay} has no phone")
  phone.list.values().map(entry => "{entry.device}: {entry.name}").sorted().join(", ")
}

// Kills the broker and starts it again, and has the devices announce.
fn Day.restart(self) {
  kill()
  start([])
  for (id, _) in meeting_devices {
    expect outcome(send(id, request(@key(id), 2, announce_tv))) == "ok"
  }
}

// It's 09:00, and then `minutes` later. Ann has booked oak from 10:00 to 11:00, and invited Bo.
fn with_meeting(minutes: Int, setup: Str = "", scenario: fn(edit Day)) {
  with_broker(() => {
    var day = Day {}
    for (id, room) in meeting_devices {
      day.number += 1
      day.keys[id] = add_tv(day.number, id, room)
    }

    for (stay, room) in [("ann", "101"), ("bo", "102"), ("cy", "103")] {
      expect day.run("arrive {stay} {room}") == "ok"
      day.subscribe(stay)
      _ = day.news(stay)
    }

    expect day.run("book ann oak 10:00 11:00 {setup}") == "ok"
    expect day.run("invite ann oak 10:00 bo") == "ok"
    move_clock(1m * minutes)
    for stay in ["ann", "bo"] { _ = day.news(stay) }
    scenario(edit day)
  })
}

const bo_alone = "tv-102: TV"
const bo_in_oak = "screen: TV (oak), tv-102: TV (102)"

test "the host and the guest see the meeting room beside their own, while the booking lasts" {
  with_meeting(59, day => {
    expect day.list("ann") == "tv-101: TV" and day.list("bo") == bo_alone
    move_clock(1m)
    expect day.list("ann") == "screen: TV (oak), tv-101: TV (101)"
    expect day.list("bo") == bo_in_oak and day.list("cy") == ""
    move_clock(1h)
    expect day.list("ann") == "tv-101: TV" and day.list("bo") == bo_alone
  })
}

test "a day delegate comes and goes, and nobody else gets an update" {
  with_meeting(90, day => {
    expect day.run("visit day") == "ok"
    day.subscribe("day")
    expect day.list("day") == ""
    expect day.run("invite ann oak 10:00 day") == "ok"
    expect day.list("day") == "screen: TV"
    expect day.run("uninvite ann oak 10:00 day") == "ok"
    expect day.news("day") == ["-screen"]
    expect day.run("uninvite ann oak 10:00 day") == "not_held"
    expect day.news("ann").is_empty() and day.news("bo").is_empty()
    expect day.run("visit ann") == "exists"
  })
}

test "a meeting can run late, and nobody gets an update" {
  with_meeting(90, day => {
    expect day.run("rebook ann oak 10:00 oak 10:00 12:00") == "ok"
    move_clock(89m)
    for stay in ["ann", "bo", "cy"] { expect day.news(stay).is_empty() }
    expect day.list("bo") == bo_in_oak
    move_clock(1m)
    expect day.list("bo") == bo_alone
  })
}

test "a meeting can't run into the next one" {
  with_meeting(90, day => {
    expect day.run("book cy oak 11:30 12:30") == "ok"
    expect day.run("rebook ann oak 10:00 oak 10:00 12:00") == "room_taken"
    expect day.list("bo") == bo_in_oak
    move_clock(30m)
    expect day.list("bo") == bo_alone
  })
}

test "a meeting that's cut short ends early for its guests too" {
  with_meeting(90, day => {
    expect day.run("rebook ann oak 10:00 oak 10:00 10:45") == "ok"
    expect day.news("bo").is_empty()
    move_clock(15m)
    expect day.list("bo") == bo_alone
  })
}

test "a meeting that changes rooms leaves the old one first, and is named by the new one" {
  with_meeting(90, day => {
    expect day.run("rebook ann oak 10:00 elm 10:15 11:00") == "ok"
    expect day.news(each("ann", "bo")) == ["-screen +board"]
    expect day.list("ann") == "board: TV (elm), tv-101: TV (101)"
    expect day.list("bo") == "board: TV (elm), tv-102: TV (102)"

    expect day.run("book cy oak 10:30 11:00") == "ok"
    expect day.list("cy") == "screen: TV"
    expect day.news("ann").is_empty() and day.news("bo").is_empty()
    expect day.run("uninvite ann oak 10:00 bo") == "not_held"
    expect day.run("uninvite ann elm 10:15 bo") == "ok"
  })
}

test "an invitation that has ended doesn't come back for a new booking or a new stay" {
  with_meeting(90, day => {
    expect day.run("cancel ann oak 10:00") == "ok" and day.list("bo") == bo_alone
    expect day.run("book ann oak 10:00 11:00") == "ok" and day.list("bo") == bo_alone
    expect day.run("invite ann oak 10:00 bo") == "ok" and day.list("bo") == bo_in_oak

    expect day.run("checkout bo") == "ok" and day.list("bo") == ""
    expect day.run("arrive bo 102") == "ok"
    day.subscribe("bo")
    expect day.list("bo") == bo_alone
    expect day.run("invite ann oak 10:00 bo") == "ok" and day.list("bo") == bo_in_oak
    expect day.run("checkout ann") == "ok" and day.list("bo") == bo_alone
  })
}

test "a booking that ran out leaves no guests for a longer one with the same start" {
  with_meeting(120, day => {
    expect day.run("book ann oak 10:00 12:00") == "ok"
    day.subscribe("bo")
    expect day.list("bo") == bo_alone
  })
}

test "if the date is set back, an invitation follows its booking, unless a command ended it" {
  with_meeting(90, day => {
    expect day.run("invite ann oak 10:00 cy") == "ok"
    expect day.run("uninvite ann oak 10:00 cy") == "ok"
    move_clock(30m)
    expect day.list("bo") == bo_alone
    move_clock(-30m)
    expect day.list("bo") == bo_in_oak and day.list("cy") == ""
  })
}

test "an invitation gives nothing else, and a refusal changes nothing" {
  with_meeting(90, day => {
    expect day.run("invite ann oak 10:00 nobody") == "no_stay"
    expect day.run("invite bo oak 10:00 cy") == "not_held"
    expect day.run("invite ann 101 10:00 cy") == "not_held"
    expect day.run("invite ann oak 10:00 bo") == "exists"
    expect day.run("invite ann oak 10:00 ann") == "exists"
    expect day.run("cancel bo oak 10:00") == "not_held"
    expect day.run("rebook bo oak 10:00 elm 10:00 11:00") == "not_held"
    expect day.run("book bo oak 10:00 11:00") == "room_taken"
    expect day.run("rebook ann oak 10:00 elm 09:00 10:15") == "past"
    expect day.run("rebook ann oak 10:00 103 10:00 11:00") == "room_taken"
    for stay in ["ann", "bo", "cy"] { expect day.news(stay).is_empty() }
    move_clock(30m)
    expect day.run("invite ann oak 10:00 cy") == "not_held"
  })
}

test "a guest's 32 rooms include their meetings', and a meeting may have 500 guests" {
  with_meeting(90, day => {
    for room in 0..30 { expect day.run("join bo suite-{room}") == "ok" }
    expect day.run("join bo suite-30") == "full"
    expect day.run("rebook ann oak 10:00 elm 10:00 11:00") == "ok"
    expect day.run("book ann elm 14:00 15:00") == "ok"
    expect day.run("invite ann elm 14:00 bo") == "ok"
    expect day.run("rebook ann elm 14:00 oak 14:00 15:00") == "full"

    for i in 1..=500 {
      expect day.run("visit day-{i}") == "ok"
      expect day.run("invite ann elm 10:00 day-{i}") == if i < 500 { "ok" } else { "full" }
    }
  })
}

test "an invitation outlasts a move and a restart" {
  with_meeting(90, day => {
    expect day.run("move bo 104") == "ok" and day.list("bo") == "screen: TV"
    day.restart()
    day.subscribe("bo")
    expect day.list("bo") == "screen: TV"
  })
}

test "a guest hears of the meeting room's changes, and of nothing else that the host does" {
  with_meeting(90, day => {
    expect day.run("book ann elm 10:00 11:00") == "ok" and day.run("move ann 104") == "ok"
    expect day.news("bo").is_empty()
    expect outcome(send("screen", request(day.key("screen"), 2, announce_tv.replace("TV", "Wall"))))
      == "ok"
    expect day.list("bo") == "screen: Wall, tv-102: TV"
    expect outcome(command(day.number + 1, `"type":"remove","device":"screen"`)) == "ok"
    expect day.news("bo") == ["-screen"]
  })
}

test "when terminals invite a guest and move the meeting at once, the guest is in it or is refused" {
  with_meeting(90, day => {
    lines = ["invite ann oak 10:00 cy", "rebook ann oak 10:00 elm 10:00 11:00"]
    outcomes =
      simulate(only: [], () => tasks.map_index(2, i => run_at_new_terminal("desk-{i}", lines[i])))

    expect outcomes[1] == "ok"
    expect (outcomes[0], day.list("cy")) is ("ok", "board: TV") | ("not_held", "")
  })
}

// ## Set-up time

// It's that many minutes after 09:00, and Ann's meeting has set-up time from 09:45.
fn with_setup(minutes: Int, scenario: fn(edit Day)) {
  with_meeting(minutes, setup: "900", day => scenario(edit day))
}

const ann_alone = "tv-101: TV"
const ann_in_oak = "screen: TV (oak), tv-101: TV (101)"

test "the host sees the room from set-up time, and the guest from the start" {
  with_setup(44, day => {
    expect day.list("ann") == ann_alone and day.list("bo") == bo_alone
    move_clock(1m)
    expect day.list("ann") == ann_in_oak and day.news("bo").is_empty()
    move_clock(14m)
    expect day.news("bo").is_empty()
    move_clock(1m)
    expect day.list("bo") == bo_in_oak and day.news("ann").is_empty()
    move_clock(1h)
    expect day.list("ann") == ann_alone and day.list("bo") == bo_alone
  })
}

test "a booking is canceled by its start, and its set-up time goes with it" {
  with_setup(50, day => {
    expect day.run("cancel ann oak 09:45") == "not_held" and day.list("ann") == ann_in_oak
    expect day.run("cancel ann oak 10:00") == "ok" and day.list("ann") == ann_alone
    expect day.run("book ann oak 10:00 11:00") == "ok"
    move_clock(9m)
    expect day.news("ann").is_empty()
    move_clock(1m)
    expect day.list("ann") == ann_in_oak
  })
}

test "set-up time follows a meeting to another room, and leaves the old one first" {
  with_setup(50, day => {
    expect day.run("rebook ann oak 10:00 elm 10:00 11:00") == "ok"
    expect day.news("ann") == ["-screen +board"]
    expect day.list("ann") == "board: TV (elm), tv-101: TV (101)"
    move_clock(9m)
    expect day.news("bo").is_empty()
    move_clock(1m)
    expect day.list("bo") == "board: TV (elm), tv-102: TV (102)"
  })
}

test "a rebooking keeps its set-up time, counted from the new start, unless it gives another" {
  with_setup(50, day => {
    expect day.run("rebook ann oak 10:00 oak 10:30 11:30") == "ok" and day.list("ann") == ann_alone
    move_clock(24m)
    expect day.news("ann").is_empty()
    move_clock(1m)
    expect day.list("ann") == ann_in_oak

    move_clock(5m)
    same = "rebook ann oak 10:30 oak 10:30 11:30"
    expect day.run("{same} 0") == "ok" and day.list("ann") == ann_alone
    expect day.run("{same} 3600") == "ok" and day.list("ann") == ann_in_oak
    move_clock(9m)
    expect day.news("bo").is_empty()
    move_clock(1m)
    expect day.list("bo") == bo_in_oak
  })
}

const bad_setups: List<Text> = ["-1", "3601", "1.5", `"900"`, "null", "true"]

test "a booking's setup is a whole number up to 3600, and may have begun already" {
  with_setup(0, day => {
    for setup in bad_setups {
      expect day.run("book bo elm 09:10 09:30 {setup}") == "malformed"
    }

    expect day.news("bo").is_empty()
    expect day.run("book bo elm 09:10 09:30 3600") == "ok"
    expect day.list("bo") == "board: TV (elm), tv-102: TV (102)"
  })
}

test "a rebooking that's malformed or refused leaves the set-up time as it was" {
  with_setup(50, day => {
    for setup in bad_setups {
      expect day.run("rebook ann oak 10:00 oak 10:00 11:00 {setup}") == "malformed"
    }

    expect day.run("rebook ann oak 10:00 103 10:00 11:00 0") == "room_taken"
    expect day.news("ann").is_empty() and day.list("ann") == ann_in_oak
  })
}

test "set-up time outlasts a restart, and not its host's checkout" {
  with_setup(30, day => {
    day.restart()
    for stay in ["ann", "bo"] { day.subscribe(stay) }
    expect day.list("ann") == ann_alone and day.list("bo") == bo_alone
    move_clock(15m)
    expect day.list("ann") == ann_in_oak
    move_clock(5m)
    expect day.run("checkout ann") == "ok" and day.list("ann") == ""
    expect day.run("arrive ann 101") == "ok"
    day.subscribe("ann")
    expect day.news("ann") == ["+tv-101"]
    move_clock(10m)
    expect day.news("ann").is_empty() and day.news("bo").is_empty()
  })
}

test "the host hears of the room's changes during set-up time, and the guest doesn't" {
  with_setup(50, day => {
    expect outcome(send("screen", request(day.key("screen"), 2, announce_tv.replace("TV", "Wall"))))
      == "ok"
    expect day.list("ann") == "screen: Wall, tv-101: TV" and day.news("bo").is_empty()
  })
}

test "set-up time waits for the meeting before it, and for that one's set-up time" {
  with_setup(0, day => {
    expect day.run("book cy oak 09:50 09:55 120") == "ok"
    move_clock(45m)
    expect day.list("ann") == ann_in_oak and day.list("cy") == ""
    move_clock(3m)
    expect day.list("ann") == ann_alone and day.list("cy") == "screen: TV"
    move_clock(2m)
    expect day.news("ann").is_empty() and day.news("cy").is_empty()
    move_clock(5m)
    expect day.list("ann") == ann_in_oak and day.list("cy") == ""
    expect day.news("bo").is_empty()
  })
}

test "a host who is setting up loses the room to another stay's booking, and has it back at once" {
  ending = each("cancel cy oak 09:40", "checkout cy", "rebook cy oak 09:40 elm 09:40 10:00")
  with_setup(50, day => {
    expect day.run("book cy oak 09:40 10:00") == "ok"
    expect day.list("ann") == ann_alone and day.list("cy") == "screen: TV"
    expect day.run(ending) == "ok" and day.list("ann") == ann_in_oak
  })
}

test "a host who is setting up loses the room to a meeting that's moved into it, when that starts" {
  with_setup(50, day => {
    expect day.run("book cy elm 09:55 10:00") == "ok"
    expect day.run("rebook cy elm 09:55 oak 09:55 10:00") == "ok" and day.news("ann").is_empty()
    move_clock(5m)
    expect day.list("ann") == ann_alone
    expect day.run("invite cy oak 09:55 ann") == "ok" and day.list("ann") == ann_in_oak
  })
}

test "when terminals book a room at once with set-up time, only the earliest host sees it" {
  with_setup(30, day => {
    lines = ["book bo oak 09:40 09:42 3600", "book cy oak 09:42 09:44 3600"]
    outcomes =
      simulate(only: [], () => tasks.map_index(2, i => run_at_new_terminal("desk-{i}", lines[i])))

    expect outcomes == ["ok", "ok"]
    expect day.list("bo") == bo_in_oak and day.list("cy") == ""
  })
}

// ## A wrong date

test "a meeting outlasts the commands that are run while the date is a day ahead" {
  with_setup(0, day => {
    expect day.run("checkout cy") == "ok"
    move_clock(24h)
    expect day.run("move ann 103") == "ok" and day.run("book bo oak +14:00 +15:00") == "ok"
    day.restart()
    for stay in ["ann", "bo"] { day.subscribe(stay) }
    move_clock(-24h + 5m)

    // Each step leads to 09:44, 09:45, 09:59, 10:00, 10:59 and 11:00.
    for (step, ann, bo) in [
      (39m, false, false),
      (1m, true, false),
      (14m, true, false),
      (1m, true, true),
      (59m, true, true),
      (1m, false, false),
    ] {
      move_clock(step)
      expect day.list("ann").contains("screen") == ann and day.list("bo").contains("screen") == bo
    }
  })
}

test "a meeting is gone for good if its room is given to someone while the date is ahead" {
  with_setup(0, day => {
    expect day.run("checkout cy") == "ok"
    move_clock(24h)
    expect day.run("uninvite ann oak 10:00 bo") == "not_held" and day.run("arrive cy oak") == "ok"
    day.subscribe("cy")
    expect day.news("cy") == ["+screen"]

    // These lead to 09:05, 09:45, 10:00 and 10:30.
    for step in [-24h + 5m, 40m, 15m, 30m] {
      move_clock(step)
      for stay in ["ann", "bo", "cy"] { expect day.news(stay).is_empty() }
    }

    expect day.run("cancel ann oak 10:00") == "not_held"
  })
}

// ## Starting and stopping

test "the broker won't start with a desk key that could be guessed" {
  scenarios.run(main, autostart: false, settings: ["DESK_KEY=short"], () => {
    expect run_command("--listen 127.0.0.1:8090 --desk 127.0.0.1:8091").exit_code == 2
  })
}

test "SIGTERM stops the broker at once" {
  with_broker(() => {
    since = checkpoint()
    send_sigterm()
    expect since.exit_codes() == [0] and checkpoint().at - since.at < 1000
  })
}
