// A day at a hotel that runs the real main. It begins at 09:00.
import server/scenarios { udp_connect_to }
import ../main
import ./handset { Handset }
import ./requests { announcement, command, OfferedService }
import ./sockets { desk_port, field, guest_port, outcome, send }

pub data Day {
  number: Int = 0,                     // the desk's last
  last_announcement: Int = 0,          // the last number that any device used
  keys: Map<Text, Text> = Map(),       // of stays and of devices
  phones: Map<Text, Handset> = Map(),  // each stay's newest
}

pub fn with_broker(scenario: fn(edit Day)) {
  main.while_running(() => {
    udp_connect_to("desk", desk_port)
    var today = Day {}
    scenario(edit today)
  })
}

// Sends a command that's written as `requests.command` says, and returns the reply. It gets the
// next number, unless the test is about numbers and gives one.
pub fn Day.ask(edit self, line: Str, number: Int? = none, terminal: Str? = none) -> Text {
  @number = number else @number + 1
  reply = send("desk", command(line, @number, terminal))
  if field(reply, "key") != "" { @keys[line.words().list()[1]] = field(reply, "key") }
  reply
}

pub fn Day.run(edit self, line: Str, number: Int? = none, terminal: Str? = none) -> Text {
  outcome(@ask(line, number, terminal))
}

pub fn Day.key(self, id: Str) -> Text { @keys.get(id) else panic("{id} has no key") }

// ## Devices

// Each device has a socket that's named by its id. Returns how the announcement ended.
pub fn Day.announce(
  edit self,
  id: Str,
  name: Str = "TV",
  lifetime: Int = 60,
  services: List<OfferedService> = [OfferedService {}],
) -> Text {
  @last_announcement += 1
  outcome(send(id, announcement(@key(id), @last_announcement, name, lifetime, services)))
}

pub fn Day.install(edit self, id: Str, room: Str, is_public: Bool = false) {
  expect @run("install {id} {room} {is_public}") == "ok"
  udp_connect_to(id, guest_port)
}

// Installs a device called "TV", which announces itself for a minute.
pub fn Day.add_tv(edit self, id: Str, room: Str, is_public: Bool = false) {
  @install(id, room, is_public)
  expect @announce(id) == "ok"
}

// ## Phones

// Gives the stay a new phone.
pub fn Day.subscribe(edit self, stay: Str, types: List<Text> = ["cast"]) {
  @phones[stay] = Handset("{stay}-{@number}", @key(stay), types)
}

// The stay arrives with a phone.
pub fn Day.check_in(edit self, stay: Str, room: Str, types: List<Text> = ["cast"]) {
  expect @run("arrive {stay} {room}") == "ok"
  @subscribe(stay, types)
}

pub fn Day.phone(self, stay: Str) -> edit Handset {
  @phones.get(stay) else panic("{stay} has no phone")
}

pub fn Day.news(edit self, stay: Str) -> List<Text> { @phone(stay).news() }

// Returns what the stay's phone lists once it has caught up, as in "screen: TV".
pub fn Day.list(edit self, stay: Str) -> Text {
  _ = @news(stay)
  @phone(stay).list.entries.map(entry => "{entry.device}: {entry.name}").sorted().join(", ")
}
