// A day at a hotel that runs the real main. It begins at 09:00.
import server/scenarios { udp_connect_to }
import ../main
import ./requests { command }
import ./sockets { desk_port, field, outcome, send }

pub data Day {
  number: Int = 0,                // the desk's last
  keys: Map<Text, Text> = Map(),  // of stays and of devices
}

pub fn with_broker(scenario: fn(edit Day)) {
  main.while_running(() => {
    udp_connect_to("desk", desk_port)
    var today = Day {}
    scenario(edit today)
  })
}

// Sends a command that's written as `requests.command` says, and returns the reply. It gets the
// next number, unless the test is about numbers and gives one.
pub fn Day.ask(edit self, line: Str, number: Int? = none, terminal: Str? = none) -> Text {
  @number = number else @number + 1
  reply = send("desk", command(line, @number, terminal))
  if field(reply, "key") != "" { @keys[line.words().list()[1]] = field(reply, "key") }
  reply
}

pub fn Day.run(edit self, line: Str, number: Int? = none, terminal: Str? = none) -> Text {
  outcome(@ask(line, number, terminal))
}

pub fn Day.key(self, id: Str) -> Text { @keys.get(id) else panic("{id} has no key") }
