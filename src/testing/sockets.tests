// Talks to the real main over the simulated network. A test names each of its sockets.
import json
import net
import server/scenarios { udp_connect_to, write_bytes }
import ./requests

pub const guest_port: net.Port = 8090
pub const desk_port: net.Port = 8091

// Sends a datagram, unless it's empty, and returns the next one that arrives within the time limit.
pub fn send(socket: Str, datagram: Str, limit: Duration = 1s) -> Text {
  write_bytes(socket, datagram, limit).bytes().utf8_lossy()
}

// Returns a text field of a reply, or "" if there's no reply or no such field.
pub fn field(reply: Str, name: Str) -> Text {
  doc = json.parse(reply) catch _ { return "" }
  doc.at(name).as_text() else ""
}

// Returns a refusal's reason, or any other reply's type.
pub fn outcome(reply: Str) -> Text {
  field(reply, if field(reply, "type") == "refused" { "reason" } else { "type" })
}

// Sends a command from a terminal of its own, which has numbered none before.
pub fn run_at_new_terminal(terminal: Str, line: Str) -> Text {
  udp_connect_to(terminal, desk_port)
  outcome(send(terminal, requests.command(line, 1, terminal)))
}

// Opens a socket for the phone, and returns a session that hasn't been confirmed.
pub fn subscribe(phone: Str, key: Str, types: List<Text> = ["cast"]) -> Text {
  udp_connect_to(phone, guest_port)
  reply = send(phone, requests.subscription(key, 1, types))
  expect outcome(reply) == "subscribed"
  field(reply, "session")
}

pub fn renew(phone: Str, session: Str, key: Str) -> Text {
  outcome(send(phone, requests.renewal(session, key)))
}
