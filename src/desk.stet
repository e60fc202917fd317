// Serves the front desk's port. Commands run one at a time, and each is answered once it's on disk.
import codec
import error
import json { Json }
import keys
import net
import server/rules
import ./commands { Command }
import ./hotel { database }
import ./ids
import ./wire { Accepted, Number, Refusal, Reply }

// The fields that every command has.
data Envelope is Json { key: Text, number: Number }

// Returns when it's canceled, or if the socket fails.
pub fn serve(socket: net.Socket, desk_key: keys.Key) {
  loop {
    match wire.receive(socket) {
      :datagram(datagram) => if respond(datagram.bytes, desk_key) is some(reply) {
        wire.send(socket, datagram.sender, reply)
      }
      :nothing => {}
      :stopped => return
    }
  }
}

// What isn't a request gets no reply, or two servers could answer each other forever.
fn respond(request: [u8], desk_key: keys.Key) -> Reply? {
  envelope = json.decode<Envelope>(request) catch _ { return none }
  number = envelope.number
  matched = keys.equal(desk_key, envelope.key) catch _ { return wire.refuse(number, :unavailable) }
  if matched is none { return wire.refuse(number, :bad_key) }

  command = json.decode<Command>(request) catch e { return wire.malformed(number, e) }
  run(envelope, command) catch e {
    match e {
      Refusal(reason) => wire.refuse(number, reason)
      error.Error(failure) => {
        Log.line("can't save a command: {failure}")
        wire.refuse(number, :unavailable)
      }
    }
  }
}

fn run(envelope: Envelope, command: Command) -> Reply {
  key = codec.hex(Random.bytes(16))
  database.change(rules.no_caller(), (hotel, _) => command.apply(edit hotel, ids.hash_key(key)))
  :ok(Accepted { number: envelope.number, key: if command.gives_key() { key } else { none } })
}
