// Serves the front desk's port. Commands run one at a time, and each is answered once it's on disk.
import codec
import error
import json { Json }
import keys
import net
import sha256
import server/rules
import server/saved_state
import ./commands { Command }
import ./hotel { database, Receipt }
import ./ids { Id }
import ./notices { Notices }
import ./wire { Accepted, Envelope, Refusal, Reply }

// Each terminal numbers its own commands.
data Sender is Json { terminal: Id = "desk" }

// Returns when it's canceled, or if the socket fails.
pub fn serve(socket: net.Socket, desk_key: keys.Key) {
  claim before wire.send(_, _, reply) { reply is not :update(_) }

  loop {
    match wire.receive(socket, forever) {
      :datagram(datagram) => if respond(datagram.bytes, desk_key) is some(reply) {
        wire.send(socket, datagram.sender, reply)
      }
      :nothing => {}
      :stopped => return
    }
  }
}

// What isn't a request gets no reply, or two servers could answer each other forever.
fn respond(request: [u8], desk_key: keys.Key) -> Reply? {
  // Only someone with the desk's key can give a room or take one away.
  claim before run(envelope, _, _) { keys.equal(desk_key, envelope.key) returned some(_) }

  envelope = json.decode<Envelope>(request) catch _ { return none }
  number = envelope.number
  matched = keys.equal(desk_key, envelope.key) catch _ { return wire.refuse(number, :unavailable) }
  if matched is none { return wire.refuse(number, :bad_key) }

  sender = json.decode<Sender>(request) catch e { return wire.malformed(number, e) }
  command = json.decode<Command>(request) catch e { return wire.malformed(number, e) }
  subjects = command.subjects(database.state())
  reply = run(envelope, sender.terminal, command) catch e {
    Log.line("can't save a command: {e}")
    wire.refuse(number, :unavailable)
  }

  // Even a command that failed may have been saved.
  for subject in subjects { Notices.post(subject) }
  reply
}

fn run(envelope: Envelope, terminal: Id, command: Command) -> Reply {
  number = envelope.number
  receipt = run_once(envelope, terminal, command)
  is_same_command = sha256.constant_time_eq(receipt.fingerprint, fingerprint(envelope, command))
  if receipt.number != number or not is_same_command { return wire.stale(number, receipt.number) }

  match receipt.outcome {
    :done => :ok(Accepted { number })
    :gave_key(salt) => :ok(Accepted { number, key: derive_key(envelope.key, salt) })
    :refused(reason) => wire.refuse(number, reason)
  }
}

// Runs the command unless its number has been used, and returns the terminal's latest receipt.
// Only the desk's task writes to the store, so nothing changes between this read and its writes.
fn run_once(envelope: Envelope, terminal: Id, command: Command) -> Receipt fails error.Error {
  claim before Command.apply {
    not command.ends_access() or saved_state.Tx.allow_when_full called
  }

  latest = database.state().receipts.get(terminal)
  if latest is some(receipt) and receipt.number >= envelope.number { return receipt }

  salt = Random.bytes(16)
  new_key = ids.hash_key(derive_key(envelope.key, salt))
  accepted = Receipt {
    number: envelope.number,
    fingerprint: fingerprint(envelope, command),
    outcome: if command.gives_key() { :gave_key(salt) } else { :done },
  }

  database.change(rules.no_caller(), (hotel, tx) => {
    if command.ends_access() { tx.allow_when_full() }
    command.apply(edit hotel, new_key, tx.now)
    hotel.receipts.put(terminal, accepted)
    accepted
  }) catch Refusal(reason) {
    // A refusal uses up its number too, or a late copy could succeed after the desk was told no.
    refused = Receipt { ..accepted, outcome: :refused(reason) }
    database.change(rules.no_caller(), (hotel, tx) => {
      tx.allow_when_full()  // The terminal won't go on to its next command without an answer.
      hotel.receipts.put(terminal, refused)
    })

    refused
  }
}

// This depends on the desk's key, so that a command isn't taken for a copy once that has changed.
fn fingerprint(envelope: Envelope, command: Command) -> [u8; 32] {
  sha256.hmac_bytes(envelope.key, json.encode(command))
}

// A copy of a command has to get the same key, and this does that without saving the key.
fn derive_key(desk_key: Str, salt: [u8]) -> Text {
  codec.hex(sha256.hmac_bytes(desk_key, salt)[..16])
}
