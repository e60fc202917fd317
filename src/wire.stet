// What every request and reply has in common. Each is one JSON object in one datagram.
import json { Json }
import net
import tasks
import ./sessions { SessionId }
import ./view { Entry, Tag }

pub const max_request_size = 16 << 10

pub const max_number = (1 << 53) - 1  // JavaScript can hold any number up to this.

// A sender numbers its requests, and the reply repeats the number.
pub type Number = Int where 1 <= it <= max_number

// What has to be readable in a command, or in a malformed request, for it to get a reply.
pub data Envelope is Json { key: Text, number: Number }

pub type Refusal =
  | malformed    // A field is missing or out of range.
  | bad_key      // The key is wrong, or has ended.
  | stale        // A different request with this number, or a later one, came first.
  | exists       // That id is in use, or that stay is already in the meeting.
  | no_stay      // There's no such stay.
  | no_device    // There's no such device.
  | room_taken   // Someone has the room for some of that time.
  | not_held     // The stay doesn't have that room or booking, or that guest isn't invited.
  | past         // The booking would be over already.
  | full         // It would go over a quota.
  | too_fast     // The sender has used up its allowance for now.
  | unavailable  // The disk or the memory failed. The command may have been saved, so repeat it.

pub data Accepted { number: Number, key: Text? = none }
pub data Refused { number: Number, reason: Refusal, last: Number? = none, detail: Text? = none }
pub data Subscribed { number: Number, session: SessionId }
pub data OfSession { session: SessionId }

pub data Changes {
  session: SessionId,
  number: Int,
  goodbyes: List<Tag>,
  announcements: List<Entry>,
}

pub type Reply =
  | ok(Accepted)
  | refused(Refused)
  | subscribed(Subscribed)
  | renewed(OfSession)
  | update(Changes)
  | ended(OfSession)

pub Reply is Json { tag = :member("type") }

pub fn refuse(number: Number, reason: Refusal) -> Reply { :refused(Refused { number, reason }) }

pub fn ended(session: SessionId) -> Reply { :ended(OfSession { session }) }

// `last` tells a sender that has lost count where to go on from.
pub fn stale(number: Number, last: Number) -> Reply {
  :refused(Refused { number, reason: :stale, last })
}

pub fn malformed(number: Number, problem: json.Error) -> Reply {
  :refused(Refused { number, reason: :malformed, detail: "{problem}" })
}

pub data Datagram { sender: net.Peer, bytes: List<u8> }

pub type Arrival = datagram(Datagram) | nothing | stopped

// With a limit of 0s, this takes only a datagram that has already arrived.
pub fn receive(socket: net.Socket, limit: Duration) -> Arrival {
  var bytes = List<u8>()
  if limit <= 0s {
    return match Udp.receive_now(socket, edit bytes, max_request_size) {
      :ok(_, sender) => :datagram(Datagram { sender, bytes })
      :empty | :refused => :nothing
      :closed => :stopped
    }
  }

  match tasks.limit_waits(limit, () => Udp.receive(socket, edit bytes, max_request_size)) {
    :ok(_, sender) => :datagram(Datagram { sender, bytes })
    :refused | :timed_out | :canceled => if tasks.is_canceled() { :stopped } else { :nothing }
    :closed | :malformed => :stopped
  }
}

// A datagram that can't be sent is as good as lost, and every exchange here survives a loss.
pub fn send(socket: net.Socket, to: net.Peer, reply: Reply) {
  claim before Udp.reply(_, peer, bytes) { peer == to and bytes == json.encode(reply).bytes }

  _ = Udp.reply(socket, to, json.encode(reply))
}
