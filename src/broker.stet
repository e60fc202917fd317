// Answers devices and phones. Nothing here waits, and guests.stet does the sending and receiving.
import codec
import json { Json }
import net
import server/config
import ./directory { Announcement, Directory, ServiceType }
import ./feed { Feed }
import ./hotel { Hotel }
import ./ids
import ./sessions { Session, SessionId, Sessions }
import ./view { Now, Tag }
import ./wire { Accepted, Number, OfSession, Reply, Subscribed }

type Types = List<ServiceType> where 1 <= it.size <= 32, "must have 1 to 32 types"
type Known = List<Tag> where it.size <= 512, "must have at most 512 tags"
data Subscription { key: Text, number: Number, services: Types, known: Known = [] }

type Request =
  | announce(Announcement)
  | subscribe(Subscription)
  | renew(OfSession)
  | unsubscribe(OfSession)

Request is Json { tag = :member("type") }

// What has to be readable in a malformed request for it to get a reply.
data Envelope is Json { key: Text, number: Number }

pub type Broker { directory: Directory = Directory.new(), sessions: Sessions = Sessions.new() }

pub fn Broker.new() -> Broker { Broker {} }

pub fn Broker.respond(edit self, hotel: Hotel, datagram: wire.Datagram, now: Now) -> Reply? {
  request = json.decode<Request>(datagram.bytes) catch problem {
    return explain(hotel, datagram.bytes, problem)
  }

  match request {
    :announce(announcement) => @announce(hotel, announcement, now)
    :subscribe(subscription) => @subscribe(hotel, datagram.sender, subscription, now)
    :renew(it) | :unsubscribe(it)
      if not @sessions.is_open(it.session, datagram.sender, now.steady) => :ended(it)
    :renew(it) => {
      @sessions.renew(it.session, now.steady)
      :renewed(it)
    }
    :unsubscribe(it) => {
      @sessions.remove(it.session)
      :ended(it)
    }
  }
}

// Acts on the time that has passed.
pub fn Broker.sweep(edit self, now: Now) { @sessions.expire(now.steady) }

// A sender's address can be forged, so a stranger gets a short reply or none.
fn explain(hotel: Hotel, request: [u8], problem: json.Error) -> Reply? {
  Envelope { key, number } = json.decode<Envelope>(request) catch _ { return none }
  hash = ids.hash_key(key)
  is_known = hotel.device_with_key(hash) is not none or hotel.pass_for(hash) is not none
  if is_known { wire.malformed(number, problem) } else { wire.refuse(number, :bad_key) }
}

// ## Devices

fn Broker.announce(edit self, hotel: Hotel, announcement: Announcement, now: Now) -> Reply {
  number = announcement.number
  (id, device) =
    hotel.device_with_key(ids.hash_key(announcement.key)) else return wire.refuse(number, :bad_key)
  if not config.has_memory_for_growth() and not @directory.listings.has(id) {
    return wire.refuse(number, :unavailable)
  }

  match @directory.announce(id, device, announcement, now.steady) {
    :changed | :unchanged => :ok(Accepted { number })
    :stale(last) => wire.stale(number, last)
    :too_fast => wire.refuse(number, :too_fast)
  }
}

// ## Phones

// Each copy of a request opens another session, and those that the phone doesn't confirm run out.
fn Broker.subscribe(
  edit self,
  hotel: Hotel,
  phone: net.Peer,
  request: Subscription,
  now: Now,
) -> Reply {
  number = request.number
  pass = hotel.pass_for(ids.hash_key(request.key)) else return wire.refuse(number, :bad_key)
  if not config.has_memory_for_growth() { return wire.refuse(number, :unavailable) }

  id: SessionId = codec.hex(Random.bytes(16))
  session = Session(phone, pass, request.services, Feed(request.known), now.steady)
  @sessions.add(id, session, now.steady) catch reason { return wire.refuse(number, reason) }
  :subscribed(Subscribed { number, session: id })
}
