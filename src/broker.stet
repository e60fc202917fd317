// Answers devices and phones. Nothing here waits, and guests.stet does the sending and receiving.
import codec
import json { Json }
import net
import server/config
import ./directory { Announcement, Directory, ServiceType }
import ./feed { Feed, Update }
import ./hotel { Device, Hotel }
import ./ids { DeviceId, KeyHash }
import ./notices { Subject }
import ./sessions { Cause, Session, SessionId, Sessions }
import ./view { Now, Tag }
import ./wire { Accepted, Changes, Envelope, Number, OfSession, Reply, Subscribed }

type Types = List<ServiceType> where 1 <= it.size <= 32, "must have 1 to 32 types"
type Known = List<Tag> where it.size <= 512, "must have at most 512 tags"
data Subscription { key: Text, number: Number, services: Types, known: Known = [] }
data Renewal { session: SessionId, key: Text, clears: Size = 0 }
data Acknowledgment { session: SessionId, number: Number }

type Request =
  | announce(Announcement)
  | subscribe(Subscription)
  | ack(Acknowledgment)
  | renew(Renewal)
  | unsubscribe(OfSession)

Request is Json { tag = :member("type") }

pub type Broker { directory: Directory = Directory.new(), sessions: Sessions = Sessions.new() }
  // An offer only ever comes from a request.
  claim every method except [respond, announce] {
    every id: DeviceId { @directory.has_nothing_new(old @directory, id) }
  }
  // So does a session, a longer lease, or word that a phone has dropped an entry.
  claim every method except [respond, subscribe, renew] {
    every id: SessionId { @sessions.has_nothing_new(old @sessions, id) }
  }

pub fn Broker.new() -> Broker { Broker {} }

// A datagram full of goodbyes takes about 10 KB until it's acknowledged.
const memory_per_update = 12 << 10

// Goodbyes can't wait for memory, so enough is kept back to send them to every phone at once.
pub fn Broker.has_memory(self) -> Bool {
  kept_back =
    @sessions.by_id.size.checked_mul(memory_per_update) else panic("sessions fit in memory")
  config.has_memory_for_growth(kept_back)
}

pub fn Broker.respond(edit self, hotel: Hotel, datagram: wire.Datagram, now: Now) -> Reply? {
  claim result is not some(:update(_))  // Only `work` speaks of devices.

  // Rule 6 in NOTES.md: nobody can set a device's address, or make its lifetime longer, without its
  // key.
  claim every id: DeviceId {
    @directory.has_nothing_new(old @directory, id)
      or (json.decode<Request>(datagram.bytes) returns :announce(it)
        and @has_recorded(hotel, id, it, now))
  }

  claim every id: SessionId {
    @sessions.has_nothing_new(old @sessions, id)
      or (json.decode<Request>(datagram.bytes) returns request
        and @sessions.by_id.get(id) is some(session)
        and session.phone == datagram.sender
        and request.accounts_for(hotel, id, (old @sessions).by_id.get(id), session))
  }

  // Rule 10: an address can pass to a stranger. So a session only gains time from a request that
  // has its stay's key, of which the broker keeps just a hash, and it then has at most 60 seconds.
  claim every id: SessionId {
    if @sessions.by_id.get(id) is some(session)
        and not ((old @sessions).by_id.get(id) is some(was) and session.has_lease_of(was)) {
      json.decode<Request>(datagram.bytes) returns request
        and request.has_key(session.pass.key)
        and session.expires <= now.steady + 60s
    }
  }

  request = json.decode<Request>(datagram.bytes) catch problem {
    return explain(hotel, datagram.bytes, problem)
  }

  match request {
    :announce(announcement) => @announce(hotel, announcement, now)
    :subscribe(subscription) => @subscribe(hotel, datagram.sender, subscription, now)
    :ack(Acknowledgment { session, .. })
        | :renew(Renewal { session, .. })
        | :unsubscribe(OfSession { session })
      if not @sessions.is_open(session, datagram.sender, now.steady) => wire.ended(session)
    :ack(it) => {
      @sessions.acknowledge(it.session, it.number)
      none
    }
    :renew(renewal) => @renew(hotel, renewal, now)
    :unsubscribe(it) => {
      @sessions.remove(it.session)
      wire.ended(it.session)
    }
  }
}

// Acts on what the desk may have changed.
pub fn Broker.notice(edit self, hotel: Hotel, subject: Subject, now: Now) {
  match subject {
    :stay(stay) => @sessions.wake_stay(stay, :access)
    :device(id) => @drop_if_removed(hotel, id, now)
  }
}

// Acts on the time that has passed.
pub fn Broker.sweep(edit self, hotel: Hotel, now: Now) {
  for device in @directory.expire(now.steady) { @wake_watchers(hotel, device, :offer, now) }
  @sessions.sweep(now)
}

// A sender's address can be forged, so a stranger gets a short reply or none.
fn explain(hotel: Hotel, request: [u8], problem: json.Error) -> Reply? {
  Envelope { key, number } = json.decode<Envelope>(request) catch _ { return none }
  hash = ids.hash_key(key)
  is_known = hotel.device_with_key(hash) is not none or hotel.pass_for(hash) is not none
  if is_known { wire.malformed(number, problem) } else { wire.refuse(number, :bad_key) }
}

// ## Devices

spec fn Broker.has_recorded(
  self,
  hotel: Hotel,
  id: DeviceId,
  announcement: Announcement,
  now: Now,
) -> Bool {
  hotel.devices.row(id) is some(device)
    and device.key == ids.hash_key(announcement.key)
    and @directory.listings.get(id) is some(listing)
    and listing.device == device
    and listing.records(announcement, now.steady)
}

fn Broker.announce(edit self, hotel: Hotel, announcement: Announcement, now: Now) -> Reply {
  claim every id: DeviceId {
    @directory.has_nothing_new(old @directory, id) or @has_recorded(hotel, id, announcement, now)
  }

  claim if result is :ok(_) {
    any id, _ in @directory.listings { @has_recorded(hotel, id, announcement, now) }
  }

  number = announcement.number
  (id, device) =
    hotel.device_with_key(ids.hash_key(announcement.key)) else return wire.refuse(number, :bad_key)
  @drop_if_removed(hotel, id, now)  // It may have been installed again since the last notice.

  // Offers share memory with the store, which needs some to end a guest's access.
  if not @has_memory() and @directory.would_grow(id, announcement) {
    return wire.refuse(number, :unavailable)
  }

  match @directory.announce(id, device, announcement, now.steady) {
    :changed => {
      @wake_watchers(hotel, device, :offer, now)
      :ok(Accepted { number })
    }
    :unchanged => :ok(Accepted { number })
    :stale(last) => wire.stale(number, last)
    :too_fast => wire.refuse(number, :too_fast)
  }
}

fn Broker.drop_if_removed(edit self, hotel: Hotel, id: DeviceId, now: Now) {
  removed = @directory.drop_unless(id, hotel.devices.get(id)) else return
  @wake_watchers(hotel, removed, :access, now)
}

fn Broker.wake_watchers(edit self, hotel: Hotel, device: Device, cause: Cause, now: Now) {
  if device.is_public { return @sessions.wake_all(cause) }
  for stay in hotel.audience(device.room, now.date) { @sessions.wake_stay(stay, cause) }
}

// ## Phones

// The session is for the stay that has the phone's key, and starts from what the phone knows.
spec fn Subscription.opens(self, hotel: Hotel, session: Session) -> Bool {
  session.pass.key == ids.hash_key(@key)
    and hotel.stays.row(session.pass.stay)?.key == session.pass.key
    and session.view.types == @services
    and not session.is_confirmed
    and every tag in @known { session.feed.possible.has(tag) }
}

spec fn Request.has_key(self, hash: KeyHash) -> Bool {
  self is :subscribe(Subscription { key, .. }) | :renew(Renewal { key, .. })
    and ids.hash_key(key) == hash
}

// What a phone's request may do to one of its sessions, apart from ending it.
spec fn Request.accounts_for(
  self,
  hotel: Hotel,
  id: SessionId,
  before: Session?,
  after: Session,
) -> Bool {
  match (self, before) {
    (:subscribe(it), _) => it.opens(hotel, after)
    // A lease is only extended while the key is good, or once to confirm the session.
    (:renew(it), some(earlier)) => it.session == id
      and after.is_renewal_of(earlier)
      and (hotel.stays.row(earlier.pass.stay)?.key == earlier.pass.key or not earlier.is_confirmed)
    (:ack(it), some(earlier)) => it.session == id
      and after.has_owner_of(earlier)
      and after.has_lease_of(earlier)
      and after.feed.forgets_only_goodbyes(earlier.feed, it.number)
    else => false
  }
}

// Each copy of a request opens another session, and those that the phone doesn't confirm run out.
fn Broker.subscribe(
  edit self,
  hotel: Hotel,
  phone: net.Peer,
  request: Subscription,
  now: Now,
) -> Reply {
  claim every id: SessionId {
    if result is :subscribed(it) and it.session == id {
      @sessions.by_id.get(id) is some(session)
        and session.phone == phone
        and request.opens(hotel, session)
        and session.expires <= now.steady + 60s
    } else {
      @sessions.has_nothing_new(old @sessions, id)
    }
  }

  number = request.number
  pass = hotel.pass_for(ids.hash_key(request.key)) else return wire.refuse(number, :bad_key)
  if not @has_memory() { return wire.refuse(number, :unavailable) }

  id: SessionId = codec.hex(Random.bytes(16))
  session = Session(phone, pass, request.services, Feed(request.known), now.steady)
  @sessions.add(id, session, now.steady) catch reason { return wire.refuse(number, reason) }
  :subscribed(Subscribed { number, session: id })
}

// The session has to be open.
fn Broker.renew(edit self, hotel: Hotel, request: Renewal, now: Now) -> Reply {
  claim every id: SessionId {
    @sessions.has_nothing_new(old @sessions, id)
      or (@sessions.by_id.get(id) is some(session)
        and Request.renew(request).accounts_for(hotel, id, (old @sessions).by_id.get(id), session)
        and ids.hash_key(request.key) == session.pass.key
        and session.expires <= now.steady + 60s)
  }

  // Whoever has the phone's address next is sent the session's id, but never the key.
  id = request.session
  pass = @sessions.at(id).pass
  if ids.hash_key(request.key) != pass.key { return wire.ended(id) }

  is_staying = hotel.honors(pass)
  @sessions.renew(id, request.clears, now.steady, is_staying)
  :renewed(OfSession { session: id })
}

pub fn Broker.has_work(self) -> Bool { @sessions.has_due() }

// Looks at one phone that may have news, and returns what to send it. Send that before the desk's
// task next runs, since a command could take the room away.
pub fn Broker.work(edit self, hotel: Hotel, now: Now, has_memory: Bool) -> (net.Peer, Reply)? {
  // Rules 1 and 6: a phone never hears about a private device outside its current stay, and what it
  // does hear is that device's own address.
  claim if result is some((phone, :update(update))) {
    (old @sessions).by_id.get(update.session) is some(session)
      and session.phone == phone
      and now.steady < session.expires
      and every entry in update.announcements {
        view.may_list(hotel, old @directory, session.pass, entry, now)
      }
  }

  // Rules 3 and 4: goodbyes come first, and names are unique, in the update that's returned.
  claim if result is some((_, :update(changes))) {
    (old @sessions).by_id.get(changes.session) is some(earlier)
      and @sessions.by_id.get(changes.session) is some(session)
      and session.feed.unacknowledged is some(update)
      and changes.number == update.number
      and changes.goodbyes == update.goodbyes
      and changes.announcements == update.announcements
      and session.has_sent(update, earlier, hotel, old @directory, now)
  }

  // It ends a session only when the stay is over, and the phone has acknowledged every goodbye.
  claim if result is some((phone, :ended(it))) {
    (old @sessions).by_id.get(it.session) is some(session)
      and session.phone == phone
      and not hotel.honors(session.pass)
      and session.feed.possible.is_empty()
  }

  // While memory is low, a phone's list takes no more of it.
  claim if not has_memory and result is some((_, :update(update))) {
    (old @sessions).by_id.get(update.session) is some(earlier)
      and @sessions.by_id.get(update.session) is some(session)
      and session.fits_in(earlier)
  }

  id = try @sessions.take_due(now.steady)
  edit session = @sessions.at(id)
  phone = session.phone
  if session.next_update(hotel, @directory, now, has_memory)
      is some(Update { number, goodbyes, announcements }) {
    return (phone, :update(Changes { session: id, number, goodbyes, announcements }))
  }

  if hotel.honors(session.pass) { return none }

  // The stay is over, and the phone has acknowledged all of its goodbyes.
  @sessions.remove(id)
  (phone, wire.ended(id))
}
