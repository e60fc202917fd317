// The phones that have subscribed, and which of them may have news.
import net
import rate_limit { Bucket, BucketLimit }
import ./directory { Directory, ServiceType }
import ./feed { Feed, Update }
import ./hotel { Hotel, Pass }
import ./ids { KeyHash, StayId }
import ./turns { Turns }
import ./view { Now, View }
import ./wire { Refusal }

// Everyone in a stay shares one key.
pub const max_sessions_per_stay = 256
const pace: BucketLimit = BucketLimit { n: 10, per: 1s, burst: max_sessions_per_stay }

const time_to_confirm = 10s
pub const lease = 60s
const first_resend_delay = 500ms
const max_resend_delay = 8s
const memory_retry_delay = 8s

// It's random, so a phone that repeats it has shown that it receives at its address.
pub type SessionId = Text where it.size == 32, "must be the id of a session"

pub type Session {
  pub readonly phone: net.Peer,
  pub readonly pass: Pass,
  pub readonly view: View,
  pub readonly is_confirmed: Bool = false,
  pub readonly expires: MonotonicTime,
  pub readonly feed: Feed,
  turns: Turns = Turns.new(),
  clears: Size = 0,  // how many times the phone has said that it cleared its list
  is_due: Bool = false,
  resend_at: MonotonicTime = MonotonicTime.distant_future(),
  resend_delay: Duration = first_resend_delay,
  retry_at: MonotonicTime? = none,  // for entries that were held back for lack of memory
  // The dates between which no booking changes the phone's list.
  settled_from: Moment? = none,
  settled_until: Moment? = none,
}

pub fn Session.new(
  phone: net.Peer,
  pass: Pass,
  types: [ServiceType],
  take feed: Feed,
  now: MonotonicTime,
) -> Session {
  Session { phone, pass, view: View(types), feed, expires: now + time_to_confirm }
}

pub spec fn Session.has_owner_of(self, earlier: Session) -> Bool {
  @phone == earlier.phone and @pass == earlier.pass and @view.types == earlier.view.types
}

pub spec fn Session.has_lease_of(self, earlier: Session) -> Bool {
  @expires == earlier.expires and @is_confirmed == earlier.is_confirmed
}

// It has the same phone, key and lease, and has forgotten nothing that the phone may have.
pub spec fn Session.continues(self, earlier: Session) -> Bool {
  @has_owner_of(earlier) and @has_lease_of(earlier) and @feed.forgets_nothing(earlier.feed)
}

pub spec fn Session.is_renewal_of(self, earlier: Session) -> Bool {
  @has_owner_of(earlier) and @is_confirmed and @feed.forgets_nothing(earlier.feed)
}

// This session is `earlier` once it has sent the update. The update is a safe step toward a list
// of just what the stay may have at this moment, in which no two devices have the same name.
pub spec fn Session.has_sent(
  self,
  update: Update,
  earlier: Session,
  hotel: Hotel,
  directory: Directory,
  now: Now,
) -> Bool {
  goal = earlier.view.refreshed(hotel, directory, earlier.pass, now, earlier.turns)
  @feed.has_sent(update, earlier.feed, goal.entries)
    and goal.types == earlier.view.types
    and view.names_differ(goal.entries)
    and view.is_complete(hotel, directory, earlier.pass, goal, now)
    and every entry in goal.entries { view.may_list(hotel, directory, earlier.pass, entry, now) }
}

// It has no more tags than `earlier` had room for, and keeps no copy of its list.
pub spec fn Session.fits_in(self, earlier: Session) -> Bool {
  @feed.possible.size <= earlier.feed.peak
    and @feed.peak == earlier.feed.peak
    and @view.entries.is_empty()
}

// Returns the update to send now, and sets the time to send another if this one isn't acknowledged.
pub fn Session.next_update(
  edit self,
  hotel: Hotel,
  directory: Directory,
  now: Now,
  has_memory: Bool,
) -> Update? {
  claim has_memory or @fits_in(old self)
  claim if result is some(update) { @has_sent(update, old self, hotel, directory, now) }
  claim if result is none and not hotel.honors(old @pass) { (old @feed.possible).is_empty() }

  @settled_from = now.date
  @settled_until = view.next_change(hotel, @pass, now.date)
  @view.refresh(hotel, directory, @pass, now, @turns)

  is_overdue = @is_overdue(now.steady)
  next = @feed.next(@view.entries, may_grow: has_memory)
  if next is none and @feed.possible.size == @view.entries.size { @turns.start_over() }
  is_held_back = next is none and @feed.possible.size < @view.entries.size
  @retry_at = if is_held_back { now.steady + memory_retry_delay } else { none }
  if next is none or not has_memory { @view.free_memory() }
  update = try next

  // The wait grows even if the update has changed, so that a slow phone gets time to answer.
  @resend_delay = if is_overdue {
    min(@resend_delay * 2, max_resend_delay)
  } else {
    first_resend_delay
  }

  @resend_at = now.steady + @resend_delay
  update
}

fn Session.is_overdue(self, now: MonotonicTime) -> Bool {
  @feed.unacknowledged is not none and now >= @resend_at
}

fn Session.has_timer_due(self, now: Now) -> Bool {
  @is_overdue(now.steady)
    or (@retry_at is some(time) and now.steady >= time)
    or (@settled_from is some(from) and now.date < from)
    or (@settled_until is some(until) and now.date >= until)
}

// The phones that share one key. A stay's id may also have those of a stay that has ended.
type Party { sessions: Set<SessionId> = Set(), allowance: Bucket }

pub type Sessions {
  pub readonly by_id: Map<SessionId, Session> = Map(),
  by_stay: Map<StayId, Map<KeyHash, Party>> = Map(),
  by_phone: Map<net.Peer, List<SessionId>> = Map(),  // Each list has the oldest first.
  due: Deque<SessionId> = Deque(),
}

pub fn Sessions.new() -> Sessions { Sessions {} }

// There's no session with this id, or it continues the one in `earlier`.
pub spec fn Sessions.has_nothing_new(self, earlier: Sessions, id: SessionId) -> Bool {
  if @by_id.get(id) is some(session) {
    earlier.by_id.get(id) is some(was) and session.continues(was)
  }
}

pub fn Sessions.add(edit self, id: SessionId, take session: Session, now: MonotonicTime) {
  edit parties = @by_stay.get_or_insert(session.pass.stay, Map())
  edit party = parties.get_or_insert(session.pass.key, Party { allowance: Bucket.full(pace, now) })
  if party.sessions.size >= max_sessions_per_stay { fail Refusal.full }
  if party.allowance.try_take(pace, now) is :wait(_) { fail Refusal.too_fast }
  party.sessions.add(id)
  @by_phone.get_or_insert(session.phone, []).push(id)
  @by_id[id] = session
}

// A session answers only to the address that it was given to.
pub fn Sessions.is_open(self, id: SessionId, sender: net.Peer, now: MonotonicTime) -> Bool {
  @by_id.get(id) is some(session) and session.phone == sender and now < session.expires
}

pub fn Sessions.at(self, id: SessionId) -> edit Session {
  @by_id.get(id) else panic("the caller knows that the session is open")
}

// That session is confirmed and may have another lease. Nothing else is new.
spec fn Sessions.has_renewed(self, earlier: Sessions, id: SessionId) -> Bool {
  (every other: SessionId { other == id or @has_nothing_new(earlier, other) })
    and if @by_id.get(id) is some(session) {
      earlier.by_id.get(id) is some(was) and session.is_renewal_of(was)
    }
}

// After a checkout, a confirmed session has only the rest of its lease for its goodbyes.
pub fn Sessions.renew(
  edit self,
  id: SessionId,
  clears: Size,
  now: MonotonicTime,
  is_staying: Bool,
) {
  if is_staying or not @at(id).is_confirmed { @extend_lease(id, now) }
  @note_clears(id, clears)
}

// The first renewal confirms a session, which then replaces any older ones at its address. So an
// address never gets the updates of two stays, and a forged request can't end anyone's session.
fn Sessions.extend_lease(edit self, id: SessionId, now: MonotonicTime) {
  claim @has_renewed(old self, id)
  claim if @by_id.get(id) is some(session) { session.expires == now + lease }

  edit session = @at(id)
  session.expires = now + lease
  if session.is_confirmed { return }
  session.is_confirmed = true

  neighbors = copy @by_phone.get(session.phone) else panic("every session is listed by its phone")
  for older in neighbors {
    invariant @has_renewed(old self, id)

    if older == id { break }
    @remove(older)
  }

  @wake(id)
}

// Every renewal repeats the count, so one that's lost, repeated or late does no harm.
fn Sessions.note_clears(edit self, id: SessionId, clears: Size) {
  claim every any_id: SessionId { @has_nothing_new(old self, any_id) }

  edit session = @at(id)
  if clears <= session.clears { return }
  session.clears = clears
  session.feed.doubt_all()
  @wake(id)
}

pub fn Sessions.acknowledge(edit self, id: SessionId, number: Int) {
  edit session = @at(id)
  update = session.feed.acknowledge(number) else return
  if update.announcements.last() is some(it) { session.turns.go_past(it.device, it.service) }
  @wake(id)
}

pub fn Sessions.remove(edit self, id: SessionId) {
  session = @by_id.swap_remove(id) else return
  edit parties = @by_stay.get(session.pass.stay) else panic("every session is listed by its stay")
  edit party = parties.get(session.pass.key) else panic("every session is listed by its key")
  party.sessions.swap_remove(id)

  edit neighbors = @by_phone.get(session.phone) else panic("every session is listed by its phone")
  neighbors.retain(other => other != id)
  if neighbors.is_empty() { @by_phone.swap_remove(session.phone) }
}

// A session whose lease has run out ends in silence, since its address may be someone else's now.
pub fn Sessions.sweep(edit self, now: Now) {
  var expired = List<SessionId>(), due = List<SessionId>()
  for id, session in @by_id {
    if session.expires <= now.steady {
      expired.push(id)
    } else if session.has_timer_due(now) {
      due.push(id)
    }
  }

  for id in expired { @remove(id) }
  for id in due { @wake(id) }
  for _, edit parties in @by_stay {
    parties.retain(
      (_, it) => not it.sessions.is_empty() or not it.allowance.is_full(pace, now.steady)
    )
  }

  @by_stay.retain((_, parties) => not parties.is_empty())
}

// ## Who may have news
// A session waits in line at most once, however many changes there are before its turn.

// Only the latest update's acknowledgment counts, and devices can change faster than a phone can
// answer. So their news waits until the update on its way is acknowledged or overdue. A change of
// access replaces that update at once.
pub type Cause = access | offer

fn Sessions.tell(edit self, id: SessionId, cause: Cause) {
  if cause is :access or @at(id).feed.unacknowledged is none { @wake(id) }
}

fn Sessions.wake(edit self, id: SessionId) {
  edit session = @at(id)
  if session.is_due or not session.is_confirmed { return }
  session.is_due = true
  @due.push_back(id)
}

pub fn Sessions.wake_stay(edit self, stay: StayId, cause: Cause) {
  parties = @by_stay.get(stay) else return
  for id in parties.values().flat_map(party => party.sessions.keys()) { @tell(id, cause) }
}

pub fn Sessions.wake_all(edit self, cause: Cause) {
  for id in @by_id.keys() { @tell(id, cause) }
}

pub fn Sessions.has_due(self) -> Bool { not @due.is_empty() }

// Returns the open, confirmed session that has waited longest.
pub fn Sessions.take_due(edit self, now: MonotonicTime) -> SessionId? {
  while @due.pop_front() is some(id) {
    edit session = @by_id.get(id) else continue  // It ended while it waited.
    session.is_due = false
    if now < session.expires { return id }
  }

  none
}
