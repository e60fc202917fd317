// What devices have announced. It isn't saved, since devices keep repeating it.
import addr
import json { Json }
import rate_limit { Bucket, BucketLimit }
import ./hotel { Device }
import ./ids { DeviceId }
import ./names { Name }
import ./wire { max_number, Number }

const max_services = 8

// This leaves room in one datagram for the device's id and name (see feed.stet).
pub const max_service_size = 900

// One announcement can send a datagram to every phone, so each device has to keep to this pace.
const pace: BucketLimit = BucketLimit { n: 2, per: 1s, burst: 20 }

// DNS ignores case, so there are no capitals, and each type has one spelling.
pub type ServiceType = Text where is_service_type(it), "must be 1 to 63 of a-z, 0-9, ., - and _"

fn is_service_type(text: Str) -> Bool {
  1 <= text.size <= 63 and text.bytes.all(c => c is 'a'..='z' | '0'..='9' | '.' | '-' | '_')
}

// This is most of a service, so the entries that are made for each phone share it.
pub type Txt = Frozen<List<Text>>

pub data Service is Json { service: ServiceType, address: addr.Endpoint, txt: Txt = Frozen.of([]) }

fn Service.fits_in_place_of(self, other: Service) -> Bool {
  @service == other.service
    and @txt.size <= other.txt.size
    and @txt.join("").size <= other.txt.join("").size
}

pub type Services = List<Service>
  where are_services(it), "must be at most 8, of different types and at most 900 bytes each"

fn are_services(services: [Service]) -> Bool {
  services.size <= max_services
    and Set.of(services.map(it => it.service)).size == services.size
    and services.all(it => json.encode(it).size <= max_service_size)
}

// This replaces all that the device has said before. `lifetime` is in seconds, and 0 is a goodbye.
pub data Announcement { key: Text, number: Number, name: Name, services: Services, lifetime: u32 }

fn Announcement.is_goodbye(self) -> Bool { @lifetime == 0 or @services.is_empty() }

// What guests are told of a device.
pub data Offer { name: Name, services: Services }

// A listing outlasts its offer, so that a late announcement can still be told from a new one.
pub type Listing {
  pub readonly device: Device,
  pub readonly offer: Frozen<Offer>? = none,
  pub readonly expires: MonotonicTime,
  last_number: Number? = none,
  allowance: Bucket,
}

// The listing has just what the announcement says, for just as long as it says.
pub spec fn Listing.records(self, announcement: Announcement, now: MonotonicTime) -> Bool {
  @expires == now + Duration.from_seconds(announcement.lifetime) and match @offer {
    some(offer) => offer.name == announcement.name and offer.services == announcement.services
    none => announcement.lifetime == 0 or announcement.services.is_empty()
  }
}

pub type Directory { pub readonly listings: Map<DeviceId, Listing> = Map() }

pub fn Directory.new() -> Directory { Directory {} }

// If there's an offer under this id, `earlier` had it too, from the same device and for as long.
pub spec fn Directory.has_nothing_new(self, earlier: Directory, id: DeviceId) -> Bool {
  if @listings.get(id) is some(listing) and listing.offer is not none {
    earlier.listings.get(id) is some(was)
      and was.device == listing.device
      and was.offer == listing.offer
      and was.expires == listing.expires
  }
}

// A device's numbers go round, so that nobody can use them up. Of any two, the one that's ahead is
// less than halfway round from the other.
fn is_ahead(number: Number, last: Number) -> Bool {
  steps = (number - last).floor_mod(max_number)
  0 < steps <= max_number / 2
}

pub type Outcome = changed | unchanged | stale(last: Number) | too_fast

pub fn Directory.announce(
  edit self,
  id: DeviceId,
  device: Device,
  announcement: Announcement,
  now: MonotonicTime,
) -> Outcome {
  claim every other: DeviceId {
    other == id or @listings.get(other) == (old @listings).get(other)
  }

  claim if result is :changed | :unchanged {
    @listings.get(id) is some(it) and it.device == device and it.records(announcement, now)
  } else {
    @has_nothing_new(old self, id)
  }

  if @listings.get(id)?.device != device {
    @listings[id] = Listing { device, expires: now, allowance: Bucket.full(pace, now) }
  }

  edit listing = @listings.get(id) else panic("the listing was just added")
  if listing.last_number is some(last) and not is_ahead(announcement.number, last) {
    return :stale(last)
  }

  // A goodbye is always welcome, and can't be repeated to any effect without a new offer.
  is_goodbye = announcement.is_goodbye()
  if not is_goodbye and listing.allowance.try_take(pace, now) is :wait(_) { return :too_fast }

  offer: Frozen<Offer>? = if is_goodbye {
    none
  } else {
    Frozen.of(Offer { name: announcement.name, services: announcement.services })
  }

  was_shown = listing.expires > now
  is_same = offer == listing.offer and (was_shown or is_goodbye)
  listing.offer = offer
  listing.expires = now + Duration.from_seconds(announcement.lifetime)
  listing.last_number = announcement.number
  if is_same { :unchanged } else { :changed }
}

// Rule 11 in NOTES.md: whatever was announced before, a device that's told `stale` has a number to
// go on to: the next, or 1 after the highest.
pub fn device_is_never_shut_out(
  edit directory: Directory,
  id: DeviceId,
  device: Device,
  announcement: Announcement,
  now: MonotonicTime,
  later: MonotonicTime,
) -> ProofOnly<Bool> {
  claim result

  :stale(last) = directory.announce(id, device, announcement, now) else return proof_only(true)
  next = Announcement { ..announcement, number: Number.of(last + 1) else 1 }
  outcome = directory.announce(id, device, next, later)
  proof_only(outcome is not :stale(_))
}

// Once an announcement has counted, no copy of it does, nor of any that's fewer than 2^52 numbers
// before it.
pub fn late_copy_loses(
  edit directory: Directory,
  id: DeviceId,
  device: Device,
  newer: Announcement,
  late: Announcement,
  now: MonotonicTime,
  later: MonotonicTime,
) -> ProofOnly<Bool> {
  proved require 0 <= newer.number - late.number < 1 << 52
    or 0 <= newer.number + ((1 << 53) - 1) - late.number < 1 << 52
  claim result

  first = directory.announce(id, device, newer, now)
  second = directory.announce(id, device, late, later)
  proof_only(if first is :changed | :unchanged { second is :stale(_) })
}

// Returns whether the announcement would add a service to the device's offer, or text to a service.
pub fn Directory.would_grow(self, id: DeviceId, announcement: Announcement) -> Bool {
  if announcement.is_goodbye() { return false }
  offer = @listings.get(id)?.offer else return true
  not announcement.services.all(it => offer.services.any(earlier => it.fits_in_place_of(earlier)))
}

// Returns none unless this installation of the device has an offer whose lifetime hasn't ended.
pub fn Directory.offer(self, id: DeviceId, device: Device, now: MonotonicTime) -> Frozen<Offer>? {
  listing = try @listings.get(id)
  if listing.device != device or listing.expires <= now { return none }
  listing.offer
}

// Drops the offers whose lifetimes have ended, and returns their devices.
pub fn Directory.expire(edit self, now: MonotonicTime) -> List<Device> {
  var expired = List<Device>()
  for _, edit listing in @listings {
    if listing.expires <= now and listing.offer.take() is not none { expired.push(listing.device) }
  }

  expired
}

// Drops a listing unless it's for the device that's now installed under that id, and returns the
// device that it was for.
pub fn Directory.drop_unless(edit self, id: DeviceId, installed: Device?) -> Device? {
  if @listings.get(id)?.device == installed { return none }
  @listings.swap_remove(id)?.device
}
