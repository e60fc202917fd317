// Answers devices and phones. Nothing here waits, and guests.stet does the sending and receiving.
import json { Json }
import server/config
import ./directory { Announcement, Directory }
import ./hotel { Hotel }
import ./ids
import ./view { Now }
import ./wire { Accepted, Number, Reply }

type Request = announce(Announcement)

Request is Json { tag = :member("type") }

// What has to be readable in a malformed request for it to get a reply.
data Envelope is Json { key: Text, number: Number }

pub type Broker { directory: Directory = Directory.new() }

pub fn Broker.new() -> Broker { Broker {} }

pub fn Broker.respond(edit self, hotel: Hotel, datagram: wire.Datagram, now: Now) -> Reply? {
  request = json.decode<Request>(datagram.bytes) catch problem {
    return explain(hotel, datagram.bytes, problem)
  }

  match request {
    :announce(announcement) => @announce(hotel, announcement, now)
  }
}

// A sender's address can be forged, so a stranger gets a short reply or none.
fn explain(hotel: Hotel, request: [u8], problem: json.Error) -> Reply? {
  Envelope { key, number } = json.decode<Envelope>(request) catch _ { return none }
  hash = ids.hash_key(key)
  is_known = hotel.device_with_key(hash) is not none or hotel.pass_for(hash) is not none
  if is_known { wire.malformed(number, problem) } else { wire.refuse(number, :bad_key) }
}

// ## Devices

fn Broker.announce(edit self, hotel: Hotel, announcement: Announcement, now: Now) -> Reply {
  number = announcement.number
  (id, device) =
    hotel.device_with_key(ids.hash_key(announcement.key)) else return wire.refuse(number, :bad_key)
  if not config.has_memory_for_growth() and not @directory.listings.has(id) {
    return wire.refuse(number, :unavailable)
  }

  match @directory.announce(id, device, announcement, now.steady) {
    :changed | :unchanged => :ok(Accepted { number })
    :stale(last) => wire.stale(number, last)
    :too_fast => wire.refuse(number, :too_fast)
  }
}
