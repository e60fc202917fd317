// Checks the built broker with a busy hotel, the largest stay, the largest meeting, the fullest
// calendars and many bookings that have ended. ROOMS can set the size of the hotel.
import json
import tasks
import ./client { cast, Command, longest_id, Phone, Service, Staff }

fn timed(what: Str, work: fn()) {
  start = Clock.monotonic()
  work()
  Console.print("{what}: {(Clock.monotonic() - start).ms()} ms")
}

// Each room has two devices and a phone, and there are 20 public devices.
fn check_busy_hotel(edit staff: Staff, rooms: Size) {
  services: List<Service> = [Service { txt: ["x".repeat(100)] }]
  var keys = List<Text>(), phones = List<Phone>()
  timed("{rooms} rooms filled", () => {
    for i in 0..20 {
      staff.add_device("bar-{i}", "bar-{i}", true, "Bar {i}", services)
    }

    for room in 0..=rooms {
      for name in ["tv", "speaker"] {
        staff.add_device("{name}-{room}", "{room}", false, name, services)
      }

      if room > 0 { keys.push(staff.command("arrive", "stay-{room}", "{room}")) }
    }
  })

  timed("{rooms} phones subscribed", () => {
    for key in keys { phones.push(Phone(key, ["cast"])) }
    for edit phone in phones { phone.follow_until(22) }
  })

  timed("a public device reached them all", () => {
    staff.add_device("bar-20", "bar-20", true, "Bar 20", services)
    for edit phone in phones { phone.follow_until(23) }
  })

  _ = staff.command("join", "stay-1", "0")
  phones[0].follow_until(25)
  for at, phone in phones[1..] {
    private = phone.list.values().map(it => it.device).filter(it => not it.starts_with("bar-"))
    if private.sorted() != ["speaker-{at + 2}", "tv-{at + 2}"] { panic("a phone has {private}") }
  }

  for i in 0..=20 { _ = staff.command("remove", "bar-{i}", "") }
}

// Every quota is used up, every field is as long as it can be, and every name clashes.
fn check_largest_stay(edit staff: Staff) {
  types = List.filled_by(32, i => "type-{i}".pad_end(63, '_'))
  services = types[..8].map(service => {
    bare = Service { service, txt: [""] }
    Service { ..bare, txt: ["x".repeat(900 - json.encode(bare).size)] }
  })

  key = staff.command("arrive", "largest", longest_id("room-", 0))
  for room in 1..32 {
    _ = staff.command("join", "largest", longest_id("room-", room))
  }

  for i in 0..576 {
    room = longest_id("room-", i / 16)
    staff.add_device(longest_id("device-", i), room, i >= 512, "\"".repeat(61) + "é", services)
  }

  var phone = Phone(key, types, List.filled_by(512, i => i.zero_pad(16)))
  timed("the largest list arrived", () => phone.follow_until(576 * 8))
  if Set.of(phone.list.values().map(it => it.name)).size != 576 { panic("names clash") }

  phone.clear()
  timed("it arrived again after it was cleared", () => phone.follow_until(576 * 8))

  _ = staff.command("checkout", "largest", "")
  timed("its goodbyes arrived", () => phone.follow_until(0))
}

// Each of the 500 guests has a phone, and is invited to 32 rooms.
fn check_largest_meeting(edit staff: Staff) {
  for i in 0..16 {
    staff.add_device("screen-{i}", "hall-0", false, "Screen", cast)
  }

  staff.add_device("board", "annex", false, "Board", cast)

  guests = List.filled_by(500, i => longest_id("guest-", i))
  keys = guests.map(guest => staff.command("visit", guest, ""))
  _ = staff.command("visit", "host", "")
  timed("16,000 invitations were made", () => {
    for hall in 0..32 {
      _ = staff.command("book", "host", "hall-{hall}")
      for guest in guests { staff.invite("host", "hall-{hall}", guest) }
    }
  })

  var phones = keys.map(key => Phone(key, ["cast"]))
  for edit phone in phones { phone.follow_until(16) }
  timed("500 guests changed rooms", () => {
    staff.rebook("host", "hall-0", "annex")
    for edit phone in phones { phone.follow_until(1) }
  })

  timed("their host's checkout reached them", () => {
    _ = staff.command("checkout", "host", "")
    for edit phone in phones { phone.follow_until(0) }
  })
}

// Each of 255 hosts has a phone, and a booking of 32 rooms whose set-up time has begun. Then
// another stay fills the calendars, with bookings that they all give way to.
fn check_fullest_calendars(edit staff: Staff) {
  for hall in 0..32 {
    staff.add_device("screen-{hall}", "hall-{hall}", false, "Screen", cast)
  }

  now = Clock.now()
  hosts = List.filled_by(255, i => longest_id("host-", i))
  keys = hosts.map(host => staff.command("visit", host, ""))
  timed("8,160 bookings were made with set-up time", () => {
    for at, host in hosts {
      start = now + 50m + 1s * at
      for hall in 0..32 {
        staff.book(host, "hall-{hall}", start, start + 1s, setup: 3600)
      }
    }
  })

  var phones = keys.map(key => Phone(key, ["cast"]))
  phones[0].follow_until(32)
  _ = staff.command("visit", "early", "")
  timed("the first host gave way in 32 rooms", () => {
    for hall in 0..32 { staff.book("early", "hall-{hall}", now, now + 40m, setup: 0) }
    phones[0].follow_until(0)
  })

  timed("two checkouts gave the rooms to the second", () => {
    for stay in [hosts[0][..], "early"] { _ = staff.command("checkout", stay, "") }
    phones[1].follow_until(32)
  })
}

const brief = 50ms

// This tries again if the booking is over before it's made, or 32 others have yet to end.
fn book_briefly(edit staff: Staff, room: Str) {
  for _ in 0..100 {
    start = Clock.now()
    reply = staff.try_command(Command { kind: "book", id: "host", room, start, end: start + brief })
    if reply.outcome() == "ok" { return }
    if reply.outcome() is not "past" | "full" { panic("a booking got {reply.outcome()}") }
    _ = tasks.sleep(brief)
  }

  panic("{room} couldn't be booked")
}

// Bookings that have ended count toward no limit. One host has them in 1,000 rooms, and
// they fill one of those.
fn check_ended_bookings(edit staff: Staff) {
  staff.add_device("screen", "hall-0", false, "Screen", cast)
  key = staff.command("visit", "host", "")
  for hall in 0..1000 { book_briefly(edit staff, "hall-{hall}") }
  _ = tasks.sleep(brief)

  var phone = Phone(key, ["cast"])
  timed("a host with 1,000 rooms' ended bookings booked one 256 times", () => {
    start = Clock.now()
    for i in 0..256 {
      staff.book("host", "hall-0", start + 1h * i, start + 1h * (i + 1), setup: 0)
    }

    phone.follow_until(1)
  })

  timed("its checkout reached it", () => {
    _ = staff.command("checkout", "host", "")
    phone.follow_until(0)
  })
}

fn main() {
  rooms = Size.of((Env.get("ROOMS") else "500").to_int() else -1) else panic("ROOMS isn't a count")
  client.with_broker("data", [], staff => {
    check_busy_hotel(edit staff, rooms)
    check_largest_stay(edit staff)
  })

  client.with_broker("meeting", [], staff => check_largest_meeting(edit staff))
  client.with_broker("calendars", [], staff => check_fullest_calendars(edit staff))
  client.with_broker("ended", [], staff => check_ended_bookings(edit staff))
}
