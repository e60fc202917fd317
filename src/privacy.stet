// Proofs that span several modules, under the rule in NOTES.md that each is for. Most say what a
// phone may hear after a command. The others say whose phones are looked at, and what an update
// depends on. Nothing calls this code. README.md lists each rule's other claims, and its tests.
import ./calendar { Hold, Period, Slot }
import ./commands { Command, is_booking, OfBooking, Rebooking }
import ./directory { Directory }
import ./hotel { Hotel, Pass }
import ./ids { DeviceId, KeyHash, RoomId, StayId }
import ./sessions { Session }
import ./view { may_hear, Now }

spec fn may_hear_in(hotel: Hotel, me: Pass, room: RoomId, date: Moment) -> Bool {
  any id: DeviceId {
    hotel.devices.row(id) is some(device)
      and device.room == room
      and not device.is_public
      and may_hear(hotel, me, id, date)
  }
}

spec fn has_meeting(hotel: Hotel, me: Pass, room: RoomId, date: Moment) -> Bool {
  hotel.rooms.row(room) is some(calendar) and any hold in calendar.holds {
    (hold.stay == me.stay or hotel.is_invited(me, room, hold))
      and hold.term is :booking(period)
      and period.start <= date < period.end
  }
}

// One of my own bookings of the room has set-up time at that date.
spec fn has_setup_time(hotel: Hotel, me: Pass, room: RoomId, date: Moment) -> Bool {
  any hold: Hold {
    hotel.has_hold(room, hold)
      and hold.stay == me.stay
      and hold.term is :booking(period)
      and 0s < period.start - date <= 1s * hold.setup
  }
}

// ## Rule 1: nothing from outside my stay

// Once I've left a room, I hear of its private devices only during a booking that's mine or that
// I'm invited to, or my own set-up time.
pub fn leaving_ends_access(
  edit hotel: Hotel,
  command: Command,
  new_key: KeyHash,
  now: Moment,
  me: Pass,
  room: RoomId,
  date: Moment,
) -> ProofOnly<Bool> {
  claim if succeeds { result }

  has_left = match command {
    :move(it) => it.stay == me.stay and it.room != room
    :split(it) => it.stay == me.stay and it.room == room
    else => false
  }

  command.apply(edit hotel, new_key, now)
  proof_only(
    if has_left and may_hear_in(hotel, me, room, date) {
      has_meeting(hotel, me, room, date) or has_setup_time(hotel, me, room, date)
    }
  )
}

// Someone else's set-up time shows me nothing, even if I'm invited to their meeting. At other
// times, a room that they hold is open to me only for a meeting or set-up time of my own.
pub proof fn setup_is_for_the_host(
  hotel: Hotel,
  me: Pass,
  host: StayId,
  room: RoomId,
  date: Moment,
) {
  require host != me.stay, may_hear_in(hotel, me, room, date)
  claim not hotel.lets_set_up(host, room, date)
  claim if any hold: Hold { hotel.has_hold(room, hold) and hold.stay == host } {
    has_meeting(hotel, me, room, date) or has_setup_time(hotel, me, room, date)
  }
}

// ## Rule 2: my rooms are mine, whatever the desk does for others

// The command is about my stay, my invitation, or a booking that I'm invited to.
spec fn concerns(command: Command, hotel: Hotel, me: Pass) -> Bool {
  match command {
    :arrive(it) | :move(it) | :join(it) | :split(it) => it.stay == me.stay
    :visit(it) => it.stay == me.stay
    :book(it) => it.stay == me.stay
    :invite(it) | :uninvite(it) => it.guest == me.stay
    :cancel(OfBooking { stay, room, start }) | :rebook(Rebooking { stay, room, start, .. }) => stay
        == me.stay
      or any hold: Hold {
        is_booking(hold, stay, start) and hotel.is_invited(me, room, hold)
      }
    :checkout(it) => it.stay == me.stay
      or any room: RoomId, hold: Hold { hold.stay == it.stay and hotel.is_invited(me, room, hold) }
    :install(_) | :remove(_) => true
  }
}

// The command would make or remove a booking of the room for that period.
spec fn books_or_frees(command: Command, hotel: Hotel, room: RoomId, period: Period) -> Bool {
  match command {
    :book(it) => (it.room, it.start, it.end) == (room, period.start, period.end)
    :rebook(it) if (it.to_room, it.to_start, it.to_end) == (room, period.start, period.end) => true
    :cancel(OfBooking { stay, room: named, start })
      | :rebook(Rebooking { stay, room: named, start, .. }) =>
        (named, start) == (room, period.start) and hotel.has_booking(stay, room, period)
    :checkout(it) => hotel.has_booking(it.stay, room, period)
    else => false
  }
}

// The command is about a booking of the room that ends during my set-up time there.
spec fn touches_my_setup(command: Command, hotel: Hotel, me: Pass, room: RoomId) -> Bool {
  any mine: Hold, period: Period {
    hotel.has_hold(room, mine)
      and mine.stay == me.stay
      and mine.gives_way_to(period)
      and books_or_frees(command, hotel, room, period)
  }
}

// A host who keeps their booking can lose its set-up time only to a booking that it gives way to.
proof fn setup_is_lost_only_to_a_booking(
  one: Hotel,
  other: Hotel,
  host: StayId,
  room: RoomId,
  date: Moment,
) {
  claim if one.lets_set_up(host, room, date) and not other.lets_set_up(host, room, date) {
    any mine: Hold {
      one.has_hold(room, mine)
        and mine.stay == host
        and mine.is_setup_time(date)
        and (not other.has_hold(room, mine) or any earlier: Hold {
          other.has_hold(room, earlier)
            and not one.has_hold(room, earlier)
            and earlier.term is :booking(period)
            and date < period.end
            and mine.gives_way_to(period)
        })
    }
  }
}

// Nothing else that the desk does for a stay gives me a device or takes one from me, now or later.
// Only my set-up time in a room can depend on another stay's booking of it.
pub fn other_stays_change_nothing(
  edit hotel: Hotel,
  command: Command,
  new_key: KeyHash,
  now: Moment,
  me: Pass,
  id: DeviceId,
  date: Moment,
) -> ProofOnly<Bool> {
  proved require hotel.has_no_stray_guests(), not concerns(command, hotel, me), now <= date
  claim if succeeds { result }

  before = copy hotel
  command.apply(edit hotel, new_key, now)
  device = before.devices.get(id) else return proof_only(not may_hear(hotel, me, id, date))

  // Set-up time that's gained by the command is set-up time that's lost by undoing it.
  proof setup_is_lost_only_to_a_booking(before, hotel, me.stay, device.room, date)
  proof setup_is_lost_only_to_a_booking(hotel, before, me.stay, device.room, date)

  prove every hold: Hold {
    if hold.term is :booking(period)
        and now < period.end
        and hotel.has_hold(device.room, hold) != before.has_hold(device.room, hold) {
      books_or_frees(command, before, device.room, period)
    }
  }

  prove hotel.lets_set_up(me.stay, device.room, date)
      == before.lets_set_up(me.stay, device.room, date)
    or (has_setup_time(before, me, device.room, date)
      and touches_my_setup(command, before, me, device.room))
  proof_only(
    may_hear(hotel, me, id, date) == may_hear(before, me, id, date)
      or (not device.is_public
        and has_setup_time(before, me, device.room, date)
        and touches_my_setup(command, before, me, device.room))
  )
}

// I have the room for all of my set-up time, except while another stay's earlier booking does.
pub proof fn host_can_set_up(hotel: Hotel, me: Pass, id: DeviceId, room: RoomId, date: Moment) {
  require hotel.honors(me),
    hotel.devices.row(id)?.room == room,
    has_setup_time(hotel, me, room, date)
  claim may_hear(hotel, me, id, date) or any other: Hold {
    hotel.has_hold(room, other)
      and other.stay != me.stay
      and other.term is :booking(period)
      and period.start - 1s * other.setup <= date < period.end
      and every mine: Hold {
        if hotel.has_hold(room, mine) and mine.stay == me.stay and mine.is_setup_time(date) {
          mine.gives_way_to(period)
        }
      }
  }

  // If nobody has booked that time, then somebody is first in line to set up.
  if hotel.rooms.row(room) is some(calendar) and calendar.hold_at(date) is none {
    prove calendar.setup_at(date) is some(first)
      and calendar.lets_set_up(first, date)
      and hotel.has_hold(room, first)
  }
}

// ## Rule 5: my list catches up

// Whatever may change my list has my phones looked at.
pub proof fn those_concerned_are_told(hotel: Hotel, command: Command, me: Pass) {
  require hotel.honors(me), concerns(command, hotel, me), command is not :install(_) | :remove(_)
  claim command.subjects(hotel).has(:stay(me.stay))
}

pub proof fn those_setting_up_are_told(hotel: Hotel, command: Command, me: Pass, room: RoomId) {
  require touches_my_setup(command, hotel, me, room)
  claim command.subjects(hotel).has(:stay(me.stay))
}

// ## Rule 7: nothing about other stays' rooms

// What other rooms' devices announce makes no difference to my update, or to what my session keeps
// for later ones. So not even a name's suffix, an order or a number gives them away.
pub fn hidden_offers_change_no_update(
  session: Session,
  hotel: Hotel,
  one: Directory,
  other: Directory,
  now: Now,
  has_memory: Bool,
) -> ProofOnly<Bool> fails nothing {
  claim result

  proof view.hidden_offers_are_not_seen(hotel, one, other, session.pass, now)
  var first = copy session, second = copy session
  first_update = first.next_update(hotel, one, now, has_memory)
  second_update = second.next_update(hotel, other, now, has_memory)
  proof_only(
    if view.look_alike(hotel, session.pass, one, other, now.date) {
      identical(first_update, second_update) and identical(first, second)
    }
  )
}

// ## Rule 9: access that has ended stays ended

// The command ends the host's booking for me, at this date.
spec fn ends_meeting(command: Command, me: Pass, host: StayId, slot: Slot, date: Moment) -> Bool {
  booking = (host, slot.room, slot.period.start)
  match command {
    :uninvite(it) =>
      (it.stay, it.room, it.start) == booking and it.guest == me.stay and me.stay != host
    :cancel(it) => (it.stay, it.room, it.start) == booking
    :rebook(it) => (it.stay, it.room, it.start) == booking
      and not (it.to_room == slot.room and it.to_start <= date < it.to_end)
    :checkout(it) => it.stay == host or it.stay == me.stay
    else => false
  }
}

// Once my invitation has ended, or the meeting has been canceled or gone elsewhere, I don't hear of
// the room's private devices for the time that it had, unless it has left the room free for my own
// set-up. I may be its host.
pub fn ending_a_meeting_ends_access(
  edit hotel: Hotel,
  command: Command,
  new_key: KeyHash,
  now: Moment,
  me: Pass,
  host: StayId,
  slot: Slot,
  date: Moment,
) -> ProofOnly<Bool> {
  proved require hotel.has_booking(host, slot.room, slot.period)
  proved require slot.period.start <= date < slot.period.end,
    ends_meeting(command, me, host, slot, date)
  claim if succeeds { result }

  command.apply(edit hotel, new_key, now)
  proof_only(
    not may_hear_in(hotel, me, slot.room, date)
      or (command is not :uninvite(_) and has_setup_time(hotel, me, slot.room, date))
  )
}

// Nor does it come back. If I have no invitation, only an `invite` that names me gives me one.
pub fn only_inviting_invites(
  edit hotel: Hotel,
  command: Command,
  new_key: KeyHash,
  now: Moment,
  me: Pass,
) -> ProofOnly<Bool> {
  proved require hotel.has_no_stray_guests()
  proved require every room: RoomId, hold: Hold { not hotel.is_invited(me, room, hold) }
  claim if succeeds { result }

  command.apply(edit hotel, new_key, now)
  proof_only(
    (command is :invite(it) and it.guest == me.stay)
      or every room: RoomId, hold: Hold { not hotel.is_invited(me, room, hold) },
  )
}

// Once my booking is canceled or moved, I hear nothing through the set-up time that it had. If I do
// hear of the room then, it's through another booking, or the times that this one has been given.
pub fn setup_goes_with_its_booking(
  edit hotel: Hotel,
  command: Command,
  new_key: KeyHash,
  now: Moment,
  me: Pass,
  room: RoomId,
  booking: Hold,
  date: Moment,
) -> ProofOnly<Bool> {
  proved require hotel.has_no_stray_guests(), hotel.has_hold(room, booking), booking.stay == me.stay
  proved require booking.is_setup_time(date)
  proved require booking.term is :booking(period) and match command {
    :cancel(it) => (it.stay, it.room, it.start) == (me.stay, room, period.start)
    :rebook(it) => (it.stay, it.room, it.start) == (me.stay, room, period.start)
      and not (it.to_room == room
        and it.to_start - 1s * (it.setup else booking.setup) <= date < it.to_end)
    else => false
  }

  claim if succeeds { result }

  before = copy hotel
  command.apply(edit hotel, new_key, now)
  proof_only(
    not may_hear_in(hotel, me, room, date) or any other: Hold {
      other != booking
        and before.has_hold(room, other)
        and if other.stay == me.stay {
          other.term.covers(date) or other.is_setup_time(date)
        } else {
          other.term.covers(date) and before.is_invited(me, room, other)
        }
    }
  )
}
