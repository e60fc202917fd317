// Proves that the harms which guests care about never happen. Each is put in terms of what a phone
// may hear, and not of how the commands work. Nothing calls this code.
import ./calendar { Hold, Period, Slot }
import ./commands { Command, OfBooking, Rebooking }
import ./directory { Directory }
import ./hotel { Hotel, Pass }
import ./ids { DeviceId, KeyHash, RoomId, StayId }
import ./sessions { Session }
import ./view { may_hear, Now }

// The command is about my stay, my invitation, or a booking that I'm invited to.
spec fn concerns(command: Command, hotel: Hotel, me: Pass) -> Bool {
  match command {
    :arrive(it) | :move(it) | :join(it) | :split(it) => it.stay == me.stay
    :visit(it) => it.stay == me.stay
    :book(it) => it.stay == me.stay
    :invite(it) | :uninvite(it) => it.guest == me.stay
    :cancel(OfBooking { stay, room, start }) | :rebook(Rebooking { stay, room, start, .. }) => stay
        == me.stay
      or any period: Period {
        period.start == start and hotel.is_invited(me, room, Hold { stay, term: :booking(period) })
      }
    :checkout(it) => it.stay == me.stay
      or any room: RoomId, hold: Hold { hold.stay == it.stay and hotel.is_invited(me, room, hold) }
    :install(_) | :remove(_) => true
  }
}

// Nothing else that the desk does for a stay gives me a device or takes one from me, now or later.
pub fn other_stays_change_nothing(
  edit hotel: Hotel,
  command: Command,
  new_key: KeyHash,
  now: Moment,
  me: Pass,
) -> ProofOnly<Bool> {
  proved require hotel.has_no_stray_guests()
  claim if succeeds { result }

  before = copy hotel
  command.apply(edit hotel, new_key, now)
  proof_only(
    every id: DeviceId,
    date: Moment {
      concerns(command, before, me)
        or date < now
        or may_hear(hotel, me, id, date) == may_hear(before, me, id, date)
    },
  )
}

// Whatever may change my list has my phones looked at.
pub proof fn those_concerned_are_told(hotel: Hotel, command: Command, me: Pass) {
  require hotel.honors(me), concerns(command, hotel, me), command is not :install(_) | :remove(_)
  claim command.subjects(hotel).has(:stay(me.stay))
}

spec fn may_hear_in(hotel: Hotel, me: Pass, room: RoomId, date: Moment) -> Bool {
  any id: DeviceId {
    hotel.devices.row(id) is some(device)
      and device.room == room
      and not device.is_public
      and may_hear(hotel, me, id, date)
  }
}

spec fn has_meeting(hotel: Hotel, me: Pass, room: RoomId, date: Moment) -> Bool {
  hotel.rooms.row(room) is some(calendar) and any hold in calendar.holds {
    (hold.stay == me.stay or hotel.is_invited(me, room, hold))
      and hold.term is :booking(period)
      and period.start <= date < period.end
  }
}

// Once I've left a room, I hear of its private devices only during a booking that's mine or that
// I'm invited to.
pub fn leaving_ends_access(
  edit hotel: Hotel,
  command: Command,
  new_key: KeyHash,
  now: Moment,
  me: Pass,
  room: RoomId,
  date: Moment,
) -> ProofOnly<Bool> {
  claim if succeeds { result }

  has_left = match command {
    :move(it) => it.stay == me.stay and it.room != room
    :split(it) => it.stay == me.stay and it.room == room
    else => false
  }

  command.apply(edit hotel, new_key, now)
  proof_only(
    if has_left and may_hear_in(hotel, me, room, date) { has_meeting(hotel, me, room, date) }
  )
}

// Once my booking is canceled, I don't hear of the room's private devices for any of its time.
pub fn canceling_ends_access(
  edit hotel: Hotel,
  new_key: KeyHash,
  now: Moment,
  me: Pass,
  room: RoomId,
  period: Period,
) -> ProofOnly<Bool> {
  claim if succeeds { result }

  before = copy hotel
  Command.cancel(OfBooking { stay: me.stay, room, start: period.start })
    .apply(edit hotel, new_key, now)
  proof_only(
    if before.has_hold(room, Hold { stay: me.stay, term: :booking(period) }) {
      every date: Moment {
        if period.start <= date < period.end { not may_hear_in(hotel, me, room, date) }
      }
    }
  )
}

// The command ends the host's booking for me, at this date.
spec fn ends_meeting(command: Command, me: Pass, host: StayId, slot: Slot, date: Moment) -> Bool {
  booking = (host, slot.room, slot.period.start)
  match command {
    :uninvite(it) =>
      (it.stay, it.room, it.start) == booking and it.guest == me.stay and me.stay != host
    :cancel(it) => (it.stay, it.room, it.start) == booking
    :rebook(it) => (it.stay, it.room, it.start) == booking
      and not (it.to_room == slot.room and it.to_start <= date < it.to_end)
    :checkout(it) => it.stay == host or it.stay == me.stay
    else => false
  }
}

// Once my invitation has ended, or the meeting has gone elsewhere, I don't hear of the room's
// private devices for the time that it had.
pub fn ending_a_meeting_ends_access(
  edit hotel: Hotel,
  command: Command,
  new_key: KeyHash,
  now: Moment,
  me: Pass,
  host: StayId,
  slot: Slot,
  date: Moment,
) -> ProofOnly<Bool> {
  proved require hotel.has_no_stray_guests()
  proved require hotel.has_hold(slot.room, Hold { stay: host, term: :booking(slot.period) })
  proved require slot.period.start <= date < slot.period.end,
    ends_meeting(command, me, host, slot, date)
  claim if succeeds { result }

  command.apply(edit hotel, new_key, now)
  proof_only(not may_hear_in(hotel, me, slot.room, date))
}

// Nor does it come back. If I have no invitation, only an `invite` that names me gives me one.
pub fn only_inviting_invites(
  edit hotel: Hotel,
  command: Command,
  new_key: KeyHash,
  now: Moment,
  me: Pass,
) -> ProofOnly<Bool> {
  proved require hotel.has_no_stray_guests()
  proved require every room: RoomId, hold: Hold { not hotel.is_invited(me, room, hold) }
  claim if succeeds { result }

  command.apply(edit hotel, new_key, now)
  proof_only(
    (command is :invite(it) and it.guest == me.stay)
      or every room: RoomId, hold: Hold { not hotel.is_invited(me, room, hold) },
  )
}

// What other rooms' devices announce makes no difference to my update, or to what my session keeps
// for later ones. So not even a name's suffix, an order or a number gives them away.
pub fn hidden_offers_change_no_update(
  session: Session,
  hotel: Hotel,
  one: Directory,
  other: Directory,
  now: Now,
  has_memory: Bool,
) -> ProofOnly<Bool> fails nothing {
  claim result

  proof view.hidden_offers_are_not_seen(hotel, one, other, session.pass, now)
  var first = copy session, second = copy session
  first_update = first.next_update(hotel, one, now, has_memory)
  second_update = second.next_update(hotel, other, now, has_memory)
  proof_only(
    if view.look_alike(hotel, session.pass, one, other, now.date) {
      identical(first_update, second_update) and identical(first, second)
    }
  )
}
