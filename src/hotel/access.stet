// Whose key is good, and who may see into a room at a given time.
part of hotel

// ## Keys

pub fn Hotel.pass_for(self, key: KeyHash) -> Pass? {
  (stay, _) = try @stays.find(it => it.key, key)
  Pass { stay, key }
}

pub fn Hotel.honors(self, pass: Pass) -> Bool { @stays.get(pass.stay)?.key == pass.key }

pub fn Hotel.device_with_key(self, key: KeyHash) -> (DeviceId, Device)? {
  @devices.find(it => it.key, key)
}

// ## Rooms

// The stay has the room at that time, is invited to the booking that does, or is setting up there.
pub spec fn Hotel.admits(self, pass: Pass, room: RoomId, time: Moment) -> Bool {
  @lets_set_up(pass.stay, room, time) or any hold: Hold {
    @has_hold(room, hold)
      and hold.term.covers(time)
      and (hold.stay == pass.stay or @is_invited(pass, room, hold))
  }
}

pub fn Hotel.rooms_open_to(self, pass: Pass, time: Moment) -> List<RoomId> {
  claim every room: RoomId { result.has(room) == @admits(pass, room, time) }

  var rooms = @rooms_of(pass.stay)
  invitations = @invitations_of(pass)
  for done, slot in invitations {
    invariant every it in invitations[..done] {
      if it.period.start <= time < it.period.end { rooms.has(it.room) }
    }

    if slot.period.start <= time < slot.period.end { rooms.push_unique(slot.room) }
  }

  rooms.filter(room => @is_open_to(pass, room, time))
}

fn Hotel.is_open_to(self, pass: Pass, room: RoomId, time: Moment) -> Bool {
  claim result == @admits(pass, room, time)

  hold = @hold_at(room, time) else return @host_setting_up(room, time) == pass.stay
  if hold.stay == pass.stay { return true }
  slot = hold.slot(room) else return false
  @guest_lists.read(slot, list => list.passes.has(pass)) == true
}

// Returns the stay that has the room at that time, and any guests of its booking once it has begun.
pub fn Hotel.audience(self, room: RoomId, time: Moment) -> List<StayId> {
  if @host_setting_up(room, time) is some(host) { return [host] }
  hold = @hold_at(room, time) else return []
  slot = hold.slot(room) else return [hold.stay]
  [hold.stay] + @guests_of(slot).map(guest => guest.stay)
}

// ## Set-up time

pub spec fn Hotel.lets_set_up(self, host: StayId, room: RoomId, time: Moment) -> Bool {
  @rooms.row(room) is some(calendar)
    and any hold in calendar.holds { hold.stay == host and calendar.lets_set_up(hold, time) }
}

fn Hotel.host_setting_up(self, room: RoomId, time: Moment) -> StayId? {
  claim every host: StayId { (result == host) == @lets_set_up(host, room, time) }

  try @rooms.read(room, calendar => calendar.setup_at(time)?.stay)
}

// Returns those who would lose some of their set-up time to a booking in this slot.
pub fn Hotel.hosts_giving_way_to(self, slot: Slot) -> List<StayId> {
  claim every hold: Hold {
    if @has_hold(slot.room, hold) and hold.gives_way_to(slot.period) { result.has(hold.stay) }
  }

  @rooms.read(slot.room, calendar => {
    calendar.holds.filter(hold => hold.gives_way_to(slot.period)).map(hold => hold.stay)
  }) else []
}
