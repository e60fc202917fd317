// A Hotel and a Broker, joined as main joins them but with no sockets, disk or waiting. A test says
// when time passes, and when the broker looks at its phones.
import json
import net
import ../broker { Broker }
import ../commands { Command }
import ../hotel { Hotel }
import ../ids
import ../view { Now }
import ../wire { Refusal, Reply }
import ./requests

pub data Rig {
  now: Now,
  hotel: Hotel = Hotel.new(),
  broker: Broker = Broker.new(),
  has_memory: Bool = true,  // for phones' lists
}

pub fn Rig.new() -> Rig { Rig { now: Now.read() } }

// Runs a command that's written as `requests.command` says, and returns its refusal, if any. A key
// that it gives out is the stay's or the device's own id, unless `new_key` has another.
pub fn Rig.try_run(edit self, line: Str, new_key: Str? = none) -> Refusal? {
  command = json.decode<Command>(requests.command(line, 1))
  key = ids.hash_key(new_key else line.words().list()[1])
  subjects = command.subjects(@hotel)
  var draft = copy @hotel
  command.apply(edit draft, key, @now.date) catch reason { return reason }
  @hotel = draft
  for subject in subjects { @broker.notice(@hotel, subject, @now) }
  none
}

pub fn Rig.run(edit self, line: Str, new_key: Str? = none) {
  expect @try_run(line, new_key) is none
}

// Phones are numbered from 0, and each has an address of its own. All devices share this one.
pub const devices_sender: Size = 999

fn address_of(sender: Size) -> net.Peer { net.fake_sender([10, 0, 0, 1], u16(1000 + sender)) }

pub fn Rig.ask(edit self, sender: Size, request: Str) -> Reply? {
  @broker.respond(@hotel, wire.Datagram { sender: address_of(sender), bytes: request.bytes }, @now)
}

// Has the broker look at every phone that may have news. Returns what it sends, and to which phone.
pub fn Rig.work(edit self) -> List<(Size, Reply)> {
  var sent = List<(Size, Reply)>()
  while @broker.has_work() {
    (address, reply) = @broker.work(@hotel, @now, @has_memory) else continue
    sent.push((phone_at(address), reply))
  }

  sent
}

fn phone_at(address: net.Peer) -> Size {
  for phone in 0..devices_sender {
    if address_of(phone) == address { return phone }
  }

  panic("the broker sent to an address that isn't a phone's")
}

pub fn Rig.pass_time(edit self, time: Duration) {
  @now = Now { date: @now.date + time, steady: @now.steady + time }
  @broker.sweep(@hotel, @now)
}
