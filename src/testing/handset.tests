// A phone on a socket of the simulated network. Unlike phone.tests' Phone, it does nothing until a
// test asks for its news, and never renews by itself.
import json
import ../wire { Changes, Reply }
import ./phone { PhoneList }
import ./requests
import ./sockets { outcome, renew, send, subscribe }

pub data Handset {
  socket: Text,
  session: Text,
  list: PhoneList = PhoneList(),
  // By tag. It keeps those that have left the list, since a goodbye can be repeated.
  devices: Map<Text, Text> = Map(),
}

// Subscribes, and confirms the session.
pub fn Handset.new(socket: Str, key: Str, types: List<Text>) -> Handset {
  session = subscribe(socket, key, types)
  expect renew(socket, session, key) == "renewed"
  Handset { socket, session }
}

// Describes an update as in "-old-tv +new-tv".
fn Handset.describe(edit self, update: Changes) -> Text {
  gone = update.goodbyes.map(tag => "-{@devices.get(tag) else tag}")
  for entry in update.announcements { @devices[entry.tag] = entry.device }
  (gone + update.announcements.map(entry => "+{entry.device}")).join(" ")
}

// Applies, acknowledges and describes what arrives, until there's a second of silence.
pub fn Handset.news(edit self, acknowledges: Bool = true) -> List<Text> {
  var news = List<Text>(), ack = ""
  loop {
    datagram = send(@socket, ack)
    if datagram == "" { return news }
    :update(update) = json.decode<Reply>(datagram) else return news + [outcome(datagram)]
    @list.apply(update.number, update.goodbyes, update.announcements)
    news.push(@describe(update))
    if not acknowledges { return news }
    ack = requests.ack(@session, update.number)
  }
}
