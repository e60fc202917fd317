// The Broker's limits, and rare orders of events. Its longer tests are in broker_tests/.
import ./testing/requests { announcement, renewal, subscription, unsubscription }
import ./testing/rig { devices_sender, Rig }

// This is for the tests in broker_tests/, which can't see inside a Broker.
pub fn stays_with_sessions(broker: Broker) -> List<Text> {
  broker.sessions.by_id.map((_, session) => session.pass.stay)
}

// Ann and Bo are in rooms of their own, and each one's key is their name.
fn two_guests() -> Rig {
  var rig = Rig()
  rig.run("arrive ann 101")
  rig.run("arrive bo 102")
  rig
}

fn Rig.subscribe(edit self, phone: Size, key: Str) -> Reply {
  @ask(phone, subscription(key)) else panic("a subscription gets a reply")
}

// Ann checks out, and a new stay with her id gets "another key".
fn Rig.use_anns_id_again(edit self) {
  @run("checkout ann")
  @run("arrive ann 101", new_key: "another key")
}

fn refusal(reply: Reply) -> wire.Refusal? {
  if reply is :refused(it) { it.reason } else { none }
}

test "one stay can't use up another's sessions, and gets its own back when they run out" {
  var rig = two_guests()
  for phone in 0..sessions.max_sessions_per_stay {
    expect refusal(rig.subscribe(phone, "ann")) is none
  }

  expect refusal(rig.subscribe(900, "ann")) == :full
  expect refusal(rig.subscribe(901, "bo")) is none

  rig.pass_time(10s)
  expect refusal(rig.subscribe(900, "ann")) is none
}

test "ending its sessions doesn't let a stay subscribe faster" {
  var rig = two_guests()
  for _ in 0..sessions.max_sessions_per_stay {
    :subscribed(it) = rig.subscribe(0, "ann") else panic("it's within the allowance")
    _ = rig.ask(0, unsubscription(it.session))
    rig.pass_time(0s)
  }

  expect refusal(rig.subscribe(0, "ann")) == :too_fast
  rig.pass_time(1s)
  expect refusal(rig.subscribe(0, "ann")) is none
}

test "a phone can't keep its session after a checkout by ignoring its goodbyes" {
  var rig = two_guests()
  :subscribed(it) = rig.subscribe(0, "ann") else panic("Ann has a stay")
  request = renewal(it.session, "ann")
  expect rig.ask(0, request) is some(:renewed(_))
  rig.run("checkout ann")
  rig.pass_time(59s)
  expect rig.ask(0, request) is some(:renewed(_))
  rig.pass_time(1s)
  expect rig.ask(0, request) is some(:ended(_))
}

test "a checked-out phone's session runs out, even if the desk uses its stay's id again" {
  var rig = two_guests()
  renewals = List.filled_by(2, phone => {
    :subscribed(it) = rig.subscribe(Size(phone), "ann") else panic("Ann has a stay")
    renewal(it.session, "ann")
  })

  expect rig.ask(0, renewals[0]) is some(:renewed(_))
  rig.use_anns_id_again()

  // The second phone confirms only now, which gives it one lease too.
  expect rig.ask(1, renewals[1]) is some(:renewed(_))
  rig.pass_time(59s)
  for phone, request in renewals { expect rig.ask(phone, request) is some(:renewed(_)) }
  rig.pass_time(1s)
  for phone, request in renewals { expect rig.ask(phone, request) is some(:ended(_)) }
}

test "a device is told when it announces too fast" {
  var rig = two_guests()
  rig.run("install tv 101")
  for number in 1..=20 {
    expect rig.ask(devices_sender, announcement("tv", number)) is some(:ok(_))
  }

  expect rig.ask(devices_sender, announcement("tv", 21)) == wire.refuse(21, :too_fast)
}

test "a device's old room gets its goodbye, even if it announces from the next before the notice" {
  var rig = two_guests()
  rig.run("install tv 101")
  expect rig.ask(devices_sender, announcement("tv", 1)) is some(:ok(_))
  :subscribed(it) = rig.subscribe(0, "ann") else panic("Ann has a stay")
  _ = rig.ask(0, renewal(it.session, "ann"))
  [(0, :update(first))] = rig.work() else panic("there's a TV")

  // `Rig.run` would give the notice at once.
  rig.hotel.remove("tv")
  rig.hotel.install("tv", Device { key: ids.hash_key("next key"), room: "102", is_public: false })
  expect rig.ask(devices_sender, announcement("next key", 2)) is some(:ok(_))
  rig.broker.notice(rig.hotel, :device("tv"), rig.now)
  expect rig.work() is [(0, :update(second))]
    and second.goodbyes == [first.announcements[0].tag]
    and second.announcements.is_empty()
}

test "a new stay can subscribe, however many phones the last one with its id left behind" {
  var rig = two_guests()
  for phone in 0..sessions.max_sessions_per_stay {
    expect refusal(rig.subscribe(phone, "ann")) is none
  }

  rig.use_anns_id_again()
  expect refusal(rig.subscribe(900, "another key")) is none
}

type Burst { phones: u8, then: Ending, pause: Bool }
type Ending = nothing_more | confirm | unsubscribe

test "a new stay has its whole allowance, whatever the last one with its id did" (
  bursts: [Burst; 3],
) {
  var rig = two_guests()
  for burst in bursts {
    if burst.pause { rig.pass_time(5s) }
    for phone in 0..burst.phones {
      :subscribed(it) = rig.subscribe(phone, "ann") else break
      if burst.then is :confirm { _ = rig.ask(phone, renewal(it.session, "ann")) }
      if burst.then is :unsubscribe { _ = rig.ask(phone, unsubscription(it.session)) }
    }
  }

  rig.use_anns_id_again()
  refusals = List.filled_by(257, phone => refusal(rig.subscribe(Size(phone), "another key")))
  expect refusals[..256].all(it => it is none) and refusals[256] == :full
}

// Subscribes with these tags, and returns the first update, or the refusal.
fn first_reply_knowing(known: List<Text>) -> Reply {
  var rig = two_guests()
  reply = rig.ask(0, subscription("ann", known: known)) else panic("a subscription gets a reply")
  :subscribed(it) = reply else return reply
  _ = rig.ask(0, renewal(it.session, "ann"))
  rig.work().first()?.1 else panic("it's owed goodbyes")
}

test "tags that JSON has to escape don't make an update too long" {
  known = List.filled_by(70, i => "\u{1}".repeat(14) + i.zero_pad(2))
  expect json.encode(first_reply_knowing(known)).size <= 1400
}
