// A stranger has the address that Ann's phone has left, and tries to keep its session going.
import json
import ../broker
import ../testing/requests { about, subscription }
import ../testing/scene { ann_and_bo, Packet }

type Stranger { texts: Set<Text> = Set(), number: Int = 1 }

// It keeps every text field, since it might do as a session or a key.
fn Stranger.overhear(edit self, packet: Packet) {
  :to_phone(0, reply, _) = packet else return
  doc = json.parse(json.encode(reply))
  @texts.extend(doc.root().entries().filter_map(it => doc.at(it.name).as_text()))
  if reply is :update(update) { @number = update.number }
}

fn Stranger.requests(self, kinds: [Text]) -> List<Packet> {
  var requests = List<Packet>()
  for kind in kinds {
    for session in @texts {
      requests.push(:to_broker(0, about(kind, session).put("number", @number).finish()))
      for key in @texts {
        fields = json.object().put("type", kind).put("session", session).put("number", @number)
        requests.push(:to_broker(0, fields.put("key", key).put("services", ["cast"]).finish()))
      }
    }
  }

  requests
}

test "a stranger at a phone's old address gets no update 60 seconds after the phone last renewed" {
  var scene = ann_and_bo(), stranger = Stranger {}
  scene.install("speaker", "lobby")
  scene.add_phone("ann")
  kinds: List<Text> = each(["subscribe", "renew", "ack"], ["renew", "ack", "unsubscribe"])
  for time in 1..=180 {
    lost = scene.run_until(time, it => it.is_for(0) or it.is_from(0))
    if time >= 60 { expect not lost.any(it => it.is_update()) }
    if time < 20 { continue }

    for packet in lost { stranger.overhear(packet) }
    if time % 5 == 0 {
      for request in stranger.requests(kinds) { scene.deliver(request) }
    }

    if time == 20 { scene.change("speaker") }
    if time == 90 { scene.change("tv-101") }
    if time == 95 { scene.move("ann", "103") }
  }

  expect stranger.texts.has("update")
  expect scene.list(2) == ["speaker", "tv-103"]
}

type Trick = renew | ack | unsubscribe | make_news | wait(seconds: u8)

// This stranger is a guest too, and gets late copies of the replies to the phone's subscriptions.
test "nothing that's sent to a phone's address lets someone else keep its session going" (
  had_confirmed: Bool,
  tricks: List<Trick>,
) {
  var scene = ann_and_bo(), stranger = Stranger { texts: Set.of(["bo"]) }
  for request in [subscription("ann", types: ["CAST"]), scene.phones[0].subscribe()] {
    scene.deliver(:to_broker(0, request))
  }

  for packet in scene.packets { stranger.overhear(packet) }
  if not had_confirmed { scene.packets.clear() }
  _ = scene.exchange(it => it.is_update())

  for trick in tricks.first_items(12) + [:wait(59), :renew, :wait(1), :make_news] {
    var time = scene.model.time
    match trick {
      :renew => for it in stranger.requests(["renew"]) { scene.deliver(it) }
      :ack => for it in stranger.requests(["ack"]) { scene.deliver(it) }
      :unsubscribe => for it in stranger.requests(["unsubscribe"]) { scene.deliver(it) }
      :make_news => scene.change("tv-101")
      :wait(seconds) => time += seconds % 60
    }

    for packet in scene.run_until(time, it => it.is_for(0) or it.is_from(0)) {
      stranger.overhear(packet)
    }

    if time >= 60 {
      expect broker.stays_with_sessions(scene.rig.broker).all(stay => stay == "bo")
    }
  }
}
