// Ann's phone hears nothing for a while and clears its list, and has to get it back.
import random
import ../sessions
import ../testing/requests { renewal }
import ../testing/scene { ann_and_bo, Packet }

test "a phone that heard nothing for 70 seconds gets its list back, and nobody else gets an update" {
  var scene = ann_and_bo()
  var lost = scene.run_until(69, it => it.is_for(0) or (it.is_for(1) and it.is_update()))
  expect scene.list(0).is_empty()
  lost.append(scene.run_until(90, it => it.is_for(1) and it.is_update()))
  expect scene.list(0) == ["tv-101"] and not lost.any(it => it.is_for(1))
}

test "a phone gets its list back if it clears it just after subscribing with what it knew" {
  var scene = ann_and_bo()
  _ = scene.run_until(59, it => it.is_for(0) or it.is_from(0))
  scene.send_subscription(0)
  expect scene.exchange(it => it is :to_phone(0, :renewed(_), _)).size == 1
  _ = scene.run_until(60, it => it.is_for(0))
  expect scene.list(0).is_empty()
  _ = scene.run_until(80, _ => false)
  expect scene.list(0) == ["tv-101"]
}

type Loss = everything | replies | renewed | requests | half_of_replies
type Outage { loss: Loss, seconds: u8, then_subscribes: Bool }

fn Loss.takes(self, packet: Packet, edit rng: random.Rng) -> Bool {
  match self {
    :everything => packet.is_for(0) or packet.is_from(0)
    :replies => packet.is_for(0)
    :renewed => packet is :to_phone(0, :renewed(_), _)
    :requests => packet.is_from(0)
    :half_of_replies => packet.is_for(0) and rng.below(2) == 0
  }
}

test "whatever was lost, a phone has its list 20 seconds after datagrams get through" (
  outages: [Outage; 3],
  seed: u32,
) {
  var scene = ann_and_bo(), rng = random.new(seed)
  for outage in outages {
    _ = scene.run_until(
      scene.model.time + outage.seconds % 130,
      it => outage.loss.takes(it, edit rng),
    )

    if outage.then_subscribes { scene.send_subscription(0) }
  }

  back = scene.model.time
  for time in back + 20..back + 80 {
    _ = scene.run_until(time, _ => false)
    expect scene.list(0) == ["tv-101"]
  }
}

// Neither leaves room for a new session.
test "a phone gets its list back even if memory is low, and its stay has all of its sessions" {
  var scene = ann_and_bo()
  for _ in 1..sessions.max_sessions_per_stay { scene.add_phone("ann") }
  scene.rig.has_memory = false
  _ = scene.run_until(69, it => it.is_for(0))
  _ = scene.run_until(90, _ => false)
  expect scene.list(0) == ["tv-101"]
}

test "a list is announced again once for each time that it's cleared" {
  var scene = ann_and_bo()
  session = scene.phones[0].session else panic("it has subscribed")
  for (clears, is_announced) in [(0, false), (2, true), (2, false), (1, false), (3, true)] {
    scene.deliver(:to_broker(0, renewal(session, "ann", clears)))
    scene.run_broker()
    expect scene.packets.any(it => it.is_update()) == is_announced
    _ = scene.exchange(_ => false)
  }
}
