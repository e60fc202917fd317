// Someone else announces with a television's key, and the television has to get its offer back.
import ../testing/requests { highest_number }
import ../testing/scene { ann_and_bo, Announcer, Scene }
import ../wire { Number }

fn Scene.impersonate_tv(edit self, number: Int) {
  _ = @hear(Announcer { id: "tv-101", address: "10.6.6.6:8009", number, lifetime: 4_294_967_295 })
}

fn Scene.addresses(self, phone: Size) -> List<Text> {
  @phones[phone].list.entries.map(it => "{it.address}")
}

// The television announces one address and then another, and a copy of the first is 5 seconds late.
fn Scene.expect_late_copy_to_lose(edit self) {
  @announcers["tv-101"].address = "10.0.2.1:8009"
  @announce("tv-101")
  first = copy @announcers["tv-101"]
  @announcers["tv-101"].address = "10.0.2.2:8009"
  @announce("tv-101")
  _ = @run_until(@model.time + 5, _ => false)
  expect @hear(first) is some(:refused(it)) and it.reason is :stale
  _ = @exchange(_ => false)
  expect @addresses(0) == ["10.0.2.2:8009"]
}

test "a television has its offer back two minutes after someone announced with the highest numbers" {
  var scene = ann_and_bo()
  if each(false, true) { scene.restart_broker() }
  scene.impersonate_tv(each(highest_number, highest_number - 1))
  for time in 120..=720 {
    _ = scene.run_until(time, _ => false)
    expect scene.addresses(0) == ["10.0.1.1:8009"]
  }

  scene.expect_late_copy_to_lose()
}

// Its number is near the lowest, the middle or the highest, or anywhere.
type Forgery { near: u8, offset: i8, anywhere: Number?, after_restart: Bool, pause: u8 }

fn Forgery.number(self) -> Int {
  @anywhere else ((Int(@near % 2) << 52) + @offset % 8).floor_mod(highest_number) + 1
}

test "whatever numbers someone else announces with, a television has its offer back in two minutes" (
  forgeries: [Forgery; 3],
) {
  var scene = ann_and_bo()
  for forgery in forgeries {
    _ = scene.run_until(scene.model.time + forgery.pause % 70, _ => false)
    if forgery.after_restart { scene.restart_broker() }
    scene.impersonate_tv(forgery.number())
  }

  last = scene.model.time
  for time in last + 120..last + 360 {
    _ = scene.run_until(time, _ => false)
    expect scene.addresses(0) == ["10.0.1.1:8009"]
  }

  scene.expect_late_copy_to_lose()
}
