import ./ids

fn installed(key: Str) -> Device {
  Device { key: ids.hash_key(key), room: "101", is_public: false }
}

fn service(kind: ServiceType, txt: List<Text> = []) -> Service {
  Service {
    service: kind,
    address: addr.Endpoint.read("10.0.0.5:8009") else panic("valid"),
    txt: Frozen.of(txt),
  }
}

fn Directory.say(
  edit self,
  number: Number,
  name: Name,
  lifetime: u32,
  now: MonotonicTime,
) -> Outcome {
  announcement = Announcement { key: "", number, name, services: [service("cast")], lifetime }
  @announce("tv", installed("first"), announcement, now)
}

fn Directory.shown(self, now: MonotonicTime) -> Text? {
  @offer("tv", installed("first"), now)?.name
}

test "an offer lasts for exactly its lifetime, which a new announcement starts again" {
  var directory = Directory.new()
  start = Clock.monotonic()
  expect directory.say(1, "TV", 60, start) is :changed
  expect directory.say(2, "TV", 60, start + 30s) is :unchanged
  expect directory.shown(start + 90s - 1us) == "TV" and directory.expire(start + 89s).is_empty()
  expect directory.shown(start + 90s) is none
  expect directory.expire(start + 90s) == [installed("first")]
  expect directory.expire(start + 91s).is_empty()
}

test "an offer that comes back just after its lifetime is news" {
  var directory = Directory.new()
  start = Clock.monotonic()
  expect directory.say(1, "TV", 60, start) is :changed
  expect directory.say(2, "TV", 60, start + 60s) is :changed
}

test "a late announcement doesn't undo a goodbye" {
  var directory = Directory.new()
  now = Clock.monotonic()
  expect directory.say(1, "TV", 60, now) is :changed
  expect directory.say(3, "TV", 0, now) is :changed
  for number in [1, 2, 3] { expect directory.say(number, "TV", 60, now) is :stale(3) }
  expect directory.shown(now) is none
}

test "a number counts if it's less than halfway round from the last, and 1 follows the highest" {
  (highest, half) = ((1 << 53) - 1, 1 << 52)
  (last, number, counts): (Number, Number, Bool) = each(
    (1, Number(half), true),
    (1, Number(half + 1), false),
    (Number(half + 1), 1, true),
    (Number(half), 1, false),
    (Number(highest), 1, true),
    (1, Number(highest), false),
  )

  var directory = Directory.new()
  now = Clock.monotonic()
  expect directory.say(last, "TV", 60, now) is :changed
  expect directory.say(number, "TV", 60, now + 24h) == if counts { :changed } else { :stale(last) }
}

test "a device that announces too fast is refused, but can still say goodbye" {
  var directory = Directory.new()
  now = Clock.monotonic()
  for number in 1..=20 {
    expect directory.say(number, "TV {number}", 60, now) is :changed
  }

  expect directory.say(21, "TV", 60, now) is :too_fast
  expect directory.say(21, "TV", 0, now) is :changed
  expect directory.say(22, "TV", 60, now + 500ms) is :changed
}

test "a device that's installed again doesn't inherit the old offer" {
  var directory = Directory.new()
  now = Clock.monotonic()
  _ = directory.say(1, "TV", 60, now)
  expect directory.offer("tv", installed("second"), now) is none
  expect directory.drop_unless("tv", installed("first")) is none
  expect directory.drop_unless("tv", installed("second")) == installed("first")
  expect directory.listings.is_empty()
}

test "services are limited in number and size, and have different types" {
  padding = max_service_size - json.encode(service("a", [""])).size
  expect are_services([service("a", ["x".repeat(padding)])])
  expect not are_services([service("a", ["x".repeat(padding + 1)])])
  expect not are_services([service("a"), service("a")])
  expect are_services(List.filled_by(8, i => service("s{i}")))
  expect not are_services(List.filled_by(9, i => service("s{i}")))
}

test "an offer grows only with more services or more text, and a goodbye never does" {
  var directory = Directory.new()
  first = Announcement {
    key: "",
    number: 1,
    name: "TV",
    services: [service("a", ["on"])],
    lifetime: 60,
  }

  expect directory.would_grow("tv", first)
  expect not directory.would_grow("tv", Announcement { ..first, lifetime: 0 })

  _ = directory.announce("tv", installed("first"), first, Clock.monotonic())
  changes = [
    service("a", ["no"]),
    service("a"),
    service("a", ["off"]),
    service("a", ["", ""]),
    service("b"),
  ]
  expect changes.map(it => directory.would_grow("tv", Announcement {
    ..first,
    name: "Telly",
    services: [it],
  })) == [false, false, true, true, true]

  expect directory.would_grow("tv", Announcement {
    ..first,
    services: first.services + [service("b")],
  })
}
