// Cases that go through several parts of the broker, each from the same small hotel.
import server/scenarios { move_clock, run_command }
import ../testing/day { Day, with_broker }
import ../testing/requests { about, made_up_tags, OfferedService, renewal, subscription }
import ../testing/sockets { guest_port, outcome, send }

with scenarios

const cast = "_cast._tcp"

fn offer(service: Str, txt: List<Text> = []) -> OfferedService { OfferedService { service, txt } }

// Rooms 101, 102 and 103 each have a "TV", and the lobby has a public "Speaker". Ann is in 101 and
// Bo is in 102, and their phones have caught up.
fn with_hotel(scenario: fn(edit Day)) {
  with_broker(day => {
    for room in ["101", "102", "103"] {
      day.install("tv-{room}", room)
      expect day.announce("tv-{room}", "TV", 90, [offer(cast)]) == "ok"
    }

    day.install("speaker", "lobby", is_public: true)
    expect day.announce("speaker", "Speaker", 90, [offer(cast)]) == "ok"
    for (stay, room) in [("ann", "101"), ("bo", "102")] {
      day.check_in(stay, room, types: [cast])
      expect day.list(stay) == "speaker: Speaker, tv-{room}: TV"
    }

    scenario(edit day)
  })
}

test "two stays swap rooms once one has split from its own" {
  with_hotel(day => {
    expect day.run("move ann 102") == "room_taken"
    expect day.run("split ann 101") == "ok" and day.list("ann") == "speaker: Speaker"
    expect day.news("bo").is_empty()

    expect day.run("move bo 101") == "ok" and day.news("bo") == ["-tv-102 +tv-101"]
    expect day.news("ann").is_empty()
    expect day.run("move ann 102") == "ok" and day.list("ann") == "speaker: Speaker, tv-102: TV"
    expect day.news("bo").is_empty()
  })
}

test "a move into one room of a suite frees the rest, and a second changes nothing" {
  with_hotel(day => {
    expect day.run("join ann 103") == "ok"
    expect day.list("ann") == "speaker: Speaker, tv-101: TV (101), tv-103: TV (103)"
    expect day.run("move ann 103") == "ok" and day.list("ann") == "speaker: Speaker, tv-103: TV"
    expect day.run("move ann 103") == "ok" and day.news("ann").is_empty()
    expect day.run("arrive cy 101") == "ok"
  })
}

test "a service of another type is no news, and an announcement with no services is a goodbye" {
  with_hotel(day => {
    for txt in ["on", "off"] {
      expect day.announce("tv-101", "TV", 90, [offer(cast), offer("_raop._tcp", [txt])]) == "ok"
      expect day.news("ann").is_empty()
    }

    expect day.announce("tv-101", "TV", 90, []) == "ok" and day.list("ann") == "speaker: Speaker"
  })
}

test "a booking is named by the moment of its start, in any time zone" {
  with_hotel(day => {
    expect day.run("book ann oak 2030-01-01T10:00:00+02:00 2030-01-01T09:00:00Z") == "ok"
    expect day.run("invite ann oak 2030-01-01T08:00:00Z bo") == "ok"
    expect day.run("cancel ann oak 2030-01-01T10:00:00Z") == "not_held"
    expect day.run("cancel ann oak 2030-01-01T03:00:00-05:00") == "ok"
  })
}

test "a booking that has just ended can't be made longer, but can be canceled once" {
  with_hotel(day => {
    expect day.run("book ann oak 09:00 10:00") == "ok"
    move_clock(1h)
    expect day.run("rebook ann oak 09:00 oak 09:00 11:00") == "not_held"
    expect day.run("cancel ann oak 09:00") == "ok"
    expect day.run("cancel ann oak 09:00") == "not_held"
  })
}

test "a phone may ask for 1 to 32 types, and list 512 known tags" {
  with_hotel(day => {
    cases: List<(Size, Size, Text)> = [
      (0, 0, "malformed"),
      (33, 0, "malformed"),
      (1, 513, "malformed"),
      (32, 512, "subscribed"),
    ]

    for (type_count, tag_count, expected) in cases {
      types = List.filled_by(type_count, i => "type-{i}")
      request = subscription(day.key("ann"), 2, types, made_up_tags(tag_count))
      expect outcome(send(day.phone("ann").socket, request)) == expected
    }
  })
}

test "a renewal that's malformed or has another's key doesn't have the list announced again" {
  with_hotel(day => {
    (socket, session) = (copy day.phone("ann").socket, copy day.phone("ann").session)
    cases: List<(Text, Text)> = [
      (about("renew", session).put("clears", 1).finish(), ""),
      (renewal(session, day.key("ann"), clears: -1), ""),
      (renewal(session, day.key("bo"), clears: 1), about("ended", session).finish()),
      (renewal(session, day.key("ann")), about("renewed", session).finish()),
    ]

    for (request, reply) in cases {
      expect send(socket, request) == reply and day.news("ann").is_empty()
    }
  })
}

test "a second broker won't start on the same data, and the first carries on" {
  with_hotel(day => {
    second = run_command("--listen 127.0.0.1:8092 --desk 127.0.0.1:8093")
    expect second.exit_code == 3 and not second.stdout.contains("ready")
    expect day.run("move ann 103") == "ok" and day.list("ann") == "speaker: Speaker, tv-103: TV"
  })
}
