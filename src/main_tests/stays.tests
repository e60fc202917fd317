// How a phone follows its stay through moves, suites, bookings and a checkout.
import server/scenarios { move_clock, set_disk_fault }
import ../testing/day { Day, with_broker }
import ../testing/requests { command }
import ../testing/sockets { send }

with scenarios

// Ann is in 101, and Bo is in 201. Those rooms have televisions, and so do 102 and "oak".
fn with_guests(scenario: fn(edit Day)) {
  with_broker(day => {
    for room in ["101", "102", "201", "oak"] { day.add_tv("tv-{room}", room) }
    for (stay, room) in [("ann", "101"), ("bo", "201")] {
      day.check_in(stay, room)
      expect day.news(stay) == ["+tv-{room}"]
    }

    scenario(edit day)
  })
}

test "a move sends the old room's goodbyes before the new room's announcements" {
  with_guests(day => {
    expect day.run("move ann 102") == "ok"
    expect day.news("ann") == ["-tv-101 +tv-102"]
    expect day.news("bo").is_empty()
  })
}

test "an announcement that wasn't acknowledged isn't sent again once the room is gone" {
  with_guests(day => {
    expect day.run("move ann 102") == "ok"
    expect day.phone("ann").news(acknowledges: false) == ["-tv-101 +tv-102"]
    expect day.run("split ann 102") == "ok"
    expect day.news("ann") == ["-tv-101 -tv-102"]
  })
}

test "joining a suite renames the television whose name now clashes" {
  with_guests(day => {
    expect day.run("join ann 102") == "ok"
    expect day.news("ann") == ["-tv-101 +tv-101 +tv-102"]
  })
}

test "a checkout sends goodbyes, and then ends the session" {
  with_guests(day => {
    day.add_tv("bar", "lobby", is_public: true)
    expect day.news("ann") == ["-tv-101 +tv-101 +bar"]
    expect day.news("bo").has("-tv-201 +tv-201 +bar")
    expect day.run("checkout ann") == "ok"
    expect day.news("ann") == ["-bar -tv-101", "ended"]
  })
}

test "a visitor gets a key and no room, and is an ordinary stay from then on" {
  with_guests(day => {
    reply = day.ask("visit dee")
    expect day.ask("visit dee", day.number) == reply
    day.subscribe("dee")
    expect day.news("dee").is_empty()
    expect day.run("visit dee") == "exists"
    expect day.run("visit ann") == "exists"

    expect day.run("book dee oak 09:00 11:00") == "ok"
    expect day.news("dee") == ["+tv-oak"]
    expect day.run("checkout dee") == "ok"
    expect day.news("dee") == ["-tv-oak", "ended"]
  })
}

test "a device that the desk removes gets a goodbye" {
  with_guests(day => {
    expect day.run("remove tv-101") == "ok"
    expect day.news("ann") == ["-tv-101"]
  })
}

test "canceling a booking that has begun sends its devices' goodbyes" {
  with_guests(day => {
    expect day.run("book ann oak 09:00 11:00") == "ok"
    expect day.news("ann") == ["-tv-101 +tv-101 +tv-oak"]
    expect day.run("cancel ann oak 09:00") == "ok"
    expect day.news("ann") == ["-tv-oak -tv-101 +tv-101"]
  })
}

test "a guest gets goodbyes on losing a room, even if the command has to be repeated" {
  ending = each(
    "uninvite ann oak 09:00 bo",
    "rebook ann oak 09:00 elm 09:00 11:00",
    "cancel ann oak 09:00",
    "checkout ann",
  )

  with_broker(day => {
    expect day.run("arrive ann 101") == "ok"
    expect day.run("visit bo") == "ok"
    expect day.run("book ann oak 09:00 11:00") == "ok"
    expect day.run("invite ann oak 09:00 bo") == "ok"
    day.add_tv("screen", "oak")
    day.subscribe("bo")
    expect day.news("bo") == ["+screen"]

    // The first try has the number that the repeat will get.
    set_disk_fault(each(:ok, :full, :error, :slow(5s)))
    _ = send("desk", command(ending, day.number + 1), 30s)
    set_disk_fault(:ok)
    expect day.run(ending) == "ok"
    expect day.news("bo") == ["-screen"]
  })
}

test "a booking's devices come and go with the date, even if the clock is set" {
  with_guests(day => {
    expect day.run("book ann oak 10:00 11:00") == "ok"
    expect day.news("ann").is_empty()
    for (step, has_room) in [(1h, true), (-1h, false), (1h, true), (1h, false)] {
      move_clock(step)
      expect day.news("ann").map(it => it.contains("+tv-oak")) == [has_room]
    }

    expect day.news("bo").is_empty()
  })
}
