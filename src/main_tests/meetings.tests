// Who sees a meeting room, as guests are invited and the meeting is changed.
import tasks
import server/scenarios { move_clock }
import ../testing/meeting { bo_alone, bo_in_oak, restart, with_meeting }
import ../testing/sockets { run_at_new_terminal }

with scenarios

test "the host and the guest see the meeting room beside their own, while the booking lasts" {
  with_meeting(59, day => {
    expect day.list("ann") == "tv-101: TV" and day.list("bo") == bo_alone
    move_clock(1m)
    expect day.list("ann") == "screen: TV (oak), tv-101: TV (101)"
    expect day.list("bo") == bo_in_oak and day.list("cy") == ""
    move_clock(1h)
    expect day.list("ann") == "tv-101: TV" and day.list("bo") == bo_alone
  })
}

test "a day delegate comes and goes, and nobody else gets an update" {
  with_meeting(90, day => {
    expect day.run("visit day") == "ok"
    day.subscribe("day")
    expect day.list("day") == ""
    expect day.run("invite ann oak 10:00 day") == "ok"
    expect day.list("day") == "screen: TV"
    expect day.run("uninvite ann oak 10:00 day") == "ok"
    expect day.news("day") == ["-screen"]
    expect day.run("uninvite ann oak 10:00 day") == "not_held"
    expect day.news("ann").is_empty() and day.news("bo").is_empty()
    expect day.run("visit ann") == "exists"
  })
}

test "a meeting can run late, and nobody gets an update" {
  with_meeting(90, day => {
    expect day.run("rebook ann oak 10:00 oak 10:00 12:00") == "ok"
    move_clock(89m)
    for stay in ["ann", "bo", "cy"] { expect day.news(stay).is_empty() }
    expect day.list("bo") == bo_in_oak
    move_clock(1m)
    expect day.list("bo") == bo_alone
  })
}

test "a meeting can't run into the next one" {
  with_meeting(90, day => {
    expect day.run("book cy oak 11:30 12:30") == "ok"
    expect day.run("rebook ann oak 10:00 oak 10:00 12:00") == "room_taken"
    expect day.list("bo") == bo_in_oak
    move_clock(30m)
    expect day.list("bo") == bo_alone
  })
}

test "a meeting that's cut short ends early for its guests too" {
  with_meeting(90, day => {
    expect day.run("rebook ann oak 10:00 oak 10:00 10:45") == "ok"
    expect day.news("bo").is_empty()
    move_clock(15m)
    expect day.list("bo") == bo_alone
  })
}

test "a meeting that changes rooms leaves the old one first, and is named by the new one" {
  with_meeting(90, day => {
    expect day.run("rebook ann oak 10:00 elm 10:15 11:00") == "ok"
    expect day.news(each("ann", "bo")) == ["-screen +board"]
    expect day.list("ann") == "board: TV (elm), tv-101: TV (101)"
    expect day.list("bo") == "board: TV (elm), tv-102: TV (102)"

    expect day.run("book cy oak 10:30 11:00") == "ok"
    expect day.list("cy") == "screen: TV"
    expect day.news("ann").is_empty() and day.news("bo").is_empty()
    expect day.run("uninvite ann oak 10:00 bo") == "not_held"
    expect day.run("uninvite ann elm 10:15 bo") == "ok"
  })
}

test "an invitation that has ended doesn't come back for a new booking or a new stay" {
  with_meeting(90, day => {
    expect day.run("cancel ann oak 10:00") == "ok" and day.list("bo") == bo_alone
    expect day.run("book ann oak 10:00 11:00") == "ok" and day.list("bo") == bo_alone
    expect day.run("invite ann oak 10:00 bo") == "ok" and day.list("bo") == bo_in_oak

    expect day.run("checkout bo") == "ok" and day.list("bo") == ""
    expect day.run("arrive bo 102") == "ok"
    day.subscribe("bo")
    expect day.list("bo") == bo_alone
    expect day.run("invite ann oak 10:00 bo") == "ok" and day.list("bo") == bo_in_oak
    expect day.run("checkout ann") == "ok" and day.list("bo") == bo_alone
  })
}

test "a booking that ran out leaves no guests for a longer one with the same start" {
  with_meeting(120, day => {
    expect day.run("book ann oak 10:00 12:00") == "ok"
    day.subscribe("bo")
    expect day.list("bo") == bo_alone
  })
}

test "an invitation gives nothing else, and a refusal changes nothing" {
  with_meeting(90, day => {
    expect day.run("invite ann oak 10:00 nobody") == "no_stay"
    expect day.run("invite bo oak 10:00 cy") == "not_held"
    expect day.run("invite ann 101 10:00 cy") == "not_held"
    expect day.run("invite ann oak 10:00 bo") == "exists"
    expect day.run("invite ann oak 10:00 ann") == "exists"
    expect day.run("cancel bo oak 10:00") == "not_held"
    expect day.run("rebook bo oak 10:00 elm 10:00 11:00") == "not_held"
    expect day.run("book bo oak 10:00 11:00") == "room_taken"
    expect day.run("rebook ann oak 10:00 elm 09:00 10:15") == "past"
    expect day.run("rebook ann oak 10:00 103 10:00 11:00") == "room_taken"
    for stay in ["ann", "bo", "cy"] { expect day.news(stay).is_empty() }
    move_clock(30m)
    expect day.run("invite ann oak 10:00 cy") == "not_held"
  })
}

test "a guest's 32 rooms include their meetings', and a meeting may have 500 guests" {
  with_meeting(90, day => {
    for room in 0..30 { expect day.run("join bo suite-{room}") == "ok" }
    expect day.run("join bo suite-30") == "full"
    expect day.run("rebook ann oak 10:00 elm 10:00 11:00") == "ok"
    expect day.run("book ann elm 14:00 15:00") == "ok"
    expect day.run("invite ann elm 14:00 bo") == "ok"
    expect day.run("rebook ann elm 14:00 oak 14:00 15:00") == "full"

    for i in 1..=500 {
      expect day.run("visit day-{i}") == "ok"
      expect day.run("invite ann elm 10:00 day-{i}") == if i < 500 { "ok" } else { "full" }
    }
  })
}

test "an invitation outlasts a move and a restart" {
  with_meeting(90, day => {
    expect day.run("move bo 104") == "ok" and day.list("bo") == "screen: TV"
    restart(edit day)
    day.subscribe("bo")
    expect day.list("bo") == "screen: TV"
  })
}

test "a guest hears of the meeting room's changes, and of nothing else that the host does" {
  with_meeting(90, day => {
    expect day.run("book ann elm 10:00 11:00") == "ok" and day.run("move ann 104") == "ok"
    expect day.news("bo").is_empty()
    expect day.announce("screen", "Wall") == "ok"
    expect day.list("bo") == "screen: Wall, tv-102: TV"
    expect day.run("remove screen") == "ok"
    expect day.news("bo") == ["-screen"]
  })
}

test "when terminals invite a guest and move the meeting at once, the guest is in it or is refused" {
  with_meeting(90, day => {
    lines = ["invite ann oak 10:00 cy", "rebook ann oak 10:00 elm 10:00 11:00"]
    outcomes =
      simulate(only: [], () => tasks.map_index(2, i => run_at_new_terminal("desk-{i}", lines[i])))

    expect outcomes[1] == "ok"
    expect (outcomes[0], day.list("cy")) is ("ok", "board: TV") | ("not_held", "")
  })
}
