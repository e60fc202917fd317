// Who sees a meeting room before the meeting starts.
import tasks
import server/scenarios { move_clock }
import ../testing/meeting { ann_alone, ann_in_oak, bo_alone, bo_in_oak, restart, with_setup }
import ../testing/sockets { run_at_new_terminal }

with scenarios

test "the host sees the room from set-up time, and the guest from the start" {
  with_setup(44, day => {
    expect day.list("ann") == ann_alone and day.list("bo") == bo_alone
    move_clock(1m)
    expect day.list("ann") == ann_in_oak and day.news("bo").is_empty()
    move_clock(14m)
    expect day.news("bo").is_empty()
    move_clock(1m)
    expect day.list("bo") == bo_in_oak and day.news("ann").is_empty()
    move_clock(1h)
    expect day.list("ann") == ann_alone and day.list("bo") == bo_alone
  })
}

test "a booking is canceled by its start, and its set-up time goes with it" {
  with_setup(50, day => {
    expect day.run("cancel ann oak 09:45") == "not_held" and day.list("ann") == ann_in_oak
    expect day.run("cancel ann oak 10:00") == "ok" and day.list("ann") == ann_alone
    expect day.run("book ann oak 10:00 11:00") == "ok"
    move_clock(9m)
    expect day.news("ann").is_empty()
    move_clock(1m)
    expect day.list("ann") == ann_in_oak
  })
}

test "set-up time follows a meeting to another room, and leaves the old one first" {
  with_setup(50, day => {
    expect day.run("rebook ann oak 10:00 elm 10:00 11:00") == "ok"
    expect day.news("ann") == ["-screen +board"]
    expect day.list("ann") == "board: TV (elm), tv-101: TV (101)"
    move_clock(9m)
    expect day.news("bo").is_empty()
    move_clock(1m)
    expect day.list("bo") == "board: TV (elm), tv-102: TV (102)"
  })
}

test "a rebooking keeps its set-up time, counted from the new start, unless it gives another" {
  with_setup(50, day => {
    expect day.run("rebook ann oak 10:00 oak 10:30 11:30") == "ok" and day.list("ann") == ann_alone
    move_clock(24m)
    expect day.news("ann").is_empty()
    move_clock(1m)
    expect day.list("ann") == ann_in_oak

    move_clock(5m)
    same = "rebook ann oak 10:30 oak 10:30 11:30"
    expect day.run("{same} 0") == "ok" and day.list("ann") == ann_alone
    expect day.run("{same} 3600") == "ok" and day.list("ann") == ann_in_oak
    move_clock(9m)
    expect day.news("bo").is_empty()
    move_clock(1m)
    expect day.list("bo") == bo_in_oak
  })
}

const bad_setups: List<Text> = ["-1", "3601", "1.5", `"900"`, "null", "true"]

test "a booking's setup is a whole number up to 3600, and may have begun already" {
  with_setup(0, day => {
    for setup in bad_setups {
      expect day.run("book bo elm 09:10 09:30 {setup}") == "malformed"
    }

    expect day.news("bo").is_empty()
    expect day.run("book bo elm 09:10 09:30 3600") == "ok"
    expect day.list("bo") == "board: TV (elm), tv-102: TV (102)"
  })
}

test "a rebooking that's malformed or refused leaves the set-up time as it was" {
  with_setup(50, day => {
    for setup in bad_setups {
      expect day.run("rebook ann oak 10:00 oak 10:00 11:00 {setup}") == "malformed"
    }

    expect day.run("rebook ann oak 10:00 103 10:00 11:00 0") == "room_taken"
    expect day.news("ann").is_empty() and day.list("ann") == ann_in_oak
  })
}

test "set-up time outlasts a restart, and not its host's checkout" {
  with_setup(30, day => {
    restart(edit day)
    for stay in ["ann", "bo"] { day.subscribe(stay) }
    expect day.list("ann") == ann_alone and day.list("bo") == bo_alone
    move_clock(15m)
    expect day.list("ann") == ann_in_oak
    move_clock(5m)
    expect day.run("checkout ann") == "ok" and day.list("ann") == ""
    expect day.run("arrive ann 101") == "ok"
    day.subscribe("ann")
    expect day.news("ann") == ["+tv-101"]
    move_clock(10m)
    expect day.news("ann").is_empty() and day.news("bo").is_empty()
  })
}

test "the host hears of the room's changes during set-up time, and the guest doesn't" {
  with_setup(50, day => {
    expect day.announce("screen", "Wall") == "ok"
    expect day.list("ann") == "screen: Wall, tv-101: TV" and day.news("bo").is_empty()
  })
}

test "set-up time waits for the meeting before it, and for that one's set-up time" {
  with_setup(0, day => {
    expect day.run("book cy oak 09:50 09:55 120") == "ok"
    move_clock(45m)
    expect day.list("ann") == ann_in_oak and day.list("cy") == ""
    move_clock(3m)
    expect day.list("ann") == ann_alone and day.list("cy") == "screen: TV"
    move_clock(2m)
    expect day.news("ann").is_empty() and day.news("cy").is_empty()
    move_clock(5m)
    expect day.list("ann") == ann_in_oak and day.list("cy") == ""
    expect day.news("bo").is_empty()
  })
}

test "a host who is setting up loses the room to another stay's booking, and has it back at once" {
  ending = each("cancel cy oak 09:40", "checkout cy", "rebook cy oak 09:40 elm 09:40 10:00")
  with_setup(50, day => {
    expect day.run("book cy oak 09:40 10:00") == "ok"
    expect day.list("ann") == ann_alone and day.list("cy") == "screen: TV"
    expect day.run(ending) == "ok" and day.list("ann") == ann_in_oak
  })
}

test "a host who is setting up loses the room to a meeting that's moved into it, when that starts" {
  with_setup(50, day => {
    expect day.run("book cy elm 09:55 10:00") == "ok"
    expect day.run("rebook cy elm 09:55 oak 09:55 10:00") == "ok" and day.news("ann").is_empty()
    move_clock(5m)
    expect day.list("ann") == ann_alone
    expect day.run("invite cy oak 09:55 ann") == "ok" and day.list("ann") == ann_in_oak
  })
}

test "when terminals book a room at once with set-up time, only the earliest host sees it" {
  with_setup(30, day => {
    lines = ["book bo oak 09:40 09:42 3600", "book cy oak 09:42 09:44 3600"]
    outcomes =
      simulate(only: [], () => tasks.map_index(2, i => run_at_new_terminal("desk-{i}", lines[i])))

    expect outcomes == ["ok", "ok"]
    expect day.list("bo") == bo_in_oak and day.list("cy") == ""
  })
}
