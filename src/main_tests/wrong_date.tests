// What becomes of a meeting when the machine's date is wrong, and is then put right.
import server/scenarios { move_clock }
import ../testing/meeting { bo_alone, bo_in_oak, restart, with_meeting, with_setup }

with scenarios

test "if the date is set back, an invitation follows its booking, unless a command ended it" {
  with_meeting(90, day => {
    expect day.run("invite ann oak 10:00 cy") == "ok"
    expect day.run("uninvite ann oak 10:00 cy") == "ok"
    move_clock(30m)
    expect day.list("bo") == bo_alone
    move_clock(-30m)
    expect day.list("bo") == bo_in_oak and day.list("cy") == ""
  })
}

test "a meeting outlasts the commands that are run while the date is a day ahead" {
  with_setup(0, day => {
    expect day.run("checkout cy") == "ok"
    move_clock(24h)
    expect day.run("move ann 103") == "ok" and day.run("book bo oak +14:00 +15:00") == "ok"
    restart(edit day)
    for stay in ["ann", "bo"] { day.subscribe(stay) }
    move_clock(-24h + 5m)

    // Each step leads to 09:44, 09:45, 09:59, 10:00, 10:59 and 11:00.
    for (step, ann, bo) in [
      (39m, false, false),
      (1m, true, false),
      (14m, true, false),
      (1m, true, true),
      (59m, true, true),
      (1m, false, false),
    ] {
      move_clock(step)
      expect day.list("ann").contains("screen") == ann and day.list("bo").contains("screen") == bo
    }
  })
}

test "a meeting is gone for good if its room is given to someone while the date is ahead" {
  with_setup(0, day => {
    expect day.run("checkout cy") == "ok"
    move_clock(24h)
    expect day.run("uninvite ann oak 10:00 bo") == "not_held" and day.run("arrive cy oak") == "ok"
    day.subscribe("cy")
    expect day.news("cy") == ["+screen"]

    // These lead to 09:05, 09:45, 10:00 and 10:30.
    for step in [-24h + 5m, 40m, 15m, 30m] {
      move_clock(step)
      for stay in ["ann", "bo", "cy"] { expect day.news(stay).is_empty() }
    }

    expect day.run("cancel ann oak 10:00") == "not_held"
  })
}
