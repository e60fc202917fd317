// The desk's port: its key, its numbers, and what outlasts a failure.
import tasks
import server/scenarios {
  count_writes_containing, power_loss, send_sigterm, set_disk_fault, start, udp_connect_to,
}
import ../testing/day { with_broker }
import ../testing/requests { command, desk_key }
import ../testing/sockets { desk_port, field, outcome, run_at_new_terminal, send }

with scenarios

test "an arrival gets a key, and outlasts a power failure" {
  with_broker(day => {
    expect field(day.ask("arrive ann 101"), "key").size == 32

    power_loss()
    start([])
    expect day.ask("arrive ann 101") == `{"type":"refused","number":2,"reason":"exists"}`
    expect day.ask("checkout ann") == `{"type":"ok","number":3}`
    expect day.run("checkout ann") == "no_stay"
  })
}

test "a command needs the desk's key" {
  with_broker(day => {
    for key in ["", "the-front-desk-kez"] {
      expect outcome(send("desk", command("arrive ann 101", 1, key: key))) == "bad_key"
    }

    expect day.run("checkout ann", number: 1) == "no_stay"
  })
}

test "a malformed command is told what's wrong, and other datagrams get no reply" {
  with_broker(day => {
    reply = day.ask("checkout Ann")
    expect outcome(reply) == "malformed" and field(reply, "detail").contains("stay")
    expect send("desk", reply) == ""
    expect send("desk", "hello") == ""
  })
}

test "a terminal whose id has a capital is told so" {
  with_broker(day => {
    reply = day.ask("checkout ann", terminal: "Front-1")
    expect outcome(reply) == "malformed" and field(reply, "detail").contains("terminal")
  })
}

test "a move that's refused leaves the guest in the old room" {
  with_broker(day => {
    expect day.run("arrive ann 101") == "ok"
    expect day.run("arrive bo 102") == "ok"
    expect day.run("move ann 102") == "room_taken"
    expect day.run("arrive cy 101") == "room_taken"
    expect day.run("arrive cy 103") == "ok"
  })
}

test "when terminals give out the same room at once, only one succeeds" {
  with_broker(_ => {
    outcomes = simulate(only: [], () => tasks.map(["ann", "bo", "cy"], name => {
      run_at_new_terminal(name, "arrive {name} 101")
    }))

    expect outcomes.sorted() == ["ok", "room_taken", "room_taken"]
  })
}

test "a booking has to start before it ends" {
  with_broker(day => {
    expect day.run("arrive ann 101") == "ok"
    expect day.run("book ann oak 10:00 10:00") == "malformed"
    expect day.run("book ann oak 10:00 2027-03-01T12:00:00+01:00") == "ok"
  })
}

test "a rebooking has to start before it ends" {
  with_broker(day => {
    expect day.run("rebook ann oak 09:00 elm 09:00 09:00") == "malformed"
  })
}

test "an installed device gets a key" {
  with_broker(day => {
    expect field(day.ask("install tv 101"), "key").size == 32
    expect day.ask("remove tv") == `{"type":"ok","number":2}`
  })
}

// ## Copies of a command

test "a copy of a command gets the same reply, even after a restart, and its key isn't on disk" {
  with_broker(day => {
    reply = day.ask("arrive ann 101", number: 1)
    expect day.ask("arrive ann 101", number: 1) == reply

    power_loss()
    start([])
    expect day.ask("arrive ann 101", number: 1) == reply
    expect count_writes_containing("ann") > 0
    expect count_writes_containing(field(reply, "key")) == 0
    expect count_writes_containing(desk_key) == 0
  })
}

test "no two commands get the same key, even with the same number" {
  with_broker(day => {
    first = day.ask("arrive ann 101", number: 1)
    expect day.run("checkout ann") == "ok"
    second = day.ask("arrive ann 101", number: 1, terminal: "back")
    expect outcome(second) == "ok" and field(second, "key") != field(first, "key")
  })
}

test "once the desk's key has changed, a copy of a command gets no key" {
  with_broker(day => {
    expect day.run("arrive ann 101", number: 1) == "ok"
    send_sigterm()
    start(["DESK_KEY=the-next-desk-key"])
    expect day.run("arrive ann 101", number: 1) == "bad_key"
    expect outcome(send("desk", command("arrive ann 101", 1, key: "the-next-desk-key"))) == "stale"
  })
}

test "a late copy of an arrival doesn't undo the checkout" {
  with_broker(day => {
    expect day.run("arrive ann 101", number: 1) == "ok"
    expect day.run("checkout ann", number: 5) == "ok"
    expect day.ask("arrive ann 101", number: 1)
      == `{"type":"refused","number":1,"reason":"stale","last":5}`
    expect day.run("arrive ann 101", number: 5) == "stale"
    expect day.run("checkout ann", number: 6) == "no_stay"
  })
}

test "a late copy of a refused command is still refused" {
  with_broker(day => {
    expect day.run("checkout ann", number: 1) == "no_stay"
    expect day.run("arrive ann 101", number: 1, terminal: "back") == "ok"
    expect day.run("checkout ann", number: 1) == "no_stay"
    expect day.run("checkout ann", number: 2) == "ok"
  })
}

// ## Failures

test "a command that can't be saved can be repeated" {
  with_broker(day => {
    set_disk_fault(:full)
    expect day.run("arrive ann 101", number: 1) == "unavailable"
    set_disk_fault(:ok)
    expect day.run("arrive ann 101", number: 1) == "ok"
  })
}

test "whatever fails, an arrival that's repeated happens once, with one key" {
  with_broker(_ => {
    arrival = command("arrive ann 101", 1)
    first = simulate(() => send("desk", arrival))
    udp_connect_to("again", desk_port)
    second = send("again", arrival, 30s)
    expect outcome(second) == "ok"
    expect outcome(first) != "ok" or second == first
  })
}

test "whatever fails, access that the desk was told has ended doesn't come back" {
  (ending, room) = each(
    ("move ann 102", "101"),
    ("split ann 101", "101"),
    ("cancel ann oak 09:00", "oak"),
    ("rebook ann oak 09:00 elm 09:00 11:00", "oak"),
    ("checkout ann", "101"),
  )

  (arrival, booking) = ("arrive ann 101", "book ann oak 09:00 11:00")
  with_broker(day => {
    expect day.run(arrival, number: 1) == "ok"
    expect day.run(booking, number: 2) == "ok"
    first = simulate(() => send("desk", command(ending, 3)))
    udp_connect_to("again", desk_port)
    if outcome(first) != "ok" {
      expect outcome(send("again", command(ending, 3), 30s)) == "ok"
    }

    power_loss()
    start([])
    expect outcome(send("again", command(arrival, 1))) == "stale"
    expect outcome(send("again", command(booking, 2))) == "stale"

    // The room is free for the next guest.
    expect outcome(send("again", command("arrive bo {room}", 4))) == "ok"
  })
}
