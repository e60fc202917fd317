// The guests' port: who may announce or subscribe, how long a session lasts, and what a mistake
// is told.
import json
import server/scenarios { udp_connect_to, wait }
import ../testing/day { with_broker }
import ../testing/requests {
  about, announcement, command, desk_key, OfferedService, subscription, unsubscription, with_field,
}
import ../testing/sockets { field, guest_port, outcome, renew, send, subscribe }

with scenarios

// ## Devices

test "only an installed device can announce, and only with a higher number" {
  with_broker(day => {
    expect day.run("arrive ann 101") == "ok" and day.run("install tv 101") == "ok"
    udp_connect_to("tv", guest_port)
    for wrong in ["", day.key("ann"), desk_key] {
      expect outcome(send("tv", announcement(wrong, 1))) == "bad_key"
    }

    key = day.key("tv")
    expect send("tv", announcement(key, 7)) == `{"type":"ok","number":7}`
    expect send("tv", announcement(key, 1))
      == `{"type":"refused","number":1,"reason":"stale","last":7}`

    expect day.run("remove tv") == "ok"
    expect outcome(send("tv", announcement(key, 8))) == "bad_key"
  })
}

test "the guests' port takes no commands, and explains mistakes only to those with a key" {
  with_broker(day => {
    key = field(day.ask("install tv 101"), "key")
    udp_connect_to("tv", guest_port)
    expect outcome(send("tv", command("arrive ann 101", 2))) == "bad_key"

    reply = send("tv", announcement(key, 1, services: [OfferedService { address: "10.0.0.5" }]))
    expect outcome(reply) == "malformed" and field(reply, "detail").contains("address")
    expect send("tv", reply) == ""
    expect send("tv", "hello") == ""
  })
}

// ## Sessions

test "only a current stay's key can subscribe" {
  with_broker(day => {
    key = field(day.ask("arrive ann 101"), "key")
    device_key = field(day.ask("install tv 101"), "key")
    _ = subscribe("phone", key)
    expect day.run("checkout ann") == "ok"
    for wrong in ["", key, device_key, desk_key] {
      expect outcome(send("phone", subscription(wrong))) == "bad_key"
    }
  })
}

test "every character of a key counts" {
  with_broker(day => {
    key = field(day.ask("arrive ann 101"), "key")
    _ = subscribe("phone", key)
    guesses = List.filled_by(key.size, at => "{key[..at]}x{key[at + 1..]}")
    for guess in guesses + [key.first_bytes(31), "{key}0"] {
      expect outcome(send("phone", subscription(guess))) == "bad_key"
    }
  })
}

test "a request may have 16 KB, and a guest is told what's wrong with one" {
  with_broker(day => {
    key = field(day.ask("arrive ann 101"), "key")
    udp_connect_to("phone", guest_port)
    request = subscription(key)
    expect outcome(send("phone", request.pad_start(16_384))) == "subscribed"
    expect send("phone", request.pad_start(16_385)) == ""
    expect outcome(send("phone", subscription(key, types: ["CAST"]))) == "malformed"
  })
}

test "a session has to be confirmed within 10 seconds, and then renewed within a minute" {
  with_broker(day => {
    key = field(day.ask("arrive ann 101"), "key")
    (slow, quick) = (subscribe("slow", key), subscribe("quick", key))
    wait(9s)
    expect renew("quick", quick, key) == "renewed"
    wait(1s)
    expect renew("slow", slow, key) == "ended"
    wait(58s)
    expect renew("quick", quick, key) == "renewed"
    wait(60s)
    expect renew("quick", quick, key) == "ended"
  })
}

test "only its own phone can renew or end a session" {
  with_broker(day => {
    key = field(day.ask("arrive ann 101"), "key")
    session = subscribe("phone", key)
    udp_connect_to("stranger", guest_port)
    expect renew("stranger", session, key) == "ended"
    _ = send("stranger", unsubscription(session))
    expect renew("phone", session, session) == "ended"
    expect renew("phone", session, key) == "renewed"

    expect send("phone", unsubscription(session)) == about("ended", session).finish()
    expect renew("phone", session, key) == "ended"
  })
}

test "a session replaces the older ones at its address, once it's confirmed" {
  with_broker(day => {
    key = field(day.ask("arrive ann 101"), "key")
    (first, second) = (subscribe("phone", key), subscribe("phone", key))
    expect renew("phone", first, key) == "renewed"
    expect renew("phone", second, key) == "renewed"
    expect renew("phone", first, key) == "ended"
  })
}

// ## Mistakes, at either port

test "with a good key and number, a request is told of a mistake in any other field" {
  with_broker(day => {
    expect day.run("arrive ann 101") == "ok" and day.run("install tv 101") == "ok"
    udp_connect_to("guest", guest_port)
    valid: List<(Text, Text)> = [
      ("desk", command("book ann oak 09:00 11:00", 3, terminal: "back")),
      ("desk", command("install tv 101 true", 3)),
      ("desk", command("invite ann oak 09:00 bo", 3)),
      ("desk", command("rebook ann oak 09:00 elm 09:00 11:00", 3)),
      ("guest", announcement(day.key("tv"), 3)),
      ("guest", subscription(day.key("ann"), 3, known: [])),
    ]

    for (socket, request) in valid {
      doc = json.parse(request)
      for name in doc.root().entries().map(it => it.name) {
        if name is "key" | "number" { continue }
        for mistake in ["-1", "\{}", `["Not a name"]`] {
          reply = send(socket, with_field(request, name, mistake))
          expect (name, outcome(reply)) == (name, "malformed")
          expect not reply.contains(field(request, "key"))
        }
      }
    }
  })
}
