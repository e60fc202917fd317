// What a phone is sent as its devices come, change and go.
import server/scenarios { power_loss, set_disk_fault, start, wait }
import ../testing/day { with_broker }
import ../testing/requests { OfferedService, subscription }
import ../testing/sockets { field, outcome, renew, send, subscribe }

with scenarios

test "a phone hears of its own room's device, and nothing until it has confirmed" {
  with_broker(day => {
    key = field(day.ask("arrive ann 101"), "key")
    session = subscribe("phone", key)
    day.add_tv("tv-101", "101")
    day.add_tv("tv-102", "102")
    expect send("phone", "") == ""

    expect renew("phone", session, key) == "renewed"
    expect send("phone", "")
      == `{"type":"update","session":"`
        + session
        + `","number":1,"goodbyes":[],`
        + `"announcements":[{"tag":"-UriMSj3-y94tlEn","device":"tv-101","name":"TV","service":"cast",`
        + `"address":"10.0.0.5:8009","txt":[]}]}`
  })
}

test "a phone gets a goodbye when a device leaves, and when its lifetime ends" {
  with_broker(day => {
    day.check_in("ann", "101")
    day.add_tv("tv", "101")
    expect day.news("ann") == ["+tv"]
    expect day.announce("tv", lifetime: 0) == "ok"
    expect day.news("ann") == ["-tv"]

    expect day.announce("tv", lifetime: 5) == "ok"
    expect day.news("ann") == ["+tv"]
    wait(2.5s)
    expect day.news("ann").is_empty()
    expect day.news("ann") == ["-tv"]
  })
}

test "each entry has its own device's address, and is replaced when that changes" {
  with_broker(day => {
    day.check_in("ann", "101")
    day.add_tv("tv", "101")
    day.install("radio", "101")
    _ = day.news("ann")

    for at, address in ["10.0.0.6:8009", "10.0.0.7:8009", "10.0.0.7:8010", "[fd00::7]:8010"] {
      expect day.announce("radio", "Radio", services: [OfferedService { address }]) == "ok"
      expect day.news("ann") == [if at == 0 { "+radio" } else { "-radio +radio" }]
      expect day.phone("ann").list.entries.map(it => "{it.device} {it.address}").sorted()
        == ["radio {address}", "tv 10.0.0.5:8009"]
    }
  })
}

test "an update is repeated less and less often, until the session runs out" {
  with_broker(day => {
    day.check_in("ann", "101")
    day.add_tv("tv", "101")
    expect day.announce("tv", lifetime: 600) == "ok"
    socket = day.phone("ann").socket
    first = send(socket, "")
    expect outcome(first) == "update"

    // The delays are 0.5, 1, 2 and 4 seconds, and then 8.
    for _ in 0..10 { expect send(socket, "", 9s) == first }
    expect send(socket, "", 60s) == ""
  })
}

test "after a restart, a phone lists what it knows and hears only what has changed" {
  with_broker(day => {
    day.check_in("ann", "101")
    day.add_tv("tv", "101")
    expect day.news("ann") == ["+tv"]

    power_loss()
    start([])
    key = day.key("ann")
    expect renew(day.phone("ann").socket, day.phone("ann").session, key) == "ended"
    expect day.announce("tv") == "ok"

    edit phone = day.phone("ann")
    request = subscription(key, 2, known: phone.list.tags() + ["some-other-tag-0"])
    phone.session = field(send(phone.socket, request), "session")
    phone.list.start_session()
    expect renew(phone.socket, phone.session, key) == "renewed"
    expect phone.news() == ["-some-other-tag-0"]
  })
}

test "a command that's slow to save doesn't hold up a goodbye" {
  with_broker(day => {
    day.check_in("ann", "101")
    day.add_tv("tv", "101")
    expect day.news("ann") == ["+tv"]

    set_disk_fault(:slow(20s))
    expect day.ask("arrive bo 201") == ""
    expect day.announce("tv", lifetime: 0) == "ok"
    expect day.news("ann") == ["-tv"]
    set_disk_fault(:ok)
    expect outcome(send("desk", "", 60s)) == "ok"
  })
}
