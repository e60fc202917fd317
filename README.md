# Room device announcements
A UDP broker that shows hotel guests only the televisions and speakers that belong to their stay. The front desk publishes arrivals, moves, joined suites, bookings and checkouts. Devices announce their services, and phones subscribe by service type. The broker passes each announcement to the right phones, settles clashing names, and sends goodbyes when access or a lifetime ends.

## Running it
    stet build
    DESK_KEY=try-this-desk-key tmp/main --listen 127.0.0.1:7000 --desk 127.0.0.1:7001 --data data

Phones and devices use `--listen`. Keep `--desk` on the staff's network, and make DESK_KEY a random secret of at least 16 bytes. Nothing is encrypted, so the networks have to be. SIGTERM stops the broker.

This checks a guest in and shows them their television, from bash in another terminal:

    exec 3<>/dev/udp/127.0.0.1/7001 4<>/dev/udp/127.0.0.1/7000 5<>/dev/udp/127.0.0.1/7000
    hear() { timeout 2 dd bs=2k count=1 status=none <&$1; echo; }
    ask() { printf %s "$2" >&$1; hear $1; }
    field() { sed -E 's/.*"'$1'":("[^"]*").*/\1/'; }
    desk='"key":"try-this-desk-key"'

    tv=$(ask 3 '{"type":"install",'$desk',"number":1,"device":"tv-101","room":"101"}' | field key)
    ann=$(ask 3 '{"type":"arrive",'$desk',"number":2,"stay":"ann","room":"101"}' | field key)
    cast='[{"service":"_cast._tcp","address":"10.0.1.1:8009"}]'
    ask 4 '{"type":"announce","key":'$tv',"number":1,"name":"TV","lifetime":90,"services":'$cast'}'
    session=$(ask 5 '{"type":"subscribe","key":'$ann',"number":1,"services":["_cast._tcp"]}' | field session)
    ask 5 '{"type":"renew","session":'$session'}'
    hear 5  # The television is announced.

    ask 3 '{"type":"move",'$desk',"number":3,"stay":"ann","room":"102"}'
    hear 5  # It gets a goodbye. If you were slow, repeats of the announcement come first.

## The protocol
Each datagram is one JSON object, whose `type` says what it is. A request may have 16 KB, and an update has at most 1,400 bytes. Ids have 1 to 40 of `a-z`, `0-9`, `-` and `_`. Service types have up to 63 of those and `.`. Times are RFC 3339.

A request with a `key` also has a `number`, from 1 to 2^53 - 1, which its reply repeats. A refusal is `{"type":"refused","number":…,"reason":…}`, and src/wire.stet explains each reason. `stale` comes with the `last` number that was used, and `malformed` with a `detail`.

### The front desk
A command has `key`, which is DESK_KEY, and a `number` that's higher than the last. If there are several terminals, each gives its id in `terminal`, and numbers its own commands. Send one at a time, and repeat it unchanged until the reply is anything but `unavailable`. A repeat gets the same reply, and an `ok` means that it's on disk.

| type | Fields | What it does |
|-|-|-|
| `arrive` | `stay`, `room` | Starts a stay. The reply has the `key` for the guests' phones |
| `move` | `stay`, `room` | Gives the stay this room in place of its room or suite |
| `join`, `split` | `stay`, `room` | Adds a free room to the stay's suite, or takes one out |
| `book` | `stay`, `room`, `start`, `end` | Gives the stay a meeting room from `start` until just before `end` |
| `cancel` | `stay`, `room`, `start` | Drops that booking, even if it has begun |
| `checkout` | `stay` | Ends the stay, its key and its bookings |
| `install` | `device`, `room`, `public` (false by default) | Puts a device in a room. The reply has the device's `key` |
| `remove` | `device` | Takes a device away, and ends its key |

### Devices
`announce` has `key`, `number`, `name`, `lifetime` in seconds, and `services`. Each service has its type in `service`, an IP `address` with a port, and optionally `txt`, a list of strings. An announcement replaces the one before, and a lifetime of 0 is a goodbye.

Give every announcement a higher number, even a repeat. After `stale`, go on from `last`. Announce three times in each lifetime, and at least every 30 seconds, since the broker forgets announcements when it restarts.

### Phones
1. Send `subscribe` with `key`, a new `number`, `services` (the types wanted) and `known` (the tags in the phone's list). From then on, ignore any earlier session. Take the `session` from the first `subscribed` reply with that number. After `bad_key`, clear the list.
2. Send `renew` with the `session` at once, and then every 15 seconds. The reply is `renewed`. A session ends if the first takes 10 seconds, or after 60 without another. If nothing has come for that long, clear the list.
3. An `update` has `session`, `number`, `goodbyes` and `announcements`. If its number is the session's highest yet, remove the tags in `goodbyes`, and then add the announcements that the list doesn't have. Each has `tag`, `device`, `name`, `service`, `address` and `txt`. Answer the update, and any repeat of it, with `ack`, which has its `session` and `number`.
4. `ended` says that the `session` is over, as after a checkout or a restart, so subscribe again. `unsubscribe` ends a `session` early.

An entry that changes gets a goodbye, and is announced under a new tag.

## What's proved
These are about the code that makes updates, and take the store's word for what the desk has saved. The loop that hands it the latest records and the time, and sends its updates, is only tested.
- An update goes to the address that subscribed. It announces only devices that are public or in a room that the stay has at that moment, and none once the stay has ended.
- No two stays have a room at the same moment, so no two may hear about the same private device.
- An update announces nothing until it has a goodbye for every unwanted entry that the phone may have. An entry that was announced counts as one of those until its goodbye is acknowledged.
- In the list that a phone is being brought to, no two devices have the same name.
- No request can make the broker's own code index out of range or overflow, apart from counting to 2^63. It does check at run time that its tables agree, and stops if they don't.

## What's only tested
- That each command gives and takes the right rooms, where a booking starts and ends, and that a key leads to its own stay or device.
- That phones do hear of all their devices, with the right details, and get goodbyes when a lifetime or access ends.
- That a phone's own list keeps to the rules above when datagrams are lost, repeated or reordered. Several phones are run against a plain model of the hotel.
- Which names count as the same, and the quotas.
- That commands survive crashes and power failures. Every write is also checked for a terminal's numbers rising, and a checkout freeing all of its rooms.

test/run.stet runs the largest stay and a busy hotel through the built program. With 10,000 rooms and as many phones, a public device's announcement reached them all in 0.3 seconds on one core.

## The code
- **desk.stet** serves the desk's port. It runs **commands.stet** on **hotel.stet**, the saved records, where **calendar.stet** says who has a room. It tells the other port's task through **notices.stet**.
- **guests.stet** serves the other port, with **broker.stet**. That keeps announcements in **directory.stet**, and phones in **sessions.stet**.
- **view.stet** works out what a phone should have, with **names.stet**, and **feed.stet** turns that into updates.
