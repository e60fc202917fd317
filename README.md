# Room device announcements
Hotel guests want their phones to find the television in their own room, and nobody else's. This program is a UDP broker that shows each guest only the televisions and speakers that belong to their stay.

The front desk tells the broker who has which room, and where each device is. Devices announce their services, and phones subscribe to the types of service that they want. The broker passes each announcement to the right phones, settles clashing names, and sends a goodbye when a guest's access or a device's lifetime ends. It follows room moves, joined suites, meetings and checkouts. Phones use the hotel's app and not mDNS, since multicast reaches everyone and carries no proof of a stay.

## Running it
Build the broker and start it. It prints `ready` once it's listening, and SIGTERM stops it.

    stet build
    DESK_KEY=try-this-desk-key tmp/main --listen 127.0.0.1:7000 --desk 127.0.0.1:7001 --data data

Phones and devices use `--listen`. Keep `--desk` on the staff's network, and make DESK_KEY a random secret of at least 16 bytes. The desk's records are saved in the folder that `--data` names, which is `data` by default. Keys and announcements travel as plain text, so both networks have to be encrypted. Anyone who can read another guest's packets can use that guest's key.

This checks a guest in and shows them their television, from bash in another terminal:

    exec 3<>/dev/udp/127.0.0.1/7001 4<>/dev/udp/127.0.0.1/7000 5<>/dev/udp/127.0.0.1/7000
    hear() { timeout 2 dd bs=2k count=1 status=none <&$1; echo; }
    ask() { printf %s "$2" >&$1; hear $1; }
    field() { sed -E 's/.*"'$1'":("[^"]*").*/\1/'; }
    desk='"key":"try-this-desk-key"'

    tv=$(ask 3 '{"type":"install",'$desk',"number":1,"device":"tv-101","room":"101"}' | field key)
    ann=$(ask 3 '{"type":"arrive",'$desk',"number":2,"stay":"ann","room":"101"}' | field key)
    cast='[{"service":"_cast._tcp","address":"10.0.1.1:8009"}]'
    ask 4 '{"type":"announce","key":'$tv',"number":1,"name":"TV","lifetime":90,"services":'$cast'}'
    session=$(ask 5 '{"type":"subscribe","key":'$ann',"number":1,"services":["_cast._tcp"]}' | field session)
    ask 5 '{"type":"renew","key":'$ann',"session":'$session'}'
    hear 5  # The television is announced.

    ask 3 '{"type":"move",'$desk',"number":3,"stay":"ann","room":"102"}'
    hear 5  # It gets a goodbye. If you were slow, repeats of the announcement come first.

### Running a meeting
One stay books the room and is the host. Everyone else keeps their own key and is invited, and someone with no room first gets a stay from `visit`. This goes on from above:

    at() { date -u -d "$1" +'"%FT%TZ"'; }
    start=$(at now)
    meeting='"stay":"ann","room":"oak","start":'$start
    screen=$(ask 3 '{"type":"install",'$desk',"number":4,"device":"screen","room":"oak"}' | field key)
    ask 4 '{"type":"announce","key":'$screen',"number":1,"name":"Screen","lifetime":90,"services":'$cast'}'

    ask 3 '{"type":"book",'$desk',"number":5,'$meeting',"end":'$(at '1 hour')'}'
    day=$(ask 3 '{"type":"visit",'$desk',"number":6,"stay":"day"}' | field key)
    ask 3 '{"type":"invite",'$desk',"number":7,'$meeting',"guest":"day"}'

    exec 6<>/dev/udp/127.0.0.1/7000
    session=$(ask 6 '{"type":"subscribe","key":'$day',"number":1,"services":["_cast._tcp"]}' | field session)
    ask 6 '{"type":"renew","key":'$day',"session":'$session'}'
    hear 6  # The delegate sees the screen, and nothing in Ann's own room.

    # The meeting runs late. Another to_room would move it, with all of its guests.
    ask 3 '{"type":"rebook",'$desk',"number":8,'$meeting',"to_room":"oak","to_start":'$start',"to_end":'$(at '2 hours')'}'

    ask 3 '{"type":"uninvite",'$desk',"number":9,'$meeting',"guest":"day"}'
    hear 6  # The screen gets a goodbye, after any repeats of its announcement.
    ask 3 '{"type":"checkout",'$desk',"number":10,"stay":"day"}'

An invitation ends with its booking, with `uninvite`, or when the guest or the host checks out. A new booking with the same room and start has no guests. A visitor's stay lasts until its checkout, like any other.

### Time to set up
A booking's `setup` lets its host try the room's devices before any guest sees them. This puts Ann's meeting off for ten minutes, with 15 to set up, so she keeps the screen meanwhile:

    later='"to_room":"oak","to_start":'$(at '10 minutes')',"to_end":'$(at '2 hours')
    ask 3 '{"type":"rebook",'$desk',"number":11,'$meeting','$later',"setup":900}'

- `setup` is a whole number of seconds from 0 to 3600. Anything else is `malformed`, even null. Without it, `book` gives none, and `rebook` keeps what the booking had, counted back from its new start.
- The host sees the room's devices from that long before `start`, or at once if that time has come. Guests see them from `start`, and the end is the same for everyone.
- Set-up time isn't booked time. Commands still name the booking by its `start`, and a valid `setup` never gets one refused. It goes with its booking.
- **It gives way to an earlier booking of the room,** and to that booking's own set-up time, so that nobody sees or plays into another stay's meeting. If Bo has oak until 09:50, Ann's 15 minutes before 10:00 begin at 09:50. To be sure of the time, book it.

### If the date is wrong
Bookings follow the machine's date, though lifetimes and sessions don't. So a booking is kept for **48 hours** after its end, with its guests and set-up time, and reopens if a date that was ahead is put right. While it has ended, it gives no access, keeps nobody out and counts toward no limit. It goes sooner in only three cases:
- It's canceled, or its host checks out.
- A command gives its room to someone for some of its time, as any arrival there does.
- A new booking needs its place among the room's 256, in which case the one that ended first goes.

### Exit codes
| Code | Why the broker exited |
|-|-|
| 0 | It was told to stop. |
| 1 | Something else failed, as when a port is in use. |
| 2 | A flag or DESK_KEY is missing or wrong. |
| 3 | Another broker is using the data folder. |
| 4 | The data is damaged. |

## The protocol
Each datagram is one JSON object, whose `type` says what it is. A request may have 16 KB, and an update has at most 1,400 bytes. Ids have 1 to 40 of `a-z`, `0-9`, `-` and `_`. Service types have up to 63 of those and `.`. Times are RFC 3339. A field that a request doesn't need is ignored.

Apart from `renew`, a request with a `key` also has a `number`, from 1 to 2^53 - 1, which its reply repeats. A datagram gets no reply if it's too long, or if it has neither a `key` and a `number` in range, nor a well-formed request about a session. A `renew` without a `key` isn't well formed.

### Refusals
A refusal is `{"type":"refused","number":…,"reason":…}`.

| reason | What it means |
|-|-|
| `malformed` | A field is missing or out of range. The reply's `detail` says which. |
| `bad_key` | The key is wrong, or has ended. |
| `stale` | A different request with this number, or a later one, came first. The reply has the `last` number that was used. |
| `exists` | That id is in use, or that stay is already in the meeting. |
| `no_stay` | There's no such stay. |
| `no_device` | There's no such device. |
| `room_taken` | Someone has the room for some of that time. |
| `not_held` | The stay doesn't have that room or booking, or that guest isn't invited. |
| `past` | The booking would be over already. |
| `full` | The request would go over a quota. |
| `too_fast` | The sender has used up its allowance for now. |
| `unavailable` | Memory is low, or the disk failed. A command may still have been saved, so repeat it. |

### The front desk
A command has `key`, which is DESK_KEY, and a `number` that's higher than the last. If there are several terminals, each gives its id in `terminal`, and numbers its own commands. Send one at a time, and repeat it unchanged until the reply is anything but `unavailable`. A repeat gets the same reply, and an `ok` means that it's on disk.

While the store is full, an arrival can stay `unavailable`. So that it doesn't hold up a checkout, a terminal may give up on it and go on to a higher number. It then won't know whether the earlier command was saved.

| type | Fields | What it does |
|-|-|-|
| `arrive` | `stay`, `room` | Starts a stay. The reply has the `key` for the guests' phones |
| `visit` | `stay` | Starts a stay with no room, such as a day delegate's. The reply has its `key` |
| `move` | `stay`, `room` | Gives the stay this room in place of its room or suite. It keeps its bookings and invitations |
| `join`, `split` | `stay`, `room` | Adds a free room to the stay's suite, or takes one out |
| `book` | `stay`, `room`, `start`, `end`, `setup` (optional) | Gives the stay a meeting room from `start` until just before `end`, and `setup` seconds to set up before that |
| `cancel` | `stay`, `room`, `start` | Drops that booking, even if it has begun |
| `invite`, `uninvite` | `stay`, `room`, `start`, `guest` | Invites the stay `guest` to that booking, before it or during it, or takes that back |
| `rebook` | `stay`, `room`, `start`, `to_room`, `to_start`, `to_end`, `setup` (optional) | Changes any of that booking's room, times and set-up time, and keeps its invitations. Later commands name it by its new room and start |
| `checkout` | `stay` | Ends the stay, its key, its bookings and its invitations |
| `install` | `device`, `room`, `public` (false by default) | Puts a device in a room. The reply has the device's `key` |
| `remove` | `device` | Takes a device away, and ends its key |

A room needn't be declared. It can't be booked while a stay lives in it, nor lived in while it has a booking that hasn't ended. To swap two stays' rooms, split one from its room first. To move a device, remove it and install it again, which gives it a new key.

A device is private unless it's installed as public, as a lobby speaker might be. Every current stay sees the public devices, even if it has no room, and nobody else does.

In `invite`, `uninvite` and `rebook`, `stay` is the booking's host. After `malformed`, they give the first of these that applies:
1. `no_stay`: the host or the guest isn't a current stay.
2. `not_held`: the host has no such booking, or it has ended, or `uninvite` names someone who isn't invited.
3. `exists`: `invite` names the host, or someone already invited.
4. `past`, and then `room_taken`: `rebook` is checked as `book` is, but a booking isn't in its own way.
5. `full`: the booking, the room, the host or any guest would go over a limit.

### Devices
`announce` has `key`, `number`, `name`, `lifetime` in seconds, and `services`. Each service has its type in `service`, an IP `address` with a port, and optionally `txt`, a list of strings. An announcement replaces the one before. One with no services is a goodbye, and so is one with a lifetime of 0.

Give every announcement the next number, even a repeat. If the latest gets `stale`, go on from `last`. Announce three times in each lifetime, and at least every 30 seconds, since the broker forgets announcements when it restarts.

**A device's numbers go round, so 1 follows 2^53 - 1.** An announcement is `stale` unless its number is ahead of the last that counted, by fewer than 2^52. So whatever number someone else uses with a device's key, the device has its offer back by the second of its own announcements that arrives, which is within a minute if none is lost. There are two limits:
- A late copy loses only while it's fewer than 2^52 numbers behind. If someone makes the numbers jump that far, it can count, and is put right in the same way.
- While memory is low, an offer can't grow. A device whose offer was replaced by a smaller one, or by a goodbye, gets `unavailable` until there's room, however long that takes.

### Phones
1. Send `subscribe` with `key`, a new `number`, `services` (the types wanted) and `known` (the tags in the phone's list). From then on, ignore any earlier session. Take the `session` from the first `subscribed` reply with that number. After `bad_key`, clear the list. After silence, `full`, `too_fast` or `unavailable`, try again in a few seconds.
2. Send `renew` with the `session` and the same `key` at once, and then every 15 seconds. The reply is `renewed`. A session ends if the first takes 10 seconds, or after 60 without another. Each time that 60 seconds pass without a `renewed`, clear the list, even if refusals are arriving, since a phone with no session gets no goodbyes. Then renew at once, if there's a session. Give every `renew` the field `clears`, which is how many times the list has been cleared since that `subscribe` was sent (0 by default). When it rises, the broker announces the list again.
3. An `update` has `session`, `number`, `goodbyes` and `announcements`. If its number is the session's highest yet, remove the tags in `goodbyes`, and then add the announcements that the list doesn't have. Each has `tag`, `device`, `name`, `service`, `address` and `txt`. Answer the update, and any repeat of it, with `ack`, which has its `session` and `number`.
4. `ended` says that the `session` is over, as after a checkout or a restart, so subscribe again. `unsubscribe` ends a `session` early.

An entry that changes gets a goodbye, and is announced under a new tag.

**If a phone leaves without `unsubscribe`,** whoever gets its address and port can be sent its updates until 60 seconds after its last renewal. Nobody can tell the two apart before then. They can't make that longer, since a renewal needs the key, which is never sent to a phone. A `renew` with any other key gets `ended`, and changes nothing.

## Limits
### Quotas
- **A stay** may have 32 rooms. A room counts once while the stay has it, has booked it or is invited to it, so a `rebook` is `full` if it would take any guest over. A stay may also have 256 sessions. After a burst of 256, it may subscribe 10 times a second.
- **A room** may have 16 devices, and 256 bookings that haven't ended. A booking may have 500 guests. The hotel may have 64 public devices.
- **A device** has a name of up to 63 bytes of visible text. It may have 8 services, of different types and up to 900 bytes of JSON each. After a burst of 20, it may announce twice a second, and it can always say goodbye.
- **A phone** asks for 1 to 32 types, and may list 512 known tags. It has to drop any entries that it doesn't list. A tag has 16 characters of base64url, and any other is `malformed`.

### Memory
STET_MEMORY sets the broker's memory limit, as in `STET_MEMORY=2G`. Make it large enough, since one stay may use up what all share. Each session counts for 12 KB, and for up to 350 bytes an entry until its phone catches up, so the largest stay can take 400 MB. Other guests then can't subscribe, though the desk still works.
- Memory is low from 70% of the limit, counting those 12 KB. A subscription is then `unavailable`, and so is an announcement that adds a service or text. A device can still repeat its offer, change its name or address, and say goodbye.
- While memory is low, a phone's list can change, but gets no longer than it has been, and the rest is tried again every 8 seconds. A move can count both rooms' entries toward that, so after one the list can outgrow its longest.
- From 75%, a command that adds data is `unavailable`, as `visit` and `invite` are. `move`, `split`, `cancel`, `uninvite`, `rebook`, `checkout`, `remove` and refusals can use a reserve of another 2%.

## What's proved, and what's only tested
As a guest, you can count on these, which are proved of every update that the broker sends:
- No private device outside your stay and its meetings is announced to your phone.
- When you move, the old room's devices leave your list before the new room's appear.
- No two devices in your list have the same name.
- Each entry has the address that its own device announced.

The second and third rely on the broker remembering all that your phone lists, which is only tested. It's also only tested that your list does catch up, and that what the desk has done survives a crash.

The proofs trust the store to return what was saved, and the JSON library to read a datagram correctly. Keys and tags are compared by hashes, which are taken not to collide, and a new key is taken to differ from all earlier ones. An update is proved right for the records, the time and the state of memory that it was made from, and it's only tested that those are the latest.

### Rule by rule
The numbers are those of the rules in NOTES.md. Each rule ends with the names of its claims and tests in src/.

1. **You hear of nothing outside your stay.** It's proved that an update goes to the address that subscribed, while its session lasts. It announces a private device only if, at that moment, your stay has its room, is setting up there, or is invited to the meeting in it. So someone else's set-up time shows you nothing, and a stay that has ended is told of no device. See `Broker.work`, `may_hear`, `leaving_ends_access` and `setup_is_for_the_host`.
2. **Your room is yours alone.** It's proved that no two stays have a room at the same moment, and that two share a private device only during a booking that each is the host of or invited to. A command about another stay changes what you may hear only if it invites or uninvites you, ends or changes a booking that you're invited to, or makes or removes one that ends during your set-up time. You have the room for all of that time, except during another stay's earlier booking or its set-up time. See `room_is_never_shared`, `private_device_has_one_audience`, `other_stays_change_nothing` and `host_can_set_up`.
3. **Goodbyes come first.** The broker remembers each entry that it announced or was given in `known`, until the phone acknowledges its goodbye. It's proved that an update announces nothing unless it has a goodbye for every remembered entry that you should no longer have. It's only tested that a phone never has an entry which the broker has forgotten. See `Broker.work`, `phone_never_mixes_lists` and feed.tests.
4. **Names differ.** It's proved that no update gives a phone two devices of one name, if it had only remembered entries with different names. Which names count as the same, and that an entry's name comes from its device's, are only tested. See `resolve`, `phone_never_mixes_lists` and names.tests.
5. **Your list catches up.** This is only tested, against a plain model of the hotel, with datagrams lost, repeated and reordered, and beside devices that keep changing. A phone that has cleared its list is tested to have it again within 20 seconds of datagrams getting through, plus a round trip for each update. If its session has ended meanwhile, it has to subscribe again, which it can't while memory is low. What's proved is that each update is taken from a list with every live service that you may see and asked for, and that a command picks out every current stay whose rooms, invitations or set-up time it may affect. See `View.refresh`, `those_concerned_are_told`, `those_setting_up_are_told`, random_walk.tests, cleared_list.tests and sessions.tests.
6. **An entry has its own device's address.** It's proved that an entry has the type, address and `txt` of its device's offer, whose lifetime hasn't ended, and that only the device's key can set that offer or make it last longer. Nothing checks that the address a device gives is really its own, and it's only tested that a tag changes when its entry does. See `Broker.work`, `Broker.respond` and updates.tests.
7. **You learn nothing of other stays' rooms.** It's proved that what their private devices announce makes no difference to the contents of your updates, even if you share a meeting. That says nothing of timing, or of whether those devices are installed. It's only tested that no other reply depends on another stay's rooms, devices or phones, and that test leaves out low memory, which everyone shares. See `hidden_offers_change_no_update` and privacy.tests.
8. **What the desk has done stays done.** It's only tested that commands survive crashes and power failures, take effect once, and get a reply that matches what was saved. Every write is also checked as it's made, and is refused unless a terminal's numbers rise and a checkout frees all of its rooms. See `Hotel.rules` and main_tests/desk.tests.
9. **Access that has ended stays ended.** It's proved that after `uninvite`, `cancel`, a checkout or a `rebook`, whoever lost the meeting may not hear of the room's private devices for the time that was lost. The same goes for a canceled or moved booking's set-up time. Only a later command, or another booking or its set-up time, gives the room again. A new stay with an old id inherits no room or invitation, and a new booking inherits no guests. See `ending_a_meeting_ends_access`, `setup_goes_with_its_booking`, `only_inviting_invites` and `Hotel.rules`.
10. **Nobody else can keep your session going.** It's proved that a session belongs to the stay whose key the phone gave. Only a `renew` from its address, with that key, confirms or extends it, and then for at most 60 seconds. Once the key has ended, a confirmed session is never extended. It's only tested that no reply to a phone gives away its key, and that an unconfirmed session gets no updates. See `Broker.respond` and stranger.tests.
11. **Your television can't be shut out.** It's proved that a device that's told `stale` isn't told so again for the number after `last`, unless someone else announces in between. Until the broker restarts, a late copy loses if it's fewer than 2^52 numbers behind. It's only tested that the reply gives the right `last`, and that the television has its offer back within two minutes, unless memory is low. See `device_is_never_shut_out`, `late_copy_loses` and copied_key.tests.

### Also proved
- A command runs only if the request has the desk's key. One that succeeds gives and takes just the rooms, set-up time, invitations, stays and devices that the table of commands says. It may also drop a booking that has ended, but only if that was at least 48 hours ago, or the room is now someone's for some of its time, or is left with 256 others. See `Command.apply`.
- If there's something to take, `split`, `cancel`, `uninvite`, `checkout` and `remove` aren't refused, though saving them can fail. An invitation to a booking that has ended doesn't count, and for up to a minute after the date is set back, a command can find a reopened booking ended. These commands, `move` and `rebook` may use the space that's kept back for when the store is full.
- An announcement that gets `ok` is recorded as it was given.
- While memory is low, the broker remembers no more entries for a session than it has before.
- No request can make the broker's own code index out of range or overflow, apart from counting to 2^63. The broker does check its tables of sessions as it runs, and stops if they disagree.

### Also only tested
- Valid requests are accepted, a refusal gives the right reason, and a refused command changes nothing. The quotas, the size of an update, the range of `setup` and how keys are made are tested too.
- A booking gives access from its start until just before its end. Phones are updated when a meeting or its set-up time starts, ends or gives way, and when its devices change. Someone whose list doesn't change gets no update.
- The desk can still end access when memory is low. test/low_memory.stet fills the built program, and checks what it refuses. A full disk is only simulated, and then no command can be saved.

test/run.stet runs the largest stay, a busy hotel, 32 meetings of 500 guests, 32 full calendars with set-up time and a host with ended bookings of 1,000 rooms through the built program. With 10,000 rooms and as many phones, a public device's announcement reached them all in 0.3 seconds on one core. With that many phones and 64 public devices, a change by one of those can delay goodbyes by a second or two.

## The code
- **desk.stet** serves the desk's port. It runs **commands.stet** on the saved records, and tells the other port's task through **notices.stet**.
- **hotel.stet** has those records' types. Its parts in **hotel/** have the lookups, who may see what, every change, and when an ended booking goes. **calendar.stet** says who has one room, or whose turn it is to set up there.
- **guests.stet** serves the other port, with **broker.stet**. That keeps announcements in **directory.stet**, and phones in **sessions.stet**.
- **view.stet** works out what a phone should have, with **names.stet**. **turns.stet** puts that in order, and **feed.stet** makes updates of it.
- **privacy.stet** has only proofs, arranged by rule.

A module's own tests are beside it. Those in **broker_tests/** run a Broker against the model, and those in **main_tests/** run the whole program on a simulated network, disk and clock. The helpers that they share are in **testing/**. To check a change, run `stet prove` and `stet test --scripts`.
