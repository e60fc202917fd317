# Reviews
Each review is of the commit that it names. Bugs 1, 3 and 4 have since been fixed, as have the television's lockout and the bookings that a wrong date erased. The owner has let bugs 2, 5 and 6 stay, and NOTES.md gives them as limits.

## 2027-01-09, at 1638a14
There are two bugs: one in the phones' protocol, and one harmless. No phone heard of a device outside its stay, no command that got `ok` was lost in a crash, and nothing panicked.

### Bugs
**1. A phone that follows README.md can be left with an empty list, while its session looks healthy.**
- Input: Ann is in 101, and `tv-101` announces every 30 s with a lifetime of 90. Her phone subscribes, lists it, and renews every 15 s. The `renewed` replies at 15, 30, 45 and 60 s are lost. At 60 s it clears its list, as step 2 of "Phones" says. Nothing is lost after that.
- Right answer: it lists `tv-101` again. Rule 5 in NOTES.md says that a list catches up, even if datagrams are lost.
- What happened: every renewal from 75 s to 165 s, when I stopped, got `renewed`. There was no update and no `ended`, so the list stayed empty. It also stays empty if the phone subscribes again with `known`, and its 60 s run out before the first `renewed`.
- A new `subscribe` mends it, so an app that subscribes whenever it clears its list is safe. The protocol doesn't ask for that.

**2. A list can grow past its longest while memory is low.** I saw no harm from it.
- Input: with `STET_MEMORY=16M`, rooms 1, 2 and 3 have one device each. A stay with a subscribed phone arrives in 1 and moves to 2, so its list never has more than one entry. Other rooms' devices and stays fill memory until `subscribe` is `unavailable`. The stay then joins 3.
- Right answer: one entry for now, since NOTES.md says that a list then "gets no longer than it has been". That's what a stay that arrived in 2 gets.
- What happened: the phone listed both devices at once.

### For the owner to decide
README.md or NOTES.md names each of these gaps. I saw each, and each could hurt a guest.
- **A host can lose all of their set-up time, and nobody is told.** Ann was setting up in oak, ten minutes before her start. Bo booked the one minute before it, with a `setup` of 3600, and got `ok`. Her screen went to him at once. The ticket makes no such exception, and this is the open question in NOTES.md.
- **A key copied from a television works against the next guest, and can lock out the television.** One announcement with that key, the number 2^53 - 1 and the longest lifetime gave the next guest's phone another address. The television then got `stale`, with no higher number to go on to. NOTES.md doesn't mention the lockout.
- **Someone who leaves a suite keeps its key.** It still subscribes after a `split`, so they can see the remaining rooms until the checkout.
- **One stay can keep others from subscribing.** With a 16 MB limit and 512 public entries, 83 of one stay's phones made another stay's `subscribe` `unavailable` on two tries in six. The desk still worked.
- **Access can't be ended while the disk takes no writes.** A `cancel` was `unavailable`, and host and guest kept the screen until the disk worked and it was repeated.
- **After a restart, a late copy of an announcement undoes a goodbye,** so a phone lists a device that has gone.
- **Two names can look the same.** One list had "TV" and "ТV", whose first letter is Cyrillic.

### What I tried
All of it ran against the built program.
- Twelve random runs of 200 s against a model of my own, with overlapping set-up times, bookings, invitations, moves, checkouts and `kill -9`. All of about 2,700 answers matched, and so did every phone's list each second.
- Twenty spellings of `setup`; dates from year 0 to 19000, with offsets and fractions, through restarts; odd names, addresses and `txt`; empty, oversized and deeply nested datagrams; wrong keys; and 50 terminals booking one room at once, each twice.
- README.md's examples, and data and a repeated command from the build before `setup`.
- Failed writes, and failed and 40 s syncs, during a `cancel`. The data folder replaced or removed while in use, and opened twice through a link. Each data file cut short or missing: the broker refuses to start or loses nothing, except that cutting the journal inside its last command undid that checkout, with a line in the log.
- One host with 8,192 bookings that have set-up time and a guest, 4,608 entries and 256 phones. One phone's list took 3 s, another stay's goodbye 0.13 s, and the checkout 0.05 s. And 20,000 stays in turn, within 16 MB.

I didn't try setting the date back, since that would change the machine's clock.

## 2027-01-09, second review, at efe7671
This looked where the first didn't, and found four more bugs. Each needs unusual conditions, and the last two are small. Nothing panicked. The code hasn't changed, so the first review's bugs are still open.

### Bugs
**3. Whoever gets a phone's address and port can follow its stay until the checkout, with no key.**
- Input: Ann is in 101, and the lobby has a public speaker. Her phone subscribes, and then leaves without `unsubscribe`. After 20 s, a stranger listens at the address and port that it had. The speaker changes its `txt`, so an update goes there. The stranger takes the `session` from it, and sends `renew` every 15 s. At 155 s `tv-101` changes its `txt`, Ann subscribes from another port, and then she moves to 103.
- Right answer: the stranger hears nothing once Ann's last 60 s have run out. SPEC.md says that a phone never hears about a private device outside its current stay, and this one has no stay.
- What happened: the stranger was sent `tv-101` at 155 s, and then `tv-103` with its address, which also tells them her new room. It ended with her checkout.
- The stranger needs the address and port, and one update within those 60 s, and then hears only of entries that change. They read nobody else's packets, so the encryption that NOTES.md asks for doesn't stop it. I used a second socket on loopback, and no real network.

**4. While memory is low, a device that keeps changing can keep a guest's television off their list.**
- Input: with `STET_MEMORY=16M`, Ann's phone lists 8 entries in room 100, and takes 0.3 s to acknowledge an update. In 101, `amp` has four services and changes their `txt` once a second, and `tv` has one and holds still. Each service has about 600 bytes of `txt`. Other rooms' devices, and then 800 arrivals, fill memory so that `subscribe` stays `unavailable`. Ann moves to 101.
- Right answer: she lists `tv` within seconds. Rule 5 says that a list catches up even if other devices keep changing. The low-memory rule doesn't excuse it, since 5 entries are fewer than the 8 that she had.
- What happened: `tv` wasn't in any of 298 updates over 90 s, when I stopped. It came within a second of `amp` holding still. With memory to spare, the same steps took 1.2 s.

**5. In a very large hotel, a public device that no phone asked for makes a checkout's goodbyes 2 s late.**
- Input: 10,000 rooms each have a television and a phone that has caught up. There are 63 public speakers. Each device has three services, which the phones asked for. A public printer, of a type that none asked for, changes its `txt`. A stay then checks out.
- Right answer: a goodbye within about 200 ms. NOTES.md allows longer only "if hundreds of long lists are being sent", and here there's nothing to send.
- What happened: the goodbye took 1.7 to 1.8 s in three tries, against 0.01 s when quiet. Each of the printer's announcements cost about 2 s of processor time, and it may make two a second. With 20 public devices and one service each, the goodbye took 0.3 s, and with 2,000 rooms and 20 public devices, 0.1 s.

**6. For up to a minute after the date is set back, the desk can't uninvite a guest who sees the room.**
- Input, on a simulated clock: Ann has oak from 10:00 to 11:00, and has invited Bo. Just after 11:00, the desk runs a `visit`. The date is then set back 55 s, and Bo lists `screen` again, as NOTES.md says he should. The desk sends `uninvite` for Bo, and a `rebook` to end at 12:00.
- Right answer: `ok` to each, since the booking has reopened. README.md says that `uninvite` isn't refused if there's something to take.
- What happened: both were `not_held`, and Bo kept `screen`. A `cancel` worked.

### For the owner to decide
I saw both of these on a simulated clock. README.md or NOTES.md names each gap.
- **A clock that's wrongly ahead can erase bookings for good.** At 09:00 the date jumped a day ahead, Ann moved rooms, and the date was put right. Her 10:00 meeting and its invitation were gone, and nobody was told. With no command in between, they survived. README.md says only that a command "may also drop bookings that have ended".
- **Setting the date back gives a meeting's screen to the meeting before.** Ten minutes into Cy's meeting, the date went back 20 minutes. Cy lost the screen, and the earlier host and her guest got it.

### What I tried
The date was set in tests that I didn't commit, which run the real `main`. The rest ran against the built program.
- Six random runs of 200 s, with a quarter of the phones' datagrams lost and others repeated or up to 3 s late. They had moves, joins, splits, checkouts, changing devices with clashing names, and 64 `kill -9`s. In about 1,900 updates, no phone heard of another stay's device or had a name twice, and every list caught up.
- A stranger flooding each port, with small datagrams and with 15 KB ones that are slow to parse. Goodbyes stayed within 200 ms, and the other port answered within 3 ms.
- Datagrams from port 0 and from the broker's own ports, IPv6, a second broker on a port that's in use, and one port given for both.
- 1,500 pairs of names that differ in case, Unicode form and invisible characters. All clashed but five, where changing the case had moved a Greek accent to another letter. A name with a left-to-right or right-to-left mark is `malformed`, which NOTES.md doesn't say.
- Numbered names, which stayed the same through other rooms' commands and a restart.
- Repeated, null and unknown fields, and a leap second. An unknown field is ignored, so a `book` with `set_up` for `setup` gets `ok`.
