# Reviews

## 2027-01-09, at 1638a14
There are two bugs: one in the phones' protocol, and one harmless. No phone heard of a device outside its stay, no command that got `ok` was lost in a crash, and nothing panicked.

### Bugs
**1. A phone that follows README.md can be left with an empty list, while its session looks healthy.**
- Input: Ann is in 101, and `tv-101` announces every 30 s with a lifetime of 90. Her phone subscribes, lists it, and renews every 15 s. The `renewed` replies at 15, 30, 45 and 60 s are lost. At 60 s it clears its list, as step 2 of "Phones" says. Nothing is lost after that.
- Right answer: it lists `tv-101` again. Rule 5 in NOTES.md says that a list catches up, even if datagrams are lost.
- What happened: every renewal from 75 s to 165 s, when I stopped, got `renewed`. There was no update and no `ended`, so the list stayed empty. It also stays empty if the phone subscribes again with `known`, and its 60 s run out before the first `renewed`.
- A new `subscribe` mends it, so an app that subscribes whenever it clears its list is safe. The protocol doesn't ask for that.

**2. A list can grow past its longest while memory is low.** I saw no harm from it.
- Input: with `STET_MEMORY=16M`, rooms 1, 2 and 3 have one device each. A stay with a subscribed phone arrives in 1 and moves to 2, so its list never has more than one entry. Other rooms' devices and stays fill memory until `subscribe` is `unavailable`. The stay then joins 3.
- Right answer: one entry for now, since NOTES.md says that a list then "gets no longer than it has been". That's what a stay that arrived in 2 gets.
- What happened: the phone listed both devices at once.

### For the owner to decide
README.md or NOTES.md names each of these gaps. I saw each, and each could hurt a guest.
- **A host can lose all of their set-up time, and nobody is told.** Ann was setting up in oak, ten minutes before her start. Bo booked the one minute before it, with a `setup` of 3600, and got `ok`. Her screen went to him at once. The ticket makes no such exception, and this is the open question in NOTES.md.
- **A key copied from a television works against the next guest, and can lock out the television.** One announcement with that key, the number 2^53 - 1 and the longest lifetime gave the next guest's phone another address. The television then got `stale`, with no higher number to go on to. NOTES.md doesn't mention the lockout.
- **Someone who leaves a suite keeps its key.** It still subscribes after a `split`, so they can see the remaining rooms until the checkout.
- **One stay can keep others from subscribing.** With a 16 MB limit and 512 public entries, 83 of one stay's phones made another stay's `subscribe` `unavailable` on two tries in six. The desk still worked.
- **Access can't be ended while the disk takes no writes.** A `cancel` was `unavailable`, and host and guest kept the screen until the disk worked and it was repeated.
- **After a restart, a late copy of an announcement undoes a goodbye,** so a phone lists a device that has gone.
- **Two names can look the same.** One list had "TV" and "ТV", whose first letter is Cyrillic.

### What I tried
All of it ran against the built program.
- Twelve random runs of 200 s against a model of my own, with overlapping set-up times, bookings, invitations, moves, checkouts and `kill -9`. All of about 2,700 answers matched, and so did every phone's list each second.
- Twenty spellings of `setup`; dates from year 0 to 19000, with offsets and fractions, through restarts; odd names, addresses and `txt`; empty, oversized and deeply nested datagrams; wrong keys; and 50 terminals booking one room at once, each twice.
- README.md's examples, and data and a repeated command from the build before `setup`.
- Failed writes, and failed and 40 s syncs, during a `cancel`. The data folder replaced or removed while in use, and opened twice through a link. Each data file cut short or missing: the broker refuses to start or loses nothing, except that cutting the journal inside its last command undid that checkout, with a line in the log.
- One host with 8,192 bookings that have set-up time and a guest, 4,608 entries and 256 phones. One phone's list took 3 s, another stay's goodbye 0.13 s, and the checkout 0.05 s. And 20,000 stays in turn, within 16 MB.

I didn't try setting the date back, since that would change the machine's clock.
