# Notes

## Open questions
SPEC.md is a brief, so these were decided here. The owner may want them otherwise.
- **Is the guest network encrypted?** It's taken to be. Keys and announcements travel as plain text, so anyone who can read another guest's packets can use that guest's key.
- **Do phones speak mDNS?** It's taken that they don't. Multicast reaches everyone and carries no proof of a stay, so the broker has a unicast protocol of its own, for the hotel's app.
- **Can two stays share a room?** No. A joined suite is several rooms in one stay, whose guests share its key, and a meeting room is booked by one stay at a time.
- **Does a move keep a joined room?** No. The guest leaves the whole suite, and keeps any bookings.
- **What's a device that isn't private?** One that the desk installed as public, such as a lobby speaker. Every current stay sees it, and nobody else does.
- **Must a checkout work on a full disk?** It's taken that it needn't, since the desk is only told `ok` once a command is saved. Until there's room, the guest keeps their access.
- **Can a device be trusted to give its own address?** It's taken that it can. Someone who copies the key out of their room's television can later point the next guest's phone at their own laptop. The desk could give each device's address when it's installed instead.
- **Do the people in a meeting or a suite all trust each other?** It's taken that they do, since a stay has one key. A meeting's guests see the host's bedroom too, unless the meeting is a stay of its own. After a split, someone who leaves keeps the key until the checkout.
- **Must a booking stay ended if the date is set back?** It's taken that it needn't. Its stay then sees the meeting room again, though the next meeting may be in it.
- **May one stay use up the memory that all share?** It's taken that the limit is large enough. Each session counts for 12 KB, and for up to 350 bytes an entry until its phone catches up, so the largest stay can take 400 MB. Other guests then can't subscribe, though the desk still works.

## What must always hold
1. My phone never hears about a private device outside my current stay.
2. Nobody else has my room while I do.
3. When I move, my phone gets the old room's goodbyes before the new room's announcements.
4. No two devices in my list have the same name.
5. My list catches up with my stay, even if datagrams are lost, repeated or reordered, or other devices keep changing. A device leaves it when my access or its lifetime ends.
6. An entry has its own device's address, so what I play goes to that device.
7. Nothing that I'm sent tells me what's in another stay's rooms.
8. What the desk was told is done stays done, through a crash or a late copy of an older command.

## Other rules
- Names that clash get their rooms added, as in "TV (101)", and then a number, as in "TV (101) 2". They go back when the clash ends.
- Names clash if they differ only in case, spacing, invisible characters or Unicode form, so "Living Room" clashes with "livingroom". Turkish ı and İ count as i. Letters from different scripts that look alike don't clash.
- Names are settled among all of a stay's devices, so one may be changed for a device of a type that the phone didn't ask for.
- A room needn't be declared. It can't be booked while a stay lives in it, nor lived in while it has a booking that hasn't ended.
- Bookings follow the machine's date. Lifetimes and sessions don't.
- To swap two stays' rooms, split one from its room first. A stay with no room sees only public devices.
- To move a device, remove it and install it again, which gives it a new key.
- An unacknowledged update is repeated after 0.5 s, and then at doubling intervals of up to 8 s.
- A goodbye is sent within about 200 ms of its cause, or later if hundreds of long lists are being sent. While an update is unacknowledged, news from a device or the end of its lifetime waits for the acknowledgment or the next repeat. A change of access never waits for that.
- A datagram that's already on its way can't be recalled, so it may arrive after a move.
- A session belongs to one address and port, where it replaces any older one. A phone whose address changes has to subscribe again.
- After a restart, a phone gets goodbyes for the devices that haven't yet announced again. A device's first announcement then counts whatever its number, so a late copy of an old one can undo a goodbye.
- A datagram gets no reply if it's too long, or has neither a `key` and a `number` in range, nor a well-formed request about a session.
- A stay may have 32 rooms, counting booked ones, and 256 sessions. After a burst of 256, it may subscribe 10 times a second.
- A room may have 16 devices and 256 bookings that haven't ended. The hotel may have 64 public devices.
- A device's name has up to 63 bytes. It may have 8 services, of different types and up to 900 bytes of JSON each. After a burst of 20, it may announce twice a second, and can always say goodbye.
- From 70% of the memory limit, counting 12 KB extra for each session, a subscription is `unavailable`, and so is an announcement that adds a service or text. A device can still repeat its offer, change its name or address, and say goodbye. A phone's list can change, but gets no longer than it has been, and the rest is tried again every 8 s.
- From 75%, a command that adds data is `unavailable`. `move`, `split`, `cancel`, `checkout`, `remove` and refusals can use a reserve of another 2%.
- A phone may ask for 32 types, and list 512 known tags. It has to drop any entries that it doesn't list. A tag has 16 characters of base64url, and any other is `malformed`.
