# Notes

## What must always hold
1. My phone never hears about a private device outside my current stay, which includes my own bookings' set-up time, and the meetings that I'm invited to while they last. So a meeting's set-up time shows its guests nothing.
2. Nobody else has my room while I do, and a room that someone lives in is never shared. Two stays hear about the same private device only during a booking of its room that each is the host of or invited to.
3. When I move, or my meeting does, my phone gets the old room's goodbyes before the new room's announcements.
4. No two devices in my list have the same name.
5. My list catches up with my stay, even if datagrams are lost, repeated or reordered, other devices keep changing, or my phone has cleared it. A device leaves it when my access or its lifetime ends.
6. An entry has its own device's address, so what I play goes to that device.
7. Nothing that I'm sent tells me what's in another stay's rooms, apart from the room of a meeting that we share. Sharing one tells nobody anything about anyone's other rooms, even through a name.
8. What the desk was told is done stays done, through a crash or a late copy of an older command.
9. Once my invitation has ended, I hear nothing more through it, and nor does a new stay with my id. Once my booking is canceled or moved, I hear nothing more through the set-up time that it had.
10. Nothing that's sent to my phone's address lets someone else keep its session going.
11. No announcement, whatever its number, shuts my television out for good.

## Other rules
- The guest network has to be encrypted. Keys and announcements travel as plain text, so anyone who can read another guest's packets can use that guest's key.
- Phones don't speak mDNS. Multicast reaches everyone and carries no proof of a stay, so the broker has a unicast protocol of its own, for the hotel's app.
- Two stays can't have one room. A joined suite is several rooms in one stay, and a meeting room is booked by one stay at a time, which may invite others.
- A stay has one key, so the people in a suite have to trust each other. After a split, someone who leaves keeps the key until the checkout. A meeting's guests each use their own stay's key.
- A move leaves the whole suite, and keeps any bookings and invitations.
- A device is private unless the desk installed it as public, such as a lobby speaker. Every current stay sees a public one, and nobody else does.
- A device is trusted to give its own address. Someone who copies the key out of their room's television can later point the next guest's phone at their own laptop, until the television has its offer back.
- A checkout needn't work on a full disk, since the desk is only told `ok` once a command is saved. Until there's room, the guest keeps their access.
- A booking needn't stay ended if the date is set back. Its stay then sees the meeting room again, though the next meeting may be in it.
- A booking that ended over 48 hours ago goes when its host next gets a room, or its room is next given out. Until then it can be canceled, and can reopen.
- For up to a minute after the date is set back, commands can find a reopened booking ended, though phones see its room. `invite`, `uninvite` and `rebook` are then `not_held`, and its room can be given to someone else. `cancel` still works.
- If the date is set back, an invitation follows its booking. So a booking that reopens has its guests again, even if that takes one of them or its host past 32 rooms. Such a stay gets `full` for a `move`, or any other room, that leaves it over. An invitation that a command ended never comes back.
- The memory limit has to be large enough, since one stay may use up what all share. Each session counts for 12 KB, and for up to 350 bytes an entry until its phone catches up, so the largest stay can take 400 MB. Other guests then can't subscribe, though the desk still works.
- An invitation gives only the sight of the room's devices, from the booking's start until just before its end. A stay may have several at once.
- An invitation ends with `uninvite`, with the guest's checkout, or when its booking ends, is canceled or goes with the host's checkout. A new booking with the same room and start has no guests. A `rebook` keeps them.
- A booking may have up to an hour of set-up time, in which only its host sees the room's devices. It isn't booked time, so it keeps nobody from booking the room. It goes with its booking, and a `rebook` keeps it unless it gives another.
- Set-up time gives way to any earlier booking of the room, and to that booking's set-up time, whichever was made first. The later host goes without for just that time, and the desk isn't told. They see the room for the rest of it, even before that booking, and at once if that booking goes.
- A host's checkout ends all of its meetings in one step, which takes about 4 ms and 300 KB for every 1,000 invitations, even if that's past the memory limit. Other work may wait meanwhile. With hundreds of full meetings, cancel them first.
- Someone whose list a command doesn't change gets no update.
- Names that clash get their rooms added, as in "TV (101)", and then a number, as in "TV (101) 2". They go back when the clash ends.
- Names clash if they differ only in case, spacing, invisible characters or Unicode form, so "Living Room" clashes with "livingroom". Turkish ı and İ count as i. Letters from different scripts that look alike don't clash.
- Names are settled among all of a stay's devices, so one may be changed for a device of a type that the phone didn't ask for.
- A room needn't be declared. It can't be booked while a stay lives in it, nor lived in while it has a booking that hasn't ended.
- Bookings follow the machine's date. Lifetimes and sessions don't.
- To swap two stays' rooms, split one from its room first. A stay with no room sees only public devices.
- To move a device, remove it and install it again, which gives it a new key.
- An unacknowledged update is repeated after 0.5 s, and then at doubling intervals of up to 8 s.
- A goodbye is sent within about 200 ms of its cause, or later if hundreds of long lists are being sent. With 10,000 phones, a public device's change can delay it by a second or two, even if no phone asked for that device. While an update is unacknowledged, news from a device or the end of its lifetime waits for the acknowledgment or the next repeat. A change of access never waits for that.
- A datagram that's already on its way can't be recalled, so it may arrive after a move.
- A phone that has cleared its list gets it back through the session that it has, so that works while memory is low, or its stay has 256 sessions.
- A session belongs to one address and port, where it replaces any older one. A phone whose address changes has to subscribe again.
- After a restart, a phone gets goodbyes for the devices that haven't yet announced again. A device's first announcement then counts whatever its number, so a late copy of an old one can undo a goodbye.
- A datagram gets no reply if it's too long, or has neither a `key` and a `number` in range, nor a well-formed request about a session. A `renew` without a `key` isn't one.
- A stay may have 32 rooms. A room counts once while the stay has it, has booked it or is invited to it, so a `rebook` is `full` if it would take any guest over.
- A stay may have 256 sessions. After a burst of 256, it may subscribe 10 times a second.
- A room may have 16 devices and 256 bookings that haven't ended. A booking may have 500 guests. The hotel may have 64 public devices.
- A device's name has up to 63 bytes. It may have 8 services, of different types and up to 900 bytes of JSON each. After a burst of 20, it may announce twice a second, and can always say goodbye.
- From 70% of the memory limit, counting 12 KB extra for each session, a subscription is `unavailable`, and so is an announcement that adds a service or text. A device can still repeat its offer, change its name or address, and say goodbye. A phone's list can change, but gets no longer than it has been, and the rest is tried again every 8 s. A move can count both rooms' entries toward that, so after one the list can outgrow its longest.
- From 75%, a command that adds data is `unavailable`, as `visit` and `invite` are. `move`, `split`, `cancel`, `uninvite`, `rebook`, `checkout`, `remove` and refusals can use a reserve of another 2%.
- A phone may ask for 32 types, and list 512 known tags. It has to drop any entries that it doesn't list. A tag has 16 characters of base64url, and any other is `malformed`.
