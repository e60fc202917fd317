# Notes

## What must always hold
README.md's "Rule by rule" names each one's claims and tests, under the same number.

1. My phone never hears about a private device outside my current stay, which includes my own bookings' set-up time, and the meetings that I'm invited to while they last. So a meeting's set-up time shows its guests nothing.
2. Nobody else has my room while I do, and a room that someone lives in is never shared. Two stays hear about the same private device only during a booking of its room that each is the host of or invited to.
3. When I move, or my meeting does, my phone gets the old room's goodbyes before the new room's announcements.
4. No two devices in my list have the same name.
5. My list catches up with my stay, even if datagrams are lost, repeated or reordered, other devices keep changing, or my phone has cleared it. A device leaves it when my access or its lifetime ends.
6. An entry has its own device's address, so what I play goes to that device.
7. Nothing that I'm sent tells me what's in another stay's rooms, apart from the room of a meeting that we share. Sharing one tells nobody anything about anyone's other rooms, even through a name.
8. What the desk was told is done stays done, through a crash or a late copy of an older command.
9. Once my invitation has ended, I hear nothing more through it, and nor does a new stay with my id. Once my booking is canceled or moved, I hear nothing more through the set-up time that it had.
10. Nothing that's sent to my phone's address lets someone else keep its session going.
11. No announcement, whatever its number, shuts my television out for good.

## Other rules
**Keys and trust**
- A stay has one key, so the people in a suite have to trust each other. After a split, someone who leaves keeps the key until the checkout.
- A device is trusted to give its own address. Someone who copies the key out of their room's television can later point the next guest's phone at their own laptop, until the television has its offer back.
- A checkout needn't work on a full disk, since the desk is only told `ok` once a command is saved. Until there's room, the guest keeps their access.

**Meetings**
- An invitation gives only the sight of the room's devices, from the booking's start until just before its end. A stay may have several at once.
- Set-up time gives way to an earlier booking whichever was made first, and the desk isn't told. The later host sees the room for the rest of it, even before that booking, and at once if that booking goes.
- A host's checkout ends all of its meetings in one step, which takes about 4 ms and 300 KB for every 1,000 invitations, even if that's past the memory limit. Other work may wait meanwhile. With hundreds of full meetings, cancel them first.
- A booking that ended over 48 hours ago goes when its host next gets a room, or its room is next given out. Until then it can be canceled, and can reopen.

**If the date is set back**
- A booking that reopens shows the room to its host and guests again, though the next meeting may be in it. An invitation that a command ended never comes back.
- That can take a host or a guest past 32 rooms. Such a stay gets `full` for a `move`, or any other room, that leaves it over.
- For up to a minute, commands can find a reopened booking ended, though phones see its room. `invite`, `uninvite` and `rebook` are then `not_held`, and its room can be given to someone else. `cancel` still works.

**Names**
- Names that clash get their rooms added, as in "TV (101)", and then a number, as in "TV (101) 2". They go back when the clash ends.
- Names clash if they differ only in case, spacing, invisible characters or Unicode form, so "Living Room" clashes with "livingroom". Turkish ı and İ count as i. Letters from different scripts that look alike don't clash.
- Names are settled among all of a stay's devices, so one may be changed for a device of a type that the phone didn't ask for.

**Updates and sessions**
- Someone whose list a command doesn't change gets no update.
- An unacknowledged update is repeated after 0.5 s, and then at doubling intervals of up to 8 s.
- A goodbye is sent within about 200 ms of its cause, or later if hundreds of long lists are being sent. With 10,000 phones, a public device's change can delay it by a second or two, even if no phone asked for that device. While an update is unacknowledged, news from a device or the end of its lifetime waits for the acknowledgment or the next repeat. A change of access never waits for that.
- A datagram that's already on its way can't be recalled, so it may arrive after a move.
- A phone that has cleared its list gets it back through the session that it has, so that works while memory is low, or its stay has 256 sessions.
- A session belongs to one address and port, where it replaces any older one. A phone whose address changes has to subscribe again.
- After a restart, a phone gets goodbyes for the devices that haven't yet announced again. A device's first announcement then counts whatever its number, so a late copy of an old one can undo a goodbye.
