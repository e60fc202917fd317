# Notes

## Open questions
SPEC.md is a brief, so these were decided here. The owner may want them otherwise.
- **Is the guest network encrypted?** It's taken to be. Keys and announcements travel as plain text, so anyone who can read another guest's packets can use that guest's key.
- **Do phones speak mDNS?** It's taken that they don't. Multicast reaches everyone and carries no proof of a stay, so the broker has a unicast protocol of its own, for the hotel's app.
- **Can two stays share a room?** No. A joined suite is several rooms in one stay, whose guests share its key, and a meeting room is booked by one stay at a time.
- **Does a move keep a joined room?** No. The guest leaves the whole suite, and keeps any bookings.
- **What's a device that isn't private?** One that the desk installed as public, such as a lobby speaker. Every current stay sees it, and nobody else does.

## What must always hold
1. My phone never hears about a private device outside my current stay.
2. Nobody else has my room while I do.
3. When I move, my phone gets the old room's goodbyes before the new room's announcements.
4. No two devices in my list have the same name.
5. My list catches up with my stay, even if datagrams are lost, repeated or reordered. A device leaves it when my access or its lifetime ends.
6. What the desk was told is done stays done, through a crash or a late copy of an older command.
