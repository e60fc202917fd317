// Brings one phone's list up to date, over a network that loses, repeats and reorders datagrams.
//
// There's no queue of messages, since a queued announcement could be sent after the guest had lost
// the room. Each update is worked out afresh, from what the phone should have and what it may have.
// It makes up for any earlier ones that were lost, so the phone applies it if its number is the
// highest yet.
import json
import ./view { Entry, Tag }

// With the fields around them, an update's two lists fit in a datagram of 1,400 bytes.
const max_lists_size = 1250
const goodbye_size = 19  // A tag, its quotes and a comma.
const max_goodbyes = max_lists_size / goodbye_size

// A phone applies the goodbyes, and then the announcements.
pub data Update { number: Int, goodbyes: List<Tag>, announcements: List<Entry> }

// A phone has no entry outside these tags. It has each that's `certain`, unless it has cleared its
// list and has yet to say so.
pub type Tags = Map<Tag, Certainty>
pub type Certainty = certain | in_doubt

pub type Feed {
  pub readonly possible: Tags,
  pub readonly peak: Size,  // the most that `possible` has held, which it still has room for
  pub readonly last_number: Int = 0,
  pub readonly unacknowledged: Update? = none,
}
  claim @possible.size <= @peak

pub fn Feed.new(known: [Tag]) -> Feed {
  possible = Map.of(known, tag => (tag, Certainty.certain))
  Feed { possible, peak: possible.size }
}

spec fn is_wanted(tag: Tag, wanted: [Entry]) -> Bool {
  any entry in wanted { entry.tag == tag }
}

pub spec fn is_safe(update: Update, possible: Tags, wanted: [Entry]) -> Bool {
  (every entry in update.announcements { wanted.has(entry) })
    and (every tag in update.goodbyes { not is_wanted(tag, wanted) })
    // Nothing is announced while the phone may have an unwanted entry that has no goodbye.
    and (update.announcements.is_empty()
      or every tag, _ in possible { is_wanted(tag, wanted) or update.goodbyes.has(tag) })
}

// Rules 3 and 4 in NOTES.md, on a phone whose `list` has no tag outside `possible`. It never shows
// an unwanted entry beside a new one, nor two devices with the same name.
pub proof fn phone_never_mixes_lists(
  list: [Entry],
  update: Update,
  possible: Tags,
  wanted: [Entry],
) {
  require is_safe(update, possible, wanted), view.names_differ(list), view.names_differ(wanted)
  require every entry in list { possible.has(entry.tag) }

  // Tags are hashes, which are taken not to collide.
  require every a in list {
    every b in wanted { a.tag != b.tag or a == b }
  }

  spec applied = list.filter(entry => not update.goodbyes.has(entry.tag)) + update.announcements
  claim update.announcements.is_empty() or every entry in applied { wanted.has(entry) }
  claim view.names_differ(applied)
}

pub spec fn Feed.forgets_nothing(self, earlier: Feed) -> Bool {
  every tag, _ in earlier.possible { @possible.has(tag) }
}

// This feed is `earlier` once it has sent the update, on the way to the wanted entries.
pub spec fn Feed.has_sent(self, update: Update, earlier: Feed, wanted: [Entry]) -> Bool {
  is_safe(update, earlier.possible, wanted)
    // Whatever is announced is remembered, so that it gets its goodbye.
    and (every entry in update.announcements { @possible.has(entry.tag) })
    // An acknowledgment of this number is about this update, and no other.
    and @unacknowledged == update
    and update.number == @last_number
    and (update.number > earlier.last_number or earlier.unacknowledged == update)
}

// Returns the update to send now, or none if the phone is known to have all that it can for now.
// An update keeps its number when it's repeated, so that a slow acknowledgment still counts.
// Unless the list `may_grow`, an entry is held back until there's room for it within the peak.
pub fn Feed.next(edit self, wanted: [Entry], may_grow: Bool) -> Update? {
  claim @forgets_nothing(old self)
  claim may_grow or @peak == old @peak
  claim match result {
    some(update) => @has_sent(update, old self, wanted)
    none => every tag, _ in old @possible { is_wanted(tag, wanted) }  // No goodbye is held back.
  }

  var update = @plan(wanted, room: if may_grow { wanted.size } else { @peak - @possible.size })
  if update.goodbyes.is_empty() and update.announcements.is_empty() { return none }

  if update != @unacknowledged { @last_number += 1 }
  update.number = @last_number
  for tag in update.goodbyes { @possible[tag] = :in_doubt }
  for done, entry in update.announcements {
    invariant @forgets_nothing(old self)
    invariant @possible.size
      <= old @possible.size + count_new(update.announcements[..done], old @possible)

    @possible[entry.tag] = :in_doubt
  }

  @peak = max(@peak, @possible.size)
  @unacknowledged = update
  update
}

spec fn count_new(entries: [Entry], possible: Tags) -> Int {
  entries.count(entry => not possible.has(entry.tag))
}

// Goodbyes go first, and there are no announcements until the last of them fits. Those are taken
// from the front of `wanted`, so it's only the order from turns.stet that gives each entry its
// turn. `room` is how many tags it may add to `possible`.
fn Feed.plan(self, wanted: [Entry], room: Size) -> Update {
  claim count_new(result.announcements, @possible) <= room
  claim is_safe(result, @possible, wanted), result.number == @last_number
  claim every tag in result.goodbyes { @possible.has(tag) }
  claim if result.goodbyes.is_empty() {
    every tag, _ in @possible { is_wanted(tag, wanted) }
  }

  wanted_tags = Set.of(wanted.map(entry => entry.tag))
  var goodbyes = @possible.keys().filter(tag => not wanted_tags.has(tag))
  var announcements = List<Entry>()
  if goodbyes.size > max_goodbyes {
    goodbyes.truncate(max_goodbyes)
    return Update { number: @last_number, goodbyes, announcements }
  }

  var size = goodbyes.size * goodbye_size, added = 0
  for entry in wanted {
    invariant count_new(announcements, @possible) == added and added <= room

    is_new = not @possible.has(entry.tag)
    is_needed = if is_new { added < room } else { @possible[entry.tag] is :in_doubt }
    if not is_needed { continue }
    size += json.encode(entry).size + 1
    if size > max_lists_size { break }
    announcements.push(entry)
    if is_new { added += 1 }
  }

  Update { number: @last_number, goodbyes, announcements }
}

// An entry is forgotten only once the phone has acknowledged its goodbye, in the update with this
// number.
pub spec fn Feed.forgets_only_goodbyes(self, earlier: Feed, number: Int) -> Bool {
  every tag, _ in earlier.possible {
    @possible.has(tag)
      or (number == earlier.last_number
        and earlier.unacknowledged is some(sent)
        and sent.goodbyes.has(tag))
  }
}

// Returns the update, if this is the first acknowledgment of the latest one. An earlier update's
// says nothing about the phone's list, which a later one may have changed.
pub fn Feed.acknowledge(edit self, number: Int) -> Update? {
  claim @forgets_only_goodbyes(old self, number)

  if number != @last_number { return none }
  update = try @unacknowledged.take()
  for tag in update.goodbyes { @possible.swap_remove(tag) }
  for entry in update.announcements {
    edit certainty = @possible.get(entry.tag) else panic("what's announced is remembered")
    certainty = :certain
  }

  update
}

// The phone has cleared its list. Its tags are kept, since an update may have reached it since
// then, but the update on its way may have come before, so its acknowledgment no longer counts.
// This has to work while memory is low, and takes none.
pub fn Feed.doubt_all(edit self) {
  claim @forgets_nothing(old self)

  for _, edit certainty in @possible { certainty = :in_doubt }
  @unacknowledged = none
}
