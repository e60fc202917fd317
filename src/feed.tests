import addr
import ./directory { Service }
import ./names
import ./testing/phone { PhoneList }

fn entry(device: Str, name: Str, padding: Size = 0) -> Entry {
  address = addr.Endpoint.read("10.0.0.5:8009") else panic("it's valid")
  Entry(device, name, Service { service: "cast", address, txt: Frozen.of(["x".repeat(padding)]) })
}

test "what a phone knows isn't announced, and what it shouldn't know gets a goodbye" {
  (kept, gone, added) = (entry("a", "A"), entry("b", "B"), entry("c", "C"))
  var feed = Feed([kept.tag, gone.tag])
  expect feed.next([kept, added], may_grow: true)
    == Update { number: 1, goodbyes: [gone.tag], announcements: [added] }
  expect feed.acknowledge(1) is not none and feed.acknowledge(1) is none
  expect feed.next([kept, added], may_grow: true) is none
}

test "an announcement is repeated only while it's wanted, and then gets a goodbye" {
  (before, after) = (entry("a", "TV"), entry("b", "TV"))
  var feed = Feed([])
  first = feed.next([before], may_grow: true)
  expect feed.next([before], may_grow: true) == first
  expect feed.next([after], may_grow: true)
    == Update { number: 2, goodbyes: [before.tag], announcements: [after] }
  expect feed.acknowledge(1) is none
}

test "announcements wait for goodbyes that take several datagrams" {
  known = List.filled_by(2 * max_goodbyes + 1, i => entry("old-{i}", "TV").tag)
  var feed = Feed(known), sizes = List<(Int, Int)>()
  while feed.next([entry("new", "TV")], may_grow: true) is some(update) {
    sizes.push((update.goodbyes.size, update.announcements.size))
    expect feed.acknowledge(update.number) == update
  }

  expect sizes == [(max_goodbyes, 0), (max_goodbyes, 0), (1, 1)]
}

// The lists trade names between devices, and some of their entries need a datagram each.
type Choice = empty | first | swapped | other | crowd

fn Choice.entries(self) -> List<Entry> {
  match self {
    :empty => []
    :first => [entry("a", "TV", 700), entry("b", "Radio", 700), entry("c", "Clock")]
    :swapped => [entry("a", "Radio", 700), entry("b", "TV", 700), entry("c", "Clock")]
    :other => [entry("d", "TV")]
    :crowd => List.filled_by(12, i => entry("e{i}", "TV {i}")) + [entry("d", "TV")]
  }
}

// Any of the latest four datagrams each way can arrive, in any order and any number of times.
type Step =
  | want(Choice)
  | resend
  | deliver(age: u8)
  | deliver_ack(age: u8)
  | clear
  | renew
  | exchange

test "on any network, names stay unique and the phone catches up" (steps: List<Step>) {
  var feed = Feed([]), list = PhoneList(), wanted = List<Entry>()
  var updates = List<Update>(), acks = List<Int>()
  var has_cleared = false  // and has yet to say so
  for step in steps + [:renew] + List.filled(5, Step.exchange) {
    if step is :want(choice) { wanted = choice.entries() }
    match step {
      :want(_) | :resend | :exchange => if feed.next(wanted, may_grow: true) is some(update) {
        expect update.announcements.all(it => wanted.has(it))
        updates.push(update)
        if step is :exchange {
          list.apply(update.number, update.goodbyes, update.announcements)
          expect feed.acknowledge(list.last_number) == update
        }
      }
      :deliver(age) => if updates.get(updates.size - 1 - age % 4) is some(update) {
        list.apply(update.number, update.goodbyes, update.announcements)
        acks.push(list.last_number)
      }
      :deliver_ack(age) => if acks.get(acks.size - 1 - age % 4) is some(number) {
        _ = feed.acknowledge(number)
      }
      :clear => {
        list.clear()
        has_cleared = true
      }
      :renew => if replace(edit has_cleared, false) { feed.doubt_all() }
    }

    tags = Set.of(list.tags())
    expect tags.all(tag => feed.possible.has(tag))
    expect has_cleared or feed.possible.all((tag, it) => it is :in_doubt or tags.has(tag))
  }

  expect feed.next(wanted, may_grow: true) is none
  expect list.entries.sorted_by(it => it.tag) == wanted.sorted_by(it => it.tag)
}

// An entry that didn't fit would never be sent, and would hold up those after it.
test "the longest entry fits in an update, whichever characters its name has" {
  for code in 0..0x3000 {
    text = "{Char.of(u32(code)) else panic("it's below the surrogates")}"
    if names.Name.of("a{text}") is not none { expect json.encode(text).size - 2 <= 2 * text.size }
  }

  id = "x".repeat(40)
  bare = Service { service: "cast", address: entry("a", "A").address, txt: Frozen.of([""]) }
  padding = directory.max_service_size - json.encode(bare).size
  longest = entry(id, "{"\"".repeat(63)} ({id}) 9999", Size(padding))
  var feed = Feed([])
  expect feed.next([longest], may_grow: true)?.announcements == [longest]
}

test "any tag's goodbye has the size that's allowed for it" {
  for code in 0..0x3000 {
    c = Char.of(u32(code)) else panic("it's below the surrogates")
    tag = Tag.of("{c}" + "a".repeat(16 - c.utf8_size())) else continue
    expect json.encode(tag).size + 1 == goodbye_size
  }
}
