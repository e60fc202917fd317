fn resolved(devices: [(Str, Str)]) -> List<Text> {
  resolve(devices.map(((name, room)) => Candidate { name, room }))
}

test "names that clash get their rooms, and then numbers" {
  expect resolved([]).is_empty()
  expect resolved([("TV", "101"), ("Speaker", "101")]) == ["TV", "Speaker"]
  expect resolved([("TV", "101"), ("tv", "102")]) == ["TV (101)", "tv (102)"]
  expect resolved([("TV", "101"), ("TV", "101"), ("TV", "101")])
    == ["TV (101)", "TV (101) 2", "TV (101) 3"]
}

test "a name that was made up doesn't take one that a device chose" {
  expect resolved([("TV", "101"), ("TV", "102"), ("TV (101)", "103")])
    == ["TV (101) 2", "TV (102)", "TV (101)"]
}

test "names that read the same clash" {
  other = each("télé 1", " Télé  1 ", "Te\u{301}le\u{301} 1", "Té\u{ad}lé\u{a0}1", "Ｔélé １")
  expect resolved([("Télé 1", "a"), (other, "b")]) == ["Télé 1 (a)", "{other} (b)"]
  expect likeness(" My  TV") == likeness("my\u{a0}tv")
}

test "a name has to be short and visible" {
  for text in ["", " ", "\u{ad}", "a\nb", "\u{202e}VT", "a".repeat(64)] {
    expect Name.of(text) is none
  }

  for text in ["テレビ", "Ann's \"TV\"", "a".repeat(63)] { expect Name.of(text) is not none }
}

table Tricky | name_text: Str {
  plain      | "TV"
  lower      | "tv"
  with_room  | "TV (1)"
  numbered   | "TV (1) 2"
  twice      | "TV (1) (1)"
}

test "whatever devices are called, their names differ, and a unique one is kept" (
  devices: List<(Tricky, Bool)>,
) {
  names = resolved(devices.map(((it, is_near)) => (it.name_text, if is_near { "1" } else { "2" })))
  expect Set.of(names.map(name => name.lower_ascii())).size == devices.size
  for i, (it, _) in devices {
    if devices.count(((other, _)) => other.name_text.equals_no_case_ascii(it.name_text)) == 1 {
      expect names[i] == it.name_text
    }
  }
}

test "blank characters, a hair's space and Turkish capitals don't tell two names apart" {
  (one, other) = each(
    ("TV", "TV\u{2800}"),
    ("TV", "TV\u{1d159}"),
    ("TV", "TV\u{fff9}"),
    ("TV", "T\u{200a}V"),
    ("Living Room", "Living\u{200b}Room"),
    ("IŞIK", "Işık"),
    ("İPEK", "ipek"),
  )

  expect resolved([(one, "a"), (other, "b")]) == ["{one} (a)", "{other} (b)"]
  expect Name.of("\u{2800}") is none
}

test "no character's case, and no space or formatting mark, makes a name differ" {
  var differing = List<Text>()
  for code in 0..0x20000 {
    c = Char.of(u32(code)) else continue
    name = "a{c}b"
    if c.is_unsafe_to_print() or unicode.category(c) is :unassigned | :other_letter { continue }

    var spellings: List<Text> = [unicode.upper(name), unicode.lower(name), unicode.nfd(name)]
    if unicode.category(c) is :space_separator | :format { spellings.push("ab") }
    if spellings.any(it => likeness(it) != likeness(name)) { differing.push(code.hex(4)) }
  }

  expect differing == []
}
