// Gives the devices that one stay sees different names.
import unicode

// What a device calls itself. DNS-SD has the same limit.
pub type Name = Text where is_name(it), "must be 1 to 63 bytes of visible text"

fn is_name(text: Str) -> Bool {
  text.size <= 63
    and not text.char_list().any(c => c.is_unsafe_to_print())
    and not likeness(text).is_empty()
}

// Two names are the same if a guest would read them as the same. So case, spacing, invisible
// characters and the ways of encoding a letter don't count.
pub fn likeness(name: Str) -> Text {
  if name.is_ascii() { return name.lower_ascii().replace(" ", "") }

  var visible = ""
  for c in unicode.nfkc(name).chars {
    if not is_invisible(c) { visible.push_char(c) }
  }

  // Turkish pairs I with ı and İ with i, so all four count as one letter.
  unicode.name_key(visible.replace("ı", "i")).replace("i\u{307}", "i")
}

// The last two are a braille cell with no dots and a note with no head, which Unicode calls
// symbols.
fn is_invisible(c: Char) -> Bool {
  c.is_space()
    or unicode.is_default_ignorable(c)
    or unicode.category(c) is :format
    or c is '\u{2800}' | '\u{1d159}'
}

pub data Candidate { name: Str, room: Str }

// Returns a name for each device. One whose name doesn't clash keeps it. The others get their room
// added, as in "TV (101)", and then a number if that's not enough, as in "TV (101) 2".
pub fn resolve(devices: [Candidate]) -> List<Text> {
  claim result.size == devices.size

  // Rule 4 in NOTES.md: no two devices in my list have the same name.
  claim every i in 0..result.size {
    every j in 0..i { likeness(result[i]) != likeness(result[j]) }
  }

  var uses = Map<Text, Int>()
  for device in devices { uses.increment(likeness(device.name)) }

  var names = List<Text>(), taken = Set<Text>()
  for device in devices {
    invariant every name in names { taken.has(likeness(name)) }

    clashes = uses.get(likeness(device.name)) != 1
    base: Text = if clashes { "{device.name} ({device.room})" } else { device.name }
    var name = copy base, number = 1
    while taken.has(likeness(name)) or (name != device.name and uses.has(likeness(name))) {
      number += 1
      name = "{base} {number}"
    }

    taken.add(likeness(name))
    names.push(name)
  }

  names
}
