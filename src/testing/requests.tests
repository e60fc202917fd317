// Writes the requests that README.md describes, with none of the broker's own types. An optional
// field is left out unless it's given.
import json { Json }

// ## The front desk

pub const desk_key = "the-front-desk-key"

// Each type's fields, in the order that README.md gives them.
table fields_of(kind: Str) -> Str {
  "visit" or "checkout"                   => "stay"
  "arrive" or "move" or "join" or "split" => "stay room"
  "book"                                  => "stay room start end setup"
  "cancel"                                => "stay room start"
  "invite" or "uninvite"                  => "stay room start guest"
  "rebook"                                => "stay room start to_room to_start to_end setup"
  "install"                               => "device room public"
  "remove"                                => "device"
  else                                    => ""
}

// 10:00 is on the day that a test's clock starts, and +10:00 is on the next. Any other time is
// already in RFC 3339.
fn date(time: Str) -> Text {
  if time.strip_prefix("+") is some(rest) { return "2027-03-02T{rest}:00Z" }
  if time.has('T') { time } else { "2027-03-01T{time}:00Z" }
}

// A line is a command's type and then its fields' values, as in "book ann oak 10:00 11:00 900".
// `setup` and `public` are written as JSON.
pub fn command(line: Str, number: Int, terminal: Str? = none, key: Str = desk_key) -> Text {
  words = line.words().list()
  names = fields_of(words[0]).words().list()
  var fields = request(words[0], key, number)
  for at, word in words[1..] {
    fields = match names[at] {
      "setup" | "public" => fields.raw(names[at], word)
      "start" | "end" | "to_start" | "to_end" => fields.put(names[at], date(word))
      else => fields.put(names[at], word)
    }
  }

  if terminal is some(id) { fields = fields.put("terminal", id) }
  fields.finish()
}

// ## Devices and phones

pub const highest_number = (1 << 53) - 1

pub data OfferedService is Json {
  service: Text = "cast",
  address: Text = "10.0.0.5:8009",
  txt: List<Text>? = none,
}

pub fn announcement(
  key: Str,
  number: Int,
  name: Str = "TV",
  lifetime: Int = 60,
  services: List<OfferedService> = [OfferedService {}],
) -> Text {
  request("announce", key, number)
    .put("name", name)
    .put("lifetime", lifetime)
    .put("services", services)
    .finish()
}

pub fn subscription(
  key: Str,
  number: Int = 1,
  types: List<Text> = ["cast"],
  known: List<Text>? = none,
) -> Text {
  var fields = request("subscribe", key, number).put("services", types)
  if known is some(tags) { fields = fields.put("known", tags) }
  fields.finish()
}

// These tags are well formed, and aren't those of any entry.
pub fn made_up_tags(count: Size) -> List<Text> { List.filled_by(count, i => i.zero_pad(16)) }

pub fn renewal(session: Str, key: Str, clears: Int? = none) -> Text {
  var fields = about("renew", session).put("key", key)
  if clears is some(count) { fields = fields.put("clears", count) }
  fields.finish()
}

pub fn ack(session: Str, number: Int) -> Text {
  about("ack", session).put("number", number).finish()
}

pub fn unsubscription(session: Str) -> Text { about("unsubscribe", session).finish() }

// ## For requests that break the rules

pub fn request(kind: Str, key: Str, number: Int) -> json.Writer {
  json.object().put("type", kind).put("key", key).put("number", number)
}

pub fn about(kind: Str, session: Str) -> json.Writer {
  json.object().put("type", kind).put("session", session)
}

// Returns the request with this JSON as the field's value.
pub fn with_field(datagram: Str, name: Str, value: Str) -> Text {
  doc = json.parse(datagram)
  var fields = json.object().raw(name, value)  // Of two values for a name, the first wins.
  for it in doc.root().entries() { fields = fields.put(it.name, doc.at(it.name).raw()) }
  fields.finish()
}
