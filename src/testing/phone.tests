// A phone, as README.md describes it.
import ../view { Entry, Tag }
import ../wire { Reply }
import ./requests

// Every phone in these tests keeps its list in one of these, whatever else it does its own way.
pub type PhoneList { pub readonly entries: List<Entry> = [], pub readonly last_number: Int = 0 }

pub fn PhoneList.new() -> PhoneList { PhoneList {} }

// This also checks that the list never has a name twice, even partway through an update.
pub fn PhoneList.apply(edit self, number: Int, goodbyes: [Tag], announcements: [Entry]) {
  if number <= @last_number { return }
  @last_number = number
  @entries.retain(it => not goodbyes.has(it.tag))
  for added in announcements {
    @entries.push_unique(added)
    namesakes = @entries.filter(it => it != added and it.name.equals_no_case_ascii(added.name))
    expect namesakes.all(it => it.device == added.device and it.service != added.service)
  }
}

// Each session numbers its own updates.
pub fn PhoneList.start_session(edit self) { @last_number = 0 }

pub fn PhoneList.clear(edit self) { @entries.clear() }

pub fn PhoneList.tags(self) -> List<Text> { @entries.map(it => it.tag) }

// A device is there once for each of its services.
pub fn PhoneList.devices(self) -> List<Text> { @entries.map(it => it.device).sorted() }

// It follows all of README.md's steps, and returns each request for the test to deliver or lose.
pub data Phone {
  key: Text = "",
  types: List<Text> = ["cast"],
  request_number: Int = 0,
  session: Text? = none,
  list: PhoneList = PhoneList(),
  clears: Int = 0,
  wait: Int = 0,     // seconds until it next renews, or tries again to subscribe
  silence: Int = 0,  // seconds since its last `renewed`, or since it cleared its list
}

pub fn Phone.subscribe(edit self) -> Text {
  @session = none
  @request_number += 1
  @clears = 0
  @wait = 3
  requests.subscription(@key, @request_number, @types, known: @list.tags())
}

pub fn Phone.keep_alive(edit self) -> Text {
  session = @session else return @subscribe()
  @wait = 15
  requests.renewal(session, @key, @clears)
}

pub fn Phone.clear(edit self) {
  @list.clear()
  @clears += 1
  @silence = 0
  if @session is not none { @wait = 0 }
}

// Returns what the phone sends by itself when a second has passed.
pub fn Phone.take_second(edit self) -> Text? {
  @wait -= 1
  @silence += 1
  if @silence >= 60 { @clear() }
  if @wait <= 0 { @keep_alive() } else { none }
}

// Returns the phone's answer.
pub fn Phone.receive(edit self, reply: Reply) -> Text? {
  match reply {
    :subscribed(it) if it.number == @request_number and @session is none => {
      @session = it.session
      @list.start_session()
      @keep_alive()
    }
    :update(update) if update.session == @session and update.number >= @list.last_number => {
      @list.apply(update.number, update.goodbyes, update.announcements)
      requests.ack(update.session, update.number)
    }
    :renewed(it) if it.session == @session => {
      @silence = 0
      none
    }
    :ended(it) if it.session == @session => @subscribe()
    :refused(it) if it.number == @request_number and it.reason is :bad_key and @session is none => {
      @list.clear()
      none
    }
    else => none
  }
}
