// A phone, as README.md describes it.
import ../view { Entry, Tag }

// Every phone in these tests keeps its list in one of these, whatever else it does its own way.
pub type PhoneList { pub readonly entries: List<Entry> = [], pub readonly last_number: Int = 0 }

pub fn PhoneList.new() -> PhoneList { PhoneList {} }

// This also checks that the list never has a name twice, even partway through an update.
pub fn PhoneList.apply(edit self, number: Int, goodbyes: [Tag], announcements: [Entry]) {
  if number <= @last_number { return }
  @last_number = number
  @entries.retain(it => not goodbyes.has(it.tag))
  for added in announcements {
    @entries.push_unique(added)
    namesakes = @entries.filter(it => it != added and it.name.equals_no_case_ascii(added.name))
    expect namesakes.all(it => it.device == added.device and it.service != added.service)
  }
}

// Each session numbers its own updates.
pub fn PhoneList.start_session(edit self) { @last_number = 0 }

pub fn PhoneList.clear(edit self) { @entries.clear() }

pub fn PhoneList.tags(self) -> List<Text> { @entries.map(it => it.tag) }

// A device is there once for each of its services.
pub fn PhoneList.devices(self) -> List<Text> { @entries.map(it => it.device).sorted() }
