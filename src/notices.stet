// Lets the desk's task tell the guests' task what to look at again. A notice only makes news
// prompt. What a phone may hear is always read from the store.
import ./ids { DeviceId, StayId }

pub type Subject = stay(StayId) | device(DeviceId)

pub shared port Notices = Board { post, take_all }

pub type Board { subjects: List<Subject> = [] }

pub fn Board.new() -> Board { Board {} }

fn Board.post(edit self, take subject: Subject) { @subjects.push(subject) }

fn Board.take_all(edit self) -> List<Subject> { replace(edit @subjects, []) }
