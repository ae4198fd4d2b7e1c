// The latest doses, numbered from 1 so that a script can carry on from where it left off.
import ./doser { Dose }

const max_entries = 10_000
const page_size = 1_000

pub data Entry { number: Int, dose: Dose }

pub type History { entries: Deque<Entry> = Deque() }

pub fn History.new() -> History { History {} }

pub fn History.record(edit self, dose: Dose) {
  @entries.push_back(Entry { number: (@entries.last()?.number else 0) + 1, dose })
  if @entries.size > max_entries { _ = @entries.pop_front() }
}

pub fn History.page_after(self, number: Int) -> List<Entry> {
  var page = @entries.filter(entry => entry.number > number).into_list()
  page.truncate(page_size)
  page
}
