// The latest doses, numbered from 1 so that a script can carry on from where it left off.
import shared_state { Queue, Visitor }
import ./doser { Dose }
import ./units { tally }

const max_entries = 10_000
const page_size = 1_000

pub data Entry { number: Int, dose: Dose }

pub type History { entries: Queue<Entry> = Queue(), count: Int = 0 }

pub fn History.new() -> History { History {} }

pub fn History.visit_tables(edit self, edit visitor: Visitor) { @entries.visit(edit visitor) }

pub fn History.record(edit self, dose: Dose) {
  tally(edit @count, 1)
  @entries.push_back(Entry { number: @count, dose })
  if @entries.size() > max_entries { @entries.pop_front() }
}

pub fn History.page_after(self, number: Int) -> List<Entry> {
  var page = List<Entry>()
  @entries.each(entry => if entry.number > number and page.size < page_size { page.push(entry) })
  page
}
