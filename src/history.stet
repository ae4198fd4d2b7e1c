// The latest doses, numbered from 1 so that a script can carry on from where it left off.
import shared_state { Table, Visitor }
import ./doser { Dose }
import ./units { tally }

const max_entries = 10_000
const page_size = 1_000

pub data Entry { number: Int, dose: Dose }

pub type History {
  pub readonly recorded: ProofOnly<List<Dose>> = proof_only([]),  // every dose, from the start
  by_number: Table<Int, Dose> = Table(),
  count: Int = 0,
}
  claim @count == @recorded.size
  claim every i in max(@count - max_entries, 0)..@count { @by_number.get(i + 1) == @recorded[i] }

pub fn History.new() -> History { History {} }

pub fn History.visit_tables(edit self, edit visitor: Visitor) {
  claim @recorded == old @recorded

  @by_number.visit(edit visitor)
}

pub fn History.record(edit self, dose: Dose) {
  claim @recorded == old @recorded + [dose]

  tally(edit @count, 1)
  @by_number.put(@count, dose)
  if @count > max_entries { @by_number.remove(@count - max_entries) }
  @recorded = proof_only(@recorded + [dose])
}

pub fn History.page_after(self, number: Int) -> List<Entry> {
  claim is_page_of(result, @recorded, number)

  skipped = number.clamp(max(@count - max_entries, 0), @count)
  var page = List<Entry>()
  for i in 0..min(@count - skipped, page_size) {
    invariant page.size == i
    invariant every j, entry in page {
      entry.number == skipped + j + 1 and entry.dose == @recorded[skipped + j]
    }

    next = skipped + i + 1
    page.push(Entry { number: next, dose: @by_number.get(next) else panic("a dose is missing") })
  }

  page
}

// A page has the doses after that number, in order and with none left out. It holds up to 1,000,
// and reaches back no further than the latest 10,000.
pub spec fn is_page_of(page: [Entry], doses: [Dose], after: Int) -> Bool {
  skipped = min(max(max(after, doses.size - 10_000), 0), doses.size)
  page.size == min(doses.size - skipped, 1_000) and every i, entry in page {
    entry.number == skipped + i + 1 and entry.dose == doses[skipped + i]
  }
}
