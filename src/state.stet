// The tanks, which all connections share. A change runs on a draft, so one that's refused leaves
// them as they were.
import shared_state { SharedState, Table, Visitor }
import ./reef { Reef }
import ./refusal { Refusal }
import ./units { Name, TankSize }

const max_tanks = 100

pub shared port Shared = SharedState<State>

pub type State { tanks: Table<Text, Reef> = Table() }

fn State.visit_tables(edit self, edit visitor: Visitor) {
  @tanks.visit_with_rows(edit visitor, Reef.visit_tables)
}

pub fn new() -> SharedState<State> { shared_state.new(State {}, State.visit_tables) }

pub fn State.names(self) -> List<Text> { @tanks.keys().sorted() }

pub fn State.create(edit self, name: Name, size: TankSize) {
  if @tanks.has(name) { fail Refusal.exists }
  if @tanks.size() >= max_tanks { fail Refusal.quota }
  @tanks.put(name, Reef(size))
}

pub fn State.drop(edit self, name: Name) {
  if not @tanks.has(name) { fail Refusal.no_tank }
  @tanks.remove(name)
}

pub fn State.tank(self, name: Name) -> read Reef fails Refusal {
  @tanks.get(name) else fail Refusal.no_tank
}

pub fn State.tank_to_edit(edit self, name: Name) -> edit Reef fails Refusal {
  edit tank = @tanks.get_to_edit(name) else fail Refusal.no_tank
  tank
}
