// Proves, for every script, that dosing which has been stopped stays stopped until the keeper says
// otherwise. The server doesn't run this module.
import ./commands
import ./protocol { Command }
import ./reef { Reef }
import ./units { Level, Name }
import ./water { Mineral }

// After `remove`, no dose has that name, manual or automatic, until the name is added again.
pub fn never_doses_a_removed_additive(
  take reef: Reef,
  name: Name,
  script: [Command],
) -> ProofOnly<Bool> {
  claim result

  _ = commands.run(edit reef, :remove_additive(name)) catch _ { return proof_only(true) }
  spec first = reef.doser.given.size
  for command in script {
    invariant not reef.doser.has_on_shelf(name) and is_never_dosed(reef, name, first)

    if command is :add_additive(additive) and additive.name == name { break }
    _ = commands.run(edit reef, command) catch _ { "refused" }
  }

  proof_only(is_never_dosed(reef, name, first))
}

// Each dose from that one on has another name.
spec fn is_never_dosed(reef: Reef, name: Name, first: Int) -> Bool {
  every i, dose in reef.doser.given { i < first or not reef.doser.calls(dose.additive, name) }
}

// After a result above the estimate is held, no command gives that mineral an automatic dose, until
// one of its tests is accepted or its guard is removed.
pub fn waits_out_a_high_result(
  take reef: Reef,
  mineral: Mineral,
  high: Level,
  script: [Command],
) -> ProofOnly<Bool> {
  proved require reef.planner.plans[Int(mineral)].doubts(high)
  proved require reef.planner.plans[Int(mineral)].estimate.level is some(level) and high > level
  claim result

  _ = commands.run(edit reef, :enter_test(mineral, high)) catch _ { return proof_only(false) }
  spec var is_kept = true
  for command in script {
    invariant is_kept and reef.planner.plans[Int(mineral)].held()?.has_been_high == true

    if command == :clear_guard(mineral) { break }
    spec first = reef.doser.given.size
    _ = commands.run(edit reef, command) catch _ { "refused" }
    spec is_kept = is_kept and gets_no_automatic_dose(reef, mineral, first)

    // The test was accepted, or its reply would have been `ok result=held`.
    if command is :enter_test(tested, _)
        and tested == mineral
        and reef.planner.plans[Int(mineral)].held() is none {
      break
    }
  }

  proof_only(is_kept)
}

// Each automatic dose from that one on is of another mineral.
spec fn gets_no_automatic_dose(reef: Reef, mineral: Mineral, first: Int) -> Bool {
  every i, dose in reef.doser.given {
    i < first
      or dose.source is :manual
      or (reef.doser.additives.get(dose.additive) is some(additive) and additive.mineral != mineral)
  }
}
