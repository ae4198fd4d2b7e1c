// The additives and their pumps. Every dose, whoever asks for it, is given by `Doser.give`.
import shared_state { Table, Visitor }
import ./refusal { Refusal }
import ./units { day, liter, Minute, Name, Volume }
import ./water { Mineral }

const max_additives = 16
const max_manual_doses_per_day = 1_000

// How far 1 ml raises its mineral in 100 liters, as on a bottle's label.
pub type Strength = F64 where 0.000_001 <= it <= 10_000.0

pub data Additive {
  name: Name,
  mineral: Mineral,
  strength: Strength,
  daily_limit: Volume,
  stock: Volume,
}

// The mineral's level in the bottle.
pub fn Additive.concentration(self) -> F64 { @strength * 100_000.0 }

pub type AdditiveId = Size  // stands for one name, for good
pub type Source = manual | auto
pub data Dose { at: Minute, additive: AdditiveId, volume: Volume, source: Source }

pub type MixingTime = Int where 1 <= it <= day  // The doser remembers a day's doses.

pub type Doser {
  pub readonly additives: Map<AdditiveId, Additive> = Map(),  // the shelf, in the order of adding
  names: Table<AdditiveId, Name> = Table(),                   // every name that has been on it
  ids: Table<Name, AdditiveId> = Table(),
  pub readonly mixing_time: MixingTime = 30,
  reactions: Table<(AdditiveId, AdditiveId), Bool> = Table(),  // with the lower id first
  pub readonly given: ProofOnly<List<Dose>> = proof_only([]),  // every dose, from the start
  pub readonly latest: Minute = 0,
  recent: List<Dose> = [],
}
  claim every dose in @given { dose.at <= @latest and @names.has(dose.additive) }
  claim @recent == @given.filter(dose => dose.at > @latest - day)
  claim every i, dose in @recent {
    every earlier in @recent[..i] { earlier.at <= dose.at }
  }

  claim every id, additive in @additives { @names.get(id) == additive.name }
  claim every id, additive in @additives {
    every other_id, other in @additives { other_id == id or other.name != additive.name }
  }

  // A name has one id for good, so what's claimed of an id holds however often it's added again.
  claim every id: AdditiveId {
    if @names.get(id) is some(name) { id < @names.size() and @ids.get(name) == id }
  }

  claim every name: Name {
    if @ids.get(name) is some(id) { @names.get(id) == name }
  }

  claim every method { @has_names_of(old self) }

  // Only what's on the shelf is dosed, and only `add` puts anything there.
  claim every method { @has_dosed_from_shelf_of(old self) }
  claim every method except [add] { @has_added_nothing_since(old self) }

  // A day's total always fits in a Volume, since every limit does.
  claim every id: Int {
    every end: Int { days_total(@given, id, end) <= 1_000_000 * liter }
  }

  // Nothing takes an additive's total over its limit in any 24 hours, wherever they start. A total
  // can be over it only if the limit was lowered afterward, and then it doesn't grow.
  claim every method {
    every id, additive in @additives {
      every end: Int {
        days_total(@given, id, end) <= max(additive.daily_limit, days_total(old @given, id, end))
      }
    }
  }

  // Each new dose comes at least the mixing time after every dose that it reacts with.
  claim every method {
    every i in old @given.size..@given.size {
      every earlier in @given[..i] {
        if @reacts(earlier.additive, @given[i].additive) {
          @given[i].at - earlier.at >= @mixing_time
        }
      }
    }
  }

  // No dose and no reaction is ever forgotten.
  claim every method { @has_doses_of(old self) }
  claim every method {
    every a: AdditiveId {
      every b: AdditiveId {
        if (old self).reacts(a, b) { @reacts(a, b) }
      }
    }
  }

  // An additive keeps its id and its label until it's removed, and only `set_limit` changes its
  // limit.
  claim every method except [remove] { @has_additives_of(old self) }
  claim every method except [set_limit, remove] { @has_limits_of(old self) }

// That's the id's name, whether or not it's on the shelf.
pub spec fn Doser.calls(self, id: AdditiveId, name: Name) -> Bool { @names.get(id) == name }

pub spec fn Doser.has_names_of(self, before: Doser) -> Bool {
  every id: AdditiveId {
    not before.names.has(id) or @names.get(id) == before.names.get(id)
  }
}

pub spec fn Doser.has_on_shelf(self, name: Name) -> Bool {
  any _, additive in @additives { additive.name == name }
}

pub spec fn Doser.has_dosed_from_shelf_of(self, before: Doser) -> Bool {
  every i in before.given.size..@given.size { before.additives.has(@given[i].additive) }
}

pub spec fn Doser.has_added_nothing_since(self, before: Doser) -> Bool {
  every id, _ in @additives { before.additives.has(id) }
}

// That additive is last on the shelf, and is the only new one.
pub spec fn Doser.has_added(self, before: Doser, additive: Additive) -> Bool {
  @additives.size == before.additives.size + 1
    and identical(@additives.value_at(before.additives.size), additive)
    and every id, other in @additives { before.additives.has(id) or other.name == additive.name }
}

// That name is off the shelf, and nothing else has changed.
pub spec fn Doser.has_only_removed(self, before: Doser, name: Name) -> Bool {
  identical(self, Doser { ..before, additives: @additives })
    and @has_added_nothing_since(before)
    and every id, was in before.additives {
      if was.name == name { not @additives.has(id) } else { identical(@additives.get(id), was) }
    }
}

pub spec fn Doser.has_limits_of(self, before: Doser) -> Bool {
  every id, was in before.additives { @additives.get(id)?.daily_limit == was.daily_limit }
}

pub spec fn Doser.has_reactions_of(self, before: Doser) -> Bool {
  identical(@reactions, before.reactions)
}

pub spec fn Doser.has_doses_of(self, before: Doser) -> Bool {
  @given.size >= before.given.size and @given[..before.given.size] == before.given
}

pub spec fn Doser.has_additives_of(self, before: Doser) -> Bool {
  every id, was in before.additives {
    @additives.has(id)
      and @additives[id].name == was.name
      and @additives[id].mineral == was.mineral
      and identical(@additives[id].strength, was.strength)
  }
}

// How much of an additive was given in the 24 hours that end with that minute.
spec fn days_total(doses: [Dose], id: Int, end: Int) -> Int {
  doses.sum(dose => if dose.additive == id and end - 24 * 60 < dose.at <= end {
    dose.volume
  } else {
    0
  })
}

pub fn Doser.new() -> Doser { Doser {} }

pub fn Doser.visit_tables(edit self, edit visitor: Visitor) {
  @names.visit(edit visitor)
  @ids.visit(edit visitor)
  @reactions.visit(edit visitor)
}

// ## Additives

// A name that's added again gets its old id, so that its doses and reactions still bind it.
pub fn Doser.add(edit self, take additive: Additive) {
  claim succeeds == (not (old self).has_on_shelf(additive.name) and old @additives.size < 16)
  claim if succeeds { @has_added(old self, additive) } else { identical(self, old self) }

  if @additives.any((_, other) => other.name == additive.name) { fail Refusal.exists }
  if @additives.size >= max_additives { fail Refusal.quota }
  id = @ids.get(additive.name) else @names.size()
  @names.put(id, additive.name)
  @ids.put(additive.name, id)
  @additives[id] = additive
}

// Its doses and reactions stay, since what it put in the water may still be mixing.
pub fn Doser.remove(edit self, id: AdditiveId) { @additives.retain((other, _) => other != id) }

pub fn Doser.find(self, name: Name) -> AdditiveId {
  claim if succeeds { @additives.get(result)?.name == name }
  claim succeeds == @has_on_shelf(name)

  for id, additive in @additives {
    if additive.name == name { return id }
  }

  fail Refusal.no_additive
}

pub fn Doser.name_of(self, id: AdditiveId) -> Name {
  claim @calls(id, result)

  @names.get(id) else panic("an id has no name")
}

pub fn Doser.set_limit(edit self, id: AdditiveId, limit: Volume) {
  require @additives.has(id)

  @additives[id].daily_limit = limit
}

pub fn Doser.set_stock(edit self, id: AdditiveId, stock: Volume) {
  require @additives.has(id)

  @additives[id].stock = stock
}

// ## Reactions

pub fn Doser.mark_reacting(edit self, a: AdditiveId, b: AdditiveId) {
  claim if a != b { succeeds and @reacts(a, b) and @reacts(b, a) }

  if a == b { fail Refusal.same }
  @reactions.put((min(a, b), max(a, b)), true)
}

pub fn Doser.reacts(self, a: AdditiveId, b: AdditiveId) -> Bool {
  @reactions.has((min(a, b), max(a, b)))
}

pub fn Doser.set_mixing_time(edit self, minutes: MixingTime) { @mixing_time = minutes }

// How many more minutes an additive has to wait for those that it reacts with.
pub fn Doser.mixing_wait(self, id: AdditiveId, now: Minute) -> Int {
  require now >= @latest
  claim result >= 0
  claim (result == 0) == @is_mixed_for(id, now)

  last = @recent.last_where(dose => @reacts(dose.additive, id)) else return 0
  max(@mixing_time - (now - last.at), 0)
}

spec fn Doser.is_mixed_for(self, id: AdditiveId, now: Int) -> Bool {
  every dose in @given {
    if @reacts(dose.additive, id) { now - dose.at >= @mixing_time }
  }
}

// ## Doses

// How much more of an additive its limit allows at this minute.
pub fn Doser.allowance(self, id: AdditiveId, now: Minute) -> Volume {
  proved require @additives.has(id)
  require now >= @latest
  claim never panics
  claim result == max(@additives[id].daily_limit - days_total(@given, id, now), 0)

  prove @recent.sum(dose => if dose.additive == id and dose.at > now - day {
    Int(dose.volume)
  } else {
    0
  }) == days_total(@given, id, now)

  used = @recent.sum(dose => if dose.additive == id and dose.at > now - day {
    Int(dose.volume)
  } else {
    0
  })

  max(@additives[id].daily_limit - used, 0)
}

fn Doser.is_over_quota(self, dose: Dose) -> Bool {
  dose.source is :manual
    and @recent.count(other => other.source is :manual and other.at > dose.at - day)
      >= max_manual_doses_per_day
}

pub spec fn Doser.permits(self, dose: Dose) -> Bool {
  @additives.get(dose.additive) is some(additive)
    and 0 < dose.volume <= additive.stock
    and days_total(@given, dose.additive, dose.at) + dose.volume <= additive.daily_limit
    and @is_mixed_for(dose.additive, dose.at)
    and not @is_over_quota(dose)
}

// The limit, the bottle and the mixing time allow at least a microliter.
pub spec fn Doser.is_ready(self, id: AdditiveId, now: Minute) -> Bool {
  @permits(Dose { at: now, additive: id, volume: 1, source: :auto })
}

// A dose of that additive has held up only itself and those that it reacts with.
pub spec fn Doser.is_as_ready_as(self, before: Doser, given: AdditiveId, now: Minute) -> Bool {
  every id: AdditiveId {
    if id != given and not before.reacts(given, id) and before.is_ready(id, now) {
      @is_ready(id, now)
    }
  }
}

pub fn Doser.give(edit self, dose: Dose) {
  require @additives.has(dose.additive) and dose.at >= @latest
  claim @given == if succeeds { old @given + [dose] } else { old @given }

  // A dose is refused only for a reason.
  claim succeeds == (old self).permits(dose)
  claim @is_as_ready_as(old self, dose.additive, dose.at)

  if dose.volume == 0 { fail Refusal.range }
  if dose.volume > @allowance(dose.additive, dose.at) { fail Refusal.limit }
  if dose.volume > @additives[dose.additive].stock { fail Refusal.empty }
  if @mixing_wait(dose.additive, dose.at) > 0 { fail Refusal.mixing }
  if @is_over_quota(dose) { fail Refusal.quota }

  proof later_cutoff_wins(@given, @latest - day, dose.at - day)
  @additives[dose.additive].stock -= dose.volume
  @latest = dose.at
  @recent.retain(earlier => earlier.at > dose.at - day)
  @recent.push(dose)
  @given = proof_only(@given + [dose])
}

proof fn later_cutoff_wins(doses: [Dose], earlier: Int, later: Int) {
  require earlier <= later
  claim doses.filter(dose => dose.at > earlier).filter(dose => dose.at > later)
    == doses.filter(dose => dose.at > later)

  if doses.size > 0 { later_cutoff_wins(doses[..doses.size - 1], earlier, later) }
}
