// Words the server's replies.
import ./history { Entry }
import ./planner { Plan, TestOutcome }
import ./reef { Alarm, Reef }
import ./refusal { Refusal }
import ./units { liters, milliliters }
import ./warnings { Warning }
import ./water { Mineral }

pub fn refused(refusal: Refusal) -> Text { "err {refusal.name} {refusal.message}" }

pub fn listing(lines: [Text]) -> Text {
  var reply = "ok lines={lines.size}"
  for line in lines { reply.add("\n{line}") }
  reply
}

pub table tested(outcome: TestOutcome) -> Str {
  :accepted => "ok"
  :skipped  => "ok consumption=skipped"
  :held     => "ok result=held"
}

// What the controller knows.
pub fn status(reef: Reef) -> Text {
  var fields: List<Text> = [
    "minute={reef.now}",
    alarm_fields(reef.alarm),
    "sensor_l={liters(reef.aquarium.reading())}",
    "top_off={reef.top_off_state().name}",
    "topped_off_l={liters(reef.aquarium.flows.topped_off)}",
    "fresh_l={liters(reef.aquarium.fresh_stock)}",
    "saltwater_l={liters(reef.aquarium.saltwater_stock)}",
    "owed_ml={milliliters(reef.change.owed)}",
  ]
  warning_count = warnings.of(reef).size
  if warning_count > 0 { fields.push("warnings={warning_count}") }
  "ok {fields.join(" ")}"
}

fn alarm_fields(latched: Alarm?) -> Text {
  alarm = latched else return "alarm=none"
  "alarm={alarm.cause.name} alarm_minute={alarm.at}"
}

pub fn warning_list(reef: Reef) -> Text {
  listing(warnings.of(reef).map(warning => "warning={warning_fields(warning)}"))
}

fn warning_fields(warning: Warning) -> Text {
  match warning {
    :held(mineral, level) => "held mineral={mineral.name} result={level.to_fixed(3)}"
    :stale(mineral) => "stale mineral={mineral.name}"
    :consumption(mineral) => "consumption mineral={mineral.name}"
    :off_target(mineral) => "off_target mineral={mineral.name}"
    :limit(mineral, need) => "limit mineral={mineral.name} need_ml={(need / 1_000.0).to_fixed(3)}"
    :bottle(mineral, days) => "bottle mineral={mineral.name} days_left={days}"
    :overfull => "overfull"
    :fresh(days) => "fresh days_left={days}"
  }
}

// What's really in the tank, which only a simulation can tell.
pub fn truth(reef: Reef) -> Text {
  water = reef.aquarium.water
  flows = reef.aquarium.flows
  var reply = "ok water_l={liters(water.volume)} salinity={water.salinity().to_fixed(3)}"
  for mineral in Mineral.all {
    reply.add(" {mineral.name}={water.level_of(mineral).to_fixed(3)}")
  }

  reply + " evaporated_l={liters(flows.evaporated)} spilled_l={liters(flows.spilled)}"
}

pub fn additives(reef: Reef) -> Text {
  var lines = List<Text>()
  for id, additive in reef.doser.additives {
    fields: List<Text> = [
      "name={additive.name}",
      "mineral={additive.mineral.name}",
      "strength={additive.strength}",
      "limit_ml={milliliters(additive.daily_limit)}",
      "allowed_ml={milliliters(reef.doser.allowance(id, reef.now))}",
      "stock_ml={milliliters(additive.stock)}",
      "wait_minutes={reef.doser.mixing_wait(id, reef.now)}",
    ]
    lines.push(fields.join(" "))
  }

  listing(lines)
}

pub fn history(reef: Reef, after: Int) -> Text {
  listing(reef.doses_after(after).map(entry => history_line(reef, entry)))
}

fn history_line(reef: Reef, entry: Entry) -> Text {
  fields: List<Text> = [
    "number={entry.number}",
    "minute={entry.dose.at}",
    "additive={reef.doser.name_of(entry.dose.additive)}",
    "ml={milliliters(entry.dose.volume)}",
    "source={entry.dose.source.name}",
  ]
  fields.join(" ")
}

pub fn minerals(reef: Reef) -> Text {
  listing(reef.planner.plans.map(plan => mineral_line(reef, plan)))
}

fn mineral_line(reef: Reef, plan: Plan) -> Text {
  var fields: List<Text> = [
    "mineral={plan.mineral.name}",
    "level={estimated(plan.estimate.level)}",
    "daily_use={estimated(plan.estimate.daily_use)}",
    target_fields(reef, plan),
  ]
  if plan.guard is some(guard) {
    fields.push("jump={guard.jump.to_fixed(3)}")
    fields.push("minutes_left={guard.minutes_left(plan.estimate, reef.now)}")
  }

  fields.join(" ")
}

fn target_fields(reef: Reef, plan: Plan) -> Text {
  target = plan.target else return "target=off"
  additive = reef.doser.additives[target.additive].name
  "target={target.level.to_fixed(3)} additive={additive} pace={target.pace.to_fixed(3)}"
}

fn estimated(value: F64?) -> Text { value?.to_fixed(3) else "unknown" }
