# Reef tank dosing controller

A server of simulated reef tanks, where a reef keeper's scripts can make mistakes harmlessly. In
each tank, water evaporates and corals consume minerals. A controller tops it off, changes its
water, learns its consumption from your test results and doses toward your targets. It also keeps
its own books, and latches an alarm when the level sensor disagrees with them.

    stet build
    tmp/main --listen 127.0.0.1:7333

Tanks are kept in memory until the server stops. There's no sign-in, so listen only where you trust
everyone who can connect.

## A session
Connect with any TCP client, and send the lines that are marked `>`. This sets up two additives that
react, lets two tests reveal the consumption, and then raises alkalinity from 7 toward 9 dKH:

    > new reef 200L
    ok
    > additive reef soda alkalinity 0.05 60ml 2L
    ok
    > additive reef lime calcium 0.4 60ml 2L
    ok
    > react reef soda lime
    ok
    > test reef alkalinity 8
    ok
    > run reef 2d
    ok minute=2880 alarm=none sensor_l=200.000 top_off=idle topped_off_l=6.000 fresh_l=194.000 saltwater_l=200.000 owed_ml=0.000
    > test reef alkalinity 7
    ok
    > target reef alkalinity 9 soda
    ok
    > run reef 2881m
    ok minute=5761 alarm=none sensor_l=199.877 top_off=idle topped_off_l=11.800 fresh_l=188.200 saltwater_l=200.000 owed_ml=0.000 warnings=1
    > warnings reef
    ok lines=1
    warning=off_target mineral=alkalinity
    > minerals reef
    ok lines=3
    mineral=alkalinity level=7.999 daily_use=0.500 target=9.000 additive=soda pace=0.500
    mineral=calcium level=unknown daily_use=unknown target=off
    mineral=magnesium level=unknown daily_use=unknown target=off
    > history reef 47
    ok lines=1
    number=48 minute=5760 additive=soda ml=1.666 source=auto
    > dose reef soda 25ml
    err limit that would exceed the additive's limit for 24 hours
    > dose reef lime 5ml
    err mixing an additive that it reacts with is still mixing

Now the sensor sticks just below full, and asks for fresh water forever. It gets about a liter:

    > sensor reef stuck 199.7L
    ok
    > run reef 1h
    ok minute=5821 alarm=reads_low alarm_minute=5766 sensor_l=199.700 top_off=locked topped_off_l=12.800 fresh_l=187.200 saltwater_l=200.000 owed_ml=0.000
    > truth reef
    ok water_l=200.754 salinity=34.868 alkalinity=7.990 calcium=404.326 magnesium=1343.718 evaporated_l=12.127 spilled_l=0.000

## The protocol
A request is one line of words. The reply is `ok`, perhaps with `key=value` fields, or
`err CODE message` (src/refusal.stet lists them). `ok lines=N` is followed by N lines. The server
closes the connection after a line that isn't a command or is over 1,024 bytes, and after ten idle
minutes.

A volume is written `20L` or `2.5ml`, to the microliter, and a time `90m`, `12h` or `7d`. A mineral
is `alkalinity` (in dKH), `calcium` or `magnesium` (in ppm). Salinity is in ppt.

| Tanks | |
|-|-|
| `help`, `tanks` | List the commands, or the tanks. |
| `new TANK VOLUME`, `drop TANK` | Make or remove a tank. It starts full of new saltwater: 35 ppt, 8 dKH, 420 ppm calcium and 1,350 ppm magnesium. |
| `run TANK TIME` | Move the tank's clock, which otherwise stands still, and return its status. |
| `status TANK` | The alarm, the sensor's reading, the fresh water added so far, the reservoirs, and the drained water that's still owed. `top_off` is `idle`, `pumping`, `paused` by a water change or `locked` by the alarm. While there are any warnings, it ends with `warnings=N`. |
| `warnings TANK` | What needs your attention now (see Warnings). |

| Water | |
|-|-|
| `stock TANK fresh VOLUME`, `stock TANK saltwater VOLUME` | Set what a reservoir holds. Each starts with a tankful. |
| `change TANK VOLUME` | Drain that much, up to half the tank, and then replace it with saltwater. The pumps move 0.5% of the tank a minute. |
| `drain TANK VOLUME`, `fill TANK VOLUME` | The two halves of a change. No fresh water goes in until all that was drained has been filled. |
| `expect TANK LEAST MOST` | Tell the controller what volume evaporates in a day. It starts at 1% to 2% of the tank. |
| `test TANK salinity LEVEL` | Enter a salinity test, as a check on the sensor. |
| `reset TANK [VOLUME]` | Clear the alarm. VOLUME is how much water you see in the tank, which a script takes from `truth`. If the sensor reads over 0.5% of the tank from it, the reply is `err sensor`, with any alarm or none. Without it, `reads_low`, `reads_high` and `salinity` get `err unchecked`. |

| Dosing | |
|-|-|
| `additive TANK NAME MINERAL STRENGTH LIMIT BOTTLE` | Add an additive. STRENGTH is how far 1 ml raises 100 liters, LIMIT is the volume allowed in any 24 hours, and BOTTLE is the volume in stock. |
| `remove TANK ADDITIVE` | Take it off the shelf, which frees its name and its place. While a target uses it, the reply is `err in_use`. Its doses stay in the history, the water and the estimates, and what it reacts with still waits for the last one to mix. If you add that name again, it's listed last, its doses of the last 24 hours count toward the new limit, and it reacts with all that it did before. So give a different product a different name. |
| `limit TANK ADDITIVE VOLUME`, `bottle TANK ADDITIVE VOLUME` | Set its limit, or what its bottle holds. |
| `react TANK ADDITIVE ADDITIVE` | Mark two additives as reacting, for good, even if one is removed and added again. |
| `mixing TANK TIME` | Set the mixing time, from a minute to a day. It starts at 30 minutes. |
| `dose TANK ADDITIVE VOLUME` | Dose by hand, at once. |
| `test TANK MINERAL LEVEL` | Enter a test result. Two give a daily consumption once they're 2 days apart for alkalinity, or 5 for calcium and magnesium, with no alarm between them (see below for the exceptions). During an alarm, or when the sensor reads over 0.5% from full (less any drained water), a test only sets the level, and the reply is `ok consumption=skipped`. To correct a typo, send it again within the hour, even if an alarm came between. A guard may hold the result instead (see Guards). |
| `consumption TANK MINERAL LEVEL` | Set the daily consumption, even before any test. It stays until a later test gives another, and correcting a typo doesn't take it back. That mineral's tests from earlier minutes stop counting toward a measurement. Those in the same minute count, whether you send them before or after. |
| `target TANK MINERAL LEVEL ADDITIVE [PACE]` | Once there's a test, dose hourly to replace consumption and climb to LEVEL by PACE a day. The usual pace is 0.5 dKH, 10 ppm calcium or 25 ppm magnesium. |
| `target TANK MINERAL off` | Stop that dosing. |
| `guard TANK MINERAL AGE JUMP` | Guard a mineral against old tests and wrong ones (see Guards). AGE is 1h to 366d, and JUMP at least 0.001. Sending it again changes only those two. |
| `guard TANK MINERAL off` | Remove the guard, and drop any held result. |
| `minerals TANK` | Each mineral's estimated level, consumption and target. A guarded one's line ends with its `jump`, and the `minutes_left` until its test is AGE old, or 0 if that's past or there's none. |
| `additives TANK` | Each additive's stock, what its limit still allows, and how long it has to wait. |
| `history TANK [NUMBER]` | Up to 1,000 doses, from the oldest or from after that one. |

| The simulation, which the controller can't see | |
|-|-|
| `truth TANK` | What's really in the tank. Take your test results from here. |
| `evaporation TANK VOLUME` | Set a day's evaporation. It starts at 1.5% of the tank. |
| `uptake TANK MINERAL LEVEL` | Set what the corals consume in a day. It starts at 0.5 dKH, 3.5 ppm calcium and 0.3 ppm magnesium. |
| `sensor TANK stuck VOLUME`, `sensor TANK drift VOLUME`, `sensor TANK honest` | Make the sensor stick at a reading, drift by that much a day (`-1L` reads ever lower), or tell the truth. |

When any alarm goes off, the tests so far stop counting toward later measurements. The estimated level
carries on, and so does the consumption, until tests made after the reset give another.

A measurement passes over any earlier test whose result, as you entered it, is over four times the new
one or under a quarter of it. If that leaves none, the consumption stays. The new test still sets the
level, and later ones may be measured from it. That catches a slipped decimal
point, however late you correct it. But **a smaller typo is still believed,** and a true fall to under
a quarter gives no consumption.

A kit's error still passes into the estimate of consumption, and the controller doses by that until
a later test gives another. Magnesium results that are 20 ppm too far apart after 5 days add 4 ppm a
day.

So that water changes can't multiply that error, the 2 or 5 days have to be met both by the clock and
after allowing for them. Replacing a share of the water takes about that share off the span so far,
so changing half the tank about halves it. If the test that would be measured from falls short, the
consumption stays. **Frequent big changes can prevent a measurement altogether,** and then you have to
set one with `consumption`. For calcium and magnesium, a change of 35% just before each weekly test is
enough.

The *fullness* is the sensor's reading plus the drained water that's still owed. If an automatic dose
would take it over 105% of the tank, that turn passes with no dose, as a paused mineral's does (see
Guards), and the mineral may fall short. Manual doses aren't checked. **This trusts the sensor:** one
that reads low lets doses overflow the tank, and one that reads high can stop them, even after it has
raised the alarm.

There can be 100 tanks, of 1 to 100,000 liters. Each has up to 16 additives at a time, takes 1,000
manual doses a day and remembers its last 10,000 doses. It also remembers each removed additive's name
and reactions, until it's dropped. One `run` lasts up to 366 days, which holds up other clients for up
to about a quarter of a second. A volume is at most a million liters, and a level or a strength at
most 10,000.

A tank remembers a week of tests, and any older one that a far result could still be measured from.
That's few, unless the results only ever fall or rise. Each year of such hourly tests, of all three
minerals, takes about 3 MB and adds up to half a second to the longest `run`. An alarm or
`consumption` starts that afresh.

## Guards
Minerals start unguarded, and then the controller believes any test, forever.

With a guard, a test that's more than JUMP from the estimated level is held, and the reply is
`ok result=held`, even during an alarm. It changes no level, consumption or age, and corrects no typo.
If it was right, test again: a result within JUMP of the one that's held is accepted. Any other that's
far from the estimate is held in that one's place. A mineral's first test is always accepted. An
accepted test drops the held result, and time and resets don't. Levels are compared as they're
printed, to three decimals.

A guarded mineral's automatic dosing pauses:
- while its last accepted test is AGE old or more. Tests from before the guard count, and so do those
  that skipped consumption.
- from when a result that's above the estimate is held, since the tank may be overdosed, until a test
  is accepted or the guard is removed. A low result that's held in its place doesn't end the pause.

A paused mineral's hourly turns pass with no dose, and hold up no other additive. Afterward it catches
up only at the target's pace. You can still dose it by hand.

## Warnings
`warnings TANK` lists what's true now, by mineral and then in this order, with `overfull` and `fresh`
last. A warning raises no alarm, stops nothing and needs no reset.

| Line | When |
|-|-|
| `warning=held mineral=M result=5.300` | A result is held. |
| `warning=stale mineral=M` | It has no accepted test, or its guard's AGE is reached. |
| `warning=consumption mineral=M` | Its consumption is unknown, so the estimate doesn't fall and nothing is dosed to replace it. A consumption of 0 is known. |
| `warning=off_target mineral=M` | The estimate is over 1 dKH, 20 ppm calcium or 50 ppm magnesium from the target, either way, as they're printed. |
| `warning=limit mineral=M need_ml=20.000` | The additive's limit is under a day's need. |
| `warning=bottle mineral=M days_left=6` | The bottle is empty, or holds under 7 days' need. |
| `warning=overfull` | The fullness is over 102% of the tank. |
| `warning=fresh days_left=2` | The fresh reservoir holds under 3 days of the most evaporation that you expect. |

Those from `stale` to `bottle` apply only to a mineral with a target, guarded or not. A day's need is
the volume of the target's additive that replaces a day's consumption in a full tank, to the nearest
microliter, or 0 if the consumption is unknown. Days are rounded down, and an empty bottle has 0.

## The alarm
| `alarm=` | |
|-|-|
| `reads_low` | More water has gone in than the readings and the expected evaporation explain, by over 0.5% of the tank. The sensor reads low, or the tank is losing more water than you said. |
| `reads_high` | Less has gone in, by the same margin. The sensor reads high, or less evaporates than you said. |
| `salinity` | A salinity test is over 2% from what the sensor and the salt put in would give. This catches a drift that's slow enough to pass for evaporation, unless water changes correct the salinity as fast as the drift moves it. |
| `no_fresh_water` | The tank needs fresh water, and the reservoir is empty. |
| `unfinished_change` | A water change has been open for over a day, or several have with no minute between them. |

Resetting one of the first three starts the books afresh from the sensor's current reading. **The
controller takes your word for the volume,** so look at the water line. If you only repeat what a
lying sensor says, it's believed, and the top-off can flood the tank.

## What's proved
The proofs are about one tank. They start from a command that has been parsed, and end before a
reply is put into words. They assume that the standard library works as it says.

**Doses**
- No dose, manual or automatic, takes an additive's total for any 24 hours over its current limit.
- Each dose comes at least the mixing time after every dose that it's marked as reacting with.
- `limit`, `mixing` and `react` set what you sent. Nothing else changes the mixing time, or the limit
  of an additive that's on the shelf.
- A dose that the limit and the mixing time allow is given, unless it's of nothing, the bottle is
  short or the quota of manual doses is used up.
- Each dose is recorded with the tank's minute, and comes from the bottle of the additive that it
  names. Unless the tank spills, the water gains that additive's mineral at its strength, and no
  other. No additive gets in any other way.
- `history` gets those same doses, numbered in order, with none left out of the latest 10,000.
- The controller never asks for a dose that would be refused.
- No automatic dose takes the fullness over 105%. With an honest sensor, nothing but a manual dose
  takes the water over 105%, even once all that was drained is put back.
- A mineral that's estimated to be below its target does get a dose at its hourly turn, if the limit,
  the mixing time, its guard and the bottle allow it, there's room, and no additive that reacts with it
  is ahead in line. The proof leaves out the time while a fill is pending, and a shortfall or an
  hour's pace that's under 4 microliters of additive or a millionth of a dKH or ppm. It asks for room,
  after that minute's other doses, for the consumption and the full pace since the last turn, or for
  the daily limit if that's less. That a smaller dose goes in when only it would fit is only tested.

How much the controller doses is only tested, so the only proved caps on it are the daily limit and
the 105%.

**Removing an additive**
- `remove` is accepted just when that name is on the shelf and no target uses it. It takes that one
  off and changes nothing else: not the history, the water, an estimate, a target, a reaction or
  another additive. That the others keep their order is only tested.
- After that, no dose has that name, manual or automatic, until you add it again (src/stops.stet).
- If you add that name again, its earlier doses still count toward its limit, and its reactions still
  hold. A past dose never changes its name.

**Guards**
- A guarded mineral gets no automatic dose while its last accepted test is AGE old or more.
- Once a high result is held, it gets none until a test is accepted or its guard is removed, whatever
  else you send (src/stops.stet).
- A guarded mineral's test is held just when it's over JUMP from the estimate and from any result
  that's already held. With no estimate yet, it's accepted. Comparing the levels as they're printed
  is only tested.
- A held test leaves the level, the consumption, the age and the record of tests as they were. Any
  other sets the level, starts the age again and drops the held result.
- Only a mineral test or `guard` changes a guard, its held result or the time of its last test.
  `guard` never changes an estimate, and keeps the held result unless it's `off`.
- Neither a mineral test nor `guard` touches the alarm, the books or the water. What's proved below of
  the alarm and the top-off holds whatever is guarded, paused or warned of.

**Consumption**
- It's never worked out from two tests with an alarm between them, or closer together than 2 days for
  alkalinity and 5 for the others. That's both by the clock and by the controller's allowance for
  water changes. That the allowance is right, and so keeps a kit's error in bounds, is only tested.
- It's never worked out from a test in a minute before you last set it, or from two results, as you
  entered them, where one is over four times the other.
- Only a mineral test or `consumption` changes it. That a test does give one, and the right one, is
  only tested.
- `consumption` sets what you sent, and correcting a typo never brings back the value from before.

**The sensor and the alarm** (src/watch.stet)

Start from any minute's sensor reading. Whatever commands you send and whatever the sensor says,
these hold until you next reset a `reads_low`, `reads_high` or `salinity` alarm:
- The fresh water added is at most what that reading showed to be missing (not counting drained
  water), plus 0.5% of the tank, plus the most that you expected to evaporate since.
- The alarm is on in the very minute that the water lost since, going by the sensor and the pumps, is
  more than 0.5% of the tank outside what you expected to evaporate.
- So if that first reading was true, and the tank really lost what you expected, a sensor that has
  raised no alarm is off by at most 0.5% of the tank plus the gap between the least and the most
  that you expected over that time.

That gap grows by 1% of the tank a day at the starting settings, so a slow drift can stay inside it.
The three rules also hold from a new tank's reading, and start afresh from the reading at each such
reset, which may be 0.5% of the tank from the volume that you sent. Each minute's expected
evaporation is rounded outward to a microliter.

Also:
- After `reads_low`, `reads_high` or `salinity`, the alarm stays on and no fresh water goes in until
  you reset it with a volume that's within 0.5% of the tank of the sensor's reading.
- A reset is accepted just when the table of commands says, and then clears the alarm.
- A stuck sensor raises the alarm within a day, wherever it sticks, if you expect 1% to 2% to
  evaporate and only let time pass. The proof leaves out any day with a water change or a dose, **even
  an automatic one.** Doses that add 1% of the tank a day can hide a stuck sensor for months.
- An honest sensor never gets `reads_low` or `reads_high`, so long as it has always been honest,
  evaporation has stayed in the expected range, and the tank has neither spilled nor run dry.
- As time passes, `no_fresh_water` and `unfinished_change` go off just when the table above says,
  unless another alarm is on. A reset may start a change's day again.
- Only a reset clears or changes the alarm, and no fresh water goes in while it's on.
- After a salinity test that's over 2% from the controller's account of the salt, no fresh water goes
  in until you've reset a `salinity`, `reads_low` or `reads_high` alarm. If you reset another that
  was hiding it, the alarm is back in the next minute. Resetting one of those three wipes the account,
  so the next salinity test is believed, whatever it says.

**Water and salt**
- No fresh water goes in while any drained water hasn't been replaced by saltwater, whatever the
  sensor says.
- A fill pours new saltwater, with its salt and minerals. Top-off and doses leave the salt as it was,
  and top-off the minerals too. These leave out a minute in which the tank spills, at 110%.
  Evaporation removes no salt, and a drain keeps the salinity, to within rounding.
- The tank's volume is exactly what it started with, plus what went in, less what came out.
- The top-off runs in every minute when the sensor reads 0.1% low or more, there's fresh water, and
  there's no alarm or water change. So a new tank that's left to run raises no alarm and never falls
  0.1% below full, until its fresh water runs out or it spills (src/duties.stet).
- If no change is open, one of up to half the tank that there's saltwater for is accepted. Left to
  run, it's drained and refilled within 202 minutes. It drains less only if the tank nears 10%.

**Commands**
- A command that a tank refuses leaves it as it was.
- No line can make the parser panic, and no command or query can make a tank panic, but for the two
  cases under "What's checked at run time".

## What's only tested
- That the controller's account of the salt is right, which is all that catches a slow drift, and
  that a true salinity test raises no alarm.
- That resetting with the true volume, however often, doesn't help a lying sensor flood the tank.
- The estimates, the correction of typos, the size and pace of automatic doses, and that reacting
  additives all get a turn. The proof that a mineral does get its dose assumes that its estimates are
  numbers in range.
- That a guarded mineral's doses are the same as an unguarded one's but for its pauses, and that it
  catches up only at its pace.
- Which warnings are listed, and their numbers.
- That only the pairs that you marked count as reacting, and that the quota is 1,000 manual doses.
  The proofs that a dose does get given take the code's word for both.
- The corals' uptake, and the salt and minerals in a spill.
- That a line is parsed into the command that it spells, the wording of replies and of `history`'s
  lines, and that the simulation's settings and the stocks are set as you asked.
- The table of tanks, connections, and clients that act at the same time.

## What's checked at run time
That a tank's clock and running totals stay under 2^63, which takes over a thousand simulated years
at the largest settings, and the library's own checks as it stores a dose, a name or a reaction. A
failure would end that connection and leave the tank as it was.
