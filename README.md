# Reef tank dosing controller

This is a server of simulated reef tanks, where a reef keeper's scripts can make mistakes harmlessly.
In each tank, water evaporates and corals consume minerals. A controller tops it off, changes its
water, learns its consumption from your test results and doses toward your targets. It also keeps
its own books, and latches an alarm when the level sensor disagrees with them.

Build the server and start it:

    stet build
    tmp/main --listen 127.0.0.1:7333

Tanks are kept in memory until the server stops. There's no sign-in, so listen only where you trust
everyone who can connect.

## A first session
Connect with any TCP client, such as `nc 127.0.0.1 7333`, and send the lines that are marked `>`.
This lets two tests reveal the consumption, and then raises alkalinity from 7 toward 9 dKH:

    > new reef 200L
    ok
    > additive reef soda alkalinity 0.05 60ml 2L
    ok
    > test reef alkalinity 8
    ok
    > run reef 2d
    ok minute=2880 alarm=none sensor_l=200.000 top_off=idle topped_off_l=6.000 fresh_l=194.000 saltwater_l=200.000 owed_ml=0.000
    > test reef alkalinity 7
    ok
    > target reef alkalinity 9 soda
    ok
    > run reef 2881m
    ok minute=5761 alarm=none sensor_l=199.877 top_off=idle topped_off_l=11.800 fresh_l=188.200 saltwater_l=200.000 owed_ml=0.000 warnings=1
    > warnings reef
    ok lines=1
    warning=off_target mineral=alkalinity
    > minerals reef
    ok lines=3
    mineral=alkalinity level=7.999 daily_use=0.500 target=9.000 additive=soda pace=0.500
    mineral=calcium level=unknown daily_use=unknown target=off
    mineral=magnesium level=unknown daily_use=unknown target=off
    > history reef 47
    ok lines=1
    number=48 minute=5760 additive=soda ml=1.666 source=auto
    > dose reef soda 25ml
    err limit that would exceed the additive's limit for 24 hours

Now the sensor sticks just below full, and asks for fresh water forever. It gets about a liter:

    > sensor reef stuck 199.7L
    ok
    > run reef 1h
    ok minute=5821 alarm=reads_low alarm_minute=5766 sensor_l=199.700 top_off=locked topped_off_l=12.800 fresh_l=187.200 saltwater_l=200.000 owed_ml=0.000
    > truth reef
    ok water_l=200.754 salinity=34.868 alkalinity=7.990 calcium=404.326 magnesium=1343.718 evaporated_l=12.127 spilled_l=0.000

## Commands
A request is one line of words. The reply is `ok`, perhaps with `key=value` fields, or
`err CODE message` (src/refusal.stet lists them). `ok lines=N` is followed by N lines. The server
closes the connection after a line that isn't a command or is over 1,024 bytes, and after ten idle
minutes.

A volume is written `20L` or `2.5ml`, to the microliter, and a time `90m`, `12h` or `7d`. A mineral
is `alkalinity` (in dKH), `calcium` or `magnesium` (in ppm). Salinity is in ppt. NOTES.md has the
finer rules.

| Tanks | |
|-|-|
| `help`, `tanks` | List the commands, or the tanks. |
| `new TANK VOLUME`, `drop TANK` | Make or delete a tank. It starts full of new saltwater, at 35 ppt, 8 dKH, 420 ppm calcium and 1,350 ppm magnesium. |
| `run TANK TIME` | Move the tank's clock, which otherwise stands still, and return its status. |
| `status TANK` | Show the alarm, the sensor's reading, the fresh water added, the reservoirs, the drained water that's still owed, and the number of any warnings. `top_off` is `idle`, `pumping`, `paused` by a water change or `locked` by the alarm. |
| `warnings TANK` | List what needs your attention. |

| Water | |
|-|-|
| `stock TANK fresh VOLUME`, `stock TANK saltwater VOLUME` | Set what a reservoir holds. Each starts with a tankful. |
| `change TANK VOLUME` | Drain up to half the tank, and replace it with saltwater. The pumps move 0.5% of the tank a minute. |
| `drain TANK VOLUME`, `fill TANK VOLUME` | Do either half of a change. |
| `expect TANK LEAST MOST` | Tell the controller what volume evaporates in a day. It starts at 1% to 2% of the tank. |
| `test TANK salinity LEVEL` | Enter a salinity test, as a check on the sensor. |
| `reset TANK [VOLUME]` | Clear the alarm (see The alarm). |

| Additives | |
|-|-|
| `additive TANK NAME MINERAL STRENGTH LIMIT BOTTLE` | Add an additive. STRENGTH is how far 1 ml raises 100 liters, LIMIT is the volume allowed in any 24 hours, and BOTTLE is the volume in stock. |
| `remove TANK ADDITIVE` | Take it off the shelf, unless a target uses it (`err in_use`). Its last dose still has to mix. A name that's added again is listed last and keeps its doses and reactions, so give a different product a different name. |
| `limit TANK ADDITIVE VOLUME`, `bottle TANK ADDITIVE VOLUME` | Set its limit, or what its bottle holds. |
| `react TANK ADDITIVE ADDITIVE` | Mark two additives as reacting, for good. |
| `mixing TANK TIME` | Set the time between reacting doses, from a minute to a day. It starts at 30 minutes. |
| `dose TANK ADDITIVE VOLUME` | Dose by hand, at once. |
| `additives TANK` | Show each one's stock, what its limit still allows, and how long it has to wait. |
| `history TANK [NUMBER]` | List up to 1,000 doses, from the oldest or from after that one. |

| Minerals | |
|-|-|
| `test TANK MINERAL LEVEL` | Enter a test result (see Measuring consumption). |
| `consumption TANK MINERAL LEVEL` | Set the daily consumption yourself. |
| `target TANK MINERAL LEVEL ADDITIVE [PACE]`, `target TANK MINERAL off` | Start or stop dosing toward a level (see Automatic dosing). |
| `guard TANK MINERAL AGE JUMP`, `guard TANK MINERAL off` | Set or remove a guard against old and wrong tests (see Guards). |
| `minerals TANK` | Show each one's estimated level, consumption, target and guard. |

| The simulation, which the controller can't see | |
|-|-|
| `truth TANK` | Show what's really in the tank. Take your test results from here. |
| `evaporation TANK VOLUME` | Set a day's evaporation. It starts at 1.5% of the tank. |
| `uptake TANK MINERAL LEVEL` | Set what the corals consume in a day. It starts at 0.5 dKH, 3.5 ppm calcium and 0.3 ppm magnesium. |
| `sensor TANK stuck VOLUME`, `sensor TANK drift VOLUME`, `sensor TANK honest` | Make the sensor stick, drift by that much a day (`-1L` reads ever lower), or tell the truth. |

## Measuring consumption
A test sets the mineral's estimated level. Two tests also give its daily consumption, which stays
until another is measured or set. These rules decide which two may be used:

- **They have to be 2 days apart for alkalinity, and 5 for the others,** both by the clock and after
  allowing for water changes. Changing half the tank about halves the span so far.
- **An alarm stops the tests so far from counting.** The estimates carry on.
- **So does `consumption`,** for that mineral's tests from earlier minutes. You may send it before
  any test.
- **An earlier result is passed over** if, as you entered it, it's over four times the new one or
  under a quarter of it. That catches a slipped decimal point. The new test still counts later.
- **A test is skipped** during an alarm, or when the sensor reads over 0.5% from full, less any
  drained water. The reply is `ok consumption=skipped`. It sets the level and measures nothing, but
  within the hour it also takes back the previous test's consumption.

To correct a typo, send the test again within the hour, even if an alarm came between. That takes
back the consumption that the typo gave, but never one that you set.

## Automatic dosing
Once a mineral has a target and a test, it gets a turn every hour. Its dose replaces the consumption
and climbs toward the target by PACE a day. The usual pace is 0.5 dKH, 10 ppm calcium or 25 ppm
magnesium.

The *fullness* is the sensor's reading plus the drained water that's still owed. Manual doses may
take it to any level, but an automatic dose may not take it over 105% of the tank.

If there's no room, or a guard has paused the mineral, its turn passes with no dose and holds up no
other additive. Afterward it catches up only at its pace.

## Guards
Minerals start unguarded, and then the controller believes any test, forever. A guard's AGE is 1h to
366d, and its JUMP is at least 0.001. Sending it again changes only those two. `minerals` shows the
`jump`, and the `minutes_left` until the last test is AGE old, or 0 if that's past or there's none.

With a guard, any test but the first is held if it's more than JUMP from the estimate, as the levels
are printed. The reply is `ok result=held`, even during an alarm. It changes no level, consumption or
age, and corrects no typo. If it was right, test again, since a result within JUMP of the held one is
accepted. Any other far result is held in its place. Only an accepted test or removing the guard drops
a held result.

A guard pauses automatic dosing, though you can still dose by hand:
- while the last accepted test is AGE old or more. Skipped tests count, and so do those from before
  the guard.
- from when a result above the estimate is held, until a test is accepted or the guard is removed.

## Warnings
`warnings` lists what's true now, by mineral and then in this order, with `overfull` and `fresh` last.
A warning raises no alarm, stops nothing and needs no reset. Those from `stale` to `bottle` apply only
to a mineral with a target.

| Line | When |
|-|-|
| `warning=held mineral=M result=5.300` | A result is held. |
| `warning=stale mineral=M` | It has no accepted test, or its guard's AGE is reached. |
| `warning=consumption mineral=M` | Its consumption is unknown, so nothing is dosed to replace it. |
| `warning=off_target mineral=M` | The estimate is over 1 dKH, 20 ppm calcium or 50 ppm magnesium from the target, as they're printed. |
| `warning=limit mineral=M need_ml=20.000` | The additive's limit is under a day's need, which is what replaces a day's consumption. |
| `warning=bottle mineral=M days_left=6` | The bottle is empty, or holds under 7 days' need. |
| `warning=overfull` | The fullness is over 102% of the tank. |
| `warning=fresh days_left=2` | The fresh reservoir holds under 3 days of the most evaporation that you expect. |

## The alarm
No fresh water goes in until you reset the alarm.

| `alarm=` | When |
|-|-|
| `reads_low` | More water has gone in than the readings and the expected evaporation explain, by over 0.5% of the tank. The sensor reads low, or the tank loses more than you said. |
| `reads_high` | Less has gone in, by the same margin. |
| `salinity` | A salinity test is over 2% from what the sensor and the salt put in would give. |
| `no_fresh_water` | The tank needs fresh water, and the reservoir is empty. |
| `unfinished_change` | A water change has been open for over a day, or several have with no minute between them. |

The first three are the *sensor alarms*. To reset one, send the volume that you see in the tank, which
a script takes from `truth`, or the reply is `err unchecked`. The books then start afresh from the
sensor's reading. Any reset whose volume is over 0.5% of the tank from that reading gets `err sensor`.

## Sizes
There can be 100 tanks, of 1 to 100,000 liters. Each has up to 16 additives at a time, takes 1,000
manual doses a day, and remembers its last 10,000 doses and every additive's name and reactions. A
volume is at most a million liters, and a level or a strength at most 10,000. One `run` lasts up to
366 days, which holds up other clients for up to about a quarter of a second.

A tank keeps few tests that are over a week old, unless the results only ever fall or rise. Each year
of such hourly tests takes about 3 MB and adds up to half a second to the longest `run`.

## Known limits
- A typo within four times the true result is believed, and so is a kit's error. Magnesium
  results that are 20 ppm too far apart after 5 days add 4 ppm a day to the dosing.
- A true fall to under a quarter gives no consumption, and frequent big water changes can prevent one
  too. For calcium and magnesium, 35% just before each weekly test is enough. Set it yourself then.
- A wrong result inside a guard's JUMP is believed, and can stop the dosing unseen.
- A guard can hold every true test of a falling tank, unless you test twice in a row.
- Nothing shows the pause while a low result is held in a high one's place.
- `warnings` counts only a steady day's need, so it can miss a limit or a bottle that falls short.
- Frequent manual doses can starve automatic ones.
- The 105% rule trusts the sensor, even during an alarm. One that reads low lets doses overflow the
  tank, and one that reads high can stop them.
- Doses that add 1% of the tank a day can hide a stuck sensor for months.
- A slow drift passes for evaporation. Only a salinity test catches it, and not if water changes
  correct the salinity as fast as it moves.
- A reset takes your word for the volume, so repeating a lying sensor's reading can flood the tank.
  After a sensor alarm's reset, the next salinity test is believed too, whatever it says.

## What's proved
In short, it's proved that no dose breaks a daily limit or a mixing time, and that fresh water never
makes up for a water change. It's also proved that between resets, a lying sensor gets little more
fresh water than the tank seemed to lack and you expected to evaporate, and that a paused mineral gets
no automatic dose. **Whether the estimates and the sizes of automatic doses are right is only
tested.**

The proofs are about one tank, from a parsed command until its reply is put into words. They assume
that the standard library works as it says. `stet prove --thorough` checks them.

**Doses**
- No dose takes an additive's total for any 24 hours over its current limit, or comes within the
  mixing time of one that it reacts with. That holds even if you remove a name and add it again.
- `limit`, `mixing` and `react` set what you sent. Nothing else changes the mixing time, or the limit
  of an additive that's on the shelf.
- A dose that the limit and the mixing time allow is given, unless it's of nothing, the bottle is
  short or the manual doses are used up. The controller never asks for one that would be refused.
- Each dose comes from its own bottle and, unless the tank spills, adds just its mineral at its
  strength. No additive gets in any other way. The history has the latest 10,000, in order and with
  their minutes and names.
- No automatic dose takes the fullness over 105%. With an honest sensor, nothing but a manual dose
  takes the water there.
- A mineral that's estimated to be below its target gets a dose at its turn, if the limit, the mixing
  time, its guard and the bottle allow it and no reacting additive is ahead in line. The proof asks
  for estimates that are numbers in range, and for room for the consumption and the full pace since
  the last turn (or the daily limit, if that's less) after that minute's other doses. It leaves out
  the time while a fill is pending, and a shortfall or an hour's pace that's under 4 microliters or a
  millionth of a dKH or ppm.
- `remove` is accepted just when the name is on the shelf and no target uses it, and changes nothing
  else. No dose has that name until you add it again.

**Consumption and guards**
- Consumption is never measured across an alarm, from a test in a minute before you last set it,
  between results that are over four times apart, or over less than the 2 or 5 days, by the clock or
  by the controller's allowance for water changes.
- Only a mineral test or `consumption` changes it. `consumption` sets what you sent, and correcting a
  typo never brings back the value from before.
- A guarded mineral gets no automatic dose in either of its pauses, whatever else you send.
- A test is held just when "Guards" says, and then leaves the estimate as it was. Any other sets the
  level, starts the age again and drops the held result.
- Only a mineral test or `guard` changes a guard, its held result or the age, and neither touches the
  alarm, the books or the water. `guard` never changes an estimate.

**The sensor and the alarm**

From any reading until you next reset a sensor alarm, whatever you send and whatever the sensor says:
- The fresh water added is at most what that reading showed to be missing (not counting drained
  water), plus 0.5% of the tank, plus the most that you expected to evaporate since.
- The alarm is on in the very minute that the water lost since, by the sensor and the pumps, is over
  0.5% of the tank outside what you expected. Each minute's share is rounded outward to a microliter.
- So if that reading was true and the tank lost what you expected, a sensor with no alarm is off by at
  most 0.5% of the tank plus the gap between the least and the most that you expected. That gap grows
  by 1% of the tank a day at the starting settings.

These hold too:
- Only a reset clears or changes the alarm, and no fresh water goes in while it's on. A reset is
  accepted just when "The alarm" says.
- A stuck sensor raises the alarm within a day, if you expect 1% to 2% to evaporate and only let time
  pass. The proof leaves out any day with a water change or a dose, even an automatic one.
- A sensor that has always been honest never gets `reads_low` or `reads_high`, if evaporation has
  stayed in the expected range and the tank has neither spilled nor run dry.
- `no_fresh_water` and `unfinished_change` go off just when the table says, unless another alarm is
  on. A reset may start a change's day again.
- After a salinity test that's over 2% from the controller's account of the salt, no fresh water goes
  in until you've reset a sensor alarm. If you reset another, the alarm is back in the next minute.

**Water and salt**
- No fresh water goes in until all the drained water has been replaced by saltwater.
- The volume is exactly what the tank started with, plus what went in, less what came out.
- Unless the tank spills, a fill adds new saltwater's salt and minerals, top-off adds neither, and
  doses add no salt. Evaporation removes no salt, and a drain keeps the salinity, to within rounding.
- The top-off runs whenever the sensor reads 0.1% low or more, there's fresh water, and there's no
  alarm or water change. So a new tank that's left to run raises no alarm and never falls 0.1% below
  full, until its fresh water runs out or it spills.
- If no change is open, one of up to half the tank that there's saltwater for is accepted, and takes
  at most 202 minutes. It drains less only if the tank nears 10%.

**Commands**
- A command that a tank refuses leaves it as it was.
- No line can make the parser or a tank panic, but for two things that are checked at run time. One
  is that the clock and the running totals stay under 2^63, which takes over a thousand simulated
  years to fail. The other is the library's own checks as it stores a dose, a name or a reaction. A
  failure would end that connection and leave the tank as it was.

## What's only tested
`stet test --thorough --scripts` runs the tests. They alone check:
- that the estimates are right, including which test is measured from, the correction of typos and the
  allowance for water changes
- that automatic doses have the right size and pace, that a small one goes in when only it would fit,
  and that reacting additives all get a turn
- that a guard changes no dose outside its pauses, and compares levels as they're printed
- that the controller's account of the salt is right, and a true salinity test raises no alarm
- that resetting with the true volume, however often, doesn't help a lying sensor flood the tank
- that only the pairs that you marked react, that the quota is 1,000 manual doses, and that the shelf
  keeps its order
- that the warnings, the corals' uptake and the contents of a spill are right
- that lines are parsed and replies worded correctly, and that the simulation's settings and the stocks
  are set as you asked
- that the table of tanks and the connections work, even when clients act at the same time.
