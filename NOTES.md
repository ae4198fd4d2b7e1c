# Notes

## Rules that must always hold
1. My doses and the controller's together never exceed an additive's daily limit, in any 24 hours,
   even if I remove it and add it again.
2. Two additives that I've marked as reacting never go in closer together than the mixing time, even
   if I remove one, or add it again.
3. An additive that I've removed is never dosed unless I add it again. What it has put in stays in the
   history, the water and the estimates.
4. With an honest sensor, no automatic dose takes the tank over 105%.
5. Fresh water is never added to make up for a water change, whatever the level sensor says.
6. When the fresh water added stops making sense, the alarm goes off. So between two resets, it's at
   most what the sensor first showed to be missing, plus the most evaporation that I expected, plus
   0.5% of the tank, whatever the sensor says later. An honest sensor in a tank that evaporates as I
   said it would, and doesn't overflow, is never called a liar.
7. The alarm stays on until I reset it, and no fresh water is added meanwhile. A sensor or salinity
   alarm takes a reset with a volume that agrees with the sensor, and resetting another alarm doesn't
   excuse a failed salinity test.
8. Everything is accounted for. No water appears or vanishes, evaporation leaves the salt behind, a
   fill pours saltwater, a dose pours the additive that it names, and the history shows each dose with
   the minute that it was given.
9. No consumption is ever measured:
   - across an alarm, or from a test in a minute before I last set it
   - between two results where one is over four times the other
   - over less than the least span, which is 2 days for alkalinity and 5 for calcium and magnesium.
     That's both by the clock and after water changes, which never multiply a kit's error beyond what
     that span allows.
10. A held result never becomes the estimated level, and no consumption is ever measured from it.
11. A guarded mineral never gets an automatic dose while its last accepted test is too old. Once a
    high result is held, it gets none until a test is accepted or its guard is removed.
12. When no rule forbids it, the controller tops off, finishes a water change and doses toward a
    target. So a guard stops no other dose, and no guard or warning raises an alarm or stops the
    top-off.
13. A command that's refused changes nothing.

## Other rules that a user would notice

**Water and the alarm**
- A tank spills above 110% of its size, and neither evaporates nor drains below 10%.
- The books can't see a spill, so a large one raises `reads_low` even if the sensor is honest.
- A drain that runs dry stops, and the fill replaces only what it took. A fill whose reservoir runs
  out waits until that's restocked.
- The alarm keeps its first cause. A reset forgives only that cause, and does nothing if there's no
  alarm.
- Dosing and water changes go on during an alarm, and dosing goes on during a water change.
- Each `sensor` command starts afresh, so a drift that's sent again starts from the true level.

**Doses**
- A new limit, reaction or mixing time binds the doses after it, counting those already given.
- A name that's added again is the same additive, even with another mineral or strength.
- A removed additive's manual doses still count toward the day's 1,000.
- A tank that's dropped leaves nothing behind, so a new one of that name has no doses or reactions.
- An automatic dose shrinks to fit the limit and the bottle, and a manual one is refused whole.
- An automatic dose doesn't shrink to fit under 105%. So one of over 5% of the tank is never given to
  a full tank, and no `overfull` warning says why.
- An automatic dose is rounded down to the microliter, so an additive that's too strong for an hour's
  dose to reach one is never given.
- Reacting additives take turns, the longest wait first. A dose that had to wait makes up for a day
  at most, and one that the limit or an empty bottle cut short is made up only at the target's pace.
- The controller doesn't make way for a manual dose. With a mixing time over an hour, an additive that
  reacts with one that's dosed hourly is refused until that target is turned off.

**Tests and estimates**
- Of the tests that still count and aren't passed over, consumption is measured from the latest that's
  a week old, or else from the first. A test has no age limit. If that one falls short of the least
  span, no other is tried.
- Any accepted test within the hour replaces the previous one. Of a long run of such tests, one an
  hour is kept, if the next is within 2% of it.
- A typo that's corrected across an alarm gives no consumption.
- An estimate of consumption is never negative, and has no cap. Minerals lost in a spill, or in
  draining concentrated water, count as consumed if no alarm went off.
- An estimate doesn't fall while the consumption is unknown. Setting one, even 0, ends its warning, but
  only a test lowers the estimate for those days.
- An estimated level assumes a full tank, less what's been drained. So one from a test of
  concentrated or diluted water stays off by that much until the next test.

**Guards and warnings**
- A guard's JUMP is checked as it's sent, and then rounded as it's printed.
- A held result stays high or low as it was when entered, wherever the estimate goes. A wider JUMP
  doesn't accept it, and it's compared with the next test by the JUMP of that time.
- A day's need is for a full tank, to the nearest microliter. It comes from the consumption before
  that's rounded for printing, and is 0 if that's unknown. Days left are rounded down.
