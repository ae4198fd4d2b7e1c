# Notes

## Open questions
- **May a very old test be forgotten?** For now it isn't, so long as some result would pass over all
  the later week-old ones and be measured from it. That's the rule as given, but hourly results that
  only ever fall then use more memory and time each year (README.md has the figures). An age limit,
  such as 90 days, would bound that.

## Rules that must always hold
1. My doses and the controller's together never exceed an additive's daily limit, in any 24 hours,
   even if I remove it and add it again.
2. Two additives that I've marked as reacting never go in closer together than the mixing time, even
   if I remove one, or add it again.
3. Fresh water is never added to make up for a water change, whatever the level sensor says.
4. When the fresh water added stops making sense, the alarm goes off. An honest sensor in a tank
   that evaporates as I said it would, and doesn't overflow, is never called a liar.
5. The alarm stays on until I reset it, and no fresh water is added meanwhile. Resetting an empty
   reservoir's alarm or an unfinished change's doesn't excuse a failed salinity test.
6. No water appears or vanishes unaccounted for, and evaporation leaves the salt behind.
7. A command that's refused changes nothing, and that includes a reset.
8. Between two resets, the fresh water added is at most what the sensor first showed to be missing,
   plus the most evaporation that I expected, plus 0.5% of the tank, whatever the sensor says later.
9. A fill pours saltwater, a dose pours the additive that it names, and the history shows each dose
   with the minute that it was given.
10. When no rule forbids it, the controller tops off, finishes a water change and doses toward a
    target.
11. After a sensor or salinity alarm, no fresh water goes in until I've reset it with a volume that
    agrees with the sensor.
12. No consumption is ever worked out from two tests with an alarm between them, or closer together
    than the least span: 2 days for alkalinity, and 5 for calcium and magnesium. That's both by the
    clock and after water changes, which never multiply a kit's error beyond what that span allows.
13. A guarded mineral never gets an automatic dose while its last accepted test is too old. Once a
    high result is held, it gets none until a test is accepted or its guard is removed. Otherwise
    it's dosed as an unguarded one is.
14. A held result never becomes the estimated level, and no consumption is ever worked out from it.
15. No guard or warning raises an alarm or stops the top-off.
16. An additive that I've removed is never dosed, by hand or automatically, unless I add it again.
17. Removing an additive never changes the history, the water or an estimate.
18. No consumption is measured from a test in a minute before I last set it, or between two results
    where one is over four times the other.
19. With an honest sensor, no automatic dose takes the tank over 105%.

## Other rules that a user would notice
- A tank spills above 110% of its size, and neither evaporates nor drains below 10%.
- A drain that runs dry stops, and the fill replaces only what it took. A fill whose reservoir runs
  out waits until that's restocked.
- The alarm keeps its first cause. A reset forgives only that cause, and does nothing if there's no
  alarm. A salinity test that failed meanwhile raises its own alarm in the next minute.
- After a sensor or salinity alarm, a reset forgives the salinity tests so far, and believes the next.
- A new limit, reaction or mixing time binds the doses after it, counting those already given.
- A name that's added again keeps its doses and reactions, whatever its mineral or strength.
- A removed additive's manual doses still count toward the day's 1,000.
- Of the tests that still count and aren't passed over, consumption is measured from the latest that's
  a week old, however old that is, or else from the first. It's never negative.
- An accepted test within the hour replaces the previous one, and takes back the consumption that it
  gave, but not one that I set. Of a long run of such tests, one an hour is kept, if the next is
  within 2% of it.
- A typo that's corrected across an alarm gives no consumption.
- A guard's JUMP has to be 0.001 or more as it's sent, and is then rounded as it's printed.
- A held result stays high or low as it was when entered, wherever the estimate goes. A wider JUMP
  doesn't accept it, and it's compared with the next test by the JUMP of that time.
- A day's need comes from the consumption before that's rounded for printing.
- An estimate of consumption has no cap. Minerals lost in a spill, or in draining concentrated water,
  count as consumed if no alarm went off.
- Setting a consumption ends its warning, but doesn't lower the estimate for the days that it was
  unknown. Only a test does.
- An estimated level assumes a full tank, less what's been drained. So one from a test of
  concentrated or diluted water stays off by that much until the next test.
- An automatic dose shrinks to fit the limit and the bottle, and a manual one is refused whole.
- An automatic dose doesn't shrink to fit under 105%. So one of over 5% of the tank is never given to
  a full tank, and no `overfull` warning says why.
- An automatic dose is rounded down to the microliter, so an additive that's too strong for an hour's
  dose to reach one is never given.
- Reacting additives take turns, the longest wait first. A dose that had to wait makes up for a day
  at most, and one that the limit or an empty bottle cut short is made up only at the target's pace.
- A target that can't be met gets warnings and no alarm, since an alarm stops the top-off.
- The controller doesn't make way for a manual dose. With a mixing time over an hour, an additive that
  reacts with one that's dosed hourly is refused until that target is turned off.
- Dosing and water changes go on during an alarm, and dosing goes on during a water change.
- Each `sensor` command starts afresh, so a drift that's sent again starts from the true level.
- The books can't see a spill, so a large one raises `reads_low` even if the sensor is honest.
