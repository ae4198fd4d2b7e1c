# Notes

## Open questions
- **Should a typo that's corrected across an alarm give a consumption?** It doesn't, since a correction
  can't be told from a new test, and rule 12 forbids measuring that one. So any test within the hour
  takes the consumption back to what it was before the previous test, which may be unknown, even if
  that was no typo. The alternative is a command that only corrects a result.

## Rules that must always hold
1. My doses and the controller's together never exceed an additive's daily limit, in any 24 hours.
2. Two additives that I've marked as reacting never go in closer together than the mixing time.
3. Fresh water is never added to make up for a water change, whatever the level sensor says.
4. When the fresh water added stops making sense, the alarm goes off. An honest sensor in a tank
   that evaporates as I said it would, and doesn't overflow, is never called a liar.
5. The alarm stays on until I reset it, and no fresh water is added meanwhile. Resetting an empty
   reservoir's alarm or an unfinished change's doesn't excuse a failed salinity test.
6. No water appears or vanishes unaccounted for, and evaporation leaves the salt behind.
7. A command that's refused changes nothing, and that includes a reset.
8. Between two resets, the fresh water added is at most what the sensor first showed to be missing,
   plus the most evaporation that I expected, plus 0.5% of the tank, whatever the sensor says later.
9. A fill pours saltwater, a dose pours the additive that it names, and the history shows each dose
   with the minute that it was given.
10. When no rule forbids it, the controller tops off, finishes a water change and doses toward a
    target.
11. After a sensor or salinity alarm, no fresh water goes in until I've reset it with a volume that
    agrees with the sensor.
12. No consumption is ever worked out from two tests with an alarm between them, or closer together
    than the least span: 2 days for alkalinity, and 5 for calcium and magnesium.

## Other rules that a user would notice
- A tank spills above 110% of its size, and neither evaporates nor drains below 10%.
- A drain that runs dry stops, and the fill replaces only what it took. A fill whose reservoir runs
  out waits until that's restocked.
- The alarm keeps its first cause. A reset forgives only that cause, and does nothing if there's no
  alarm. A salinity test that failed meanwhile raises its own alarm in the next minute.
- After a sensor or salinity alarm, a reset forgives the salinity tests so far, and believes the next.
- A new limit, reaction or mixing time binds the doses after it, counting those already given.
- Of the tests since the last alarm, consumption is measured from the latest that's a week old, or
  else from the first. It's never negative.
- A test within the hour replaces the previous one, and takes back the consumption that it gave. Of a
  long run of such tests, one an hour is kept, if the next is within 2% of it.
- An estimate of consumption has no cap. Minerals lost in a spill, or in draining concentrated water,
  count as consumed if no alarm went off.
- An estimated level assumes a full tank, less what's been drained. So one from a test of
  concentrated or diluted water stays off by that much until the next test.
- An automatic dose shrinks to fit the limit and the bottle, and a manual one is refused whole.
- An automatic dose is rounded down to the microliter, so an additive that's too strong for an hour's
  dose to reach one is never given.
- Reacting additives take turns, the longest wait first. A dose that had to wait makes up for a day
  at most, and one that the limit or an empty bottle cut short is made up only at the target's pace.
- A target that can't be met raises no alarm, since an alarm stops the top-off.
- The controller doesn't make way for a manual dose. With a mixing time over an hour, an additive that
  reacts with one that's dosed hourly is refused until that target is turned off.
- Dosing and water changes go on during an alarm, and dosing goes on during a water change.
- Each `sensor` command starts afresh, so a drift that's sent again starts from the true level.
- The books can't see a spill, so a large one raises `reads_low` even if the sensor is honest.
