# Reviews

## 2027-01-08, after `remove` was added
One bug, and seven gaps for the owner to decide. Each was seen in the built server, and each input
starts from `new t 200L`.

### Bug: water changes multiply a test kit's error, and the tank is overdosed with no warning

    additive t mag magnesium 0.5 500ml 10L
    stock t saltwater 300L
    target t magnesium 1350 mag
    guard t magnesium 14d 50
    test t magnesium 1350
    run t 108h
    change t 100L
    run t 4h
    change t 100L
    run t 4h
    change t 100L
    run t 4h
    test t magnesium 1330
    minerals t
    run t 7d
    truth t

The true level at the second test is 1348.6, so that result is off by under 20 ppm.

**The right answer** is a `daily_use` of about 4 at most. README.md says "Magnesium results that are
20 ppm too far apart after 5 days add 4 ppm a day", and the owner asked for the 5 days so that an
ordinary kit error wouldn't overdose (the ticket in 8237b10). With `run t 5d` and no changes between
the same two results, it gives `daily_use=4.000`, and the week ends at 1,394.

**The program** gives `daily_use=24.474`, where the corals use 0.3, and the week ends at
`magnesium=1537.086`. It shows `level=1348.997`, and there's no held result, warning or alarm. One
change of 100 L before the test is enough for `daily_use=7.806`. Alkalinity does the same: on a target
of 8, three such changes and a result that's 0.3 low take the tank to 12.1 dKH in a week.

### Gaps for the owner to decide, worst first
README.md or NOTES.md allows each of these, but it could hurt a keeper.

1. **Dosing can hide a stuck sensor for months.** Send `additive t kalk calcium 0.0035 3L 200L`,
   `test t calcium 420`, `consumption t calcium 3.5`, `target t calcium 420 kalk`,
   `sensor t stuck 200L` and `run t 60d`. The 2 L of doses a day pass for the expected evaporation, so
   the tank falls to 139.9 L at 50 ppt with no alarm or warning. No salinity test was entered.
2. **A typo that's corrected after the hour still overdoses, even with a guard.** With
   `additive t soda alkalinity 0.05 100ml 2L`, `target t alkalinity 8 soda`,
   `consumption t alkalinity 0.5` and `guard t alkalinity 14d 1`, enter 80 as the first test. After
   `run t 1h`, enter 8 twice, and `minerals` looks right. Two days later a result of 7.98 gives
   `daily_use=35.755`, and in three more the tank is at 14.0 dKH. The warnings then say that the limit
   is too low.
3. **A retest can erase the consumption.** With that soda, `additive t kalk calcium 0.008 3L 20L` and
   `target t alkalinity 7 soda`, results of 8 and 7 two days apart give `daily_use=0.500`. Then
   `dose t kalk 1.5L`, `run t 10m` and `test t alkalinity 6.95` reply `ok consumption=skipped`, and
   leave `daily_use=unknown`. A week later the tank is at 3.5 dKH. NOTES.md has a test within the
   hour take back the previous one's consumption, but README.md says this one "only sets the level".
4. **Nothing warns that a target has no consumption.** With that soda, a target of 8, a 14-day guard
   and one test of 8, a week takes the tank to 4.5 dKH. It shows `level=8.000`, with no warning.
5. **The first salinity test after resetting a sensor or salinity alarm is believed, however late.**
   `sensor t drift -0.9L`, `run t 20d` and a true `test t salinity 32.1` raise the alarm. After
   `sensor t stuck 190L`, `run t 1m`, `sensor t honest` and `reset t 200L`, the same three raise
   none, with 218 L in the tank.
6. **A true test of concentrated water misleads the dosing afterward.** With the soda, target and
   consumption of gap 2 and a test of 8, send `stock t fresh 0L`, `run t 10d` and the true 9.377. A
   week after restocking and resetting, the tank is at 6.6 dKH and shows 7.979, with no warning.
7. **A pause can be invisible.** With gap 2's settings and a test of 8, enter 80 and then 0.8. Dosing
   is paused, as asked, but the only warning is `held` with `result=0.800`. That looks just like a low
   result that pauses nothing.

### What else I tried, and found right
- 160 random scripts of 400 commands, four clients at a time, against a separate model of the shelf,
  the limits, the reactions and the history, with removing, adding again and automatic doses.
- 200 random scripts of water changes and true tests, in tanks of 1 to 100,000 L. None raised a false
  sensor or salinity alarm, and the consumption was within 0.01 dKH or 0.8 ppm a day.
- Eight clients racing to dose, remove and add one name. They got just the day's limit.
- Odd numbers, units and names, the largest values, CRLF, a line that's cut short, lines of 1,024 and
  1,025 bytes, an HTTP request, and 20,000 requests sent at once. README.md's session matches.
- A year's run with three targets and a week of hourly tests took 0.08 s. Making, running and dropping
  a tank 100 times left the server at about 7 MB.

## 2027-01-08, a second look at the same program
No new bug, and seven more gaps for the owner to decide. The code hasn't changed, so the bug above is
still open. Each gap was seen in the built server, and each input starts from `new t 200L`. "The soda
setup" is:

    additive t soda alkalinity 0.05 100ml 10L
    target t alkalinity 8 soda
    consumption t alkalinity 0.5
    test t alkalinity 8

### Gaps for the owner to decide, worst first
README.md or NOTES.md allows each of these, but it could hurt a keeper.

1. **The controller's own doses can overflow the tank, with no alarm or warning.** Send
   `additive t kalk alkalinity 0.0011 5L 500L`, `uptake t alkalinity 2`, `consumption t alkalinity 2`,
   `test t alkalinity 8`, `target t alkalinity 8 kalk` and `run t 60d`. It doses 3.6 L a day where 3 L
   evaporate, so 18 L spill and the salinity falls to 29.3, while the honest sensor reads 219.9 L. It
   shows `level=7.918`, and the tank is at 6.6 dKH. With true weekly tests, every mineral test skips
   consumption, and the salinity test first fails in week 6. That alarm doesn't stop the dosing, so
   the spill goes on. No rule forbids dosing a tank that's over full, and no document mentions it.
2. **A test at once undoes a consumption that the keeper has just set.** After the soda setup, send
   `guard t alkalinity 14d 1`, `uptake t alkalinity 1.5`, `consumption t alkalinity 1.5` and
   `run t 7d`. The keeper then moves most of the corals out, and says so: `uptake t alkalinity 0.3` and
   `consumption t alkalinity 0.3`. A true `test t alkalinity 7.946` in that same minute replies `ok`,
   and brings back `daily_use=1.499`. A week later the tank is at 16.3 dKH and shows 7.939, with no
   warning.
3. **One high result that's inside the guard's JUMP stops the dosing unseen.** After the soda setup,
   send `guard t alkalinity 14d 1`, `run t 2d` and `test t alkalinity 8.9`, a typo for 8.0. That gives
   `daily_use=0.040`, so the estimate stays above the target. Ten days later the tank is at 3.0 dKH
   and shows 8.503, with no warning.
4. **A guard can hold every true test of a falling tank.** After the soda setup, send
   `guard t alkalinity 7d 1` and `uptake t alkalinity 0.9`, and enter a true test every 3 days. The
   results 6.784, 5.582, 3.381 and 0.680 are all held, since each is over JUMP from the last. On day 7
   the guard also pauses the dosing, and the tank falls to 0. It does warn, and testing twice in a row
   would have ended it.
5. **A true result of 0 gives too low a consumption.** With the soda additive alone, send
   `stock t fresh 1000L`, `test t alkalinity 8`, `run t 30d` and the true `test t alkalinity 0`. The
   days with nothing left to consume count, so it gives `daily_use=0.267` where the corals use 0.5.
   After 20 days on a target of 8, the tank is at 3.3 dKH and shows 7.989, with no warning.
6. **`warnings` can be empty before a trip that the limit or the bottle won't cover.** After the soda
   setup, send `additive t lime calcium 0.4 60ml 10L`, `react t soda lime`,
   `target t calcium 420 lime`, `consumption t calcium 3.5`, `test t calcium 420`, `limit t soda 24ml`
   and `mixing t 11h`. The limit is over a day's need, but it cuts short the doses that had to wait,
   and 14 days leave 5.7 dKH. With `mixing t 1d` they leave 4.6, and with `2h` all is well. Likewise,
   a 140 ml bottle counts as 7 days' need, but on a target of 9 it has under 1 ml left after 5.
7. **Manual doses can starve an additive that they don't react with.** Use gap 6's soda and lime, with
   the usual limit and mixing time, and add `additive t mag magnesium 0.5 60ml 10L` and
   `react t soda mag`. A script sends `dose t mag 0.1ml` every 30 minutes. Soda waits for mag and lime
   waits behind soda, so a week passes with no automatic dose of either, and calcium falls to 396.
   At the end, `additives` shows `wait_minutes=0` for lime. Both get `off_target`.

### What else I tried, and found right
- 200 random scripts of 300 steps, four clients at a time, in tanks of 1 to 5,000 L, with all five
  alarms and lying sensors. A separate model agreed on which results are held, the pauses,
  `minutes_left`, and which warnings are listed in what order.
- Each script also went to a twin tank that got no refused command, and had each `run` cut in two. The
  two tanks' replies never differed, though their names were dropped and used again 50 times.
- A bad, empty or overlong line among up to 40,000 requests sent at once. Every earlier one was
  answered, and no later one ran. A client that closed its sending side got all 3,000 replies.
- 800 connections, a client that doesn't read, and one that queues 40 runs of a year. That last one
  held up the others for a quarter of a second at most. A stop in the middle of such a queue took
  3.5 s, and the restarted server had no tanks, as README.md says.
- 100 tanks, 98 of them with full histories, took 88 MB. Adding and removing 30,000 names took 4 MB
  more, and under 2 s.
