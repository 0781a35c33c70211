# Reviews

## 2027-01-09, at be58d98

**Tried in Chromium:** typing, files, pins, floors, steps, Undo, two tabs, full storage, and two
lists of 19,000 (2 to 5 s). The exports of 40 generated projects with pins, rulings, floors and steps
kept the proved rules on partners, order, steps, pins and faint tremors. **Tried through a caller of
the same code:** 40 odd lines, 450 files in coarse steps against README's rules, and some 7,000
simulated winters. Nothing panicked. **Not tried:** the sound, other browsers, a killed browser, and
two tabs that save in the same millisecond.

Everything below was seen on the page, unless it says otherwise. Times are on 2025-11-03, and the
settings are the usual ones. "The twelve" are these at the neighbor, and each 30 s later at the
station: 00:10:07.000, 00:23:41.249, 01:01:19.250, 01:08:52.499, 01:40:03.500, 02:27:36.744,
03:42:14.745, 04:05:48.995, 04:11:25.004, 05:00:57.050, 05:19:09.949, 05:59:59.600.

### Bugs, worst first

**1. A quoted time with a decimal comma loses its fraction, if it ends the line.**

- Input: the twelve, with the station's as a one-column CSV, in lines such as
  `"2025-11-03 04:06:18,995"`. It's the same with `2025-11-03,"04:06:18,995"`, and the caller showed
  it for `"3.11.2025","04:05:06,25"` and `"1762142706,25"` too.
- Right: that line is 04:06:18.995 with no strength, and is corrected to 04:05:48.995. README says
  that a comma is a decimal mark "inside a quoted time", and that a line that can't be read is
  counted as left out. The one-column line is read rightly if a comma follows it.
- Seen: no line is named, and all 12 are verified. That one is exported with `recorded_time`
  04:06:18.000, `strength` 995 and `corrected_time` 04:05:48.539, and the page says "The clock was
  29.5 s ahead". In a winter of 279 tremors written that way, 130 verified times were outside their
  uncertainty, against none when it was written with points.

**2. Work that was replaced can't be brought back, though the page has promised that it can.**

- Input: with the twelve in the page, press New lists and Replace. Make 50 changes, such as typing 1
  to 50 as the travel time, with Enter after each. Then press Undo until it's disabled.
- Right: the lists come back, or the page doesn't promise it. The dialog says "Undo can bring them
  back, but only until this page is closed or reloaded", and README says the same of Ctrl+Z. Neither
  gives any other limit.
- Seen: Undo stops after 50 steps, at the empty lists, and the work is gone. It also goes at once if
  you replace it with an example and then change one setting in a second tab, which disables Undo in
  the first.

### For the owner to decide

The first five give a wrong time that's **verified, with no warning**.

1. **A list that's sorted by its stamps after a jump back.** README said only that the order is lost.
   Give the neighbor 00:10, 00:23, 01:01, 01:08, 01:40, 02:27, 02:52, 03:21, 03:42, 04:05, 04:11,
   04:33, 05:00, 05:19, 06:16, 06:50, 07:32 and 07:45. Give the station the same, but an hour earlier
   from 04:05 on, and sorted. The page finds the jump, yet verifies 03:21 as 04:21:00 ±0.669 s, and
   03:42 as 04:42:00. The page's own "sort it by time" does the same. Through the caller, it happened
   in 100 of 100 winters with such a jump in a swarm, and in 85 of 100 with a jump of a day. Many
   catalogs come sorted. Should unpaired stamps in the hour that the clock showed twice be unverified?
2. **Pulses that each station makes by its own clock,** such as a daily calibration. With one at
   midnight in both lists for 60 days, and 22 real tremors at a station that was 30 to 90 s ahead,
   the page said "The clock kept time" and verified all 82. README doesn't name this case.
3. **A jump that's undone.** Take the neighbor in 1, and the same at the station, but with 03:21 and
   03:42 five minutes late. All 18 are verified, and "The clock kept time". Under an automatic floor,
   a jump of 40 s for two days left 56 verified times 40 s out.
4. **A chance pair at the end.** Add 06:30:00 to the twelve at the neighbor, and 06:30:30 at the
   station. It's verified to ±0.711 s, whatever the clock did since 06:00.
5. **Drumbeats.** With a beat a minute, a jump of two beats at the start left 4 verified times 120 s
   out. Hearing a quarter of the beats left 9 that were 60 s out. Through the caller, those cases
   had such times in 40 and in 2 of 100 winters.
6. **One mistyped year spoils the good times after it,** as far as the next pair. Among the twelve,
   give the station 2026-11-03 02:30:00, and then 02:40:30, 02:50:30 and 03:00:30. All four are
   corrected to 03:42:14.74, though they're unverified and their uncertainty covers the move. Under a
   floor, the caller showed one such line costing 171 verified times, and moving them by up to 8 days.
7. **At 1 s, a close tremor isn't at its nearest step.** Add 02:28:06.944 to the twelve at the
   station. It's given as 02:27:38 and "out of order", where the ticket's rounding gives 02:27:37.
   These are the two questions at the top of README.
8. **"No shared rhythm was found" for lists that plainly share one.** The advice that comes with it
   names none of these causes:
   - Both lists repeat each line, as for each channel: the twelve twice, or a winter three times.
     A winter with each line twice is matched, but gets a false warning about travel time.
   - A day's swarm has 3,800 tremors and no strengths. Allowing *less* for travel time matches it.
   - A list of 6,558 has strength 1 on all lines but one. Automatic leaves just that one clear.
9. **A stamp that's listed twice is two tremors.** After "Not a pair", its twin can be paired with the
   same partner. The caller showed that deleting a pinned line moves the pin to its twin.

A pace that curves smoothly put 18 of 290 verified times outside their uncertainty, and none over
1.1 s out, which is as README says.
