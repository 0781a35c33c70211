# Reviews

## 2027-01-09, at be58d98

**Tried in Chromium:** typing, files, pins, floors, steps, Undo, two tabs, full storage, and two
lists of 19,000 (2 to 5 s). The exports of 40 generated projects with pins, rulings, floors and steps
kept the proved rules on partners, order, steps, pins and faint tremors. **Tried through a caller of
the same code:** 40 odd lines, 450 files in coarse steps against README's rules, and some 7,000
simulated winters. Nothing panicked. **Not tried:** the sound, other browsers, a killed browser, and
two tabs that save in the same millisecond.

Everything below was seen on the page, unless it says otherwise. Times are on 2025-11-03, and the
settings are the usual ones. "The twelve" are these at the neighbor, and each 30 s later at the
station: 00:10:07.000, 00:23:41.249, 01:01:19.250, 01:08:52.499, 01:40:03.500, 02:27:36.744,
03:42:14.745, 04:05:48.995, 04:11:25.004, 05:00:57.050, 05:19:09.949, 05:59:59.600.

### Bugs, worst first

**1. A quoted time with a decimal comma loses its fraction, if it ends the line.**

- Input: the twelve, with the station's as a one-column CSV, in lines such as
  `"2025-11-03 04:06:18,995"`. It's the same with `2025-11-03,"04:06:18,995"`, and the caller showed
  it for `"3.11.2025","04:05:06,25"` and `"1762142706,25"` too.
- Right: that line is 04:06:18.995 with no strength, and is corrected to 04:05:48.995. README says
  that a comma is a decimal mark "inside a quoted time", and that a line that can't be read is
  counted as left out. The one-column line is read rightly if a comma follows it.
- Seen: no line is named, and all 12 are verified. That one is exported with `recorded_time`
  04:06:18.000, `strength` 995 and `corrected_time` 04:05:48.539, and the page says "The clock was
  29.5 s ahead". In a winter of 279 tremors written that way, 130 verified times were outside their
  uncertainty, against none when it was written with points.

**2. Work that was replaced can't be brought back, though the page has promised that it can.**

- Input: with the twelve in the page, press New lists and Replace. Make 50 changes, such as typing 1
  to 50 as the travel time, with Enter after each. Then press Undo until it's disabled.
- Right: the lists come back, or the page doesn't promise it. The dialog says "Undo can bring them
  back, but only until this page is closed or reloaded", and README says the same of Ctrl+Z. Neither
  gives any other limit.
- Seen: Undo stops after 50 steps, at the empty lists, and the work is gone. It also goes at once if
  you replace it with an example and then change one setting in a second tab, which disables Undo in
  the first.

### For the owner to decide

The first five give a wrong time that's **verified, with no warning**.

1. **A list that's sorted by its stamps after a jump back.** README said only that the order is lost.
   Give the neighbor 00:10, 00:23, 01:01, 01:08, 01:40, 02:27, 02:52, 03:21, 03:42, 04:05, 04:11,
   04:33, 05:00, 05:19, 06:16, 06:50, 07:32 and 07:45. Give the station the same, but an hour earlier
   from 04:05 on, and sorted. The page finds the jump, yet verifies 03:21 as 04:21:00 ±0.669 s, and
   03:42 as 04:42:00. The page's own "sort it by time" does the same. Through the caller, it happened
   in 100 of 100 winters with such a jump in a swarm, and in 85 of 100 with a jump of a day. Many
   catalogs come sorted. Should unpaired stamps in the hour that the clock showed twice be unverified?
2. **Pulses that each station makes by its own clock,** such as a daily calibration. With one at
   midnight in both lists for 60 days, and 22 real tremors at a station that was 30 to 90 s ahead,
   the page said "The clock kept time" and verified all 82. README doesn't name this case.
3. **A jump that's undone.** Take the neighbor in 1, and the same at the station, but with 03:21 and
   03:42 five minutes late. All 18 are verified, and "The clock kept time". Under an automatic floor,
   a jump of 40 s for two days left 56 verified times 40 s out.
4. **A chance pair at the end.** Add 06:30:00 to the twelve at the neighbor, and 06:30:30 at the
   station. It's verified to ±0.711 s, whatever the clock did since 06:00.
5. **Drumbeats.** With a beat a minute, a jump of two beats at the start left 4 verified times 120 s
   out. Hearing a quarter of the beats left 9 that were 60 s out. Through the caller, those cases
   had such times in 40 and in 2 of 100 winters.
6. **One mistyped year spoils the good times after it,** as far as the next pair. Among the twelve,
   give the station 2026-11-03 02:30:00, and then 02:40:30, 02:50:30 and 03:00:30. All four are
   corrected to 03:42:14.74, though they're unverified and their uncertainty covers the move. Under a
   floor, the caller showed one such line costing 171 verified times, and moving them by up to 8 days.
7. **At 1 s, a close tremor isn't at its nearest step.** Add 02:28:06.944 to the twelve at the
   station. It's given as 02:27:38 and "out of order", where the ticket's rounding gives 02:27:37.
   These are the two questions at the top of README.
8. **"No shared rhythm was found" for lists that plainly share one.** The advice that comes with it
   names none of these causes:
   - Both lists repeat each line, as for each channel: the twelve twice, or a winter three times.
     A winter with each line twice is matched, but gets a false warning about travel time.
   - A day's swarm has 3,800 tremors and no strengths. Allowing *less* for travel time matches it.
   - A list of 6,558 has strength 1 on all lines but one. Automatic leaves just that one clear.
9. **A stamp that's listed twice is two tremors.** After "Not a pair", its twin can be paired with the
   same partner. The caller showed that deleting a pinned line moves the pin to its twin.

A pace that curves smoothly put 18 of 290 verified times outside their uncertainty, and none over
1.1 s out, which is as README says.

## 2027-01-09, again, at 21ef3a3

This one looked where the review above didn't. The code is the same, so that review's two bugs are
still open. "The twelve" are as above, and everything here was seen on the built page in Chromium.

**Tried:** real keys and the clipboard, the tones that Listen asks for, the table's sorting and
search, four languages and a far time zone, 25 ways to write a line, files that are cut short or
aren't UTF-8, the Back button, and lists of 5,000 with the widest settings (7 s and 800 MB at most).
Some 500 simulated winters had odd clocks, bursts of noise, outages, wide settings or unrelated
lists. Nothing panicked. With "Pairs to verify a stretch" at 3, one pair of unrelated lists in 40 got
verified times, and at 6 none did. A browser that was killed 3 s after a change lost it, but not 8 s
after, and two tabs that saved in the same millisecond lost one change, both as README says.
**Not tried:** other browsers, touch, a screen reader, and hearing the sound.

### Bug

**With the cursor in a text field, Ctrl+Z doesn't undo the last change, and can erase or garble a
list.** For each case, press New lists, and paste the twelve with Ctrl+V, the station's first.

- Right: README says "Ctrl+Z undoes a change, until the page is reloaded", with no exception. It
  does so while a button or the step has the focus. In each case it should take back the last
  change, as the Undo button does, and touch nothing else.
- **It erases the other list.** Pin a pair, click in the station's list, and press Ctrl+Z. The
  *neighbor's* list is emptied, and the pin stays, stranded. Opening a file for the station in place
  of pinning empties it too. The Undo button brings the list back, but only until a reload.
- **It shows a setting that isn't in force.** Type 5 as the travel time, press Enter, and press
  Ctrl+Z. The field says 0, but the page still says "The clock was 25.0 s ahead", until you leave the
  field. A second Ctrl+Z empties the neighbor's list, which then takes two presses of Undo to get
  back. After a reload it's gone.
- **It doubles a list.** Delete all of the station's list, press the Undo button, click in the list,
  and press Ctrl+Z. The list is there twice, and its line 12 is
  `2025-11-03 06:00:29.6002025-11-03 00:10:37.000`. The page has 22 tremors, and 11 are verified.
- **It doesn't bring back replaced work,** just after the dialog has promised that Undo can. Press
  New lists and Replace, which puts the cursor in the station's list. Press Ctrl+Z three times, and
  the lists stay empty. The next two presses of the Undo button then seem to do nothing as well, and
  only the third brings the work back.

### For the owner to decide

The first three give a wrong time that's **verified, with no warning**.

1. **A swarm from one place passes for a jump of the clock.** Its tremors all have the same travel
   time, but the uncertainty shrinks as if they averaged out. For k from 1 to 90, give the neighbor a
   tremor 600k + (37k² mod 499) seconds after midnight. Let a perfect clock hear the first 45 of them
   0.8 s earlier, and the rest 0.8 s later. That's an average of 0, and within "One tremor may differ
   by" 1 s. The page says "Jumped forward 1.60 s", and all 88 verified times are 0.8 s out, at about
   ±0.4 s. Raising that setting to 3 leaves 42 outside their uncertainty. Raising "That average is
   known to" to 1 covers them all, but the jump stays. Three winters with one such swarm each got a
   false jump, and had about 40% of their verified times outside. This may be the usual case on a
   volcano, yet README doesn't name it, and the made-up winters give each tremor a travel time of
   its own. Should the uncertainty allow for it, or the page warn of a jump that small?
2. **A clock that drifts while the neighbor is silent, and then gets its signal back.** This is like
   "A jump that's undone" above, but needs no coincidence. With a tremor a day for 90 days, the
   neighbor missed days 36 to 55, in which the clock gained 2 s a day before it was set right. The
   page said "The clock kept time", and verified all 90, with one 40 s out at ±0.33 s. Should a gap
   between pairs have a limit in days?
3. **Two slips in what's pasted.** The station's list in both boxes gives "The clock kept time", with
   all 12 verified. The neighbor's in local time, as `2025-11-03 01:10:07.000 +1`, has its offset
   read as a strength, so all 12 are verified an hour late. README says that `+05` is named.
4. **A strength of `1,500` after a tab is read and exported as 1.5,** though a floor that's written so
   is refused as unclear. Under a floor of 500, those tremors were faint, and ones of 950 were clear.
5. **In Chromium set to Icelandic, a setting refuses `1,5`,** and says only that it "takes from -600
   to 600 seconds". The lists and floors take a decimal comma, and in German or Danish so do the
   settings. This Chromium has no Icelandic number format, so other browsers may differ.
6. **Some other forms of time are read as Unix seconds, and no line is named:** `20251103 040618.995`,
   a spreadsheet's `45964.17105318`, and a row number before Unix seconds. The page finds no rhythm,
   and the only sign of why is "1970" under the list.

For whoever fixes bug 1 of the review above: `2025-11-03,"04:06:18,995",` loses its fraction too,
though the time doesn't end the line.
