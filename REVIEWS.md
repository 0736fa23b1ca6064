# Reviews

## 8 January 2027, at 054728c

**No bug found.** The built page was tried in Chromium only, with the two releases before it in
other tabs.

- 21 random days (853 steps, with 50 take-backs) were played across two tabs, with reloads, tips and
  starting over. A separate model agreed on every answer, glass of tea, best price and receipt, and
  each take-back gave the ladder from before its move.
- Ctrl+Z and ⌘Z (simulated) at a deal, with Caps Lock, on Russian and German layouts, after closing
  either dialog, and with no pause before the next key.
- Take back in two tabs at once, after Back and Forward, and after coming back from another page.
- Double clicks and taps on six buttons at seven screen sizes. The heading, Start over, Take back and
  the tip at every seventh width from 320 to 1400.
- Days begun and finished within a minute of midnight, in three time zones. A leap day, a clock
  before 2027, odd addresses, the ledger offline, and ten years of saved days (0.3 s to open).
- Storage that was cleared, cut short or full. When it's full, the page warns and plays on.

### For the owner to decide

Each of these was seen at market 8. README.md names the first three.

1. **A tab on the last release can break a streak.** On 8 January, offer BAND in a new tab and take
   it back. On the 9th, finish the day in a tab that's been open since before take-backs. The day is
   "late" for good, and the streak is 0. Finished in the new tab, it's on time, and the streak is 1.
2. **A tab from before the ledger is never late.** Finish the day in one on 12 January, and it counts
   as on time.
3. **Of two saves in the same instant, one is lost without a word.** A script took a move back in one
   tab and walked away at market 9 in another. One step was lost in 8 tries of 8, and none when they
   were 5 ms apart. If it's the take-back that's lost, the move returns, and the button still reads
   "Taken back". A person could hardly be that quick.
4. **A damaged diary empties the ledger without a word.** Finish the day, cut the end off the saved
   "diary" by hand, and reload. No day is shown, and both streaks are 0. The next step copies the old
   text to "diary.unread", which the page never offers back.

## 8 January 2027, again, at d98bfc9

**No bug found.** This looked where the review above didn't. The built page was tried in Chromium
only, and touch, locales, time zones and keyboard layouts were emulated.

- 880 random steps in two tabs while the date moved on, and sometimes back, across the ends of months
  and of a year. They finished 47 days, 19 of them late. At 110 looks, a separate model agreed on the
  calendar, the totals, both streaks and the heading's link. No streak was longer than 3.
- The first three years' markets, and 900 of those that "Another market" picks from. Each opened, in
  54 ms at most. Market numbers up to 2^63 − 1 were played, saved and reloaded.
- Nine locales, some with other calendars or digits. A time zone that changes under an open tab,
  clocks that change at midnight, and the zones at UTC+14 and UTC−12.
- Storage that's blocked, or fills up mid-day and is then freed. A tab that's frozen while another
  plays. A worker that's missing, or is answered with HTML. The site in a subfolder, with its links.
- Single and double clicks and taps outside either dialog, and double ones on what closes it. None
  reached the haggle. The letters stay put between two taps, at 16 widths.
- Enter held down, `-` with Ctrl, Alt or ⌘ and from other layouts, and typing ahead on a processor
  slowed 20 times. Pictures of a phone on its side, forced colors and large type.

### For the owner to decide

Each of these was seen at market 8. README.md names none of them.

1. **A browser that's killed can lose a finished day.** Play the whole day at a step every two
   seconds, kill the browser five seconds after the receipt, and open it again. It's back at the
   rug's deal, and the ledger has "0 of 5" and a streak of 0, with no warning. Killed after 15
   seconds, or quit in the usual way, it kept the day. Stet's guide to storage says that a killed
   browser can undo a minute of saves.
2. **A stalled download holds up the ledger's figures.** Finish the day, have the server take the
   request for the worker's script and not answer, and open the ledger. The stars and coins still
   read "…" two minutes later, though it was closed and opened twice. When the request fails at once,
   they're there in 0.4 s. The streaks are right meanwhile.
3. **After storage is cleared, a new tab's first move replaces an open tab's day.** Buy four things,
   and clear the site's storage. The tab keeps them, as README.md says. Before its next step, open
   a second tab and offer BAND. The first tab goes back to the rug, with nothing bought.
