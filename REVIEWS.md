# Reviews

## 8 January 2027, at 054728c

**No bug found.** The built page was tried in Chromium only, with the two releases before it in
other tabs.

- 21 random days (853 steps, with 50 take-backs) were played across two tabs, with reloads, tips and
  starting over. A separate model agreed on every answer, glass of tea, best price and receipt, and
  each take-back gave the ladder from before its move.
- Ctrl+Z and ⌘Z (simulated) at a deal, with Caps Lock, on Russian and German layouts, after closing
  either dialog, and with no pause before the next key.
- Take back in two tabs at once, after Back and Forward, and after coming back from another page.
- Double clicks and taps on six buttons at seven screen sizes. The heading, Start over, Take back and
  the tip at every seventh width from 320 to 1400.
- Days begun and finished within a minute of midnight, in three time zones. A leap day, a clock
  before 2027, odd addresses, the ledger offline, and ten years of saved days (0.3 s to open).
- Storage that was cleared, cut short or full. When it's full, the page warns and plays on.

### For the owner to decide

Each of these was seen at market 8. README.md names the first three.

1. **A tab on the last release can break a streak.** On 8 January, offer BAND in a new tab and take
   it back. On the 9th, finish the day in a tab that's been open since before take-backs. The day is
   "late" for good, and the streak is 0. Finished in the new tab, it's on time, and the streak is 1.
2. **A tab from before the ledger is never late.** Finish the day in one on 12 January, and it counts
   as on time.
3. **Of two saves in the same instant, one is lost without a word.** A script took a move back in one
   tab and walked away at market 9 in another. One step was lost in 8 tries of 8, and none when they
   were 5 ms apart. If it's the take-back that's lost, the move returns, and the button still reads
   "Taken back". A person could hardly be that quick.
4. **A damaged diary empties the ledger without a word.** Finish the day, cut the end off the saved
   "diary" by hand, and reload. No day is shown, and both streaks are 0. The next step copies the old
   text to "diary.unread", which the page never offers back.
