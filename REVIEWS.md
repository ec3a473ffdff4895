# Reviews

## 2027-01-08, of 017db93

One small bug. Nothing broke a proved rule.

### What was tried

All of it was on the page in Chromium, with simulated touch. Nobody listened to the sound.

- 160 random dives at all five places, by keys and mouse, with byways, resizes, "Go up" and A. In every
  frame, no bird appeared under water, the flock was at least 30, the tags added up to Birds, and the
  logbook lost nothing. Every dive started afresh, and nothing panicked.
- The logbook with two tabs diving at once, a reload, storage that's full and then freed, storage that's
  blocked, text that's cut short, and a killed browser.
- Double presses, a second finger on the buttons, the help during "Dive again", a press held through a
  report, and Caps Lock. On a French keyboard the digits work with Shift. On a Russian one, A's key does
  nothing.
- The layout in 46 windows, and a byway in windows from 1 by 1 to 5120 by 1440.

### Bug

1. **On a touch screen, the handful's button ignores a tap while a finger holds the hand.**
   - Input: at 390 by 800, breathe in, and hold one finger on her chest. Tap "Handful 40" with a second
     finger. Lift the first, and press on her chest again.
   - Right answer: the button reads 15, and the next handful is 15. README.md says that the button "acts
     at once", and chooses the size for the next time that the hand closes. H does that under a held
     pointer, and "Follow Nana" and "Dive again" both take a second finger.
   - What happened: the button stayed at 40, with no sign of the tap, and the hand took 40 birds. "Go up"
     and Help ignore such a tap too. With no other finger down, it works.

### For the owner to decide

- **A graze ends a dive.** While one finger herds on a phone, a second only has to touch "Dive again", and
  needn't lift. The button is at the left edge, where a hand may grip, and nothing takes the request back.
- **A killed browser loses the latest finds.** The seahorse was saved, Chromium was killed three seconds
  later, and the logbook then had nothing. Stet's guide says that up to a minute of saves can go.
- **A logbook that can't be read looks like a new one.** With its text cut short, the chart starts at the
  Kitchen Garden and says nothing. The next find replaces it. The old text is kept under
  `journal.unread`, but the page never offers it.
- **A double click on "Follow Nana" undoes itself,** since its second half presses "Leave it". Spare went
  from 189 to 139 to 188. Likewise, one on "Leave it" at a byway's mouth takes her back in.
- **Following Nana with nothing over can cost the memory, and the button doesn't warn of it.** Even the
  birds that called her are waste once she's in the byway. At the Lantern Room, with Spare at 40 for a price
  of 40, a herder who led idle birds home freed the keepsake, and ran low at 29 m of 31.
- **A slow device is rougher,** as README.md says. One drag of 0.6 s to her legs left Heart at 56 at 60, 30
  and 20 frames a second, and raised it to 62 at 10. All 40 birds still arrived.
- **Things overlap in some windows outside the fourteen.** At 280 by 653 the buttons cover a gauge. At 568
  by 260 "Dive again" overlaps the handful's button by 7 pixels. At 320 by 454, 530 by 400, 568 by 260 and
  640 by 280 the route's panel clips a tag. No chamber's middle was covered in any window.
