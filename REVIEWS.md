# Reviews

## 2027-01-08, of 017db93

One small bug. Nothing broke a proved rule.

### What was tried

All of it was on the page in Chromium, with simulated touch. Nobody listened to the sound.

- 160 random dives at all five places, by keys and mouse, with byways, resizes, "Go up" and A. In every
  frame, no bird appeared under water, the flock was at least 30, the tags added up to Birds, and the
  logbook lost nothing. Every dive started afresh, and nothing panicked.
- The logbook with two tabs diving at once, a reload, storage that's full and then freed, storage that's
  blocked, text that's cut short, and a killed browser.
- Double presses, a second finger on the buttons, the help during "Dive again", a press held through a
  report, and Caps Lock. On a French keyboard the digits work with Shift. On a Russian one, A's key does
  nothing.
- The layout in 46 windows, and a byway in windows from 1 by 1 to 5120 by 1440.

### Bug

1. **On a touch screen, the handful's button ignores a tap while a finger holds the hand.**
   - Input: at 390 by 800, breathe in, and hold one finger on her chest. Tap "Handful 40" with a second
     finger. Lift the first, and press on her chest again.
   - Right answer: the button reads 15, and the next handful is 15. README.md says that the button "acts
     at once", and chooses the size for the next time that the hand closes. H does that under a held
     pointer, and "Follow Nana" and "Dive again" both take a second finger.
   - What happened: the button stayed at 40, with no sign of the tap, and the hand took 40 birds. "Go up"
     and Help ignore such a tap too. With no other finger down, it works.

### For the owner to decide

- **A graze ends a dive.** While one finger herds on a phone, a second only has to touch "Dive again", and
  needn't lift. The button is at the left edge, where a hand may grip, and nothing takes the request back.
- **A killed browser loses the latest finds.** The seahorse was saved, Chromium was killed three seconds
  later, and the logbook then had nothing. Stet's guide says that up to a minute of saves can go.
- **A logbook that can't be read looks like a new one.** With its text cut short, the chart starts at the
  Kitchen Garden and says nothing. The next find replaces it. The old text is kept under
  `journal.unread`, but the page never offers it.
- **A double click on "Follow Nana" undoes itself,** since its second half presses "Leave it". Spare went
  from 189 to 139 to 188. Likewise, one on "Leave it" at a byway's mouth takes her back in.
- **Following Nana with nothing over can cost the memory, and the button doesn't warn of it.** Even the
  birds that called her are waste once she's in the byway. At the Lantern Room, with Spare at 40 for a price
  of 40, a herder who led idle birds home freed the keepsake, and ran low at 29 m of 31.
- **A slow device is rougher,** as README.md says. One drag of 0.6 s to her legs left Heart at 56 at 60, 30
  and 20 frames a second, and raised it to 62 at 10. All 40 birds still arrived.
- **Things overlap in some windows outside the fourteen.** At 280 by 653 the buttons cover a gauge. At 568
  by 260 "Dive again" overlaps the handful's button by 7 pixels. At 320 by 454, 530 by 400, 568 by 260 and
  640 by 280 the route's panel clips a tag. No chamber's middle was covered in any window.

## 2027-01-08, a second review, of e42477b

One more bug. Nothing broke a proved rule. The code hasn't changed, so the bug above is still there.

### What was tried

It looked where the review above didn't, on the built page in Chromium, with simulated touch.

- Pinching, dark mode, high contrast, what a screen reader is given, and 60, 144 and 240 frames a second.
- All five dives to their ends, by a player who obeys the captions, with pictures of each memory on a phone.
- Drags that end on a button, on a tag or outside the window, two mouse buttons at once, the mouse and keys
  together, and a button that's disabled while it has the focus.
- Leaving the page in a dive and coming back, and a crash of the GPU's process. The dive went on after both.
- 61 dives in a row by A. Each started afresh, and the heap levelled off at about 4 MB.
- The sound, by measuring it. It peaked at 0.53 of full scale, and died away within three seconds of being
  turned off, even with storage full or blocked. Still nobody has listened to it.

### Bug

1. **On a phone, a page that was pinched larger can't be pinched back in a dive, which strands the player.**
   - Input: at 390 by 800, spread two fingers on the lower right of the chart, to 1.6 times its size, as
     someone would to read it. Tap "Breathe in". Once she's under, pinch the sea to zoom out.
   - Right answer: the whole dive comes back into view, by itself or by that pinch, which does undo the zoom
     on the chart. SPEC.md says that every dive can be finished, and that takes her legs.
   - What happened: her legs, the gauges, the route, "Go up", "Dive again", Help and the other buttons were
     all off the screen. Pinching at its top, middle and foot, swiping and a double tap changed nothing. So
     she couldn't be made to swim or asked to go up. Zooming in the help and closing it does the same to a
     dive that's under way, and a report's zoom sticks after "Dive again". It wasn't tried on a real phone.

### For the owner to decide

- **Obeying the captions loses the last memory.** A player who sent a handful of 40 wherever a caption said,
  and brought birds home whenever one said to, had the first four memories and ran low at the Whales'
  Doorstep, at 40 m. No caption says that her eyes or ears can rest once a wonder is noticed.
- **Letting go on a chamber's tag sends the birds home, and nothing says why.** A calm drag to the middle of
  "Legs" put none to work. So did all five tags at 390 by 800 and 568 by 320, and all but "Ears" at 1280 by
  800. The same drags to the chambers themselves all worked.
- **The help forgets the waiting keys, though README.md says that it pauses a dive.** Type 1, Space, 4, Space,
  1, Space, 2, Space, 4, Space, 1, Space, and open and close the help four seconds later. Her eyes are never
  emptied, and Spare ends at 163 where it would have been 185. Resizing the window by a pixel does the same.
- **A nudge of the mouse takes the hand from the keyboard between a digit and Space.** Click "Breathe in", and
  once she's under type 1, move the mouse by one pixel, and type Space, 4, Space. Her eyes get no birds,
  where they'd have had 26. A comment in session.stet says that a nudge mustn't do that.
- **Keys that are typed as she ducks under are dropped, though an early press is kept.** If 1, Space comes just
  before herding begins and 2, Space just after, the hand closes empty on her legs. Every Space is then the
  wrong way round, so typing all four again moves no bird either.
- **Finds and progress are shown by colour alone.** In high contrast the route's bar and her place on it
  vanish, and a found mark looks like any other, except at the chart's chosen place. A screen reader isn't
  told which marks are found, or where the route's wonders and net lie.
