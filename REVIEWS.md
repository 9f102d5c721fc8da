# Reviews

## 2027-01-08, at a31de1c

One small bug, and three things for the owner to decide.

### What was tried

All of this was on the built page, in headless Chromium.

- 63 journeys, checked by a separate referee that went by what was drawn. The players followed the ring, went for gold, ran the wrong way for the first 0.36 seconds, hugged the top edge, sat in a corner, never moved, or moved at random. It checked the outlines, the ring, the ink's percentage, the clerk, the gold, the seals, the offer, and the dates on the slips, circles and address, in three time zones and languages. It found nothing wrong.
- 35 journeys by the keys, let go 0 to 160 ms late. At 100 ms, a player who followed the ring was inked in 1 round of 99.
- One journey by the mouse in real time. A flick off the paper, two fingers, each way to pause and carry on, starting again, a change of tab, dark mode, and ten sizes of window.
- Saving the envelope before and after zooming and after a reload, which gave the same file each time. Two tabs that both finish, a reload straight after delivery, an envelope from before commissions and Sulk Time, stored data that's cut short, and storage that's full, which brings a warning.

The sounds, other browsers and a real phone weren't tried.

### Bugs

**1. After a pause she stops short of the mouse, and is struck while it rests on the green ring.**

- **Input.** Post the letter, in a window of 1280 by 720. When the first outline appears, put the mouse on the middle of the ring, and press P before she's clear of the outline. Carry on with Escape or Enter, and leave the mouse where it is.
- **Right answer.** She goes on to the ring, and keeps her 100 poise, as she does without the pause. README.md says that the mouse steers while it's over the stamp, and that her face takes no ink if it steers her straight at the ring in time. It says only of the keys' help that a pause cancels it.
- **What it did.** She stood under the outline for the remaining 1.5 seconds, and took a direct hit, which left 80 poise. In one run the mouse and the ring were at (160, 218), and she stayed at (222, 280). It happened in 6 tries of 6. If the mouse moves by a pixel after the pause, she sets off again.

### For the owner to decide

1. **Should the keys forgive a late release at the gold too?** README.md says that they get no help there, and the proof supposes that each key is let go in the right tick. A player who did that won 24 golds of 24. One who let go 60 ms late, and didn't tap back, won 6 of 25, and at 100 ms, 2 of 25. Each miss forgoes 200 crowns.
2. **Should the stamp have a least size in a low, upright window,** such as half of a phone's screen? The panels keep their height, so the play area is 113 pixels wide in a window of 412 by 430, and 62 in one of 360 by 370. Her face is then 9 pixels across, and the arrival slip can't be read.
3. **May the clerk's verdict cover the "+200"?** Win the obliterator, and be near the top of the stamp, as at (211, 112). Half a second after the thump the slip drops in, and hides all of the "+200", which should last 1.2 seconds. The ticket asks only that it can be read while the stamper rises, and the collector's note still gives the sum.

## 2027-01-08, a second review, at 9350b99

One more small bug, and three more things for the owner to decide. The code hasn't changed since the review above, so its bug and its questions still stand.

### What was tried

This too was on the built page, in headless Chromium, and looked where the first review didn't.

- **Sound,** by measuring what's sent to the speakers. It plays from the first click, never clips, is silent when turned off, stays off after a reload, and comes back when turned on. Nobody has listened to it.
- **Slow and uneven frames.** 30 journeys at 144 or 30 frames a second, or with random five-second stalls. Every outline lasted at least 0.7 seconds of play, and just those marks landed. The cost of each hit that she sat still for, and all five final moods, were right, and her face hid no ink on the envelope. Two journeys in real time, on a processor slowed six times, had no frame over 130 ms.
- **Gold that's reached roughly.** 120 journeys, with her 0, 6 or 12 units from the middle of each target and wreath.
- **Input.** Other keyboard layouts, Caps Lock, a pen, the right button, Tab and Space, keys pressed during a pause, a double click on Pause, turning a phone during a drag, and leaving the page and coming Back, which finds the game paused.
- **Display.** A whole journey in each of 35 windows, from 320 by 454 to 3440 by 1300, and again in a wider font. High contrast with reduced motion, the envelope at full zoom, and the saved picture opened by itself.
- **Storage that's blocked.** The switches still work, the letter is delivered, and there's a warning.

Other browsers, a real phone and a screen reader weren't tried.

### Bugs

**1. P doesn't pause when the keyboard is set to a language such as Russian, Greek or Hebrew.**

- **Input.** Post the letter, and press the P key when the first outline appears. The key was sent as those layouts send it, with the code `KeyP` and the letter "з", "π" or "פ". No real keyboard was used.
- **Right answer.** The game pauses, and she keeps her 100 poise. README.md says "P or Escape pauses", and the A of WASD does steer when it's sent as the Russian "ф".
- **What it did.** It played on, and she took a direct hit, which left 80 poise, in all three layouts. Shift and P does the same in English, though P with Caps Lock pauses.

### For the owner to decide

1. **Should gold that's nearly hit always be won?** README.md promises a centered date circle only within 3 units of a target, and a win only on the wreath itself. At 0 and 6 units off she won all 392. At 12 units off, which is inside both tolerances, she lost 3 of 196, all at the last two offices. Once her face was at (190, 92), inside the target at (202, 92), but the circle gave way and fell at (180, 50). Twice she was in the wreath, but old ink splashed her, which cost 5 poise as well as the 200 crowns.
2. **Should other marks spare the island's date?** The ticket wants it as a joke for those who zoom in. On 22 of 120 envelopes with nearly every gold won, other marks lay over more than half of its date and year. On 15 of the 120 a cork, whose ink is nearly solid, lay over more than a fifth. The address still gives the date.
3. **Should a small window on its side get a layout of its own?** At 568 by 320 the finished envelope is 184 pixels wide, with empty space below it. The zoom buttons lie over the foot of the stamp, and were over her face on 5 envelopes of 20. At 500 by 480 the collector's note runs out of its box at the top and the bottom.
