# Reviews

## 2027-01-08, at a31de1c

One small bug, and three things for the owner to decide.

### What was tried

All of this was on the built page, in headless Chromium.

- 63 journeys, checked by a separate referee that went by what was drawn. The players followed the ring, went for gold, ran the wrong way for the first 0.36 seconds, hugged the top edge, sat in a corner, never moved, or moved at random. It checked the outlines, the ring, the ink's percentage, the clerk, the gold, the seals, the offer, and the dates on the slips, circles and address, in three time zones and languages. It found nothing wrong.
- 35 journeys by the keys, let go 0 to 160 ms late. At 100 ms, a player who followed the ring was inked in 1 round of 99.
- One journey by the mouse in real time. A flick off the paper, two fingers, each way to pause and carry on, starting again, a change of tab, dark mode, and ten sizes of window.
- Saving the envelope before and after zooming and after a reload, which gave the same file each time. Two tabs that both finish, a reload straight after delivery, an envelope from before commissions and Sulk Time, stored data that's cut short, and storage that's full, which brings a warning.

The sounds, other browsers and a real phone weren't tried.

### Bugs

**1. After a pause she stops short of the mouse, and is struck while it rests on the green ring.**

- **Input.** Post the letter, in a window of 1280 by 720. When the first outline appears, put the mouse on the middle of the ring, and press P before she's clear of the outline. Carry on with Escape or Enter, and leave the mouse where it is.
- **Right answer.** She goes on to the ring, and keeps her 100 poise, as she does without the pause. README.md says that the mouse steers while it's over the stamp, and that her face takes no ink if it steers her straight at the ring in time. It says only of the keys' help that a pause cancels it.
- **What it did.** She stood under the outline for the remaining 1.5 seconds, and took a direct hit, which left 80 poise. In one run the mouse and the ring were at (160, 218), and she stayed at (222, 280). It happened in 6 tries of 6. If the mouse moves by a pixel after the pause, she sets off again.

### For the owner to decide

1. **Should the keys forgive a late release at the gold too?** README.md says that they get no help there, and the proof supposes that each key is let go in the right tick. A player who did that won 24 golds of 24. One who let go 60 ms late, and didn't tap back, won 6 of 25, and at 100 ms, 2 of 25. Each miss forgoes 200 crowns.
2. **Should the stamp have a least size in a low, upright window,** such as half of a phone's screen? The panels keep their height, so the play area is 113 pixels wide in a window of 412 by 430, and 62 in one of 360 by 370. Her face is then 9 pixels across, and the arrival slip can't be read.
3. **May the clerk's verdict cover the "+200"?** Win the obliterator, and be near the top of the stamp, as at (211, 112). Half a second after the thump the slip drops in, and hides all of the "+200", which should last 1.2 seconds. The ticket asks only that it can be read while the stamper rises, and the collector's note still gives the sum.
