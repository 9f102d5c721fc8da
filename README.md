# Dodging the Postmark

A vain duchess lives on a stamp that's being forwarded through six post offices. Keep her face clean while the stamp gets cancelled. A journey takes a minute or two, and ends with an envelope that you can zoom into and save.

It's written in Stet, whose pages are experimental, and has only been tried in Chromium.

    stet run --watch    # serves it at http://127.0.0.1:8080, and needs Node 22.15 or later
    stet prove --thorough && stet test --thorough --scripts

## How to play

Steer with the mouse, the arrow keys or WASD, or drag with a finger. P or Escape pauses, and there you can turn off the sound, or the green ring that points out a safe spot.

- **Lure.** A shadow follows her, and the next mark is aimed where she is when its red outline appears. But if the marks would leave her no clean room, they give way, and may then miss her altogether. That's common late in a journey. Packing the marks side by side saves room for later.
- **Dodge.** When the marks land, her face has to be on clean paper. Her wig and gown don't matter. Of her 100 poise, a direct hit costs 20, a graze 10, and a splash from old ink that she's touching 5. She can cross old ink between thumps, but it slows her. The letter is delivered however she looks.
- **Mind the clerk.** Each office wants more of the stamp inked, from 8% to 50%. Ink on ink counts once, and ink off the edge doesn't count. If it's short, the clerk has up to three tries by hand. He's quicker, and aims where she's going.

At the end a collector offers 10 crowns for each point of poise, 100 for each office that didn't need the clerk, and 20 for each close shave.

## The rules that it keeps

These are proved for every game and every way of steering, for calls that return. That nothing panics is only tested.

- **Every mark shows its outline first.** Outlines last at least 0.7 seconds of play, hold still, and have their middles on the stamp. Just those marks then land.
- **Every mark leaves her room that she can reach.** There's always a spot where no ink, old or falling, touches her face. When outlines appear, she has time to get there through ink all the way, with 0.36 seconds to spare. If she's steered straight at it in time, her face takes no ink.
- **Marks are aimed at her, but give way to leave her that room.** An office's first mark in each round is centered on her face, unless there it would take the green ring's spot. Marks give way only if, as aimed, they'd take every clean spot on a grid, whose spots are 14 units apart on a stamp that's 460 wide. Then only those that would take the ring's spot move.
- **Ink stays where it lands.** No mark is ever moved or removed.
- **The clerk returns only when the measured ink falls short,** and then he always does, unless he's had his three tries at that office.
- **Postmark dates never go backward, and offices appear in route order.** A delivered letter has marks from the first office to the last, with none skipped.
- **She ends up radiant if and only if her face has no ink.**

These are only tested:

- The geometry that says whether a mark touches her, and the percentage that's inked, which is sampled on a grid. The proofs rely on both, and tests compare them with distances and areas worked out by hand.
- That a journey comes to an end.
- The controls, the clock, pausing, saving, the collector's offer, and turning a count of days into a date.
- What's drawn. One page test plays a whole journey by the arrow keys, and checks the envelope's marks, towns, dates and expression against what it saw on the way.

The sounds are only checked to run without an error. Nobody has listened to them.

## The code

In site/src, rules/ has the game, with no vars or views. Start at game.stet, and at promises.stet for the claims that span a tick. art/ has the pictures, session.stet runs the clock, and the other files are the screens and their parts.

The page uses Stet's look, dialog, shortcuts, icons and zoomable. The steering keys don't go through shortcuts, which hears presses but not releases. The collector's offer doesn't use data_table, since it's a sum of three lines and not rows of records.
