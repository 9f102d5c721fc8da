# Dodging the Postmark

A vain duchess lives on a stamp that's being forwarded through six post offices. Keep her face clean while the stamp gets cancelled. A journey takes a minute or two, and ends with an envelope that you can zoom into and save. The browser keeps only the last one, which you can open from the first screen. A reload abandons a journey that's under way.

It fits every window of at least 320 by 360 pixels, or of at least 568 by 320, when its font is Liberation Serif, as it is in the tests. A wider font may need scrolling. In all of those windows the stamp with its paper is at least 180 pixels wide and doesn't shift during a visit, and the office, its date, the commission, her poise, the ink, the quota and Pause can be read without scrolling. The map, the mirror, her remarks and the clerk's picture may go to make room. The last screen opens with the whole envelope in view, at least 290 pixels wide. Until it's zoomed, the zoom buttons cover none of its stamp, address or seals. The valuation may need scrolling.

It's written in Stet, whose pages are experimental, and has only been tried in Chromium.

    stet run --watch    # serves it at http://127.0.0.1:8080, and needs Node 22.15 or later
    stet prove --thorough && stet test --thorough --scripts

## How to play

Steer with the mouse, the arrow keys or WASD, or drag with a finger. P or Escape pauses, and there you can turn off the sound, or the green ring that points out a safe spot. P is any key that types p or P, or the key in its usual place if that types a letter of another alphabet. It doesn't pause with Ctrl, Alt or Command.

- **The mouse** steers over the stamp and the paper around it. When it leaves, she heads for the place in her frame that's nearest to where it's first seen outside. It then doesn't steer until it's back.
- **The keys** forgive letting go up to 100 ms late. That help comes only after a key has steered her toward the ring or the gold that's showing, and once the keys are all up with her within 45 units of it on each axis. So it never fights a held key or exceeds her usual speed. A fresh press that leads away cancels it, as does a pause. There's none with the ring turned off, and the mouse and a finger get none.
  - Beside the ring, if she'd be inked there, she eases toward it until she's clear.
  - Beside the gold, she eases onto it. A target counts only until its outline appears. She leaves clean paper for a wreath only if there's time to win it.
  - If both could help, the nearer place gets her, and the ring on a tie. Once either has moved her, the other gives up until a key earns it again.
- **A pause** lets go of the keys. Afterward she goes on to wherever the mouse or a finger was sending her. If that was the mouse, and it has since moved to somewhere over the paper, she heads there instead. A finger's moves during a pause don't count.

A round goes like this.

- **Lure.** A shadow follows her, and the next mark is aimed where she is when its red outline appears. As her room gets scarce, it may fall off center to spare some, but still threatens her face. It misses her only when it can't both touch her face and leave her room. It then seeks bare paper, as does any other mark that has to give way. Packing the marks side by side saves room for later.
- **Dodge.** When the marks land, her face has to be on clean paper. Her wig and gown don't matter. Of her 100 poise, a direct hit costs 20, a graze 10, and a splash from old ink that she's touching 5. She can cross old ink between thumps, but it slows her. The letter is delivered however she looks.
- **Mind the clerk.** Each office wants more of the stamp inked, from 8% to 50%. Ink on ink counts once, and ink off the edge doesn't count. If it's short, the clerk has up to three tries by hand. He aims where she's going, and gives her only the least warning that the rules below allow. The ink shows through his stamper.

At each office the collector has one commission, which she's free to ignore. Every journey draws them afresh. One of the first three offices has the obliterator, and the other five have bull's-eyes and poses, at least two of each.

- **Bull's-eye.** When the office's date circle begins to stalk her, a gold target appears, at least 100 units from her face and on fairly bare paper if possible. It's won if the date circle's middle lands within 20 units of the target's.
- **Pose.** With the outlines of the office's first round, a gold wreath appears on clean room, at least 80 units from the green ring. It's won if her face is within 15 units of it at the thump.
- **Obliterator.** It's won if the clerk returns to that office and she dodges his first try. The office still forfeits its 100 crowns. If he stays away, it's missed when the ink is passed.

There's one chance at each, and missing costs nothing. None is won if her face takes ink at the deciding thump, even a splash. The shadow or the outlines wait until she could have reached the gold, whether or not she tries. If there's no fair place for it, the commission is withdrawn, unpaid. Gold shows even when the ring is off. Gold that's only nearly hit may be lost. A note by the stamp says what to do, and then how it went. The clerk's verdict may cover a win's "+200".

The letter takes 2 to 11 days from one office to the next, but at least five to the Isle of Sulk. The island keeps Sulk Time, which is always five days behind the mainland's calendar. That's the date on its date circle, its arrival slip, the list of offices and its line of the address. The circle and the address add "S.T.", and the slip explains it. Other marks may cover the circle's date. The other offices keep the mainland's calendar, and "Delivered after" counts the days that really passed. An envelope that was kept before Sulk Time has its old dates, and no "S.T.".

At the end the collector offers 10 crowns for each point of poise, 100 for each office that didn't need the clerk, 20 for each close shave, and 200 for each commission won. Each office where she won has a gold seal on the envelope. Every letter is delivered, but if the stamp arrives under 50% inked, that sum is multiplied by the percentage, divided by 50 and rounded down. The last screen then shows what was taken off, and the best offer counts the reduced sum. A kept envelope is valued in the same way whenever it's opened, which never changes the best offer. One that was kept before there were commissions has no seals, and no line for them.

## The rules that it keeps

These are proved for every game and every way of steering, except where they say otherwise. Distances are in units, of which the stamp is 460 wide. The proofs are about the game's own record of a journey, and they all leave out three things, which are only tested.

- **What the page shows of that record,** such as the outlines, the green ring, the gold, the seals, every printed date and the finished envelope.
- **Turning key presses, the mouse and a finger into steering.**
- **The geometry** that says whether a mark touches her, and how much of the stamp is inked. That includes her face being clean when the keys stop her 3 units from the ring or a wreath, which is tested for every die, place and tilt.

Marks and dodging:

- **Every mark shows its outline first.** Outlines last at least 0.7 seconds of play, hold still, and have their middles on the stamp. Just those marks then land.
- **A stall can't skip an outline.** One frame plays at most 0.1 seconds, and nothing else moves the game on. That the page plays one frame for each that the browser draws is only tested.
- **Every mark leaves her room that she can reach.** There's always a spot, the green ring's, where no ink touches her face, old or falling. She has 0.36 seconds to notice the outlines. Wherever she goes meanwhile, the marks wait until she could get there, even through ink all the way.
  - If a mouse or a finger steers her straight at it in time, her face takes no ink.
  - The keys get her within 3 units of it on each axis in the same time, if they're held toward it and each is let go the moment she's that near.
- **Marks are aimed at her, but spare her room.** Her room is the clean spots of a grid, and each round tries to leave a reserve of them. A round's first mark is centered on her face if that leaves the reserve, or takes no room at all. It goes off center only to leave more room. It then still touches her face, unless it can't do that and leave her a spot. The clerk's mark is placed in the same way, but where he aims is only tested.
- **Nothing moves her unasked.** The keys' help comes only after a key has taken her nearer the ring or the gold, and ends with the ring's outlines, the wreath or the target's shadow. There's none with the ring turned off, and it never overrides a key, the mouse or a finger. It only heads her for that place, from within 45 units on each axis, and for the ring only while ink or an outline touches her face.
- **Help that's been earned at the gold does come,** once the keys are up with her within 45 units of it, unless the ring could help too and is at least as near, and then the ring gets her. From clean paper to a wreath, that holds whenever she has time to wade there. That a key does earn the help, and judging whether a quicker dash would win the wreath, are only tested.
- **A pause keeps the place that the mouse or a finger was sending her to,** and lets go of the keys and their help. What the page makes of the mouse's moves meanwhile is only tested.
- **Ink stays where it lands.** A journey starts with none, and no mark or stain is ever moved or removed. Her face takes ink only when marks land, and then just if some ink touches it.
- **The clerk returns only when the measured ink falls short,** and then he always does, unless he's had his three tries at that office. Each time he lands his obliterator, which nobody else uses.

Commissions:

- **The draw has one obliterator,** at one of the first three offices, and at least two bull's-eyes and two poses. A journey's commissions never change on the way.
- **Any gold that's shown can be won.** A target or a wreath appears at the time and the distance given under "How to play", holds still, and goes at the thump. She has time to notice it and reach it, just as for the ring, and the keys' help never draws her off it.
  - If she's within 3 units of a target when the outline appears, the date circle is centered on her, and she can then dodge as usual.
  - If she's on a wreath at the thump, she wins.
- **The search for a place for the gold is thorough.** It gives up on a wreath only if no place in her frame will do, and on a target only if no spot of the grid will. That nothing else withdraws a commission isn't proved, though tests find that withdrawals are rare.
- **The collector pays 200 for each commission won, and for no other.** It's won just at its deciding thump, on the terms under "How to play", with no new ink on her face. Once it's won, missed or withdrawn it stays so, and no letter leaves an office before then.
- **A commission changes only how long the shadow or the outlines wait.** If she's in the same place and steered the same way when the wait ends, she gets the same marks, ring and clerk, whatever the commission is.

The letter:

- **Postmark dates never go backward, and offices appear in route order.** That holds with the island's dates in Sulk Time. A delivered letter has marks from every office. Its address lists them in order, each with the date of its marks.
- **The island is always five days behind.** Its marks and its line of the address are dated five days before the real day, and every other office's have the real day. Only a crossing to the island is ever lengthened, and then just to five days.
- **Every journey ends in a delivered letter,** within four minutes of play. The rules never crash or hang. That the page around them doesn't is only tested.
- **Her face hides no ink on the finished envelope.** Where she ends up is only tested: she stays put, unless she's on a mark, and then she's moved to the last green ring.
- **Short ink never raises the offer.** Under 50%, the offer is the usual sum times the percentage, divided by 50 and rounded down, and otherwise it's the usual sum. With the same poise, offices, close shaves and commissions, less ink never fetches more.
- **Her final expression follows from her poise.** She's radiant just if her face has no ink. Otherwise she's haughty down to 75, miffed down to 45, furious down to 15, and then inconsolable. How much poise each hit costs is only tested.

## What's only tested

- The geometry, and the percentage that's inked, which is sampled on a grid. Tests compare them with slow models, and with distances and areas worked out by hand.
- That her room lasts. The grid has a spot every 14 units, and the reserve is 6 for each of the offices' rounds to come, plus 4. In 20 journeys that only follow the ring, she has to dodge in at least 9 of 10 rounds at every office, and in at least 18 of them no point ends under more than four marks.
- That commissions are worth going for. In 20 journeys, a player who does so loses at most 10 of the 100 golds to withdrawal and wins the rest, wins at least 18 obliterators, and has a median offer of at least 2,600. One who only follows the ring wins at most 6 of the 120. Also that orders and places vary, and that a target finds bare paper.
- That Sulk Time changes neither the marks nor the offer, in three journeys that were recorded before it, and that older envelopes keep their dates.
- That a mark which gives way finds bare paper.
- That the keys' help is enough. In 20 journeys, letting go 60 or 100 ms late inks a player who follows the ring in at most 2 rounds in 100. One who goes for the gold wins at least 80% of it at 100 ms, 90% at 60 ms, and all of it on time. Also that a fresh press cancels the help, and that it never inks a face that the keys left on clean paper.
- Which keys pause, the rest of pausing, saving, and keeping the last envelope and the best offer.
- That an offer is worked out from the journey's own poise, close shaves, offices without the clerk and ink.
- Turning a count of days into a date.
- What's drawn. Page tests play whole journeys, and check the envelope's marks, towns and dates against what they saw on the way, the seals, and each of her five final expressions. They also measure the first screen, the desk, the collector's note, the island's slip and the last screen in windows of many shapes, and the lettering on the island's date circle. They do that in the one serif font that the test's machine picks.
- That what's drawn can be seen. test/pixels.py, which needs Python 3 and Chromium, reads ten screenshots. It looks for the outline and the ink of every die, the green ring on paper and over her wig, the target and the wreath, the ink under the clerk's stamper, the "+200" in front of a rising stamper, and her mouth under the stains on the envelope.

The sounds are only checked to run without an error. Nobody has listened to them.

## The code

In site/src, rules/ has the game, with no vars or views. Start at game.stet, at promises.stet for the claims that span a tick, and at delivery.stet for the one that spans a journey. aim.stet and sparing.stet place the marks. calendar.stet has Sulk Time. commission.stet places the gold, and terms.stet has the claims about commissions that span a tick. art/ has the pictures, session.stet runs the clock, steering.stet has the controls and the proofs about the keys, and the other files are the screens and their parts.

The page uses Stet's look, dialog, shortcuts, icons and zoomable. The steering keys don't go through shortcuts, which hears presses but not releases. The collector's offer doesn't use data_table, since it's a sum of a few lines and not rows of records. A win doesn't use toasts, which float over the page and could cover the stamp in the middle of a round.
