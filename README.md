# Dodging the Postmark

This is a game for a web browser. A vain duchess lives on a stamp that's being forwarded through six post offices, and each office cancels it. You slide her about the frame to keep her face clean, but if too little ink lands on the stamp, a clerk comes back to aim by hand. A journey takes a minute or two. It ends with an envelope that shows every mark, and a collector's offer for it.

It's written in Stet, whose pages are experimental, and it has only been tried in Chromium.

## Play a first journey

You need `stet`, and Node 22.15 or later. Run this from the project's top folder, and open http://127.0.0.1:8080.

    stet run --watch

1. Press **Post the letter**. A slip says "Great Ormolu" and "28 March 1887 · 8% must be inked". Keep the mouse off the stamp for now.
2. A shadow closes in on her, and after about three seconds a red outline appears on her face. Hold the left arrow key until the mark lands. The panels now read "Poise 100" and "Stamp inked 3%".
3. Let go, and leave her under the next outline. She's struck, and the mirror reads "Poise 80".
4. From here on, wait on fresh paper while the shadow follows her, and move to the green ring when the outline appears. P pauses.
5. After the sixth office, the envelope arrives. You can zoom into it, and **Save the envelope** downloads it as a picture.

[The exact rules](#the-exact-rules) come last on this page.

## What's proved, and what's only tested

These two commands check everything, in about ten minutes. The tests need Chromium and Python 3.

    stet prove --thorough
    stet test --thorough --scripts

### Proved

These hold for every game and every way of steering. They're about the game's own record of a journey, and they take its geometry as given. The numbers that they speak of are in the exact rules.

- **Every mark shows its outline first,** for at least the time that the rules give. Outlines hold still and have their middles on the stamp, and just those marks then land. A stall can't skip one, since a frame's play is limited and nothing else moves the game on.
- **Every mark leaves her room that she can reach,** at the ring. If a mouse or a finger steers her straight at it in time, her face takes no ink. The keys get her within their leeway of it in the same time, if they're held toward it and each is let go the moment she's that near.
- **A round's first mark is aimed at her,** and falls off center or misses only as the rules allow. The clerk's mark is placed in the same way around the point that he aims at.
- **Ink stays where it lands.** A journey starts with none, and no mark or stain is ever moved or removed. Her face takes ink only when marks land, and then just if some ink touches it.
- **The clerk returns just when the measured ink falls short,** until he has had his tries. Each time he lands his obliterator, which nobody else uses.
- **Nothing moves her unasked.** The keys' help comes only with the ring turned on, after it's earned and before it lapses. It never overrides a key, the mouse or a finger. It only heads her for the gold, or for the ring while her face is in danger, and only from within its range. A pause lets go of the keys and their help, and keeps the place that a mouse or a finger was sending her to.
- **Help that's been earned at the gold does come,** unless the ring gets her by being at least as near. From clean paper to a wreath, that holds whenever she has time to wade there.
- **Commissions are drawn in the right mix,** and never change on the way. They change only how long the shadow or the outlines wait. If she's in the same place and steered the same way when a wait ends, she gets the same marks, ring and clerk.
- **Any gold that's shown can be won.** It appears at its time and distance, holds still and goes at the thump. She has time to reach it, and the help never draws her off it. If she's on a wreath at the thump, she wins. If she's within the keys' leeway of a target when the outline appears, the date circle is centered on her.
- **The search for a place for the gold is thorough.** It gives up on a wreath only if no place in her frame will do, and on a target only if no spot of the grid will.
- **A commission is won just on its terms,** and only those that are won are paid for. Once it's won, missed or withdrawn it stays so, and no letter leaves an office before then.
- **Postmark dates never go backward, and offices appear in route order.** A delivered letter has marks from every office, and its address lists them in order with their marks' dates. Just the island's dates are in Sulk Time, and only the crossing to it is ever lengthened, by no more than it has to be.
- **Every journey ends in a delivered letter** within four minutes of play, and the rules never crash or hang. Her face then hides no ink, and her expression follows from her poise.
- **The offer follows its formula,** so with all else the same, less ink never fetches more.

### Only tested

- **What the page shows is tested.** Page tests play whole journeys, and check the outlines, the ring, the gold, the seals, the printed dates, the envelope and her expressions. They also check that the page doesn't crash, and that it plays one frame for each that the browser draws. test/pixels.py reads ten screenshots, to check that what's drawn can really be seen.
- **The fit of each screen is tested** in windows of many shapes, as are the collector's note, the island's slip and the lettering on its date circle.
- **Turning keys, the mouse and a finger into steering is tested.** So are which keys pause, and the rest of pausing, including what becomes of the mouse's moves meanwhile.
- **The geometry is tested** against slow models and sums worked out by hand. It says whether a mark touches her, and how much of the stamp is inked, which is sampled on a grid. That her face is clean within the keys' leeway of the ring or a wreath is tested for every die, place and tilt.
- **That her room lasts is tested** in 20 journeys that only follow the ring. She has to dodge in at least 9 of 10 rounds at every office, and in at least 18 journeys no point ends under more than four marks.
- **That the keys' help is enough is tested** in 20 journeys. Letting go 60 or 100 ms late inks a player who follows the ring in at most 2 rounds in 100. One who goes for the gold wins at least 80% of it at 100 ms, 90% at 60 ms, and all of it on time. Tests also show that a key does earn the help, that a fresh press cancels it, that it judges a quick dash to a wreath rightly, and that it never inks a face which the keys left clean.
- **That commissions are worth going for is tested** in 20 journeys. A player who does so loses at most 10 of the 100 golds to withdrawal and wins the rest, wins at least 18 obliterators, and has a median offer of at least 2,600. One who only follows the ring wins at most 6 of the 120. It isn't proved that only a failed search withdraws a commission.
- **Some of the placing is tested.** That covers where the clerk aims, that a mark which gives way and a target both find bare paper, that the gold's places and the commissions' orders vary, and where she ends up on the envelope.
- **What feeds the sums is tested.** That covers the poise that each hit costs, that an offer uses the journey's own figures, and turning a count of days into a date. Three recorded journeys show that Sulk Time changes neither the marks nor the offer.
- **Saving is tested,** as are keeping the settings, the best offer and the last envelope, and opening each older form of envelope.

The sounds are only checked to run without an error. Nobody has listened to them.

## Where things are

The code is in site/src. A file's tests and styles are beside it, under the same name.

| To find | Read |
|-|-|
| One journey, tick by tick. Start here. | rules/game.stet |
| Where the marks fall | rules/aim.stet and rules/sparing.stet |
| The offices, their dates, the gold and the offer | rules/route.stet, calendar.stet, commission.stet and appraisal.stet |
| The claims that span a tick or a journey | rules/promises.stet, terms.stet and delivery.stet |
| The screens, and the clock that drives them | app.stet and session.stet |
| What a key, the mouse or a finger does, also across a pause | keyboard.stet and pointers.stet |
| Where they send her, the keys' help, and the proofs of both | steering.stet, help.stet and steering_promises.stet |
| What the browser stores | saved.stet |
| The pictures | art/ |
| The desk's four layouts | site/layouts.css |
| The tests' helpers | player.tests, windows.tests, kept.tests and rules/goals.tests |

Nothing in rules/ has a var or a view. In the code, the *ring* is the green safe spot, and *gold* is a bull's-eye's *target* or a pose's *wreath*. A *destination* is where she's steered, and an *aim point* is where a mark is aimed.

The page uses Stet's look, dialog, shortcuts, icons and zoomable. The steering keys don't go through shortcuts, which hears presses but not releases. The collector's offer doesn't use data_table, since it's a sum of a few lines and not rows of records. A win doesn't use toasts, which float over the page and could cover the stamp in the middle of a round.

## The exact rules

Distances are in units, of which the stamp is 460 wide. Times are seconds of play, and one frame plays at most 0.1 seconds.

### Steering

She's steered with the mouse, the arrow keys or WASD, or dragged with a finger. No key steers or pauses with Ctrl, Alt or Command.

- **The mouse** steers over the stamp and the paper around it. When it leaves, she heads for the place in her frame that's nearest to where it's first seen outside. It then doesn't steer until it's back.
- **The keys** can stop her within 3 units of a place on each axis, which is their leeway. They also forgive letting go up to 100 ms late. That help is earned when a key steers her toward the ring or the gold that's showing, and comes once the keys are all up with her within 45 units of it on each axis. It never exceeds her usual speed. It lapses with the ring's outlines, the wreath or the target's shadow, and a fresh press that leads away cancels it. There's none with the ring turned off, and the mouse and a finger get none.
  - Beside the ring, if ink or an outline touches her face, she eases toward it until she's clear.
  - Beside the gold, she eases onto it. She leaves clean paper for a wreath only if her real strides would win it with a clean face.
  - If both could help, the nearer place gets her, and the ring on a tie. Once either has moved her, the other gives up until a key earns it again.
- **P or Escape pauses,** and so does leaving the tab. P is any key that types p or P, or the key in its usual place if that types a letter of another alphabet. The pause's dialog can turn off the sound or the ring.
- **A pause** lets go of the keys and their help, and a key that goes down during it doesn't steer unless it repeats afterward. Afterward she goes on to wherever the mouse or a finger was sending her. If that was the mouse, and it has since moved to somewhere over the paper, she heads there instead. A finger's moves during a pause don't count.

### A round

- **The shadow** follows her, and the first mark is aimed where she is when its red outline appears. Her room is the clean spots of a grid that has one every 14 units. Each round tries to leave a reserve of 6 for each of the offices' rounds to come, plus 4, so packing the marks side by side saves room for later.
- **The first mark** is centered on her if that leaves the reserve, or takes no room at all. It goes off center only to leave more room, and misses her face only if it can't both touch it and leave her a spot. It then seeks bare paper, as does any other mark that has to give way.
- **The outlines** last at least 0.7 seconds. The green ring is on a spot where no ink touches her face, old or falling. She has 0.36 seconds to notice them. Wherever she goes meanwhile, the marks wait until she could reach the ring, even through ink all the way.
- **At the thump** her face has to be on clean paper, though her wig and gown don't matter. Of her 100 poise, a direct hit costs 20, a graze 10, and a splash from old ink that she's touching 5. She can cross old ink between thumps, but it slows her.
- **The clerk** checks the ink after an office's rounds. Each office wants more of the stamp inked, from 8% to 50%. Ink on ink counts once, and ink off the edge doesn't count. If it's short, he has up to three tries by hand. He aims where she's going, and gives only the least warning that these rules allow. The ink shows through his stamper.

### Commissions

At each office the collector has one commission, which she's free to ignore. Every journey draws them afresh. One of the first three offices has the obliterator, and the other five have bull's-eyes and poses, at least two of each.

- **A bull's-eye** brings a gold target when the office's date circle begins to stalk her. It's at least 100 units from her face, and on fairly bare paper if possible. It's won if the date circle's middle lands within 20 units of the target's.
- **A pose** brings a gold wreath with the outlines of the office's first round. It's on clean room, at least 80 units from the ring. It's won if her face is within 15 units of it at the thump.
- **The obliterator** is won if the clerk returns to that office and she dodges his first try. The office still counts as having needed him. If he stays away, it's missed when the ink is passed.

There's one chance at each, and missing costs nothing. None is won if her face takes ink at the deciding thump, even a splash. The shadow or the outlines wait for the gold as they do for the ring, whether or not she tries for it. If there's no fair place for it, the commission is withdrawn, unpaid. Gold shows even when the ring is off, and gold that's only nearly hit may be lost. A note by the stamp says what to do, and then how it went. The clerk's verdict may cover a win's "+200".

### Dates

The letter takes 2 to 11 days from one office to the next, but at least five to the Isle of Sulk. The island keeps Sulk Time, which is always five days behind the mainland's calendar. That's the date on its date circle, its arrival slip, the list of offices and its line of the address. The circle and the address add "S.T.", and the slip explains it. Other marks may cover the circle's date. The other offices keep the mainland's calendar, and "Delivered after" counts the days that really passed.

### The envelope and the offer

Every letter is delivered, however she looks. She stays where she ended, unless she's on a mark, and then she's moved to the last ring. She's radiant just if her face has no ink. Otherwise she's haughty down to a poise of 75, miffed down to 45, furious down to 15, and then inconsolable. Each office where she won a commission has a gold seal.

The collector offers 10 crowns for each point of poise, 100 for each office that didn't need the clerk, 20 for each close shave, and 200 for each commission won. If the stamp arrives under 50% inked, that sum is multiplied by the percentage, divided by 50 and rounded down. The last screen then shows what was taken off, and the best offer counts the reduced sum.

The browser keeps only the last envelope, which you can open from the first screen. A reload abandons a journey that's under way. A kept envelope is valued afresh whenever it's opened, which never changes the best offer. One that was kept before there were commissions has no seals, and no line for them. One from before Sulk Time has its old dates, and no "S.T.".

### Windows

The game fits every window of at least 320 by 360 pixels, or of at least 568 by 320, in Liberation Serif, which is the font that the tests use. A wider font may need scrolling.

In all of those windows the stamp with its paper is at least 180 pixels wide, and doesn't shift during a visit. The office, its date, the commission, her poise, the ink, the quota and Pause can be read without scrolling. The map, the mirror, her remarks and the clerk's picture may go to make room. The last screen opens with the whole envelope in view, at least 290 pixels wide. Until it's zoomed, the zoom buttons cover none of its stamp, address or seals. The valuation may need scrolling.
