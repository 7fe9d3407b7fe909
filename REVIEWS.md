# Reviews

## 2027-01-09, at f4e71fc

Four bugs, worst first, each seen in Chromium. Places are in cells right of and below the center.

### 1. With Space held, the sponge takes paint that the pointer never came near

- **Input.** On a stopped, blank card, pour dots at (-200, 0), (0, 0) and (200, 0), so that Wet is 540,000. Choose Sponge, and give the card the focus. Put the mouse at (-350, 0), and hold Space. Move left off the drum, go round its top on the outside, and come back onto its right edge, at (470, 0).
- **Right answer.** All three dots stay, as they do when the same path is made with the mouse's button. The pointer is never within 150 cells of one, and the ticket says that the sponge "takes none from beyond its reach".
- **What it did.** As the mouse came back, a straight band was wiped right across the card. Wet was 0, and Flung off 540,000. One Undo gave the dots back.
- **Also.** With the mouse off the drum, hold Space, which puts the sponge at (120, 0), and move the mouse onto the drum at (-470, 0). That takes the first two dots.

### 2. Undo after a show takes back the sketch's last stroke too

- **Input.** On a blank card in Sketch rays, with eight copies, drag from (60, 0) to (340, 0), and from (60, 25) to (300, 125). The plan is 16 drips. Press Surprise me, and a second later Undo.
- **Right answer.** The blank card with both strokes, and 16 drips. A card that I've sketched on is mine, and README.md says that after shows, Undo "gives your own card".
- **What it did.** The plan was 8 drips, and the second stroke was gone. It's the same after two shows and two Undos. Only Redo has the stroke, on the show's card, so the next step loses it for good.

### 3. How it works opens scrolled to its end

- **Input.** Press How it works in a window of 390 by 800, or 1366 by 650.
- **Right answer.** It opens at its heading.
- **What it did.** It opened at Close, 450 and 317 pixels down. At 390 by 800 it begins in the middle of a sentence, and the paragraphs on the spin and the sponge are out of sight.

### 4. A stroke that's too long is cut short without a word

- **Input.** With an empty sketch and one copy, shade in a patch in one stroke: 85 sweeps between x = -300 and 300, from y = -200 down to -32. Go on to (0, 100) and (0, 350), and let go. That's over 10,000 points.
- **Right answer.** README.md says that a stroke that would go past 9,000 points "is refused, and the page says so".
- **What it did.** It kept the first 75 or so sweeps, dropped the rest, and planned 193 drips, with no message.

### For the owner to decide

- **Should a press on a show's card keep the show's speed?** Set the speed to 180, press Surprise me, and wait until the show rests, with the slider at 4. Pour a dot at (300, 0). The card leaps to 180 rpm and flings off about 64,000 units, and Undo takes the dot along with the spin. A press of the sponge makes it leap too. Slower, Faster and Reverse do take over at the show's speed.
- **Should a press of the sponge that takes nothing be a step?** Dry paint stays, as README.md's open question says. But a tap on it is still a step, so it throws away what Redo had.
- **Is a cut corner acceptable where a browser doesn't report merged moves?** With `getCoalescedEvents` taken away, a very quick wipe from (-300, 0) by (-300, -200) and (300, -200) to (300, 0) took 72,000 units from the three dots of bug 1. With it, it took none. README.md names this gap, and one Undo gave the paint back.

### Also tried, with no bug found

- About 6,000 random presses, keys and buttons in real time. Nothing panicked, and the four figures always added up. Undo gave back all that the sponge took in each of 181 presses, with whirls, raises and reversals in them.
- The sponge by touch, dragged round the outside of the drum by mouse and by finger, and on paint that had just dried. The shortcuts after a button is disabled, on the slider, with capitals, and behind How it works.
- A minute of Thick in one place and then 180 rpm, which stayed above 30 frames a second.
- 3,000 generated scribbles at Passes 4, which were all planned with no empty pass. Another 400 were painted, as were 24 dense sketches with up to 912 drips in a pass, and none left paint away from its preview. Of 615 long curls, one left 6 cells between 20 and 25 from its dotted lines, where README.md says 20.
- Straight rays from the very center, and short ones at the rim, which all met README.md's least scores.
