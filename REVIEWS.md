# Reviews

## 2027-01-09, at f4e71fc

Four bugs, worst first, each seen in Chromium. Places are in cells right of and below the center.

### 1. With Space held, the sponge takes paint that the pointer never came near

- **Input.** On a stopped, blank card, pour dots at (-200, 0), (0, 0) and (200, 0), so that Wet is 540,000. Choose Sponge, and give the card the focus. Put the mouse at (-350, 0), and hold Space. Move left off the drum, go round its top on the outside, and come back onto its right edge, at (470, 0).
- **Right answer.** All three dots stay, as they do when the same path is made with the mouse's button. The pointer is never within 150 cells of one, and the ticket says that the sponge "takes none from beyond its reach".
- **What it did.** As the mouse came back, a straight band was wiped right across the card. Wet was 0, and Flung off 540,000. One Undo gave the dots back.
- **Also.** With the mouse off the drum, hold Space, which puts the sponge at (120, 0), and move the mouse onto the drum at (-470, 0). That takes the first two dots.

### 2. Undo after a show takes back the sketch's last stroke too

- **Input.** On a blank card in Sketch rays, with eight copies, drag from (60, 0) to (340, 0), and from (60, 25) to (300, 125). The plan is 16 drips. Press Surprise me, and a second later Undo.
- **Right answer.** The blank card with both strokes, and 16 drips. A card that I've sketched on is mine, and README.md says that after shows, Undo "gives your own card".
- **What it did.** The plan was 8 drips, and the second stroke was gone. It's the same after two shows and two Undos. Only Redo has the stroke, on the show's card, so the next step loses it for good.

### 3. How it works opens scrolled to its end

- **Input.** Press How it works in a window of 390 by 800, or 1366 by 650.
- **Right answer.** It opens at its heading.
- **What it did.** It opened at Close, 450 and 317 pixels down. At 390 by 800 it begins in the middle of a sentence, and the paragraphs on the spin and the sponge are out of sight.

### 4. A stroke that's too long is cut short without a word

- **Input.** With an empty sketch and one copy, shade in a patch in one stroke: 85 sweeps between x = -300 and 300, from y = -200 down to -32. Go on to (0, 100) and (0, 350), and let go. That's over 10,000 points.
- **Right answer.** README.md says that a stroke that would go past 9,000 points "is refused, and the page says so".
- **What it did.** It kept the first 75 or so sweeps, dropped the rest, and planned 193 drips, with no message.

### For the owner to decide

- **Should a press on a show's card keep the show's speed?** Set the speed to 180, press Surprise me, and wait until the show rests, with the slider at 4. Pour a dot at (300, 0). The card leaps to 180 rpm and flings off about 64,000 units, and Undo takes the dot along with the spin. A press of the sponge makes it leap too. Slower, Faster and Reverse do take over at the show's speed.
- **Should a press of the sponge that takes nothing be a step?** Dry paint stays, as README.md's open question says. But a tap on it is still a step, so it throws away what Redo had.
- **Is a cut corner acceptable where a browser doesn't report merged moves?** With `getCoalescedEvents` taken away, a very quick wipe from (-300, 0) by (-300, -200) and (300, -200) to (300, 0) took 72,000 units from the three dots of bug 1. With it, it took none. README.md names this gap, and one Undo gave the paint back.

### Also tried, with no bug found

- About 6,000 random presses, keys and buttons in real time. Nothing panicked, and the four figures always added up. Undo gave back all that the sponge took in each of 181 presses, with whirls, raises and reversals in them.
- The sponge by touch, dragged round the outside of the drum by mouse and by finger, and on paint that had just dried. The shortcuts after a button is disabled, on the slider, with capitals, and behind How it works.
- A minute of Thick in one place and then 180 rpm, which stayed above 30 frames a second.
- 3,000 generated scribbles at Passes 4, which were all planned with no empty pass. Another 400 were painted, as were 24 dense sketches with up to 912 drips in a pass, and none left paint away from its preview. Of 615 long curls, one left 6 cells between 20 and 25 from its dotted lines, where README.md says 20.
- Straight rays from the very center, and short ones at the rim, which all met README.md's least scores.

## 2027-01-09, a second review, at b7d11e3

The code is the same, so bugs 1 to 4 still stand. Here are four more, worst first, each seen in the released page in Chromium.

### 5. Thick paint on a turning card never dries

- **Input.** On a blank card at the usual 40 rpm, hold Thick at (100, 0) for 6 seconds. Let go, and touch nothing that changes the paint or the speed.
- **Right answer.** The paint runs as far as it can, and then Wet falls to 0. README.md and How it works both say that paint "dries in about half a minute".
- **What it did.** Of 12,924,000 units, 4,454,000 were wet after 2 minutes, and 4,083,000 after 5. None was flung off in those last 3 minutes. It all dried within 36 seconds of Stop.
- **Also.** On the stopped card, pour Thick at (100, 0) for 2 seconds, and press Start. After 5 minutes, 737,000 units were wet, with beads still on the puddle. In a test of the machine, 24 of 300 random cards were still wet after 5 minutes, at speeds from 26 to 151 rpm. There, drops were still running on most ticks after 100 seconds, in each of 22 puddles that stayed wet.

### 6. Under the strobe, the sponge and the bottle can miss the pointer on a stopped card

- **Input.** Turn the strobe on, as it is from the start for anyone who asks for less motion. At 40 rpm, hold Fine at (200, 0) for 2 seconds, which draws a ring. Press the sponge at the center, and keep it down. Press S, wait until the page shows 0 rpm, and drag to (200, 0).
- **Right answer.** A gap in the ring at (200, 0). The card is still, so the strobe has no turning to hide. The ticket says that the sponge soaks up "the paint within 30 cells of the pointer", and "takes none from beyond its reach".
- **What it did.** The paint under the sponge stayed, and a gap was wiped 280 to 400 cells away. In three tries it was at the top, the left and the bottom. A thin circle marks the place, but only once the sponge is there. One Undo gave the paint back.
- **Also.** It needs no keys. With the strobe on at 180 rpm, click Stop, and half a second later press the bottle at the center. Wait for 0 rpm, and drag to the right. The line went nearly straight up.

### 7. In a high-contrast theme, the colors can't be told apart

- **Input.** Open the page with `forced-colors: active`, which Windows' contrast themes set. I used Chromium's emulation of it, dark and light.
- **Right answer.** Each swatch shows its paint, since it has no words on it.
- **What it did.** Nine of the ten were the same empty circle. Only the chosen one had its color, though the card kept all of its own.

### 8. If the browser resets its graphics, the card vanishes

- **Input.** With Chromium drawing canvases on the GPU, pour a ring, press Whirl, and then Blow dry. Restart the GPU process, as a fault in a graphics driver does. I used DevTools' `Browser.crashGpuProcess`, with SwiftShader as the GPU.
- **Right answer.** The painting is shown again, since the page still has it.
- **What it did.** The drum and the clips came back, with no card and no paint between them, while Dry still said 2,773,177. It looks lost, and a reload would lose it. The next pour brought it back, but the drum's new stains were then in the wrong places.

### For the owner to decide

- **Should a short ray near the center get its own pass, rather than come out several times too long?** With eight copies at Passes 3, drag red from (0, 0) to (370, 0), and blue from (0, 0) to (55, 23). The plan is one pass at 105 rpm. The blue rays end about 205 cells out, where they were sketched to 60, and 19% of the paint goes astray. Sketched alone, they get 175 rpm, and none does. README.md's rule counts them as served, so two passes go unused.
- **Should a second finger be able to press the buttons?** With one finger pouring, in Chromium's emulation of touch, a tap on Stop or Whirl did nothing, though the slider worked. So by touch there's no whirl in the middle of a press.

### Also tried, with no bug found

- 60 Undos and Redos over pours, wipes and Blow dry. Each gave the same pixels as before, on the screen and in the picture that Save draws. After 450 more steps, the page's data was under 140 MB.
- The tests of the physics, the history, the routines and the score, run as JavaScript by `stet test --js`.
- 150 shows, and 1,200 plans for strokes from near the center, which all finished.
- 250 fans of straight rays, most of them short and far out. All that I painted, which included each that got a curling spin or several passes, met README.md's least scores. In 900 sets of close curls, the long runs kept their colors. Rings from 26 to 390 cells in radius scored 86% or more, with any number of copies.
- The shortcuts with nothing focused, the warning before a reload, the right button and How it works in the middle of a pour, and five windows from 320 to 768 wide, of which none scrolled sideways.
