# Reviews

## 2027-01-09, at 9684085

I drove the built page in Chromium, by keyboard, mouse and emulated touch. No real phone or screen
reader was tried. I found one small bug, in the layout, and none in the counts, the flight, the second
pass, the weighing or stopping early.

**Tried, and found right**
- 232 evenings of random play, over every crop and both winds, with 143 early stops and 110 later
  passes. The counts added up, each pass held the last heap, and the menu's score, the result, its table,
  its line about the basket and the saved best all agreed.
- The proved rules about painting, from the canvas's calls in 180 frames. The grass in line with the
  basket showed the gauge's wind to within 0.2 m/s, and as many grains were drawn as were counted.
- Held and repeated keys, Caps Lock, double clicks, a press held through a pause or a stop, seven passes,
  less motion, odd links, and best scores that were damaged, changed during an evening or couldn't be saved.
- The panels and the pause menu in 36 sizes of window, from 280 by 653 to 3440 by 1300. All was in view,
  and clear of the basket, in each that was at least 320 wide and 280 high.

### Bugs

1. **In a very low window, a touch player can't pour again.**
   - Input: on a touch screen at 568 by 232, which is a 568 by 320 phone on its side with 88 px of
     browser bars, open `?crop=wheat&wind=77`. Hold until the choice comes up, and let go.
   - Right answer: Pour again and Weigh it can be reached. SPEC.md says that the heap can be poured again
     before sunset, and a finger has no other way to ask.
   - What it did: it says "Another pass can clean it", but both buttons lie below the window, from 233 to
     267 px down, and a swipe doesn't scroll to them. The counts are cut off too. At 568 by 260 and 640 by
     256 only part of each button is lost.

### For the owner to decide

README.md names these gaps, and each can cost a player something.

1. **"Just right" can lose a lot of seed.** A thin, steady pour at the very top of a breeze loses 14% to
   28% at Middle, as README.md says. It also loses 12% to 20% at Low, and 8% to 16% at High.
2. **A result can be closed before it's read.** Escape closes it even in its first second, so a pause
   that comes just too late does that. So does a tap on Play again after that second, even if it was
   meant to pour. The best score is saved, but the result can't be brought back.

It doesn't name these, though an owner could fairly want them as they are.

3. **Two ways to pause can fail, and the sun goes on setting.** While one finger pours, a second finger's
   tap on the pause button does nothing, though one on Raise works. And if the mouse rests on Pause or
   Sound until its tooltip shows, the first Escape only closes the tooltip.
4. **A double click on a crop's card or on Play again starts the sun.** Its second press lands on the field,
   and poured 7 grains in whatever wind there was.
5. **An empty sack is charged for husk.** In `?crop=wheat&wind=1`, raise the basket, pour the first pass only
   above 2.5 m/s, and then hold and pour again until nothing is left. The result says "0 husks kept" and
   "−400.0 points". Its score of 0 is right.
6. **Some keys do nothing where a player might try them.** M doesn't switch the sound on the first screen or
   the result. W does nothing with Shift down, or when the keyboard's layout is Russian.

## 2027-01-09, a second look, at d52e7f8

The code is the same as in the review above, so I looked where that one didn't: at zoom, the browser's
settings, other tabs, leaving and coming back, and long visits. I drove the built page in Chromium, with
emulated touch, and tried no real phone or screen reader. I found two bugs, both in what a player can see
and reach, and none in the counts, the flight, the second pass or the weighing.

**Tried, and found right**
- Grandmother's evening in 10,000 winds for each crop and kind, as native code. All 100,000 ended, and she
  scored from 82 to 97, so there was always a score to beat.
- Bursts of P, Escape, W and Enter, keys after the focused button is disabled or gone, tabbing out of the
  page, a mouse let go over a button or outside the window, and 40 taps of Space of 40 ms each.
- A double tap on the pause button in 18 sizes of window. It never pressed a button of the menu.
- Best scores and the sound's switch across tabs, a reload as the result comes up, leaving and coming Back
  in the middle of a pour, a frozen tab, turning the phone while pouring, and a real loss of the canvas.
- A processor slowed six times, 15 minutes of game time on the first screen, and 45 short evenings in a row.

### Bugs

1. **A touch player who zooms in on a menu can't zoom out in the game, and trying pours the grain.**
   - Input: on a touch screen at 390 by 750, open `?crop=wheat&wind=77`, pour for a second, and tap the
     pause button. Spread two fingers on the help, to about 2.5 times. Drag to Carry on, and tap it. Then
     pinch to zoom out, or drag to see the rest.
   - Right answer: the player gets the whole field back, or can at least pause. SPEC.md has them watch
     the gusts approach and pour the heap again, and the ticket says "Let me stop when I like."
   - What it did: it stayed zoomed on the bottom right corner, with the basket, the gauge, the clock and
     the pause button out of view, and the sun setting. A pinch, a drag and a double tap all left the view
     as it was. The pinch poured 202 grains, and the drag 170. Pour again and Weigh it came up out of view
     too, so I had to wait for sunset. The same pinch does zoom out in the menu and on the result. Zooming
     in on the first screen and then tapping a crop leads to the same trap.

2. **With larger text set in the browser, Lower and some of the figures run off a narrow window.**
   - Input: set the browser's default font size to 24 px (Chromium's "Very large"), and open
     `?crop=wheat&wind=77` on a touch screen at 360 by 700. Raise the basket, and pour.
   - Right answer: the buttons and the counts are in view, or can be scrolled to. A finger has no other
     way to lower the basket, and README.md has the panels clear of the basket.
   - What it did: it says "Lower the basket.", but only 13 px of that 136 px button are in the window,
     with none of its label, and a swipe doesn't scroll to it. Seed lost, the Blown away counts and the
     stream's meter are out of view, and the advice covers the top of the basket. With a 20 px font, 42 px
     of Lower are cut off. Wide windows suffer less: at 1024 by 768 it took a 32 px font to push Weigh it
     partly out. A phone's own setting for larger text may work another way, and I couldn't try one.

### For the owner to decide

All of these are small.

1. **The basket can go on pouring after the left button is let go.** Hold the left button, press the right
   one too, and lift the left. It pours until the right one lifts, which was 50 grains in half a second.
2. **The result's chart is hard to read in a light high-contrast theme.** With forced colors, the dialog
   turns white, and the husks' bars and the labels stay pale. The figures can still be read.
3. **Two windows that weigh at the same instant keep only one of the two best scores.** A tenth of a second
   apart, both were kept. Leaving a window pauses it, so I could only do this with the focus faked.
4. **Each evening leaves about 110 KB and 200 or more page nodes behind,** until the page is reloaded.
