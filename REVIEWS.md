# Reviews

## 2027-01-09, at 9684085

I drove the built page in Chromium, by keyboard, mouse and emulated touch. No real phone or screen
reader was tried. I found one small bug, in the layout, and none in the counts, the flight, the second
pass, the weighing or stopping early.

**Tried, and found right**
- 232 evenings of random play, over every crop and both winds, with 143 early stops and 110 later
  passes. The counts added up, each pass held the last heap, and the menu's score, the result, its table,
  its line about the basket and the saved best all agreed.
- The proved rules about painting, from the canvas's calls in 180 frames. The grass in line with the
  basket showed the gauge's wind to within 0.2 m/s, and as many grains were drawn as were counted.
- Held and repeated keys, Caps Lock, double clicks, a press held through a pause or a stop, seven passes,
  less motion, odd links, and best scores that were damaged, changed during an evening or couldn't be saved.
- The panels and the pause menu in 36 sizes of window, from 280 by 653 to 3440 by 1300. All was in view,
  and clear of the basket, in each that was at least 320 wide and 280 high.

### Bugs

1. **In a very low window, a touch player can't pour again.**
   - Input: on a touch screen at 568 by 232, which is a 568 by 320 phone on its side with 88 px of
     browser bars, open `?crop=wheat&wind=77`. Hold until the choice comes up, and let go.
   - Right answer: Pour again and Weigh it can be reached. SPEC.md says that the heap can be poured again
     before sunset, and a finger has no other way to ask.
   - What it did: it says "Another pass can clean it", but both buttons lie below the window, from 233 to
     267 px down, and a swipe doesn't scroll to them. The counts are cut off too. At 568 by 260 and 640 by
     256 only part of each button is lost.

### For the owner to decide

README.md names these gaps, and each can cost a player something.

1. **"Just right" can lose a lot of seed.** A thin, steady pour at the very top of a breeze loses 14% to
   28% at Middle, as README.md says. It also loses 12% to 20% at Low, and 8% to 16% at High.
2. **A result can be closed before it's read.** Escape closes it even in its first second, so a pause
   that comes just too late does that. So does a tap on Play again after that second, even if it was
   meant to pour. The best score is saved, but the result can't be brought back.

It doesn't name these, though an owner could fairly want them as they are.

3. **Two ways to pause can fail, and the sun goes on setting.** While one finger pours, a second finger's
   tap on the pause button does nothing, though one on Raise works. And if the mouse rests on Pause or
   Sound until its tooltip shows, the first Escape only closes the tooltip.
4. **A double click on a crop's card or on Play again starts the sun.** Its second press lands on the field,
   and poured 7 grains in whatever wind there was.
5. **An empty sack is charged for husk.** In `?crop=wheat&wind=1`, raise the basket, pour the first pass only
   above 2.5 m/s, and then hold and pour again until nothing is left. The result says "0 husks kept" and
   "−400.0 points". Its score of 0 is right.
6. **Some keys do nothing where a player might try them.** M doesn't switch the sound on the first screen or
   the result. W does nothing with Shift down, or when the keyboard's layout is Russian.
