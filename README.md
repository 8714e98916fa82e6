# Waiting for the Breeze

This is a game of winnowing, drawn on a 2D canvas. You have a basket of threshed grain, and about a
minute of daylight. Pour it when the wind is just right, and the husks blow away while the seed falls
on your mat.

It's written in Stet, whose pages are experimental, and it has only been tried in Chromium.

## Your first evening

Start the game with this command, which needs Node 22.15 or later.

    stet run --watch

1. Open <http://127.0.0.1:8080/?crop=wheat&wind=77>. The basket holds 1,400 seeds and 1,000 husks, and
   the clock says 1:20.
2. Whenever you're ready, hold Space, and keep holding. In about ten seconds the basket is empty, and
   you're offered Pour again or Weigh it.
3. Let go, and press W. The result gives your score, and says that Grandmother scored 93 in this wind.

Your own score depends on when you began, since the wind blows while you wait. To do better, press Play
again, and pour in short bursts while the grass under the basket is gold.

## The rules

### Pouring

Hold Space, the mouse or a finger to pour. The stream thickens as you hold, and a thick one shelters its
husks, so let go now and then. The sun starts to set at your first pour.

When the basket is empty and everything has landed, you choose between pouring the heap again (A) and
weighing it (W). The heap takes three seconds to gather, and another pass needs over four seconds of
daylight.

### The wind

Gusts come from the left. As the wind rises, the grass leans and turns from green to lime, gold, silver
and violet. A color means one speed whatever the crop.

In the usual wind, each of the five crops has its own weather, and a color to wait for with the basket at
Middle. Colors blend, so a crop's may last a little past the ends of its breeze, and the gauge has the
last word. The very top of a breeze costs seed, even while the gauge says "Just right". At Middle, a
steady pour there loses 14% to 28% of it, depending on the crop.

A shifting evening has 50 seconds of daylight. Its gusts suit the three heights equally, in an order that
the wind's number decides, with lulls between. So no one height has time enough to clean the basket.

The first screen offers both kinds of wind. It's on Usual when the page is loaded, and after that on the
kind last played. Start over, Play again and On to the next crop keep the kind.

### The three heights

The basket's lip is Low at 1.4 m, Middle at 2.1 m or High at 2.8 m. The longer a grain falls, the further
the wind takes it, so each height has its own breeze for each crop, and lulls suit none. Raise the basket
in light air and lower it in a hard wind, with Up and Down or the Raise and Lower buttons.

- Every evening starts at Middle, and the height carries over between passes.
- Each press asks for the next height from the one last asked for, and does nothing past either end.
- The basket moves at 0.7 m a second and turns back at once, at any time but in a pause. Moving it doesn't
  start the sun.
- To gather the heap she dips the basket by up to one height, never below Low, and lifts it again.

### The gauge and the advice

The gauge marks and names the three breezes. Its bracket and its verdict are for wherever the basket is,
even between two heights.

The advice says "Raise the basket." or "Lower the basket." while a gust blows that suits only another
height. A surge counts as a gust, but a speed that's passing as one rises or dies doesn't. "Let go" and
"Last light" come first, and it isn't said of an empty basket or after sunset. Once you've asked for the
right height, it says that the basket is on its way. It names a color only in the usual wind, with the
basket at Middle.

### The score

The score is 100, less 1 for each percent of the seed that's lost and 4 for each percent of the sack
that's husk, both by weight. It's rounded down and is never below 0, which is what an empty sack scores.
Stars come at 60, 80 and 92.

At sunset or an early stop, whatever is still in the basket goes into the sack with the heap, husks and
all. The result says how many that was, unless it was none, and says that the sun set only if it did.

Grandmother plays the same wind by your rules, so there's always a score to beat. She never stops early.
She stays at Middle in the usual wind, and in a shifting one she moves by the wind on her face.

Best scores are kept in your browser, for each crop and kind of wind.

### Pausing and stopping early

P, Escape or the pause button pauses, and lets go of the basket.

From your first pour until sunset, W ends the evening, even in the pause menu, and so does that menu's
Weigh now. The menu says just what you'd score, and looking changes nothing. At any other time W does
nothing, and the menu has neither that line nor the button.

- The result comes up at once, and nothing more is poured, even if you're still holding. It's an ordinary
  result in every way.
- Grain that's in the air counts where it's going to land, just as if you had let go and waited. It goes
  on falling behind the result.
- While she's gathering, you get the score that the choice showed, and no pass is added to the table. She
  puts the heap back behind the result. Once she has gathered it all, the new pass counts as one.

### Links

An address such as `?crop=millet&wind=4321` always gives the same gusts and the same grain. A shifting
evening's ends with `&weather=shifting`, and any other value means the usual wind. The result has a button
that copies the address, or shows all of it for you to select if the browser refuses.

Start over and Play again keep a link's wind, until you leave for another crop or the first screen.
Without a link, every evening has a new wind.

### Sound

M switches the sound, which starts as a key or the mouse button goes down to pour. A browser may allow it
only once a finger has lifted, so after a link is opened, the first hold by finger may be silent.

### Sizes of window and text

Every button and reading on the field is wholly in view, with none over another or over the basket, in
any window that's at least 320 by 480, 480 by 320 or 568 by 232, with the browser's text from 16 to 24
px. The field's text grows with the browser's only where there's room, which on a phone is hardly at all,
and is never smaller than it is at 16 px in that window.

The first screen, the pause menu and the result may scroll, and those last two may cover the basket. The
menu's score and buttons stay in view while its help scrolls.

### Zoom

The first screen, the pause menu and the result zoom, for reading. With no zoom, fingers on the field pour,
and never zoom it. Dragging past the edge of a zoomed view never goes Back or reloads the page.

A zoomed menu or result can be dragged with one finger or two, or scrolled by wheel or trackpad, in any
direction and as far as its edges. Where its text scrolls too, a drag up or down moves the text until that
ends, and the next one moves the view. A drag presses no button and closes nothing. With no zoom, only the
text moves, even if you drag past its end.

If you come back to the field zoomed in, pinch to see all of it. Until you do, fingers only pinch and drag
the view. They don't pour or start the sun, and the advice says why once one has tried. A sun that was
already setting goes on. The buttons still take a tap, as it lifts, and the mouse and the keyboard still
pour.

### The fine points of input

- Every button on the field takes a tap even while another finger pours. With no zoom, Raise and Lower act
  as they're touched.
- If Raise, Lower, or the pause or sound button has the focus, Enter presses it, and Space still pours.
- A held key counts once, and does nothing to a menu or a result that comes up. P and Escape pause even
  while a tooltip shows.
- Lifting a finger that was already down does nothing to the pause menu.

Two delays guard against stray presses of the mouse or a finger. Nothing else is ever delayed, whether
it's a key, another button, or a press that follows opening a link or Carry on.

- **For one second after the choice or the result comes up, its buttons are dimmed.** A press that begins
  in that second, or began before it, does nothing to them however late it's lifted, and doesn't close the
  result. One that begins later presses the button, even if you meant to pour. The sun keeps setting
  meanwhile. The choice stays up behind the pause menu, so a pause neither stops its second nor starts
  another.
- **For half a second after a button begins an evening, a press that begins on the field does nothing,**
  however long it's held. So a double click on a crop's card, Play again, Start over or On to the next crop
  doesn't start the sun.

## What's proved, and what's only tested

The game moves in ticks, 60 to the second, and the proofs are about the grain, the basket and the score in
those ticks. **The page around them is only tested,** apart from the few things that are named here about
the picture and the sound.

### Proved

**The counts of seeds and husks never change, wherever they land.** An evening begins with the whole
harvest in the basket. From then on, each of those grains is in the basket, in the air, on the mat or
blown away, and keeps its own weight and drag. Each place's count is of just what's there. The four counts
add up to the harvest, and so do the kept and the lost at the weighing.

**Each grain flies in the wind that the grass shows.**
- Every grain slides gently off the basket, within 4 cm each way of the lip, in a way that doesn't depend
  on which grain it is.
- Each grain in the air takes one step of flight in every tick, even after sunset or an early stop, and
  nothing else moves it, not even the basket. The step is worked out for the evening's wind where that
  grain is. A seed and a husk of the same weight and drag take the same step.
- The wind moves on in every tick, and nothing that you do changes its gusts. A thick stream never
  strengthens the wind on a grain, or shuts it out altogether.
- The code that draws a tuft of grass is always given that same wind, at the spot where the tuft stands.
  The code that draws a grain is given each flying grain once, at its own position.

**A second pass contains exactly what landed on the mat in the first.**
- A grain joins the heap if it comes down within the mat's edges, and in no other way. It stays just where
  it landed until the heap is gathered, and what has blown away stays away.
- The basket is only ever refilled with the whole heap and nothing else, which leaves the mat bare.
- At the choice, Pour again brings another pass if there's a heap and enough daylight, unless you stop
  first. Gathering takes daylight, and always ends before sunset.

**The basket never jumps.** Its first height, its limits, its speed and the height that each press asks for
are as "The three heights" says, and nothing else moves it. Asking changes nothing else, and Grandmother
never asks in the usual wind. Whenever grain can leave, the code that draws the basket is given the lip's
true place.

**The weighing is fair.**
- Purity and loss are the true shares by weight, rounded against you by less than 0.1%. The score and the
  stars follow from them as "The score" says.
- Only a sack with all of the seed and no husk scores 100, and keeping more seed or less husk never lowers
  the score.
- Grain leaves the basket only while it's held, and never after sunset. During a pass, holding a basket
  that isn't empty always pours some.
- Once the sun has started, every tick takes daylight until the evening ends, and only a pour starts it.

**Stopping early gives the very score that was offered.** There's one to offer for as long as you can stop,
and with nothing in the air, it's the score of the grain as it lies. Asking to weigh works just when
"Pausing and stopping early" says. Nothing else stops an evening early, and Grandmother never does. A stop
is for good, and after it no grain is poured, no pass added and no daylight spent. The basket is weighed
with the heap, and no grain is left uncounted in the air.

**The code that starts the sound is called before any press takes hold of the basket.**

The proofs don't rule out that the game hangs, or stops with an error, such as the overflow that a sack of
several thousand tonnes would cause. Indexes and sums that aren't proved safe are checked as the game runs,
and nothing above rests on such a check. The proofs about the picture and the sound also assume that pages
behave as Stet's experimental model says.

### Only tested

- **The physics is simplified for play.** Gravity is 6 m/s², gusts travel more slowly than the air in them,
  and grains don't bounce or collide. What a step of flight does with weight, drag and wind is compared
  with a separate model of Newton's law, in steady winds and through whole evenings' gusts. Its steps are
  200 times as fine, and up to 1% of lone grains land on the other side of the mat's edge.
- **Tests follow the grain and the wind.** They check that every grain comes down in the end, where it
  would have even if you stop early, how much a thick stream shelters its husks at each height, and that
  gusts cross the field unchanged. They also check the breezes, and each height's share of the shifting
  gusts.
- **Tests play whole evenings.** In the usual wind, watching the wind come beats Grandmother on average,
  going by the grass's color alone averages three stars, and ignoring the wind doesn't average two. In a
  shifting one, no one height averages 80, Grandmother does, and moving ahead of the gusts averages 92 and
  beats her. One usual evening of each crop is held to its exact counts and scores, which links rely on.
- **Tests read the canvas** for the grass's lean and its five colors in near and far rows, and for where
  the grain, the mat, the heap and the basket are drawn. The basket stays within her reach. Her dip is only
  in the picture, and never jumps, even if she's stopped halfway.
- **Tests check the crops' colors.** Each card and gauge has the color of its breeze at Middle. In the usual
  wind, that color never lasts a second at the basket while it's too weak or too wild there.
- **Tests drive the page** by key, mouse and finger, including every way to pause and both delays. They
  read back the counts, the gauge, the advice, the menu, the result, the links and the saved scores.
- **Tests measure the layout.** The field is tried in over 100 sizes of window, and the pause menu's score
  and buttons in 17.
- **Zoom is tested with emulated touch and wheel.** A pinch on any part of the field brings back the whole,
  and the pause button can be dragged to. Every letter of the menu and the result can be reached, in five
  sizes of window and at zooms of up to 3, with no change to the clock, the counts or the score.
- **The sound is measured,** to see that it plays, and doesn't when it's switched off. Nobody has listened
  to it.

## Where things are

    stet test --scripts   # runs all the tests, and needs Chromium
    stet prove            # proves the claims
    stet release          # writes the site to site/dist

### The code

| In site/src | What's there |
|-|-|
| rules/ | The grain, the wind, the basket, the evening, the weighing and Grandmother are here, with their claims. There are no vars or views. |
| paint/ | This paints the canvas. It reads an evening and never changes it, and has the claims about what's drawn where. |
| views/ | These are the first screen, the field's panels and buttons, the pause menu and the result, each beside its style sheet. |
| app, game | The first has the page and its frame loop, and the second has the evening that's on the screen. |
| presses, keys, grip, zoom | These take the input. presses.stet has every rule about whether a press of the mouse or a finger counts. |
| layout | This has the figures that the picture and the style sheets share, and says what must follow a change. |
| link, records, sound, words | These have an evening's address, the best scores, the sound, and the names and advice. |

The field's styles use `--rem` in place of `rem`, so that its text can stop growing while the menus' goes on.

The page uses Stet's look, icons, dialogs, tooltips, shortcuts and data table. Space and Escape are handled
by hand, since a shortcut can't be held, and Escape mustn't close the menu that it opens, or be used up by a
tooltip. The running counts are a description list and not a data table, since they're four labeled readings
that a press has to pass through. Stet has no part for charts, so the one here is plain SVG.

### The tests

The tests of x.stet are in x.tests beside it, so those that read the canvas are in paint/. These are the
rest.

| Where | What's there |
|-|-|
| site/src/skill.tests | It plays whole evenings in different styles. |
| site/src/support/ | The page tests share these helpers, for playing, reading the canvas and trying sizes of window. |
| site/src/rules/*.fakes | These give tests a steady wind, and a look ahead at any wind. |
| rules/newton.tests, paint/eye.tests | These model flight and name colors, and are kept apart from the code that they check. |
| test/ | These scripts drive Chromium in real time, for what a page test can't do. They check a clipboard that refuses, what's heard, the mouse's other buttons and the browser's size of text. Zoom has one for the field, one for the dialogs and one for the page's edges. |
| test/support/ | The scripts share these helpers. They never scroll to something for the player, so whatever they press has been reached by dragging or by the wheel. |
