# Waiting for the Breeze

A game of winnowing, drawn on a 2D canvas. You have a basket of 1,400 seeds and 1,000 husks, and
about a minute of daylight. Pour it when the wind is just right, and the husks blow away while the
seed falls on your mat.

It's written in Stet, whose pages are experimental. It has only been tried in Chromium.

    stet run --watch    # serves it at http://127.0.0.1:8080, and needs Node 22.15 or later
    stet test --scripts # needs Chromium, which the scripts in test/ drive in real time
    stet prove
    stet release        # writes the site to site/dist

## How to play

- **Hold Space, the mouse or a finger to pour.** The stream thickens as you hold, and a thick one
  shelters its husks, so let go now and then. The sun starts to set at your first pour.
- **Read the grass.** Gusts come from the left. As the wind rises, the grass leans and turns from
  green to lime, gold, silver and violet. In the usual wind, each of the five crops has its own
  weather, and a color to wait for with the basket at Middle. A color means one speed whatever the
  crop, and colors blend, so a crop's may last a little past the ends of its breeze. The gauge has the
  last word.
- **Raise the basket in light air, and lower it in a hard wind,** with Up and Down, or the Raise and
  Lower buttons.
- **Judge the edges.** The very top of a breeze costs seed, even while the gauge says "Just right". At
  Middle, a steady pour there loses 14% to 28% of it, depending on the crop.
- **When the basket is empty,** pour the heap again (A), which takes three seconds to gather, or
  weigh it (W). At sunset, whatever is still in the basket is weighed with the heap, husks and all.
- **Stop when you like.** From your first pour until sunset, W ends the evening, and so does Weigh now
  in the pause menu, which tells you first what you'd score.
- **The score** is 100, less 1 for each percent of the seed that's lost and 4 for each percent of the
  sack that's husk, both by weight. Stars come at 60, 80 and 92. Grandmother plays the same wind, so
  there's always a score to beat.

**Each time the choice between passes or the result comes up, its buttons are dimmed for one second,
and ignore the mouse and fingers.** A press that begins in that second, or began before it, does
nothing to them, however late it's lifted, and doesn't close the result. The game can't know what a
tap was meant for, so one that begins after that second presses the button, even if you meant to pour.
The sun keeps setting meanwhile. The keyboard, the pause menu, the first screen, and the Raise, Lower,
pause and sound buttons are never delayed. The choice stays up behind the pause menu, so a pause
neither stops its second nor starts another.

**For half a second after a crop's card, Play again, Start over or On to the next crop begins an
evening, a press of the mouse or a finger that begins on the field does nothing,** however long it's
held. So a double click doesn't start the sun. Space, the field's buttons, opening a link and Carry on
are never delayed.

P or Escape pauses, even while a tooltip shows, and M switches the sound. Every button on the field
takes a tap even while another finger pours. A pause lets go of the basket, and lifting a finger that was
already down does nothing to the menu.

Best scores are kept in your browser. An address such as `?crop=millet&wind=4321` always gives the same
gusts and the same grain, and the result has a button that copies one. A shifting evening's ends with
`&weather=shifting`, and any other value means the usual wind. If the browser refuses to copy, the
result shows the whole address for you to select. Start over and Play again keep a link's wind, until
you leave for another crop or the first screen. Without a link, every evening has a new wind.

The sound starts as a key or the mouse button goes down to pour. A browser may allow it only once a
finger has lifted, so after a link is opened, the first hold by finger may be silent.

### Sizes of window and text

Every button and reading on the field is wholly in view, with none over another or over the basket, in
any window that's at least 320 by 480, 480 by 320 or 568 by 232, with the browser's text from 16 to 24
px. The field's text grows with the browser's only where there's room, which on a phone is hardly at
all, and is never smaller than it is at 16 px in that window. The first screen, the pause menu and the
result may scroll.

### Zoom

The first screen, the pause menu and the result zoom, for reading. With no zoom, fingers on the field
pour, and never zoom it. Dragging past the edge of a zoomed view never goes Back or reloads the page.

**A zoomed menu or result can be dragged** with one finger or two, or scrolled by wheel or trackpad, in
any direction and as far as its edges. Where its text scrolls too, a drag up or down moves the text
until that ends, and the next one moves the view. A drag presses no button and closes nothing. With no
zoom, only the text moves, even if you drag past its end.

If you come back to the field zoomed in, pinch to see all of it.

- Until you do, fingers only pinch and drag the view. They don't pour or start the sun, and the advice
  says why once one has tried. A sun that was already setting goes on.
- The buttons still take a tap, as it lifts, and the mouse and the keyboard still pour.

### Stopping early

W and Weigh now bring up the result at once, and nothing more is poured, even if you're still holding.
It's an ordinary result, with its stars, best score, link and first second. Pour again still needs an
empty basket, and Grandmother never stops early.

- Whatever is in the basket goes into the sack with the heap, and the result says how many that was,
  unless it was none. It says that the sun set only if it did.
- Grain that's in the air counts where it's going to land, in the wind that's coming, just as if you had
  let go and waited. It goes on falling behind the result.
- While she's gathering, you get the score that the choice showed, and no pass is added to the table.
  She puts the heap back behind the result. Once she has gathered it all, the new pass counts as one.
- The pause menu's score is the very one that Weigh now gives, and looking at it changes nothing. That
  line and the buttons stay in view while the help scrolls. W works there too.
- Before the first pour and after sunset, W does nothing, and the menu has neither the line nor the button.

### The three heights

The basket's lip is Low at 1.4 m, Middle at 2.1 m or High at 2.8 m. Every evening starts at Middle,
and the height carries over between passes. The longer a grain falls, the further the wind takes it,
so each height has its own breeze for each crop. Lulls suit none.

- Each press asks for the next height from the one last asked for, and does nothing past either end.
  A held key counts once. The basket moves at 0.7 m a second and turns back at once, at any time but
  in a pause. Moving doesn't start the sun.
- With no zoom, Raise and Lower act as they're touched, even while another finger pours. As with the
  pause and sound buttons, Enter presses the one that has the focus, and Space still pours.
- To gather the heap she dips the basket by up to one height, never below Low, and lifts it again.
- The gauge marks and names the three breezes. Its bracket and its verdict are for wherever the basket
  is, even between two heights.
- The advice says "Raise the basket." or "Lower the basket." while a gust blows that suits only another
  height, and not for a speed that's passing as one rises or dies. A surge counts as a gust. "Let go"
  and "Last light" come first, and it isn't said of an empty basket or after sunset. Once you've asked
  for the right height, it says that the basket is on its way, so that you don't press once too often.
- The advice names a color only in the usual wind, with the basket at Middle.

### Shifting wind

The first screen offers the usual wind or a shifting one. It's on Usual when the page is loaded, and
after that on the kind last played. Start over, Play again and On to the next crop keep the kind, and
each kind has its own best scores.

A shifting evening has 50 seconds of daylight. Its gusts suit the three heights equally, in an order
that the wind's number decides, with lulls between, so no one height has time enough to clean the
basket. Grandmother stays at Middle in the usual wind. In a shifting one she moves by your rules, going
by the wind on her face.

## The rules that it keeps

The game moves in ticks, 60 to the second. The proofs are about what happens to the grain, the basket
and the score in those ticks. **The page around them is only tested:** that keys, buttons and fingers
ask for the right thing, and that the right evening, counts and scores are shown and saved. The few
things that are proved about the picture and the sound are named below.

**The counts of seeds and husks never change, wherever they land.**
- Proved: an evening begins with 1,400 seeds and 1,000 husks in the basket. From then on, each of those
  grains is in the basket, in the air, on the mat or blown away, and keeps its own weight and drag.
- Proved: each place's count is of just what's there. The four counts add up to the harvest, and so do
  the kept and the lost at the weighing.
- Only tested: that every grain comes down in the end.

**Each grain's flight follows its own weight and drag, in the wind that the grass shows.**
- Proved: every grain slides gently off the basket's lip, in a way that doesn't depend on which grain it is.
- Proved: each grain in the air takes one step of flight in every tick, even after sunset or an early
  stop, and nothing else moves it. The step is worked out for the evening's wind where that grain is.
  A seed and a husk of the same weight and drag take the same step.
- Only tested: what that step does with the grain's weight, its drag and the wind. Flights are compared
  with a finer, separate model of Newton's law, in steady winds and through whole evenings' gusts.
- Proved: the wind moves on in every tick, and nothing that you do changes its gusts. A thick stream
  never strengthens the wind on a grain, or shuts it out altogether.
- Only tested: how much a thick stream shelters its husks at each height, and that gusts cross the field
  unchanged.
- Proved: the code that draws a tuft of grass is always given that same wind, at the spot where the tuft
  stands. The code that draws a grain is given each flying grain once, at its own position.
- Only tested: what those drawings look like, and that no row of grass is left out. Tests read the
  canvas's pixels for the grass's lean and its five colors, from the farthest rows to the nearest. They
  check that each crop's card and gauge have the color of its breeze at Middle. In the usual wind, that
  color never lasts a second at the basket while it's too weak or too wild there.
- The physics is simplified for play. Gravity is 6 m/s², gusts travel more slowly than the air in
  them, and grains don't bounce or collide. Against a model with steps 200 times as fine, up to 1% of
  lone grains land on the other side of the mat's edge.

**The basket never jumps, and moving it does nothing to grain that has left it.**
- Proved: an evening begins at Middle, and the lip stays between 1.4 m and 2.8 m. It moves at 0.7 m a
  second, straight to the height that was last asked for, and nothing else moves it.
- Proved: Raise and Lower each ask for the next height, if there is one. They move no grain, and don't
  start the sun.
- Proved: a grain sets out within 4 cm each way of the lip, and its flight from then on doesn't depend
  on the basket. Whenever grain can leave, the code that draws the basket is given the lip's true place.
- Only tested: that the basket is drawn there, and stays within her reach. Her dip to gather the heap is
  only in the picture, and tests check that it never goes below Low or jumps, even if she's stopped halfway.
- Only tested: that the field's panels fit, and that none covers the basket, in over 100 of the sizes of
  window named above, with text from 16 to 24 px. The pause menu and the result may cover it.
- Proved: in the usual wind, Grandmother never asks for another height.
- Only tested: that if you stay at Middle in the usual wind, each crop gives the counts and scores that it
  did before there were heights, for you and for Grandmother.

**A second pass contains exactly what landed on the mat in the first.**
- Proved: a grain joins the heap if it comes down within the mat's edges, and in no other way. It
  stays just where it landed until the heap is gathered, and what has blown away stays away.
- Proved: the basket is only ever refilled with the whole heap and nothing else, which leaves the mat bare.
- Proved: Pour again brings another pass if the last one has all landed, there's a heap, and over four
  seconds of daylight are left, unless you stop first. Gathering takes daylight, and always ends before
  sunset.
- Only tested: that the mat and the heap are drawn where the rules have them.

**The weighing is fair.**
- Proved: purity and loss are the true shares by weight, rounded against you by less than 0.1%. The
  score and the stars follow from them as "How to play" says, with the score rounded down and never
  below 0. An empty sack scores 0.
- Proved: only a sack with all of the seed and no husk scores 100, and keeping more seed or less husk
  never lowers the score.
- Proved: grain leaves the basket only while it's held, and never after sunset. During a pass, holding
  a basket that isn't empty always pours some.
- Proved: the sun waits for the first pour. From then on every tick takes daylight, until sunset or until
  you ask to weigh.
- Only tested: the result's table and chart, the links and the pause. Tests also check that a key that's
  still down does nothing to a menu or a result that comes up, and that the buttons of the choice and the
  result ignore the mouse and fingers for their first second, as the field does for its first half second.

**You can always pause.**
- Only tested: that the pause button, P and Escape each pause at one press, whether Space, the mouse or a
  finger is down or a tooltip shows, and that letting go leaves the menu alone.
- Only tested, with emulated touch: that on a zoomed field the pause button can be dragged to and tapped,
  and that a pinch on any part of it brings back the whole, and changes nothing else.

**Zoomed in, you can get to every word and button of the pause menu and the result.**
- Only tested, with emulated touch and wheel: that dragging or scrolling alone shows every letter of both,
  in five sizes of window and at zooms of up to 3, and changes neither the clock, the counts nor the score.

**Stopping early gives the score that the pause menu offered.**
- Proved: from the first pour until sunset, asking to weigh ends the evening for good, and at any other
  time it changes nothing. After a stop nothing more is poured, no pass is added and the sun doesn't set.
  The basket is weighed with the heap, and no grain is left uncounted in the air.
- Proved: for as long as you can stop, there's a score to offer, and it's the very one that stopping then
  gives. With nothing in the air, as when she's gathering, it's the score of the grain as it lies.
- Proved: only asking to weigh stops an evening early, and Grandmother never stops early.
- Only tested: that grain in the air counts where it would have landed anyway, and that opening the menu
  changes nothing. Tests also read the result's line about the basket, and check that the menu's score
  and buttons are in view in 10 sizes of window.

**The sound starts when you pour.**
- Proved: the game's code for starting the sound is called before any press takes hold of the basket.
- Only tested, by measuring it: that the sound then plays, and doesn't when it's switched off. Nobody
  has listened to it.

The proofs don't rule out that the game hangs, or stops with an error, such as the overflow that a sack
of several thousand tonnes would cause. Indexes and sums that aren't proved safe are checked as the game
runs, and none of the rules above rests on such a check. The proofs about the picture and the sound also
assume that pages behave as Stet's experimental model says.

Tests also play whole evenings. In the usual wind, they check that watching the wind come beats
Grandmother on average, that going by the grass's color alone averages three stars, and that ignoring
the wind doesn't average two. In a shifting one, they check that no one height averages 80, that
Grandmother does, and that moving ahead of the gusts averages 92 and beats her. The breezes, the
gauge, the advice and each height's share of the shifting gusts are only tested too.

## The code

| In site/src | What's there |
|-|-|
| rules/ | The grain, the wind, the basket's height, the floor, the evening and the weighing, with the claims about them. There are no vars or views. |
| paint/ | The canvas, from the sky to the grass. It reads an evening and never changes it, and has the claims about what's stamped where. |
| views/ | The title, the gauge, the counts, Raise and Lower, the choice, the pause menu and the result. `Grace` gives the buttons in it their first second, and a `TapButton` hears a second finger. |
| app, game, grip, keys, presses, records, sound, words, zoom | The frame loop, the state, the input, what's saved, and the page's words. |

The page uses Stet's look, icons, dialogs, tooltips, shortcuts and data table. Space and Escape are
handled by hand, since a shortcut can't be held, and Escape mustn't close the menu that it opens, or be
used up by a tooltip. The running counts are a description list and not a data table, since they're four
labeled readings that a press has to pass through. Stet has no part for charts, so the one here is plain
SVG.

At High, the basket reaches the top of a wide window, so views/hud.css keeps the panels beside it. In a
narrow, upright one they span the top, and paint/camera.stet leaves room for them. Each repeats a few of
the other's figures, and views/hud.tests and test/layout.mjs hold them together. The field's styles use
`--rem` in place of `rem`, so that its text can stop growing while the menus' goes on.

The scripts in test/ check what a page test can't: a clipboard that refuses, what's heard, zoom, the mouse's
other buttons, and the browser's size of text. They never scroll to something for the player, so whatever
they press has been reached by dragging or by the wheel.
