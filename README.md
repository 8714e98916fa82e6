# Waiting for the Breeze

A game of winnowing, drawn on a 2D canvas. You have a basket of 1,400 seeds and 1,000 husks, and
about a minute of daylight. Pour it when the wind is just right, and the husks blow away while the
seed falls on your mat.

It's written in Stet, whose pages are experimental. It has only been tried in Chromium.

    stet run --watch    # serves it at http://127.0.0.1:8080, and needs Node 22.15 or later
    stet test           # the page's tests need Chromium
    stet prove
    stet release        # writes the site to site/dist

## How to play

- **Hold Space, the mouse or a finger to pour.** The stream thickens as you hold, and a thick one
  shelters its husks, so let go now and then. The sun starts to set at your first pour.
- **Read the grass.** Gusts come from the left. As the wind rises, the grass leans and turns from
  green to lime, gold, silver and violet. Each of the five crops has its own weather, and a color to
  wait for.
- **When the basket is empty,** pour the heap again (A), which takes three seconds to gather, or
  weigh it (W). At sunset, whatever is still in the basket is weighed with the heap, husks and all.
- **The score** is 100, less 1 for each percent of the seed that's lost and 4 for each percent of the
  sack that's husk, both by weight. Stars come at 60, 80 and 92. Grandmother plays the same wind, so
  there's always a score to beat.

P or Escape pauses, and M switches the sound. Best scores are kept in your browser. An address such
as `?crop=millet&wind=4321` always gives the same gusts and the same grain, and the result has a
button that copies one.

## The rules that it keeps

**The counts of seeds and husks never change, wherever they land.**
- Proved: an evening begins with 1,400 seeds and 1,000 husks. From then on, the basket, the air, the
  mat and the ground beyond it hold exactly those grains between them, each with its own weight and
  drag. The running counts add up to them, and so do the kept and the lost at the weighing.
- Only tested: that the page shows those counts, each in its right place, and that every grain comes
  down in the end.

**Each grain's flight follows its own weight and drag, in the wind that the grass shows.**
- Only tested. A flight is compared with a finer, separate model of Newton's law. Other tests check
  that a grain feels the wind at its own position, that a thick stream shelters its husks, and that
  the canvas's pixels show green, gold or silver grass where that wind is weak, middling or strong.
- The physics is simplified for play. Gravity is 6 m/s², gusts travel more slowly than the air in
  them, and grains don't bounce or collide.

**A second pass contains exactly what landed on the mat in the first.**
- Proved: the basket is only ever refilled with the whole heap and nothing else, which leaves the mat
  bare. A grain that has landed is in the heap if it lies within the mat's edges, and not otherwise.
- Only tested: that asking for another pass brings one, and takes daylight.

**The weighing is fair.**
- Proved: purity and loss are the true shares by weight, rounded against you by less than 0.1%. Only
  a sack with all of the seed and no husk scores 100, and keeping more seed or less husk never
  lowers the score. Grain leaves the basket only while it's held, and never after sunset.
- Only tested: the score's formula and the stars, the figures, table and chart on the page, and
  that keys and fingers hold and release the basket.

Tests also play whole evenings, to check that watching the grass beats Grandmother on average, and
that ignoring it doesn't average two stars. Nobody has listened to the sound: tests only check that
it can be switched and raises no error.

## The code

| In site/src | What's there |
|-|-|
| rules/ | The grain, the wind, the floor, the evening and the weighing, with all of the claims. There are no vars or views. |
| paint/ | The canvas, from the sky to the grass. It reads an evening and never changes it. |
| views/ | The title, the gauge, the counts, the pause menu and the result. |
| app, game, grip, keys, records, sound, words | The frame loop, the state, the input, what's saved, and the page's words. |

The page uses Stet's look, icons, dialogs, tooltips, shortcuts and data table. Space and Escape are
handled by hand, since a shortcut can't be held, and Escape mustn't close the menu that it opens. The
running counts are a description list and not a data table, since they're four labeled readings that
a press has to pass through. Stet has no part for charts, so the one here is plain SVG.
