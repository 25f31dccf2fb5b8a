# One Line for Two Camels

A knot puzzle in chalk. The mother camel's line is ochre, her calf's is white, and stray loops lie between. Bow them into one unbroken line, in fewer strokes than your cousin took, and the calf nurses.

- **Swipe across or down** through a crossing to open a gap that way. Swipe along a gap to cross the lines again. Its symmetrical twins change too, and it all counts as one stroke. You can also tap a crossing and press a button, or use the arrow keys with A and D.
- **Show me** has your cousin go through her solution on her own slate.
- **Choose** among five frames and four symmetries. Each choice deals a new knot.
- **Undo** takes back a stroke and its place in the count, or brings back the last knot. Your score is the count when you first made one line, and reshaping after that is free.
- **Keep** puts a design on your shelf, and **Export SVG** saves it as a file. The shelf and the current knot are stored in your browser.

It's written in Stet, whose pages are experimental. It has only been tried in Chromium.

    stet run --watch                 # serves the page, and needs Node 22.15 or later
    stet prove --thorough
    stet test --thorough --scripts   # needs Chromium
    stet release                     # writes the site to site/dist

## The rules that it keeps

The proofs cover calls that return. That following a line ends, and that the dealer's search ends, is only tested.

| Rule | Proved | Only tested |
|-|-|-|
| Strands alternate over and under. | Along any line, all the way round, each crossing is the opposite of the one before. Of two strands at a crossing, just one is on top. | That the curves show this. Tests read the SVG paths back, and check that every strand comes out from under one crossing, goes over one, and dives under the next. |
| Every starting knot can become one line. The cousin's score is a real solution, and can be beaten. | No puzzle can exist without her strokes and a shorter list, which each make one line. The proof rests on a check that runs whenever a puzzle is dealt or loaded. | That the dealer finds a puzzle for every frame and symmetry, and that copying the strokes she shows gives her knot and her score. |
| One line means one line. | A knot counts as one line just when the mother's line takes in the calf's and every piece of the frame. You get a score only for strokes that made one, and later strokes don't change it. | Listing a frame's pieces, and playing a list of strokes in order. Counts above one are compared with a slow model, and with the drawing. |
| Twins change together. | A stroke rejoins its junction and that one's twins in a new way, and no others that can be bowed. | That the frames are symmetrical, and that the lines are then true mirror images or turned copies. |
| The export matches the slate. | Nothing. | The file is the slate's own SVG element, written out. Tests compare its paths, colors and widths with the page's. The aiming marks, puffs and race lie over the slate, and aren't exported. |

Gestures, keys, Undo, saving, the shelf, the camels' mood and what the cousin says are tested. The fiddle is only tested to play without an error, and nobody has listened to it. The shorter solution isn't always the shortest.

## The code

| In site/src | What it has |
|-|-|
| rules/ | The lattice, frames, symmetries, lines, the dealer and the score. It has no vars or views, and all the claims. Start at lattice.stet. |
| drawing/ | Plain geometry: curves, colors, aiming and the camels' poses. |
| views/ | The parts of the page, with their styles. |
| game.stet, keepsakes.stet, fiddle.stet | The current round, the shelf and the sound. |

The page uses Stet's look, icons, dialog, toasts, tooltips, shortcuts and extra/undo. It leaves out widgets/floating for the two Bow buttons, since a popup would cover the knot, so they sit on the slate's ledge.
