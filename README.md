# One Line for Two Camels

A knot puzzle in chalk. The mother camel's line is ochre, her calf's is white, and stray loops lie between. Bow them into one unbroken line, in fewer strokes than your cousin took, and the calf nurses.

- **Swipe across or down** through a crossing to open a gap that way. Swipe along a gap to cross the lines again. Its symmetrical twins change too, and it all counts as one stroke. You can also tap a crossing and press a button, or use the arrow keys with A and D. Where a layout's letters aren't Latin, those are the keys in the places of A and D.
- **Two fingers** zoom and move the page, on the slate as elsewhere. From when a second finger lands until all have lifted, no stroke is made and your chosen junction doesn't change, even if a swipe had begun. A press is also called off if the page is scrolled or resized under it. One finger swipes and taps at any zoom.
- **Show me** has your cousin go through her solution on her own slate, which dims all but the stroke that she's showing. That has a bold ring, and its twins have dashed ones. She wastes one stroke, and it's for you to work out which.
- **Ask Grandmother,** or press G on the slate (by letter or place, like A and D), and she points out one stroke and says how many are to go, including that one. She starts from the knot as it stands, and takes a shortest way to one line. You make the stroke yourself, and she leaves at the next change to the slate. Asking changes no knot or count, and isn't a step for Undo.
- **Her pointing stays in its round.** When another round comes onto the slate, by any button or key, a junction that she chose is no longer chosen, even if you've bowed it since. One that you chose yourself stays, unless the frame changes, or she was pointing at it as you chose it.
- **Help is remembered.** Asking while the round has no score makes it helped, and Undo, Redo, Start over, a reload and a new tab don't clear that. The score counts as usual, but your cousin puts a win down to Grandmother, and so does an ornament's caption. A new deal starts unhelped, and Reshape brings an ornament back as it was kept.
- **Choose** among five frames and four symmetries. Each choice deals a new knot.
- **Challenge her** begins a new, unhelped round on the knot as it stands, and is one step for Undo. Your cousin stops any showing and has her go, in one stroke more than the shortest way. Start over then goes back to your knot, and the slate takes the focus. The button is disabled while the round has no strokes, and also while the knot is one line, since she couldn't be beaten on that. Any other knot will do, even one where the camels already share a line.
- **Undo** takes back a stroke and its place in the count, or brings back the last knot. Your score is the count when you first made one line, and reshaping after that is free. If the slate has the focus, it keeps it through Ctrl+Z and Ctrl+Shift+Z.
- **Keep** puts a design on your shelf, and **Export SVG** saves it as a file. **Reshape** puts it back on the slate, and moves the focus there. The shelf and the current knot are stored in your browser. Tabs share the shelf, but each has its own slate, and a new tab starts from the one that was changed last.
- **The shelf has the newest ornament first.** Two that are kept at the same instant may come in either order, the same in every tab. After **Rub out**, **Put it back** returns an ornament to its old place among the others, whatever was kept, rubbed out or put back meanwhile. One that was kept afresh meanwhile stays where it now is, just once.

It's written in Stet, whose pages are experimental. It has only been tried in Chromium.

    stet run --watch                 # serves the page, and needs Node 22.15 or later
    stet prove --thorough
    stet test --thorough --scripts   # needs Chromium, and also runs the scripts in test/
    stet release                     # writes the site to site/dist

## Limits

- **Keep is how a design is made to last.** Undo's history ends at a reload, and with it any knot that a new one replaced. Closing a tab loses its slate if another tab was used since, and a crash can take the last minute's strokes.
- **Undo goes back 1,000 steps.**
- **After a failed save, Keep may need a reload.** That happens if another tab then changes the shelf. The page says that saving failed, and the reload drops the ornaments that weren't saved.
- **Help belongs to a round, and not to its puzzle.** An ornament that was kept before you asked, or a tab that was already open, has an unhelped round of its own. Start over stays in the same round, so asking after it also marks a win that Undo brings back.
- **Help is stored with the strokes, and can be lost with them,** by a crash or a failed save. A tab that still runs the page from before Grandmother drops it from whatever that tab saves.
- **A challenge is unhelped, however you came by its knot,** even by following Grandmother.
- **A tab that still runs the page from before Challenge her** calls a challenge's ornament damaged if its camels start on one line. It stays stored, and a reload brings it back.
- **A tab that still runs the page from before the shelf's records** sees the shelf and can add to it, but isn't safe from a crash or another tab's save. If it rubs out an ornament that has a record, this page still shows that. One from before the spare copy can't keep afresh an ornament that this page has rubbed out.
- **Rub out doesn't free all of an ornament's room,** since its record stays in the browser, marked as rubbed out.
- **If the browser refuses IndexedDB,** the page says so, and that saving failed. The shelf then has only its copy, which isn't safe from a crash or another tab's save.
- **An unreadable entry stays stored and counted,** and can't be rubbed out. A damaged round gives way to the first knot, unless the round that was changed last in any tab is sound.
- **A frame's plan never changes,** since ornaments are rebuilt from their strokes. A different plan would be a new frame.
- **The largest deals, and rounds of hundreds of strokes, take a while.** A shelf of 30 unsolved Roof ring ornaments, of 200 strokes each, loads in about four seconds.

## The rules that it keeps

A *junction* is a place where lines cross or turn back at a gap. A *puzzle* is a starting knot with two ways to one line: the cousin's, and a shorter way that beats her.

The proofs are about the game's rules, and these gaps apply to them all:
- It's only tested that the page uses the rules on the right knot and round, and then shows and stores their answers.
- The proofs take as given each frame's shape, which junctions can be bowed, and how a line passes through a crossing or a gap. Those are tested.
- Counts of lines above one are only tested, against a slow model and the drawing.
- The proofs are about the answers that the rules give. That the rules give an answer, and don't stop with an error, is mostly only tested.

**Strands alternate over and under.**
- *Proved:* along any line, all the way round, each crossing is the opposite of the one before. Of two strands at a crossing, just one is on top. A line is cut into strands wherever it goes under and nowhere else. Each strand is unbroken, and goes over just once between two cuts.
- *Only tested:* that a cut leaves a break in the chalk, the shape of the curves, and writing every line as SVG. Tests read the paths back, and check the weave and each junction's join.

**Every starting knot can become one line. The cousin's score is a real solution, and can be beaten.**
- *Proved:* in every puzzle, her way and the shorter way each make one line, at the last stroke and no sooner. Her score is the count of her strokes. Copying them ties with her, and the shorter way wins.
- *Checked at run time:* that holds because each puzzle is checked when it's dealt, made for a challenge or loaded. The check is proved to refuse no sound puzzle.
- *Only tested:* her boasts, and the strokes that her slate shows. The number in her "Grandmother can do it in three" is that of the shorter way, which isn't proved to be the shortest.

**Her wasted stroke has no fixed place, and she never calls it needless.**
- *Proved:* before her last stroke, what she says of one depends only on the counts of lines before and after it.
- *Only tested:* the words themselves, and the place. Over 60 deals in each frame and symmetry, leaving out the stroke at any one place in her list, counted from either end, wins at most 45. The same goes for 60 challenges on each of three knots, counting from the start. A stored round keeps her strokes in their order.
- *Not hidden:* the counts can still be a clue. With One mirror, a stroke that she needs nearly always lowers the count, so her first "Trust me" is the wasted one in about 19 deals of 20. In the other symmetries, it is in about half. And if you challenge her one stroke from the end, she takes two, so the wasted one can only be her first.

**Dealing a knot ends.**
- *Proved:* a deal ends, after trying at most 40 knots. The one that it gives has the frame and symmetry that were asked for, has the mother and the calf on different lines, and looks different from the knot that it's told to replace.
- *Only tested:* that one of those tries makes a puzzle, and that the knot to replace is the last starting knot. After 20 random tries it falls back on 20 fixed ones, which are tested in every frame and symmetry.

**One line means one line, and your score is exact.**
- *Proved:* a line that starts in the frame stays in it, follows the knot's joins, and closes. A knot counts as one line exactly when the mother's line runs through all of it, including the calf's part. Your score is the count at which you first made one line, and you win exactly when it's lower than the cousin's. A stroke never changes the puzzle.
- *Checked at run time:* that a line starts in the frame.

**Following Grandmother makes one line, within the number of strokes that she said.**
- *Proved:* whenever she answers, her stroke lands on the knot, and obeying her that many times makes one line. Make her stroke and ask again, and her number is lower by one. She declines only when the knot is one line, and she knows whether her stroke lowers the count.
- *Checked at run time:* that holds because she plays her whole way through each time that she's asked.
- *Only tested:* that she finds a way from every knot, and that none is shorter. The top of rules/way.stet says why both hold. Tests compare her with a search of one and two strokes, and with the cousin's score. After 60 random strokes her number averages at most 10, and is highest in Roof ring with One mirror, at about 8.
- *Also only tested:* her words, her pointer, that her choice never carries over into another round, and that a restored round gets the same advice. A script times her along the longest way, which has 49 strokes.

**Asking changes no knot, score, export or ornament, and a helped round never passes for an unhelped one.**
- *Proved:* asking leaves a round's puzzle, strokes and score alone. It makes the round helped if there's no score yet, and is otherwise free. Strokes and Start over don't change whether a round is helped, and nor does packing it for storage and unpacking it.
- *Only tested:* that help stays with its own round through Undo and Redo, which random sessions compare with a model. Reloads, new tabs, the export, the shelf, the captions and the cousin's words are also only tested.

**Challenging her never changes the drawing, its export or a kept ornament, and Undo brings back the earlier round as you left it.**
- *Proved:* her search ends, and the new puzzle starts from the very knot that she was given. She takes exactly one stroke more than the shorter way. She declines a knot only if it's one line.
- *Only tested:* that she finds a way and a stroke to waste on every other knot, and that the shorter way is as short as Grandmother's. rules/challenge.stet says why both hold. If she didn't find them, the page would report an error and leave the round alone.
- *Also only tested:* that the drawing, the export and the shelf stay the same, that Undo and Redo bring each round back, and that a challenge starts unhelped and outlasts a reload or a new tab. A script times her on the longest way, where she takes about 0.3 s.

**Twins change together.**
- *Proved:* a stroke rejoins its junction and that one's twins in a new way, and no others. After a list of strokes, each junction is as the strokes at it and its twins, in order, have left it.
- *Only tested:* that the frames are symmetrical, and that the lines are then true mirror images or turned copies.

**The export matches the slate.**
- *Only tested:* the file is the slate's own SVG element, written out. Each of its elements and attributes is compared with the page's, in every frame and symmetry. A script compares their pixels on the built page, for five samples at three screen widths, on the slate and the shelf. The aiming marks, Grandmother's pointer, puffs, race and rounded corners aren't part of the drawing, and aren't exported.

**What you keep stays as you kept it, and in its order, until you rub it out, unless the page says that saving failed.** Each ornament has a record of its own, with its place. The whole shelf is also stored as one copy, which earlier pages use. Those keep a spare copy too, and their ornaments get records at this page's next change to the shelf.
- *Proved:* given the records and the copies, the shelf lists each recorded ornament, unless it was rubbed out or kept afresh, and is in the order of the places. It lists everything in the spare copy, everything in the other that was never rubbed out, and nothing else. That other copy can't move a recorded ornament, or bring back one that was rubbed out. The place for a new ornament is ahead of all that are taken, whatever the clock says. When a damaged copy is read entry by entry, each entry is either read or set aside, and none is dropped.
- *Only tested:* which records Keep, Rub out and Put it back write, which random sessions in two tabs compare with a model. Also the places of an earlier page's ornaments, that none is shown twice, writing and reading the browser's storage, that an ornament or a round comes back the same, and that each tab keeps its slate through a reload. One script changes the shelf in two tabs at once. Another kills the browser after Keep, even one that's pressed the instant that the page opens after a crash. Samples in site/src/rules/kept pin the shape of an ornament in each frame.
- *Also only tested:* an entry that can't be read is counted above the shelf, and stays stored. An ornament whose puzzle no longer checks is drawn and can be exported, but not reshaped. If the whole shelf can't be read, the page says so, and Keep starts a new one. A current round that doesn't check is replaced, as the limits say.
- *Not covered:* a change takes a moment to reach the disk, and a crash in that moment can undo it. Keep says "It’s with your ornaments" only after that.

**Nothing that goes wrong with the sound changes the knot, the score or what's saved.**
- *Checked by the compiler:* only web_audio.stet can reach the browser's sound.
- *Only tested:* that it catches whatever is thrown. A script breaks each part of the sound that the page uses, at the first note, a later one, the lullaby and Mute. Play goes on in silence, and the next stroke tries the sound again.

**Zooming or moving the page never changes your knot or your count.**
- *Only tested:* with random moves of up to three fingers, and by scrolling and resizing under a held mouse button. A script pinches the built page. All of that touch is emulated.

Gestures, keys, the focus, Undo and the camels' mood are tested. So are the toolbar's place and Grandmother's, on a phone and a laptop. In any window that's at least 320 high, the whole slate and its Bow buttons fit on the screen at once, with no sideways scroll, which is tested at widths from 280 to 2,000. Nothing moves to make room for her, though a slate that's partly off the screen scrolls into view as it takes the focus. Scripts press the keys of other layouts, and measure the cousin's rings in pictures of her slate. The fiddle is only tested to play without an error, and nobody has listened to it.

## The code

| In site/src | What it has |
|-|-|
| rules/ | The lattice, frames, symmetries, lines, the dealer, the cousin's go at a challenge, Grandmother's advice, the score and what's stored. It has no vars or views, and most of the claims. Start at lattice.stet. |
| drawing/ | Plain geometry: curves, colors, aiming and the camels' poses. The other claims are in strands.stet. |
| views/ | The parts of the page, with their styles. |
| game.stet, keepsakes.stet, fiddle.stet | The current round, the shelf and the sound. |
| web_audio.stet | The browser's sound, as calls that fail where the browser throws. |

The page uses Stet's look, icons, dialog, toasts, tooltips, shortcuts and extra/undo. It leaves out widgets/floating for the two Bow buttons, since a popup would cover the knot, so they sit on the slate's ledge. Grandmother has a row below it for the same reason.
