# One Line for Two Camels

This page is a knot puzzle in chalk. A mother camel's line is ochre, her calf's is white, and stray loops lie between. You rejoin the crossings with a fiddle's bow until they make one unbroken line, and then the calf nurses. Try to do that in fewer strokes than your cousin. You can keep any design as an ornament, and export it as an SVG file.

## Start it and play

You need Stet, and Node 22.15 or later. Run this in the project's folder, and open http://127.0.0.1:8080.

    stet run --watch

A *junction* is a place where lines cross, or turn back at a gap. A *stroke* rejoins one junction and its symmetrical twins. You'd usually swipe, but this example uses the keys, which are easier to follow. It starts from the knot that every new visitor gets, so use a private window if you've played before.

1. The knot has 7 lines, and your cousin says that she did it in four strokes. Click the bare top left corner of the large slate, so that it hears the keys.
2. Press the arrows Up, Right and Down to choose a crossing, and then A to bow across it. There are now 9 lines.
3. Press Down, Right and A. There are 5.
4. Press Down three times, and then D to bow down. There's one line, and your cousin says, "You took three, and I took four? My chalk was damp. Another!"
5. Press **Keep**. The ornament is on the shelf below, with the caption "Joined in 3 to her 4".
6. Press **Export SVG**. The browser saves it as camel-knot-rug-quarter-turn.svg.

## What's proved, and what's only tested

Stet proves claims about the game's rules for every input. The page has only been tried in Chromium, where touch was emulated, and Stet's pages are experimental.

    stet prove --thorough
    stet test --thorough --scripts   # needs Chromium, and also runs the scripts in test/
    stet release                     # writes the site to site/dist

### Proved

- **Strands alternate over and under,** all the way round any line, and just one of the two at a crossing is on top. A line is cut into unbroken strands wherever it goes under and nowhere else, and each goes over just once between two cuts.
- **A stroke rejoins its junction and the twins** in a new way, and no others. After several strokes, each junction is as those at it and its twins, in order, have left it.
- **One line means one line.** A line that starts in the frame stays in it, follows the knot's joins, and closes. A knot counts as one line exactly when the mother's line runs through all of it, including the calf's part.
- **Your score is exact.** It's the count at which you first made one line, and you win exactly when it's lower than your cousin's. A stroke never changes the puzzle.
- **Every starting knot can become one line, and your cousin can be beaten.** A *puzzle* is a starting knot with her way and a shorter way, which each make one line at the last stroke and no sooner. Her score is the count of her strokes, so copying them ties, and the shorter way wins.
- **Her words don't give away her wasted stroke.** Before her last stroke, they depend only on the counts of lines before and after each one.
- **A deal ends,** after trying at most 40 knots. Its knot has the frame and symmetry that were asked for, has the camels on different lines, and looks different from the one that it's told to replace.
- **A challenge ends too,** with a puzzle that starts from the very knot that she was given. She takes exactly one stroke more than the shorter way, and declines only a knot that's one line.
- **Following Grandmother makes one line** in the number of strokes that she said, and her number falls by one each time. Her stroke lands on the knot, she knows whether it lowers the count, and she too declines only one line.
- **Asking her leaves the puzzle, the strokes and the score alone.** It makes the round helped just if there's no score yet. Strokes, Start over, and packing a round for storage and unpacking it don't change whether it's helped.
- **The shelf lists what's stored,** each ornament once, in the order of their places. It has each recorded ornament that wasn't rubbed out or kept afresh, all of the spare copy, all of the main copy that was never rubbed out, and nothing else. The main copy can't move a recorded ornament or bring one back. When a damaged copy is read entry by entry, each is either read or set aside.
- **Keep, Rub out and Put it back change just one ornament.** Once what they ask for is stored, Keep has put it first, whatever the clock says, Rub out has taken it off, and Put it back has returned it to its place. Adding one that's there already changes nothing on the shelf. The others stay as they were and in order, even those that an earlier page left without records.

Some of that holds because it's checked on every call. Each puzzle is checked when it's dealt, made for a challenge or loaded, by a check that's proved to refuse no sound one. Grandmother plays her whole way through before she answers, and each line is checked to start in the frame. The compiler also checks that only web_audio.stet can reach the browser's sound.

### Only tested

- **The page itself** is only tested: that it uses the rules on the right knot and round, and shows and stores their answers. That includes the gestures, keys, focus, layout, sound and everyone's words. Random sessions compare help through Undo and Redo, and the shelf in two tabs, with models. Scripts kill the browser after Keep, change the shelf in two tabs at once, and break each part of the sound. Nobody has listened to the fiddle.
- **The drawing and the export** are only tested. Tests read the paths back to check the weave and each join. The file is compared with the slate element by element in every frame and symmetry, and pixel by pixel for five samples at three widths.
- **What the proofs take as given** is only tested: each frame's shape and symmetry, which junctions can be bowed, and how a line passes through one. So are counts of lines above one, and that twin lines are true mirror images or turned copies.
- **That the rules give an answer,** and don't stop with an error, is mostly only tested. That includes that a deal finds a puzzle, that Grandmother finds a way, and that your challenged cousin finds a way and a stroke to waste. If she didn't, the page would report an error and leave the round alone.
- **That no way is shorter** than Grandmother's, or than a puzzle's shorter way, is only tested, against a search of one and two strokes and against each other. rules/way.stet says why it holds.
- **That her wasted stroke has no fixed place** is only tested. Leaving out the stroke at any one place in her list wins at most 45 of 60 deals in each frame and symmetry, counted from either end. The same goes for 60 challenges on each of three knots, counted from the start.
- **Writing and reading the browser's storage** is only tested. So are the places that an earlier page's ornaments first get, that the records may be read in any order, and that an ornament or a round comes back the same.

## The rules

### Bowing

Swipe across or down through a crossing to open a gap that way, and along a gap to cross the lines again. You can also tap a junction and press a Bow button, or use the arrow keys with A and D. Where a layout's letters aren't Latin, A, D and G are the keys in those places.

Two fingers zoom and move the page, on the slate as elsewhere, and one finger swipes and taps at any zoom. From when a second finger lands until all have lifted, no stroke is made and your chosen junction doesn't change, even if a swipe had begun. A press is also called off if the page is scrolled or resized under it.

### Rounds

A *round* is your work on one puzzle. There are five frames and four symmetries, and each choice deals a new knot, which differs from the last starting knot. After 20 random tries, a deal falls back on 20 fixed ones. Once you have a score, reshaping is free.

**Undo** takes back a stroke and its place in the count, or brings back the last round as you left it. If the slate has the focus, it keeps it through Ctrl+Z and Ctrl+Shift+Z.

Your round is stored in the browser, with your cousin's strokes in their order. Each tab has its own slate, which outlasts a reload, and a new tab starts from the one that was changed last.

### Your cousin

**Show me** has her go through her solution on her own slate, which dims all but the stroke that she's showing. That has a bold ring, and its twins have dashed ones. She wastes one stroke, and it's for you to work out which. She stops showing when you get a score, when you challenge her, or when a round comes in which her strokes are different. The number in her "Grandmother can do it in three" is that of the shorter way.

**Challenge her** begins a new round on the knot as it stands, and is one step for Undo. She has her go, in one stroke more than the shortest way, and the slate takes the focus. The drawing, its export and the shelf don't change, and Start over then goes back to your knot. The button is disabled while the round has no strokes, and while the knot is one line. Any other knot will do, even one where the camels already share a line.

### Grandmother

**Ask Grandmother,** or press G on the slate, and she points out one stroke and says how many are to go, including that one. She takes a shortest way from the knot as it stands, so a restored round gets the same advice. You make the stroke yourself, and she leaves at the next change to the slate. Asking changes no export or ornament, and isn't a step for Undo.

When another round comes onto the slate, by any button or key, a junction that she chose is no longer chosen, even if you've bowed it since. One that you chose yourself stays, unless the frame changes, or she was pointing at it as you chose it.

Asking while the round has no score makes it *helped*. The score counts as usual, but your cousin puts a win down to Grandmother, and so does an ornament's caption. Undo, Redo, Start over, a reload and a new tab don't clear the help. Start over stays in the same round, so asking after it also marks a win that Undo brings back.

Help belongs to a round, and not to its puzzle. An ornament that was kept before you asked, or a tab that was already open, has an unhelped round of its own. A new deal starts unhelped, and so does a challenge, even if you came by its knot by following her.

### The shelf

**Keep** puts a design on the shelf, which all tabs share. It stays as you kept it until you rub it out, unless the page says that saving failed. **Reshape** puts it back on the slate as it was kept, and moves the focus there.

The newest ornament is first. Two that are kept at the same instant may come in either order, the same in every tab. After **Rub out**, **Put it back** returns an ornament to its old place among the others, whatever was kept, rubbed out or put back meanwhile. One that was kept afresh meanwhile stays where it now is, just once.

Each ornament has a *record* of its own, with its place. The whole shelf is also stored as a *main copy*, which earlier versions of the page use. Those keep a *spare copy* too, and their ornaments get records at this page's next change to the shelf.

**Export SVG** saves the slate's own drawing, or an ornament's. The aiming marks, Grandmother's pointer, puffs, race and rounded corners aren't part of that.

### The screen and the sound

In any window that's at least 320 high, the whole slate and its Bow buttons fit on the screen at once, with no sideways scroll. That's tested at widths from 280 to 2,000. Nothing moves to make room for Grandmother, though a slate that's partly off the screen scrolls into view as it takes the focus.

Nothing that goes wrong with the sound changes the knot, the score or what's saved. Play goes on in silence, and the next stroke tries the sound again.

## Limits

- **Only Keep makes a design last.** Undo goes back 1,000 steps, and its history ends at a reload, along with any knot that a new one replaced. Closing a tab loses its slate if another tab was used since.
- **A crash can take the last minute's strokes.** Help is stored with them, so a crash or a failed save can lose that too. A change to the shelf is at risk only for the moment that it takes to reach the disk, and Keep says "It’s with your ornaments" only after that.
- **After a failed save, Keep may need a reload.** That happens if another tab then changes the shelf. The reload drops the ornaments that weren't saved.
- **If the browser refuses IndexedDB,** the page says so, and that saving failed. The shelf then has only its main copy, which isn't safe from a crash or another tab's save.
- **Rub out doesn't free all of an ornament's room,** since its record stays in the browser, marked as rubbed out.
- **What's damaged isn't mended.** An entry that can't be read stays stored, is counted above the shelf, and can't be rubbed out. An ornament whose puzzle no longer checks is drawn and can be exported, but not reshaped. If the whole shelf can't be read, the page says so, and Keep starts a new one. A damaged round gives way to the one that was changed last in any tab, or else to the first knot.
- **A tab that still runs an earlier page lacks what came later.**
  - One from before the records sees the shelf and can add to it, but isn't safe from a crash or another tab's save. If it rubs out an ornament that has a record, this page still shows that.
  - One from before the spare copy can't keep afresh an ornament that this page has rubbed out.
  - One from before Challenge her calls a challenge's ornament damaged if its camels start on one line. It stays stored, and a reload brings it back.
  - One from before Grandmother drops the help from whatever it saves.
- **The counts can be a clue to the wasted stroke.** With One mirror, a stroke that your cousin needs nearly always lowers the count, so her first "Trust me" is the wasted one in about 19 deals of 20. In the other symmetries, it is in about half. If you challenge her one stroke from the end, she takes two, so the wasted one can only be her first.
- **A frame's plan never changes,** since ornaments are rebuilt from their strokes. A different plan would be a new frame. Samples in site/src/rules/kept pin an ornament's shape in each one.
- **The largest deals, and rounds of hundreds of strokes, take a while.** A shelf of 30 unsolved Roof ring ornaments, of 200 strokes each, loads in about four seconds.
- **The longest way has 49 strokes,** and your cousin's go at it takes about 0.3 s. After 60 random strokes, Grandmother's number averages at most 10, and is highest in Roof ring with One mirror, at about 8.

## The code

| In site/src | What it has |
|-|-|
| rules/ | The knots, the dealer, challenges, Grandmother's advice, the score and the shelf. It has no vars or views, and most of the claims. Start at lattice.stet. |
| drawing/ | Plain geometry: curves, colors, aiming and the camels' poses. The other claims are in strands.stet. |
| views/ | The parts of the page, with their styles, and the slate's gestures and keys. |
| game.stet, showing.stet | The current round with its chosen junction, and how much the cousin has shown. |
| keepsakes.stet | The shelf's storage. |
| fiddle.stet, web_audio.stet | The sound, and the browser's part in it as calls that fail where the browser throws. |

Each .tests file is named for its subject, and playing.tests has the steps that the page's tests share. The scripts in test/ do what those can't, and share test/support.

The page uses Stet's look, icons, dialog, toasts, tooltips, shortcuts and extra/undo. It leaves out widgets/floating for the two Bow buttons, since a popup would cover the knot, so they sit on the slate's ledge. Grandmother has a row below it for the same reason.
