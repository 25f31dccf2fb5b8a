# Reviews

## 2027-01-08, at c55b77e

**No bug found.** Everything was tried on the built page in Chromium, except the bulk runs of the rules.

### What I tried

- About 3,900 random steps, across the frames and symmetries: strokes, Undo, Redo, Start over, deals, challenges, Grandmother, Show me, Keep, Reshape, Rub out and reloads. After each, a model of my own checked the counts, scores, help, captions, both slates' drawings and the weave. They all agreed.
- 6,100 challenges on random knots, and 2,000 deals. The cousin always took one stroke more than Grandmother, and each deal's shorter way was as short as Grandmother's.
- Challenges in Roof ring on plain, random and fully ringed knots, in each symmetry. The slowest took 0.25 s.
- Swipes by touch on a phone, a release outside the slate, double clicks, modifier keys, and keys under the dialog.
- Crashes one after another, two tabs, Back, and storage that was full, blocked or cut short. With full or blocked storage, the page said that saving failed.
- Long rounds, which load slowly, as the README's limits say. An unsolved one of 2,000 strokes took 11 s, and a shelf of 30 of the largest challenges, with 200 strokes each, took 7 s.

### For the owner to decide

I saw each of these. None counts as a bug, since the README allows it or it takes timing that a player would hardly hit.

1. **A challenge can hide Grandmother's help.** On the first knot, follow her for two strokes, ask again, press Challenge her, and make the stroke that she pointed out. The cousin says that her chalk was damp, and Keep gives "Joined in 1 to her 2", with no mention of Grandmother. The ticket asks for that. There's a smaller leak too: challenge her, Undo, ask, and Redo. The challenge is unhelped, but the rings are still on Grandmother's junction.
2. **An ornament can be lost without a word, in two narrow cases.**
   - Press Keep in two tabs at the same instant. In two runs, 12 of 24 and 4 of 12 ornaments were lost. With 20 ms between the presses, none was.
   - Keep an ornament, and kill the browser. Open the page, press Keep within 0.1 s of its appearing, and kill the browser again two seconds later. The second ornament is gone, though the shelf had shown it. Pressed after 0.3 s, it lasts.
3. **A tab from before Challenge her calls a sound ornament damaged.** On the first knot, swipe across at row 7, column 10 and at row 8, column 11, challenge her, and Keep. A tab that runs c44b750 says "Its puzzle is damaged, so it can’t be reshaped." The ornament outlasts that tab's saves, but a player might believe it and rub it out.
4. **Put it back can change the shelf's order.** With A, B and C on the shelf, rub out A and then B, and put back A and then B. The shelf is B, A, C. Nothing is lost.

## 2027-01-08, at 17065db

**No bug found.** This second review looked where the first didn't. It used the built page in Chromium, with emulated touch, apart from the run over every knot. The storage and shelf trials used the release build.

### What I tried

- Every Amulet knot with a quarter turn (59,049) or two mirrors (531,441), against the true shortest way. Grandmother's number was always that, and the challenged cousin's was one more.
- A search for the half-turn knots that leave the cousin the fewest strokes to waste. The tightest had just one junction for it. She took two strokes on all 79 that I challenged her with, across the five frames.
- The fiddle's output, measured though still not heard. The notes follow the mother's mood, the lullaby has its tune, Mute silences it, and 40 quick strokes don't clip. A first swipe by touch starts the sound.
- Every junction of every frame, by the arrow keys and by an untidy swipe on a phone. Also a pen, zoom, Undo or a second mouse button during a swipe, and the focus and Ctrl+Z after ten of the buttons.
- Widths from 280 to 2,000, with no overlap or sideways scroll. Also dark mode, forced colors, a large font and reduced motion.
- A frozen tab, Put it back after another tab's Keep, leaving the page at the instant of Keep or Rub out, a clock set back, and IndexedDB failing and then returning. No ornament was lost or came back.
- A shelf of 300 finished ornaments. It loaded in 0.9 s, Keep took under 0.1 s, and the last one's export had its own lines.

### For the owner to decide

I saw each of these. None breaks the spec or the README, and the four above still stand.

1. **A pinch on the slate makes a stroke.** On a phone, put a finger on each side of the first knot's crossing (row 6, column 7), and spread them sideways. The page doesn't zoom. Lines goes from 7 to 3, and Your strokes is 1.
2. **The slate doesn't fit a phone that's held sideways.** At 800 by 360, about a quarter of the knot is off the screen, so a stroke's twins can change out of sight.
3. **Undo goes back only 1,000 steps,** which the README's limits don't say. After 1,010 strokes, it stops with 10 left, so a knot that was replaced before them can't be brought back.
