// How to play.
import widgets/dialog
import ../rules/knot { Direction, rejoined }
import ../rules/lattice { Join }
import ./guides { describe, sign }

// The children are the lists of keys.
pub view Help(children: view(), on.close) {
  <dialog.Dialog aria-label="How to play" on.close={on.close()}>
    <article>
      <header>
        <h2>"How to play"</h2>
        <button on.click={on.close()}>"Close"</button>
      </header>
      <p>
        "Swipe across or down through a crossing, and the bow opens a gap along its path. "
        "Swipe along a gap, and the lines cross again. All its twins change too, in one stroke."
      </p>
      <ul>
        for direction in Direction.all {
          for join in Join.all {
            <li>
              <Sign join={join}/>
              <span>{direction.name}<br/>"→"</span>
              <Sign join={rejoined(join, direction)}/>
            </li>
          }
        }
      </ul>
      <p>
        "Make everything one line, in fewer strokes than your cousin. It can always be done. "
        "Bow where two colors meet, and don’t fear a split: one stroke can gather a whole set of "
        "twin loops. Those share a color, and the camels’ twins have a duller shade of theirs."
      </p>
      <p>"A gap that cuts across a mirror always keeps lines apart. As you aim, those show red."</p>
      <p>
        "Stuck? Ask Grandmother, or press G on the slate. She points out a stroke for you to make, "
        "and says how many are to go. If you ask before you’ve made one line, your cousin will "
        "know, and your ornament will say so, even if you undo or start over. After that, it’s free."
      </p>
      <p>
        "Bowed a handsome tangle? Challenge her begins a new round on the knot that’s on your slate. "
        "Your cousin has her go at it, and your count starts again. It takes a round with some "
        "strokes, and a knot of more than one line. Undo brings back the round that you left."
      </p>
      <details>
        <summary>"Keys"</summary>
        <p>"Press Tab until you reach the slate."</p>
        children()
      </details>
    </article>
  </dialog.Dialog>
}

view Sign(join: Join) {
  <svg viewBox="-0.6 -0.6 1.2 1.2" role="img" aria-label={describe(join)}>
    <path d={sign(join)}/>
  </svg>
}
