// Grandmother's place under the slate, which has room for her whether or not she's there.
import ../game
import ./guides { row_and_column }

// With the focus on the slate, a key can make her stroke.
pub fn ask_and_focus_slate() {
  game.ask_grandmother()
  if game.given_advice is not none { Window.focus("slate") }
}

pub view Grandmother() {
  <div class="grandmother">
    <button disabled={game.line_count == 1} on.click={ask_and_focus_slate()}>
      "Ask Grandmother"
    </button>
    <div id="grandmother" role="status">
      if game.given_advice is some(given) {
        place = row_and_column(game.knot.frame, given.stroke.at)
        <Portrait/>
        <p class="sr-only">"Grandmother points at {place}. "</p>
        <p id="advice">{given.words()}</p>
      }
    </div>
  </div>
}

view Portrait() {
  <svg class="portrait" viewBox="0 0 90 112" aria-hidden="true" stroke-linecap="round">
    <path d="M4 112q3-31 41-33 38 2 41 33z" fill="#6b3a66"/>
    <path
      d="M35 80q10 9 20 0M45 86v8h16q0 12 10 16"
      fill="none"
      stroke="#f0c060"
      stroke-width="3.5"
    />
    <path
      d="M21 56q-8 20-3 44M69 56q8 20 3 44"
      fill="none"
      stroke="#aaa7a2"
      stroke-width="9"
      stroke-dasharray="0 7"
    />
    <path d="M19 104h0M71 104h0" stroke="#3fa7a0" stroke-width="7"/>
    <ellipse cx="45" cy="56" rx="25" ry="26" fill="#dca878"/>
    <path d="M19 58q-3-26 26-27 29 1 26 27-5-15-26-19-21 4-26 19z" fill="#d6d3cd"/>
    <path d="M22 30q2-20 23-20t23 20z" fill="#6b3a66"/>
    <circle cx="45" cy="8" r="4" fill="#d2452b"/>
    <path d="M20 34q25-12 50 0" fill="none" stroke="#54361c" stroke-width="10"/>
    <path d="M29 67h0M61 67h0" stroke="#dd7a5e" stroke-width="9" opacity="0.6"/>
    <g fill="none" stroke-width="1.8">
      <path d="M40 45q5-2 10 0M35 68q-3 4-1 8M55 68q3 4 1 8M43 65q2 2 4 0" stroke="#a9744a"/>
      <path d="M42 56a7 7 0 1 0 0 1q3-3 6 0a7 7 0 1 0 0-1" stroke="#74451f"/>
      <path d="M35 56v1M55 56v1" stroke="#241813" stroke-width="4"/>
      <path d="M38 72q7 5 14 0" stroke="#7c2d1e"/>
    </g>
  </svg>
}
