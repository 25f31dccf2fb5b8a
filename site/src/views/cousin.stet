// The cousin, who boasts of her score and can show it on her own slate.
import icons { Icon }
import ../drawing/layout { slate_size }
import ../rules/banter
import ../rules/round { Round }
import ../showing
import ./chalk_drawing { ChalkDrawing, cousin_drawing }
import ./effects { Puffs, Race }
import ./spotlight { Spotlight }

pub view Cousin(round: Round) {
  live shown = showing.strokes_shown
  live score = round.puzzle.cousin_score()
  live knot = round.puzzle.cousin_slate(@shown else @score)
  live speech =
    @shown.map(count => banter.commentary(round.puzzle, count)) else banter.remark(round)

  // She breaks off to give her verdict.
  task look_up {
    restart on round.score

    if round.score is not none { showing.stop() }
  }

  <section aria-label="Your cousin">
    <div class="speaker">
      <Portrait is_beaten={round.verdict() == :won}/>
      <p id="speech" aria-live="polite">{@speech}</p>
    </div>
    <div class="wood">
      <div class="stone">
        <ChalkDrawing number={cousin_drawing} knot={@knot} label="Your cousin’s knot"/>
        if @shown is some(count) and count > 0 {
          at = round.puzzle.cousin_strokes[count - 1].at
          <svg
            id="cousin-stroke"
            key={count}
            viewBox="0 0 {slate_size} {slate_size}"
            aria-hidden="true"
          >
            if count == @score { <Race knot={@knot}/> }
            <Spotlight number={cousin_drawing} knot={@knot} at={at}/>
            <Puffs knot={@knot} at={at}/>
          </svg>
        }
      </div>
      <div class="ledge">
        if @shown is some(count) {
          <button class="small icon" aria-label="Back" on.click={showing.go_back()}>
            <Icon name={icons.chevron_left}/>
          </button>
          <span id="progress">
            "{count} of {@score}"
            if count > 0 { ", {round.puzzle.cousin_strokes[count - 1].direction.name}" }
          </span>
        } else {
          <span>"Your cousin’s slate"</span>
        }
        <button class="small" on.click={showing.go_on(@score)}>
          if @shown is none { "Show me" } else if @shown == @score { "Thanks" } else { "Next" }
        </button>
      </div>
    </div>
  </section>
}

view Portrait(is_beaten: Bool) {
  <svg class="portrait" viewBox="0 0 90 112" aria-hidden="true" stroke-linecap="round">
    <path d="M6 112q2-30 39-32 37 2 39 32z" fill="#2c7189"/>
    <path
      d="M35 79q10 9 20 0M45 85v9h16q0 12 10 16"
      fill="none"
      stroke="#f0c060"
      stroke-width="3.5"
    />
    <path
      d="M21 56q-8 20-3 44M69 56q8 20 3 44"
      fill="none"
      stroke="#241813"
      stroke-width="9"
      stroke-dasharray="0 7"
    />
    <path d="M19 104h0M71 104h0" stroke="#d2452b" stroke-width="7"/>
    <ellipse cx="45" cy="56" rx="24" ry="25" fill="#e8b584"/>
    <path d="M20 58q-3-26 25-27 28 1 25 27-6-14-25-18-19 4-25 18z" fill="#241813"/>
    <path d="M23 32q13-9 22-25 9 16 22 25z" fill="#b8452a"/>
    <circle cx="45" cy="6" r="4" fill="#f0c060"/>
    <path d="M21 38q24-13 48 0" fill="none" stroke="#8a5a2e" stroke-width="10"/>
    <path d="M30 66h0M60 66h0" stroke="#dd7a5e" stroke-width="10" opacity="0.7"/>
    <g fill="none" stroke="#241813" stroke-width="1.8">
      if is_beaten {
        <path d="M35 58v1M55 58v1" stroke-width="4.5"/>
        <path d="M31 51q4-3 8-1M51 50q4-2 8 1"/>
        <ellipse cx="45" cy="72" rx="3" ry="3.5" fill="#7c2d1e" stroke="none"/>
      } else {
        <path d="M31 59q4-5 9 0M50 59q5-5 9 0M31 52h8M51 50q4-3 8 0"/>
        <path d="M38 71q9 5 15-3" stroke="#7c2d1e"/>
      }
    </g>
  </svg>
}
