// The player's slate, which takes strokes by a swipe, by a tap and a button, or by the keys.
import icons { Icon }
import ../drawing/aim { Swipe }
import ../drawing/layout { slate_size }
import ../game
import ../rules/lattice { Point }
import ./chalk_drawing { ChalkDrawing, own_drawing }
import ./effects { Puffs, Race }
import ./gestures { gestures }
import ./guides { Bow, Guides, Rings, describe, row_and_column }
import ./slate_keys { key_presses }
import ./spotlight { Spotlight }

pub view Slate() {
  live hand = gestures()
  live keys = key_presses(on.let_go: @hand.let_go())

  <div class="wood" on.keydown={@keys.press(event)} on.mount={@hand.watch_for_fingers()}>
    <div
      id="slate"
      class="stone face"
      tabindex="0"
      role="application"
      aria-label="Your slate. The arrow keys choose a crossing. A bows across it, and D bows down. G asks Grandmother."
    >
      <ChalkDrawing
        number={own_drawing}
        knot={game.knot}
        label="A knot of {game.line_count.with_noun("line", "lines")}"
      />
      <Overlay hand={@hand}/>
    </div>
    <Ledge/>
  </div>
}

// This takes the pointer, and has every mark that's no part of the drawing.
view Overlay(hand: gestures) {
  live is_aiming = hand.swipe is not none or hand.hovered is not none or game.chosen is not none

  <svg
    id="bowing"
    viewBox="0 0 {slate_size} {slate_size}"
    aria-hidden="true"
    on.pointerdown={hand.press(event)}
    on.pointermove={hand.move(event)}
    on.pointerup={hand.release(event)}
    on.pointercancel={hand.cancel(event)}
    on.pointerleave={hand.leave()}
  >
    <g class="guides" class.shown={@is_aiming}><Guides knot={game.knot}/></g>
    <StrokeEffects/>
    <GrandmothersPointer/>
    if hand.swipe is some(swipe) and not swipe.is_tap() {
      <SwipePreview swipe={swipe}/>
    } else {
      <RestingRings hovered={hand.hovered}/>
    }
  </svg>
}

view StrokeEffects() {
  if game.fresh_stroke is some(stroke) {
    <g key={game.round.strokes.size}>
      if game.line_count == 1 { <Race knot={game.knot}/> }
      <g><Puffs knot={game.knot} at={stroke.at}/></g>
    </g>
  }
}

view GrandmothersPointer() {
  if game.given_advice?.stroke is some(stroke) {
    <g id="pointer">
      <Spotlight number={own_drawing} knot={game.knot} at={stroke.at} direction={stroke.direction}/>
    </g>
  }
}

view SwipePreview(swipe: Swipe) {
  live aimed = swipe.stroke(game.knot.frame)

  if @aimed is some(stroke) {
    <g><Rings knot={game.knot} at={stroke.at} direction={stroke.direction}/></g>
  }
  <Bow swipe={swipe}/>
}

// Where Grandmother points, her rings stand in for the chosen junction's.
view RestingRings(hovered: Point?) {
  if hovered is some(at) { <g class="hovered"><Rings knot={game.knot} at={at}/></g> }
  if game.chosen is some(at) and at != game.given_advice?.stroke.at {
    <g class="chosen"><Rings knot={game.knot} at={at}/></g>
  }
}

view Ledge() {
  <div class="ledge">
    if game.chosen is none {
      <p>"Swipe across a crossing, or tap one."</p>
    } else {
      <button on.click={game.bow_chosen(:across)}>
        <Icon name={icons.move_horizontal}/>"Bow across"
      </button>
      <button on.click={game.bow_chosen(:down)}>
        <Icon name={icons.move_vertical}/>"Bow down"
      </button>
    }
  </div>
  <p id="choice" class="sr-only" aria-live="polite">
    if game.chosen is some(at) {
      "{describe(game.knot.join_at(at))} in {row_and_column(game.knot.frame, at)}"
    }
  </p>
}
