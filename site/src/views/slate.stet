// The player's slate, which takes strokes by a swipe, by a tap and a button, or by the keys.
import browser
import icons { Icon }
import widgets/shortcuts { Command }
import ../drawing/aim { Swipe, junction_under, neighbor }
import ../drawing/layout { slate_size }
import ../drawing/vector { Vector }
import ../game
import ../rules/knot { Direction, Stroke }
import ../rules/lattice { Point }
import ./chalk_drawing { ChalkDrawing, own_drawing }
import ./effects { Puffs, Race }
import ./grandmother { Grandmother }
import ./guides { Bow, Guides, Rings, describe, row_and_column }
import ./spotlight { Spotlight }

pub type SlateKey = move(dx: Int, dy: Int) | bow(Direction) | ask | let_go

pub const slate_keys: List<Command<SlateKey>> = [
  Command { id: :move(-1, 0), label: "Choose a crossing to the left", keys: "left" },
  Command { id: :move(1, 0), label: "Choose one to the right", keys: "right" },
  Command { id: :move(0, -1), label: "Choose one above", keys: "up" },
  Command { id: :move(0, 1), label: "Choose one below", keys: "down" },
  Command { id: :bow(:across), label: "Bow across", keys: "a" },
  Command { id: :bow(:down), label: "Bow down", keys: "d" },
  Command { id: :ask, label: "Ask Grandmother", keys: "g" },
  Command { id: :let_go, label: "Lift the bow", keys: "escape" },
]

// Every frame has this junction, just above its middle.
const first_choice = Point { x: 0, y: -1 }

// `corner` is where the slate's far corner was in the window at the press.
type Grip { pointer: Int, corner: Vector, swipe: Swipe }

// If the page is scrolled or resized under a pointer, that isn't a swipe.
fn Grip.has_slipped(self, event: PointerEvent) -> Bool {
  (corner_of(event) - @corner).length() > 1.0
}

fn corner_of(event: PointerEvent) -> Vector {
  Vector { x: event.client_x - event.x + event.width, y: event.client_y - event.y + event.height }
}

fn spot_of(event: PointerEvent) -> Vector {
  Vector { x: event.x, y: event.y } * (slate_size / event.width)
}

// Only a finger that lands while no other is on the screen is primary.
fn is_extra_finger(event: Event?) -> Bool { event?.as<browser.PointerEvent>()?.is_primary == false }

// A key that types another script stands for the English letter in its place. Stet's shortcuts do
// this only while Ctrl is held.
fn in_latin(event: KeyEvent) -> KeyEvent {
  letter = event.code.strip_prefix("Key") else return event
  other_script = RegExp(`[^\p{sc=Latin}\p{sc=Common}\p{sc=Inherited}]`, "u")
  if other_script.test(event.key) { KeyEvent { ..event, key: letter } } else { event }
}

pub view Slate() {
  var grip: Grip? = none
  var hovered: Point? = none
  var listener = shortcuts.Listener()

  live aimed = @grip?.swipe.stroke(game.knot.frame)
  live is_aiming = @grip is not none or @hovered is not none or game.chosen is not none

  fn press(event: PointerEvent) {
    is_taken = @grip is some(held) and held.pointer != event.id
    if event.button != 0 or is_taken or is_extra_finger(browser.event_of(event.handle)) { return }
    swipe = Swipe { from: spot_of(event), to: spot_of(event) }
    @grip = Grip { pointer: event.id, corner: corner_of(event), swipe }
  }

  fn move(event: PointerEvent) {
    if edit @grip is some(held) {
      if held.pointer == event.id { held.swipe.to = spot_of(event) }
    } else if not event.touch {
      @hovered = junction_under(game.knot.frame, spot_of(event))
    }
  }

  fn release(event: PointerEvent) {
    if @grip?.pointer != event.id { return }
    held = @grip.take() else return
    if held.has_slipped(event) { return }
    swipe = Swipe { ..held.swipe, to: spot_of(event) }
    @hovered = none
    game.choose(if swipe.is_tap() { junction_under(game.knot.frame, swipe.to) } else { none })
    if swipe.stroke(game.knot.frame) is some(stroke) { game.bow(stroke) }
  }

  fn bow_chosen(direction: Direction) {
    if game.chosen is some(at) { game.bow(Stroke { at, direction }) }
  }

  fn ask() {
    game.ask_grandmother()
    if game.given_advice is not none { Window.focus("slate") }
  }

  fn press_key(event: KeyEvent) {
    command = @listener.press(in_latin(event), slate_keys) else return
    match command {
      :move(dx, dy) => {
        game.choose(game.chosen.map(at => neighbor(game.knot.frame, at, dx, dy)) else first_choice)
      }
      :bow(direction) => if not event.repeat { bow_chosen(direction) }
      :ask => if not event.repeat { ask() }
      :let_go => {
        @grip = none
        game.choose(none)
      }
    }
  }

  // A junction that was aimed at in one frame may not be in the next. A `key` on this view would
  // also forget it, but would take the focus away.
  task start_afresh {
    restart on game.knot.frame

    (@grip, @hovered) = (none, none)
  }

  // A button that's let go in another window is never reported.
  task drop_the_bow {
    loop {
      await Window.wait_for(["blur"])
      @grip = none
    }
  }

  // Two fingers zoom or move the page, wherever the second one lands.
  fn watch_for_fingers() {
    document.on_pointerdown(event => if is_extra_finger(event) { @grip = none })
  }

  <div class="wood" on.keydown={press_key(event)} on.mount={watch_for_fingers()}>
    <div
      id="slate"
      class="stone face"
      tabindex="0"
      role="application"
      aria-label="Your slate. The arrow keys choose a crossing. A bows across it, and D bows down. G asks Grandmother."
    >
      <ChalkDrawing
        number={own_drawing}
        knot={game.knot}
        label="A knot of {game.line_count.with_noun("line", "lines")}"
      />
      <svg
        id="bowing"
        viewBox="0 0 {slate_size} {slate_size}"
        aria-hidden="true"
        on.pointerdown={press(event)}
        on.pointermove={move(event)}
        on.pointerup={release(event)}
        on.pointercancel={if @grip?.pointer == event.id { @grip = none }}
        on.pointerleave={@hovered = none}
      >
        <g class="guides" class.shown={@is_aiming}><Guides knot={game.knot}/></g>
        if game.fresh_stroke is some(stroke) {
          <g key={game.round.strokes.size}>
            if game.line_count == 1 { <Race knot={game.knot}/> }
            <g><Puffs knot={game.knot} at={stroke.at}/></g>
          </g>
        }
        if game.given_advice?.stroke is some(stroke) {
          <g id="pointer">
            <Spotlight
              number={own_drawing}
              knot={game.knot}
              at={stroke.at}
              direction={stroke.direction}
            />
          </g>
        }
        if @grip is some(held) and not held.swipe.is_tap() {
          if @aimed is some(stroke) {
            <g><Rings knot={game.knot} at={stroke.at} direction={stroke.direction}/></g>
          }
          <Bow swipe={held.swipe}/>
        } else {
          if @hovered is some(at) { <g class="hovered"><Rings knot={game.knot} at={at}/></g> }
          if game.chosen is some(at) and at != game.given_advice?.stroke.at {
            <g class="chosen"><Rings knot={game.knot} at={at}/></g>
          }
        }
      </svg>
    </div>
    <div class="ledge">
      if game.chosen is none {
        <p>"Swipe across a crossing, or tap one."</p>
      } else {
        <button on.click={bow_chosen(:across)}>
          <Icon name={icons.move_horizontal}/>"Bow across"
        </button>
        <button on.click={bow_chosen(:down)}><Icon name={icons.move_vertical}/>"Bow down"</button>
      }
    </div>
    <p id="choice" class="sr-only" aria-live="polite">
      if game.chosen is some(at) {
        "{describe(game.knot.join_at(at))} in {row_and_column(game.knot.frame, at)}"
      }
    </p>
  </div>
  <Grandmother
    advice={game.given_advice}
    frame={game.knot.frame}
    can_ask={game.line_count > 1}
    on.ask={ask()}
  />
}
