// Turns what a mouse, a pen or a finger does on the slate into strokes and choices.
import browser
import ../drawing/aim { Swipe, junction_under }
import ../drawing/layout { slate_size }
import ../drawing/vector { Vector }
import ../game
import ../rules/lattice { Point }

// `corner` is where the slate's far corner was in the window at the press.
type Grip { pointer: Int, corner: Vector, swipe: Swipe }

// If the page is scrolled or resized under a pointer, that isn't a swipe.
fn Grip.has_slipped(self, event: PointerEvent) -> Bool {
  (corner_of(event) - @corner).length() > 1.0
}

fn corner_of(event: PointerEvent) -> Vector {
  Vector { x: event.client_x - event.x + event.width, y: event.client_y - event.y + event.height }
}

fn spot_of(event: PointerEvent) -> Vector {
  Vector { x: event.x, y: event.y } * (slate_size / event.width)
}

// Only a finger that lands while no other is on the screen is primary.
fn is_extra_finger(event: Event?) -> Bool { event?.as<browser.PointerEvent>()?.is_primary == false }

pub helper gestures() {
  var grip: Grip? = none

  // The junction that a mouse or a pen is resting on.
  pub var hovered: Point? = none

  // How far a press has gone, for as long as it's held.
  pub live swipe = @grip?.swipe

  pub fn press(event: PointerEvent) {
    is_taken = @grip is some(held) and held.pointer != event.id
    if event.button != 0 or is_taken or is_extra_finger(browser.event_of(event.handle)) { return }
    spot = spot_of(event)
    @grip = Grip {
      pointer: event.id,
      corner: corner_of(event),
      swipe: Swipe { from: spot, to: spot },
    }
  }

  pub fn move(event: PointerEvent) {
    if edit @grip is some(held) {
      if held.pointer == event.id { held.swipe.to = spot_of(event) }
    } else if not event.touch {
      @hovered = junction_under(game.knot.frame, spot_of(event))
    }
  }

  pub fn release(event: PointerEvent) {
    if @grip?.pointer != event.id { return }
    held = @grip.take() else return
    if held.has_slipped(event) { return }
    made = Swipe { ..held.swipe, to: spot_of(event) }
    @hovered = none
    game.choose(if made.is_tap() { junction_under(game.knot.frame, made.to) } else { none })
    if made.stroke(game.knot.frame) is some(stroke) { game.bow(stroke) }
  }

  pub fn cancel(event: PointerEvent) {
    if @grip?.pointer == event.id { let_go() }
  }

  pub fn leave() { @hovered = none }

  // Calls off the press that's held, so that its release does nothing.
  pub fn let_go() { @grip = none }

  // Two fingers zoom or move the page, wherever the second one lands.
  pub fn watch_for_fingers() {
    document.on_pointerdown(event => if is_extra_finger(event) { let_go() })
  }

  // A junction that was aimed at in one frame may not be in the next. A `key` on the slate would
  // also forget it, but would take the focus away.
  task start_afresh {
    restart on game.knot.frame

    (@grip, @hovered) = (none, none)
  }

  // A button that's let go in another window is never reported.
  task drop_the_bow {
    loop {
      await Window.wait_for(["blur"])
      let_go()
    }
  }
}
