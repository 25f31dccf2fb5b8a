// The keys that work while the slate has the focus.
import browser
import widgets/shortcuts { Command }
import ../drawing/aim { neighbor }
import ../game
import ../rules/knot { Direction }
import ../rules/lattice { Point }
import ./grandmother { ask_and_focus_slate }

pub type SlateKey = move(dx: Int, dy: Int) | bow(Direction) | ask | let_go

pub const slate_keys: List<Command<SlateKey>> = [
  Command { id: :move(-1, 0), label: "Choose a crossing to the left", keys: "left" },
  Command { id: :move(1, 0), label: "Choose one to the right", keys: "right" },
  Command { id: :move(0, -1), label: "Choose one above", keys: "up" },
  Command { id: :move(0, 1), label: "Choose one below", keys: "down" },
  Command { id: :bow(:across), label: "Bow across", keys: "a" },
  Command { id: :bow(:down), label: "Bow down", keys: "d" },
  Command { id: :ask, label: "Ask Grandmother", keys: "g" },
  Command { id: :let_go, label: "Lift the bow", keys: "escape" },
]

// Every frame has this junction, just above its middle.
const first_choice = Point { x: 0, y: -1 }

// A key that types another script stands for the English letter in its place. Stet's shortcuts do
// this only while Ctrl is held.
fn in_latin(event: KeyEvent) -> KeyEvent {
  letter = event.code.strip_prefix("Key") else return event
  other_script = RegExp(`[^\p{sc=Latin}\p{sc=Common}\p{sc=Inherited}]`, "u")
  if other_script.test(event.key) { KeyEvent { ..event, key: letter } } else { event }
}

// `on.let_go` is for calling off a swipe.
pub helper key_presses(on.let_go) {
  var listener = shortcuts.Listener()

  pub fn press(event: KeyEvent) {
    command = @listener.press(in_latin(event), slate_keys) else return
    match command {
      :move(dx, dy) => {
        game.choose(game.chosen.map(at => neighbor(game.knot.frame, at, dx, dy)) else first_choice)
      }
      :bow(direction) => if not event.repeat { game.bow_chosen(direction) }
      :ask => if not event.repeat { ask_and_focus_slate() }
      :let_go => {
        on.let_go()
        game.choose(none)
      }
    }
  }
}
