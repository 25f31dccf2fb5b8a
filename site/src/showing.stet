// How far the cousin has got in showing her solution.

// While this is none, she isn't showing, and her slate has her finished knot.
pub var strokes_shown: Int? = none

pub fn go_on(score: Int) {
  @strokes_shown = if @strokes_shown == score { none } else { (@strokes_shown else -1) + 1 }
}

pub fn go_back() {
  @strokes_shown = if @strokes_shown == 0 { none } else { @strokes_shown.map(count => count - 1) }
}

pub fn stop() { @strokes_shown = none }
