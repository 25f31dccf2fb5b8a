// The buttons under the slate.
import icons { Icon }
import ../keepsakes
import ./chalk_drawing { own_drawing }
import ./export { export_drawing }
import ../game

pub view Toolbar() {
  live is_kept = keepsakes.is_kept(game.round)

  <div class="toolbar">
    <div>
      <button
        class="icon"
        aria-label="Undo"
        data-tip="Undo"
        disabled={not game.history.can_undo()}
        on.click={game.take_back()}
      >
        <Icon name={icons.undo_2}/>
      </button>
      <button
        class="icon"
        aria-label="Redo"
        data-tip="Redo"
        disabled={not game.history.can_redo()}
        on.click={game.redo()}
      >
        <Icon name={icons.redo_2}/>
      </button>
      <button disabled={game.round.strokes.is_empty()} on.click={game.start_over()}>
        "Start over"
      </button>
      <button on.click={game.deal_new(game.knot.frame, game.knot.symmetry)}>"New knot"</button>
      <button disabled={not game.can_challenge} on.click={challenge()}>"Challenge her"</button>
    </div>
    <div>
      <button
        class.primary={game.line_count == 1}
        disabled={@is_kept}
        on.click={keepsakes.keep(game.round)}
      >
        <Icon name={icons.bookmark}/>
        if @is_kept { "Kept" } else { "Keep" }
      </button>
      <button on.click={export_drawing(own_drawing, game.knot)}>
        <Icon name={icons.download}/>"Export SVG"
      </button>
    </div>
  </div>
}

fn challenge() {
  game.challenge_cousin()
  Window.focus("slate")
}
