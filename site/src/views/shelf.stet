// The kept ornaments, each on a small slate.
import icons { Icon }
import ../game
import ../keepsakes
import ../rules/round { Round }
import ../rules/saved { SavedRound }
import ./chalk_drawing { ChalkDrawing, first_shelf_drawing }
import ./export { export_drawing }

pub view Shelf() {
  <h2>"Your ornaments"</h2>
  if keepsakes.is_all_unreadable {
    <p>"The shelf that’s stored in this browser can’t be read. Keep will start a new one."</p>
  } else if keepsakes.unreadable_count > 0 {
    <p>"This page can’t read {keepsakes.unreadable_count} of them."</p>
  } else if keepsakes.may_lack_some {
    <p>"This browser’s storage couldn’t be read, so some of them may not be shown."</p>
  } else if keepsakes.ornaments.is_empty() {
    <p>"None yet. When you like what’s on your slate, press Keep."</p>
  }
  <ul tabindex="-1">
    for i, ornament in keepsakes.ornaments key ornament {
      <Ornament ornament={ornament} number={first_shelf_drawing + i}/>
    }
  </ul>
}

// Its design is drawn even if its puzzle no longer checks.
view Ornament(ornament: SavedRound, number: Int) {
  live knot = ornament.knot()
  live restored = ornament.restored()

  title = "{ornament.frame.title}, {ornament.symmetry.title.lower_ascii()}"

  <li>
    <div class="wood">
      <div class="stone"><ChalkDrawing number={number} knot={@knot} label={title}/></div>
      <div class="ledge">
        if @restored is some(round) {
          <button class="small" on.click={reshape(round)}>"Reshape"</button>
        }
        <button
          class="small icon"
          aria-label="Export this ornament"
          data-tip="Export SVG"
          on.click={export_drawing(number, @knot)}
        >
          <Icon name={icons.download}/>
        </button>
        <button
          class="small icon"
          aria-label="Rub out"
          data-tip="Rub out"
          on.click={keepsakes.rub_out(ornament)}
        >
          <Icon name={icons.eraser}/>
        </button>
      </div>
    </div>
    <h3>{title}</h3>
    <p>{@restored.map(caption) else "Its puzzle is damaged, so it can’t be reshaped."}</p>
  </li>
}

fn reshape(round: Round) {
  game.put_on_slate(round)
  Window.scroll_into_view("work")
  Window.focus("slate")
}

fn caption(round: Round) -> Text {
  score = round.score else return "Not joined yet"
  helped = if round.is_helped { ", with Grandmother" } else { "" }
  reshaped = if round.strokes.size > score { ", then reshaped" } else { "" }
  "Joined in {score} to her {round.puzzle.cousin_score()}{helped}{reshaped}"
}
