// The choice of a frame and a symmetry.
import ../game
import ../rules/frame { Frame }
import ../rules/symmetry { Symmetry }

pub view Choices() {
  (current_frame, current_symmetry) = (game.knot.frame, game.knot.symmetry)

  <fieldset>
    <legend>"Frame"</legend>
    for choice in Frame.all {
      <Choice
        title={choice.title}
        is_chosen={choice == current_frame}
        on.choose={game.deal_new(choice, game.knot.symmetry)}
      >
        <FrameSign frame={choice}/>
      </Choice>
    }
  </fieldset>
  <fieldset>
    <legend>"Symmetry"</legend>
    for choice in Symmetry.all {
      <Choice
        title={choice.title}
        is_chosen={choice == current_symmetry}
        on.choose={game.deal_new(game.knot.frame, choice)}
      >
        <SymmetrySign symmetry={choice}/>
      </Choice>
    }
  </fieldset>
}

view Choice(title: Str, is_chosen: Bool, on.choose, children: view()) {
  <button class="plain" aria-pressed={is_chosen} on.click={if not is_chosen { on.choose() }}>
    <svg viewBox="-12 -12 24 24" aria-hidden="true">children()</svg>
    {title}
  </button>
}

view FrameSign(frame: Frame) {
  // Small frames are enlarged, though not so much that they look as large as the others.
  zoom = (11.0 / F64(frame.reach())).sqrt()

  <path
    transform="scale({zoom})"
    stroke-width="1.6"
    d={frame.dots().map(dot => "M{dot.x} {dot.y}h0").join("")}
  />
}

// A ram's horn, repeated by the symmetry.
view SymmetrySign(symmetry: Symmetry) {
  <g stroke-width="1.7">
    <Horn/>
    if symmetry is :mirror | :mirrors { <Horn is_flipped={true}/> }
    if symmetry is :mirrors { <Horn degrees={180} is_flipped={true}/> }
    if symmetry is not :mirror { <Horn degrees={180}/> }
    if symmetry is :quarter_turn {
      <Horn degrees={90}/>
      <Horn degrees={270}/>
    }
  </g>
}

view Horn(degrees: Int = 0, is_flipped: Bool = false) {
  flip = if is_flipped { -1 } else { 1 }

  <path d="M2-2C0-11 10-12 10-6c0 4-5 4-4 0" transform="rotate({degrees}) scale({flip} 1)"/>
}
