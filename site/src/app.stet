// A puzzle in which a mother camel's chalk line is joined to her calf's.
import ./game
import ./views/camels { Camels }
import ./views/slate { Slate }

view Page() {
  <main class="light">
    <header>
      <h1>"One Line " <span>"for Two Camels"</span></h1>
      <p>
        "When a mother camel won’t take her calf, herders in the Gobi play the fiddle until she does. "
        "Bow her " <b class="ochre">"ochre"</b> " line, the calf’s " <b class="white">"white"</b>
        " one and every stray loop into one unbroken line."
      </p>
    </header>
    <section class="camels" aria-label="The camels">
      <Camels warmth={game.warmth}/>
      <p id="news" role="status">{game.news}</p>
      <Tally/>
    </section>
    <section class="work" aria-label="Your work"><Slate/></section>
  </main>
}

view Tally() {
  <dl class="tally">
    <div><dt>"Lines"</dt><dd>{game.line_count}</dd></div>
    <div><dt>"Your strokes"</dt><dd>{game.round.score else game.round.strokes.size}</dd></div>
    <div><dt>"Cousin’s"</dt><dd>{game.round.puzzle.cousin_score()}</dd></div>
  </dl>
}
