// A puzzle in which a mother camel's chalk line is joined to her calf's.
import icons { Icon }
import widgets/shortcuts { Command }
import widgets/toasts
import widgets/tooltips
import ./fiddle
import ./game
import ./views/camels { Camels }
import ./views/choices { Choices }
import ./views/cousin { Cousin }
import ./views/grandmother { Grandmother }
import ./views/help { Help }
import ./views/shelf { Shelf }
import ./views/slate { Slate }
import ./views/slate_keys { slate_keys }
import ./views/toolbar { Toolbar }

type PageKey = undo | redo

const page_keys: List<Command<PageKey>> = [
  Command { id: :undo, label: "Undo", keys: "mod+z" },
  Command { id: :redo, label: "Redo", keys: "mod+shift+z" },
]

view Page() {
  var listener = shortcuts.Listener()

  fn press_key(event: KeyEvent) {
    match @listener.press(event, page_keys) {
      some(:undo) => game.take_back()
      some(:redo) => game.redo()
      none => return
    }
  }

  <main class="light" on.keydown={press_key(event)}>
    <header>
      <h1>"One Line " <span>"for Two Camels"</span></h1>
      <p>
        "When a mother camel won’t take her calf, herders in the Gobi play the fiddle until she does. "
        "Bow her " <b class="ochre">"ochre"</b> " line, the calf’s " <b class="white">"white"</b>
        " one and every stray loop into one unbroken line."
      </p>
    </header>
    <section class="camels" aria-label="The camels">
      <Camels warmth={game.warmth}/>
      <p id="news" role="status">{game.news}</p>
      <Tally/>
      <div class="extras"><HelpButton/><SoundButton/></div>
    </section>
    <section id="work" aria-label="Your work">
      <Slate/>
      <Grandmother/>
      <Toolbar/>
    </section>
    <aside>
      // With other strokes she's drawn afresh, so the focus doesn't stay on what was Next.
      <Cousin key={game.round.puzzle.cousin_strokes} round={game.round}/>
      <Choices/>
    </aside>
    <section class="shelf"><Shelf/></section>
    <toasts.ToastList/>
    <tooltips.Tooltips/>
  </main>
}

view Tally() {
  <dl class="tally">
    <div><dt>"Lines"</dt><dd>{game.line_count}</dd></div>
    <div><dt>"Your strokes"</dt><dd>{game.round.score else game.round.strokes.size}</dd></div>
    <div><dt>"Cousin’s"</dt><dd>{game.round.puzzle.cousin_score()}</dd></div>
  </dl>
}

view HelpButton() {
  var is_open = false

  <button class="ghost" on.click={@is_open = true}>
    <Icon name={icons.book_open}/>"How to play"
  </button>
  if @is_open {
    <Help on.close={@is_open = false}>
      <shortcuts.Sheet commands={slate_keys}/>
      <shortcuts.Sheet commands={page_keys}/>
    </Help>
  }
}

view SoundButton() {
  <button class="ghost" on.click={fiddle.toggle()}>
    <Icon name={if fiddle.is_on { icons.volume_2 } else { icons.volume_x }}/>
    if fiddle.is_on { "Mute" } else { "Unmute" }
  </button>
}
