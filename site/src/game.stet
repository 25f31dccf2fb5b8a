// The round that's on the slate, and all that can change it.
import storage
import extra/undo { History }
import ./fiddle
import ./rules/advice { Advice }
import ./rules/attempt { Attempt }
import ./rules/challenge { puzzle_on }
import ./rules/dealer { deal }
import ./rules/frame { Frame }
import ./rules/herd { Herd }
import ./rules/knot { Stroke }
import ./rules/mood
import ./rules/round { Round }
import ./rules/saved { SavedRound }
import ./rules/symmetry { Symmetry }

// Everyone starts on the same knot, which was picked for its looks.
const first_round = SavedRound.of(Round(deal(:rug, :quarter_turn, seed: 12)))

const seed_count = 1_000_000_000
const tab_key = "tab-round"

// Each tab works on its own round, and a new tab starts from the one that was changed last.
live saved_here = storage.slot<SavedRound?>(tab_key, none, area: :session, shows_notice: false)
live last_saved = storage.slot("round", first_round)

var attempt = Attempt {
  round: @saved_here.value?.restored()
    else @last_saved.value.restored()
    else first_round.restored()
    else panic("the first round is sound"),
}

pub live round = @attempt.round

// The round is this tab's own from the start, since another tab may replace the one it came from.
task adopt_round { save_here() }

// Whole rounds are kept, so that Undo also brings back a knot that was swapped for a new one.
pub var history = History<Attempt>.new()

// The stroke that made the knot what it is, unless something else has changed it since.
pub var fresh_stroke: Stroke? = none

// What Grandmother said, if she has been asked since the slate last changed.
pub var given_advice: Advice? = none

// The views can't tell a challenge by the round, since the cousin's strokes may come out the same.
pub var challenges_made = 0

// This goes up whenever another round comes onto the slate, even one that has been there before.
pub var rounds_shown = 0

pub live knot = @round.knot()
pub live line_count = Herd.of(@knot).line_count()
pub live can_challenge = not @round.strokes.is_empty() and @line_count > 1
pub live warmth = mood.warmth(@round.puzzle.start, @knot)

pub live news = if @fresh_stroke is none {
  mood.outlook(@knot)
} else {
  mood.report(@round.knot_before_last_stroke(), @knot)
}

pub fn bow(stroke: Stroke) {
  @history.change(edit @attempt, it => it.round.bow(stroke))
  changed(by: stroke)
  fiddle.play(@warmth)
}

pub fn ask_grandmother() {
  @given_advice = Advice.on(@knot)
  @attempt.round.ask_for_help()
  if @round.score is none { save() }
}

pub fn deal_new(frame: Frame, symmetry: Symmetry) {
  seed = Random.below(seed_count)
  put_on_slate(Round(deal(frame, symmetry, seed, previous: @round.puzzle.start)))
}

pub fn challenge_cousin() {
  puzzle = puzzle_on(@knot, Random.below(seed_count)) else return
  put_on_slate(Round(puzzle))
  @challenges_made += 1
}

pub fn start_over() {
  @history.change(edit @attempt, it => it.round.start_over())
  changed()
}

pub fn put_on_slate(other: Round) {
  @history.change(edit @attempt, it => it.swap_for(other))
  @rounds_shown += 1
  changed()
}

pub fn take_back() {
  left = @attempt
  if @history.undo(edit @attempt) { came_from(left) }
}

pub fn redo() {
  left = @attempt
  if @history.redo(edit @attempt) { came_from(left) }
}

fn came_from(left: Attempt) {
  @attempt.carry_help(left)
  if @attempt.number != left.number { @rounds_shown += 1 }
  changed()
}

fn changed(by: Stroke? = none) {
  @fresh_stroke = by
  @given_advice = none
  save()
}

fn save() {
  @last_saved.set(SavedRound.of(@round))
  save_here()
}

fn save_here() {
  @saved_here.set(SavedRound.of(@round))

  // An out-of-date copy would hide the later round in `last_saved`.
  if @saved_here.has_failed { _ = Storage.set(:session, tab_key, none) }
}
