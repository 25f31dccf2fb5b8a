// The round that's on the slate, all that can change it, and the junction that's chosen in it.
import storage
import extra/undo { History }
import ./fiddle
import ./rules/advice { Advice }
import ./rules/attempt { Attempt }
import ./rules/challenge { puzzle_on }
import ./rules/dealer { deal }
import ./rules/frame { Frame }
import ./rules/herd { Herd }
import ./rules/knot { Direction, Stroke }
import ./rules/lattice { Point }
import ./rules/mood
import ./rules/round { Round }
import ./rules/saved { SavedRound }
import ./rules/symmetry { Symmetry }
import ./showing

// Everyone starts on the same knot, which was picked for its looks.
const first_round = SavedRound.of(Round(deal(:rug, :quarter_turn, seed: 12)))

const seed_count = 1_000_000_000
const tab_key = "tab-round"

// Each tab works on its own round, and a new tab starts from the one that was changed last.
live saved_here = storage.slot<SavedRound?>(tab_key, none, area: :session, shows_notice: false)
live last_saved = storage.slot("round", first_round)

var attempt = Attempt {
  round: @saved_here.value?.restored()
    else @last_saved.value.restored()
    else first_round.restored()
    else panic("the first round is sound"),
}

pub live round = @attempt.round

// The round is this tab's own from the start, since another tab may replace the one it came from.
task adopt_round { save_here() }

// Whole rounds are kept, so that Undo also brings back a knot that was swapped for a new one.
pub var history = History<Attempt>.new()

// The stroke that made the knot what it is, unless something else has changed it since.
pub var fresh_stroke: Stroke? = none

// What Grandmother said, if she has been asked since the slate last changed.
pub var given_advice: Advice? = none

// The junction that the Bow buttons and keys act on, and whether Grandmother chose it.
data Choice { at: Point, is_hers: Bool }

var choice: Choice? = none

pub live chosen = @choice?.at
pub live knot = @round.knot()
pub live line_count = Herd.of(@knot).line_count()
pub live can_challenge = not @round.strokes.is_empty() and @line_count > 1
pub live warmth = mood.warmth(@round.puzzle.start, @knot)

pub live news = if @fresh_stroke is none {
  mood.outlook(@knot)
} else {
  mood.report(@round.knot_before_last_stroke(), @knot)
}

// While Grandmother points at a junction, it's her choice however it's chosen.
pub fn choose(junction: Point?) {
  pointed_at = @given_advice?.stroke.at
  @choice = junction.map(at => Choice { at, is_hers: at == pointed_at })
}

pub fn bow(stroke: Stroke) {
  @history.change(edit @attempt, it => it.round.bow(stroke))
  changed(by: stroke)
  fiddle.play(@warmth)
}

pub fn bow_chosen(direction: Direction) {
  if @chosen is some(at) { bow(Stroke { at, direction }) }
}

pub fn ask_grandmother() {
  @given_advice = Advice.on(@knot)
  if @given_advice is some(advice) { choose(advice.stroke.at) }
  @attempt.round.ask_for_help()
  if @round.score is none { save() }
}

pub fn deal_new(frame: Frame, symmetry: Symmetry) {
  seed = Random.below(seed_count)
  put_on_slate(Round(deal(frame, symmetry, seed, previous: @round.puzzle.start)))
}

pub fn challenge_cousin() {
  puzzle = puzzle_on(@knot, Random.below(seed_count)) else return
  put_on_slate(Round(puzzle))

  // She has had a new go, even if its strokes came out the same.
  showing.stop()
}

pub fn start_over() {
  @history.change(edit @attempt, it => it.round.start_over())
  changed()
}

pub fn put_on_slate(other: Round) {
  left = @round
  @history.change(edit @attempt, it => it.swap_for(other))
  another_round_came(left)
  changed()
}

pub fn take_back() {
  left = @attempt
  if @history.undo(edit @attempt) { came_from(left) }
}

pub fn redo() {
  left = @attempt
  if @history.redo(edit @attempt) { came_from(left) }
}

fn came_from(left: Attempt) {
  @attempt.carry_help(left)
  if @attempt.number != left.number { another_round_came(left.round) }
  changed()
}

// This is all that a change of round puts an end to. Reshape counts as one even when its round is
// just like the last.
fn another_round_came(left: Round) {
  // The new round may be unhelped, and another frame may not have the junction at all.
  has_other_frame = @round.puzzle.start.frame != left.puzzle.start.frame
  if @choice?.is_hers == true or has_other_frame { choose(none) }

  if @round.puzzle.cousin_strokes != left.puzzle.cousin_strokes { showing.stop() }
}

fn changed(by: Stroke? = none) {
  @fresh_stroke = by
  @given_advice = none
  save()
}

fn save() {
  @last_saved.set(SavedRound.of(@round))
  save_here()
}

fn save_here() {
  @saved_here.set(SavedRound.of(@round))

  // An out-of-date copy would hide the later round in `last_saved`.
  if @saved_here.has_failed { _ = Storage.set(:session, tab_key, none) }
}
