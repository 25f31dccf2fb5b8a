// A round as Undo's history holds it. Undo takes back strokes but not help, so it has to know which
// of its steps belong to the same round. The puzzle can't tell it, since an ornament may share
// that.
import ./round { Round }

// Steps of one round share a `number`. It goes up with each round that's dealt, made by a challenge
// or taken from the shelf, and Undo takes it back.
pub data Attempt { round: Round, number: Int = 0 }

// A round that's just like the present one changes nothing, and so isn't a step for Undo.
pub fn Attempt.swap_for(edit self, other: Round) {
  claim @round.is_helped == other.is_helped
  claim (@number == old @number) == (other == old @round)

  if other != @round { self = Attempt { round: other, number: @number + 1 } }
}

// For a step that Undo or Redo has just reached from `left`. A round's steps lie side by side in
// the history, so its help gets to each one that's visited.
pub fn Attempt.carry_help(edit self, left: Attempt) {
  claim @round.is_helped
    == ((old @round).is_helped or (left.round.is_helped and left.number == @number))
  claim @round.has_same_play(old @round) and @number == old @number

  if left.round.is_helped and left.number == @number { @round.mark_helped() }
}
