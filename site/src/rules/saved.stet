// A round as it's kept in the browser. It holds only strokes, and no score, so whatever is read
// back has to earn its score again.
import json { Json }
import ./frame { Frame }
import ./knot { Knot, Stroke }
import ./puzzle { Puzzle }
import ./round { Round }
import ./symmetry { Symmetry }

// `start` has the strokes that turn a plain plait into the starting knot.
pub data SavedRound is Json {
  frame: Frame,
  symmetry: Symmetry,
  start: List<Stroke>,
  cousin_strokes: List<Stroke>,
  shortcut: List<Stroke>,
  strokes: List<Stroke>,
  is_helped: Bool = false,
}

pub fn SavedRound.of(round: Round) -> SavedRound {
  claim result.is_helped == round.is_helped

  knot = round.puzzle.start
  SavedRound {
    frame: knot.frame,
    symmetry: knot.symmetry,
    start: knot.strokes().filter(stroke => knot.join_at(stroke.at) == stroke.direction.gap),
    cousin_strokes: round.puzzle.cousin_strokes,
    shortcut: round.puzzle.shortcut,
    strokes: round.strokes,
    is_helped: round.is_helped,
  }
}

// The design alone, which needs no puzzle.
pub fn SavedRound.knot(self) -> Knot { Knot(@frame, @symmetry).after(@start).after(@strokes) }

pub fn SavedRound.restored(self) -> Round? {
  claim if result is some(round) {
    round.puzzle.cousin_strokes == @cousin_strokes
      and round.strokes == @strokes.filter(stroke => @frame.can_bow(stroke.at))
  }

  claim if result is some(round) { round.is_helped == @is_helped }

  start = Knot(@frame, @symmetry).after(@start)
  var round = Round(try Puzzle.checked(start, @cousin_strokes, @shortcut), @is_helped)
  for stroke in @strokes { round.bow(stroke) }
  round
}
