import ./dealer { deal }
import ./samples { across, down }
import ./frame
import ./knot
import ./symmetry

expect List.filled_by(12, number => in_words(number)).join(" ")
  == "no one two three four five six seven eight nine ten 11"

test "she boasts of the count of her strokes, however many there are" {
  dealt = deal(:rug, :quarter_turn, 12)
  (idle, count) = each((0, "four"), (6, "ten"), (8, "12"))
  strokes = List.filled(idle, across(5, 6)) + dealt.cousin_strokes
  longer = Puzzle.checked(dealt.start, strokes, dealt.shortcut) else panic("it's still a solution")
  expect remark(Round(longer)) == "Done! I did it in {count} strokes."
  expect commentary(longer, strokes.size) == "One line, in {count} strokes. I told you."
}

test "before her last stroke, she says only how many lines there are and whether that fell" {
  dealt = deal(each(frame.Frame.all), each(symmetry.Symmetry.all), each(0..3))
  hers = dealt.cousin_strokes
  lines = List.filled_by(hers.size, made => Herd.of(dealt.start.after(hers[..made])).line_count())
  for made in 1..hers.size {
    expect commentary(dealt, made)
      == if lines[made] < lines[made - 1] {
        "There. Down to {lines[made]} lines."
      } else {
        "That makes {lines[made]} lines. Trust me."
      }
  }
}

test "a stroke that leaves seven lines gets the same words, whether or not she needed it" {
  dealt = deal(:rug, :quarter_turn, 12)
  (needless, needed) = (down(6, 3), down(3, 0))
  opening = each([needless, needed], [needed, needless])
  strokes = opening[..] + [across(6, 5), across(4, 1)]
  puzzle = Puzzle.checked(dealt.start, strokes, dealt.shortcut) else panic("it's still a solution")
  expect commentary(puzzle, 1) == "That makes 7 lines. Trust me."
}

test "help changes what she says of a win, and nothing else" {
  dealt = deal(:rug, :quarter_turn, 12)
  idle = List.filled(4, across(5, 6))
  strokes =
    each(List<knot.Stroke>(), idle, dealt.shortcut, dealt.cousin_strokes, idle + dealt.shortcut)
  var round = Round(dealt)
  for stroke in strokes { round.bow(stroke) }
  unhelped = remark(round)
  round.mark_helped()
  if strokes == dealt.shortcut {
    expect unhelped == "You took three, and I took four? My chalk was damp. Another!"
    expect remark(round) == "You took three, and I took four? That was Grandmother's doing."
  } else {
    expect remark(round) == unhelped
  }
}
