import ./dealer { deal }
import ./samples { across }

expect List.filled_by(12, number => in_words(number)).join(" ")
  == "no one two three four five six seven eight nine ten 11"

test "she boasts of the count of her strokes, however many there are" {
  dealt = deal(:rug, :quarter_turn, 12)
  (idle, count) = each((0, "four"), (6, "ten"), (8, "12"))
  strokes = List.filled(idle, across(5, 6)) + dealt.cousin_strokes
  longer = Puzzle.checked(dealt.start, strokes, dealt.shortcut) else panic("it's still a solution")
  expect remark(Round(longer)) == "Done! I did it in {count} strokes."
  expect commentary(longer, strokes.size) == "One line, in {count} strokes. I told you."
}
