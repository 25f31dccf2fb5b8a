import ./dealer { deal }
import ./samples { across }

const dealt = deal(:amulet, :quarter_turn, 1)

fn played(strokes: [Stroke]) -> Round {
  var round = Round(dealt)
  for stroke in strokes { round.bow(stroke) }
  round
}

expect played(dealt.shortcut[..1]).verdict() is none
expect played(dealt.shortcut).verdict() == :won
expect played(dealt.cousin_strokes).verdict() == :tied
expect played([across(1, 4), across(1, 4)] + dealt.shortcut).verdict() == :lost

test "neither a miss nor later reshaping changes the score" {
  round = played([across(0, 0)] + dealt.shortcut + [across(1, 4), across(1, 4)])
  expect round.score == 2 and round.strokes.size == 4
}
