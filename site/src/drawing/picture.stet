// All the chalk marks that make up a knot.
import ../rules/herd { Herd }
import ../rules/knot { Knot }
import ../rules/line { Line }
import ./layout { Layout }
import ./strands { line_width, strands_of }

pub table Chalk | color: Literal {
  ochre         | "#e9a93f"
  faint_ochre   | "#9c7b42"
  white         | "#f8f4e8"
  faint_white   | "#a9aca8"
  sky           | "#6fa8d2"
  rose          | "#d38384"
  sage          | "#82b38b"
  violet        | "#a291d0"
  teal          | "#4fa9a7"
  clay          | "#c4694a"
}

const stray_chalks: List<Chalk> = [:sky, :rose, :sage, :violet, :teal, :clay]

// A line that the two camels share is ochre, with a white core of this share of its width.
pub const core_share = 0.36

pub data Mark { path: Text, chalk: Chalk, width: F64 }

pub fn marks_of(knot: Knot) -> List<Mark> {
  layout = Layout.of(knot.frame)
  herd = Herd.of(knot)
  mother = mark(herd.mother, :ochre, layout)
  calf = match herd.calf {
    some(line) => mark(line, :white, layout)
    none => Mark { ..mother, chalk: :white, width: mother.width * core_share }
  }

  var marks: List<Mark> = [mother, calf]
  for i, chalk in chalks_of_strays(knot, herd) { marks.push(mark(herd.strays[i], chalk, layout)) }
  marks
}

fn mark(line: Line, chalk: Chalk, layout: Layout) -> Mark {
  path = strands_of(line, layout).map(strand => strand.path()).join("")
  Mark { path, chalk, width: line_width * layout.scale }
}

// Twins share a color, and a twin of the mother's line or the calf's has a fainter shade of theirs.
fn chalks_of_strays(knot: Knot, herd: Herd) -> List<Chalk> {
  var by_family = Map<(Int, Int), Chalk>(), chalks = List<Chalk>()
  if herd.calf is some(calf) { by_family[calf.family(knot.symmetry)] = :faint_white }
  by_family[herd.mother.family(knot.symmetry)] = :faint_ochre
  for stray in herd.strays {
    family = stray.family(knot.symmetry)
    if not by_family.has(family) {
      by_family[family] = free_chalk(family, taken: by_family.values())
    }

    chalks.push(by_family[family])
  }

  chalks
}

// Each family has a favorite, so a loop tends to keep its color while the others change.
fn free_chalk(family: (Int, Int), taken: [Chalk]) -> Chalk {
  favorite = (family.0 / 2 + 5 * (family.1 / 2)).floor_mod(stray_chalks.size)
  choices = stray_chalks[favorite..] + stray_chalks[..favorite]
  choices.first_where(chalk => not taken.has(chalk)) else stray_chalks[favorite]
}
