// How to tell that two assemblies are alike, whichever way they face and wherever they are. Look at
// each from all twelve directions, and keep the least of those views. Turning an assembly only
// reorders its views, so the least stands for them all.
//
// Two tiles can stand in for each other only if they have the same label, and that's all that a
// label means here. A Shape gives each form its own, and a Layout each kind.
import ./piece { Move }
import ./point { Period, Point, Turn }

part outlines_proofs

// A tile as it lies.
pub data Figure { center: Point, label: Int, turn: Turn, period: Period }

// A tile as it looks. Two that look the same are equal, even if one is turned.
pub data Outline { center: Point, label: Int, turn: Turn }
pub Outline is Ordered

pub fn Figure.outline(self, turn: Turn) -> Outline {
  Outline { center: @center.turned(turn), label: @label, turn: (@turn + turn) % 12 % @period }
}

pub fn Outline.shifted(self, shift: Point) -> Outline {
  Outline { ..self, center: @center.plus(shift) }
}

// The assembly from one of the twelve directions, with its tiles in a fixed order.
pub fn seen_from(figures: [Figure], turn: Turn) -> List<Outline> {
  measured_from_first(figures.map(figure => figure.outline(turn)).sorted())
}

fn measured_from_first(outlines: [Outline]) -> List<Outline> {
  outlines.map(seen => Outline { ..seen, center: seen.center.minus(outlines[0].center) })
}

pub fn least_view(figures: [Figure]) -> List<Outline> {
  claim result.size == figures.size and is_least_view(result, figures)
  claim every turn in 0..12 { seen_from(figures, turn) returns _ }

  var least = seen_from(figures, 0)
  for turn in 1..12 {
    // It is one of the views so far, and no greater than any of them.
    invariant any earlier in 0..turn { least == seen_from(figures, earlier) }
    invariant every earlier in 0..turn { least <= seen_from(figures, earlier) }

    seen = seen_from(figures, turn)
    if seen < least { least = seen }
  }

  least
}
