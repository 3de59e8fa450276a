// Works out where to draw the brackets that join the two steps of each requirement.
import ../../share/procedure { Step, position }

// A bracket joins two rows, which count from 0. Lane 0 is nearest to the steps. It's reversed if
// the step that has to come first is the lower one.
pub data Bracket { top: Int, bottom: Int, lane: Int, is_reversed: Bool }

// Short brackets go inside long ones, and two share a lane only if they don't overlap. A pair has
// the ids of an earlier step and a later one, and gets no bracket unless both are there.
pub fn lay_out(steps: [Step], pairs: [(Text, Text)]) -> List<Bracket> {
  unplaced = pairs.filter_map(pair => bracket_for(steps, pair))
  var placed = List<Bracket>()
  for bracket in unplaced.sorted_by(it => (it.bottom - it.top, it.top)) {
    taken = Set.of(placed.filter(other => other.overlaps(bracket)).map(other => other.lane))
    var lane = 0
    while taken.has(lane) { lane += 1 }
    placed.push(Bracket { ..bracket, lane })
  }

  placed
}

fn bracket_for(steps: [Step], pair: (Text, Text)) -> Bracket? {
  earlier = try position(steps, pair.0)
  later = try position(steps, pair.1)
  Bracket {
    top: min(earlier, later),
    bottom: max(earlier, later),
    lane: 0,
    is_reversed: later < earlier,
  }
}

fn Bracket.overlaps(self, other: Bracket) -> Bool { @top < other.bottom and other.top < @bottom }

test "brackets that overlap get lanes of their own" {
  steps = ["a", "b", "c"].map(id => Step { id, text: "{id}" })
  pairs: List<(Text, Text)> = [("a", "c"), ("a", "b"), ("c", "b"), ("a", "absent")]
  expect lay_out(steps, pairs) == [
    Bracket { top: 0, bottom: 1, lane: 0, is_reversed: false },
    Bracket { top: 1, bottom: 2, lane: 0, is_reversed: true },
    Bracket { top: 0, bottom: 2, lane: 1, is_reversed: false },
  ]
}
