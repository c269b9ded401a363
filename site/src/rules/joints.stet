// Finds the joints that line up with one in the next row, or come too close to it.
import ./deck { Joist, Row }
import ./plan { Plan }

// A joint on `joist` in `row`, and one on `next_joist` in the row after it.
pub data Flag { row: Row, joist: Joist, next_joist: Joist }

pub fn Flag.bays_apart(self) -> Int { (@joist - @next_joist).abs() }

// A piece's end counts as a joint even while it's next to a gap, since a piece will have to meet
// it.
spec fn is_joint(plan: Plan, row: Int, joist: Int) -> Bool {
  0 < joist < plan.deck.last_joist() and any piece in plan.pieces {
    piece.span.row == row and (piece.span.from == joist or piece.span.to == joist)
  }
}

pub fn in_row(plan: Plan, row: Int) -> List<Joist> {
  claim every joist: Joist { result.has(joist) == is_joint(plan, row, joist) }

  pieces = plan.pieces.filter(piece => piece.span.row == row)
  var found = List<Joist>()
  for joist in 1..plan.deck.last_joist() {
    if pieces.any(piece => piece.span.from == joist or piece.span.to == joist) { found.push(joist) }
  }

  found
}

spec fn is_too_close(plan: Plan, pair: Flag) -> Bool {
  is_joint(plan, pair.row, pair.joist)
    and is_joint(plan, pair.row + 1, pair.next_joist)
    and -plan.deck.stagger < pair.joist - pair.next_joist < plan.deck.stagger
}

pub fn flags(plan: Plan) -> List<Flag> {
  // Two joints in neighboring rows are flagged if they're too close, and nothing else is.
  claim every pair: Flag { result.has(pair) == is_too_close(plan, pair) }

  var found = List<Flag>()
  for row in 0..plan.deck.row_count() {
    invariant every pair: Flag {
      found.has(pair) == (pair.row < row and is_too_close(plan, pair))
    }

    found.append(close_pairs(row, in_row(plan, row), in_row(plan, row + 1), plan.deck.stagger))
  }

  found
}

fn close_pairs(row: Row, joints: [Joist], next_joints: [Joist], stagger: Int) -> List<Flag> {
  claim every flag: Flag {
    result.has(flag)
      == (flag.row == row
        and joints.has(flag.joist)
        and next_joints.has(flag.next_joist)
        and flag.bays_apart() < stagger)
  }

  pairs = joints.flat_map(joist => next_joints.map(next_joist => Flag { row, joist, next_joist }))
  pairs.filter(pair => pair.bays_apart() < stagger)
}

// Whether a joint here would be too close to one in the row before or the row after.
pub fn would_be_flagged(plan: Plan, row: Row, joist: Joist) -> Bool {
  neighbors = in_row(plan, row - 1) + in_row(plan, row + 1)
  neighbors.any(other => (other - joist).abs() < plan.deck.stagger)
}
