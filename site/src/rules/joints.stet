// Finds the joints that line up with one in the next row, or come too close to it.
import ./deck { Joist, Row }
import ./plan { Plan }

// A joint on `joist` in `row`, and one on `next_joist` in the row after it.
pub data Flag { row: Row, joist: Joist, next_joist: Joist }

pub fn Flag.bays_apart(self) -> Int { (@joist - @next_joist).abs() }

// A piece's end counts as a joint even while it's next to a gap, since a piece will have to meet
// it.
pub spec fn is_joint(plan: Plan, row: Int, joist: Int) -> Bool {
  0 < joist < plan.deck.last_joist() and any piece in plan.pieces {
    piece.span.row == row and (piece.span.from == joist or piece.span.to == joist)
  }
}

pub fn in_row(plan: Plan, row: Int) -> List<Joist> {
  claim every joist: Joist { result.has(joist) == is_joint(plan, row, joist) }

  pieces = plan.pieces.filter(piece => piece.span.row == row)
  var found = List<Joist>()
  for joist in 1..plan.deck.last_joist() {
    if pieces.any(piece => piece.span.from == joist or piece.span.to == joist) { found.push(joist) }
  }

  found
}

pub spec fn is_too_close(plan: Plan, pair: Flag) -> Bool {
  is_joint(plan, pair.row, pair.joist)
    and is_joint(plan, pair.row + 1, pair.next_joist)
    and -plan.deck.stagger < pair.joist - pair.next_joist < plan.deck.stagger
}

pub fn flags(plan: Plan) -> List<Flag> {
  // Two joints in neighboring rows are flagged if they're too close, and nothing else is.
  claim every pair: Flag { result.has(pair) == is_too_close(plan, pair) }

  var found = List<Flag>()
  for row in 0..plan.deck.row_count() {
    invariant every pair: Flag {
      found.has(pair) == (pair.row < row and is_too_close(plan, pair))
    }

    found.append(close_pairs(row, in_row(plan, row), in_row(plan, row + 1), plan.deck.stagger))
  }

  found
}

fn close_pairs(row: Row, joints: [Joist], next_joints: [Joist], stagger: Int) -> List<Flag> {
  claim every flag: Flag {
    result.has(flag)
      == (flag.row == row
        and joints.has(flag.joist)
        and next_joints.has(flag.next_joist)
        and flag.bays_apart() < stagger)
  }

  pairs = joints.flat_map(joist => next_joints.map(next_joist => Flag { row, joist, next_joist }))
  pairs.filter(pair => pair.bays_apart() < stagger)
}

pub spec fn is_near_joint(plan: Plan, row: Int, joist: Int) -> Bool {
  any other: Joist {
    (is_joint(plan, row - 1, other) or is_joint(plan, row + 1, other))
      and -plan.deck.stagger < other - joist < plan.deck.stagger
  }
}

// Whether a joint here would be too close to one in the row before or the row after.
pub fn would_be_flagged(plan: Plan, row: Row, joist: Joist) -> Bool {
  claim result == is_near_joint(plan, row, joist)

  neighbors = in_row(plan, row - 1) + in_row(plan, row + 1)
  neighbors.any(other => (other - joist).abs() < plan.deck.stagger)
}

pub spec fn has_new_flag(before: Plan, after: Plan) -> Bool {
  any pair: Flag { is_too_close(after, pair) and not is_too_close(before, pair) }
}

// What's foretold of a new joint is what `flags` finds once it's there.
pub proof fn new_joint_is_flagged(before: Plan, after: Plan, row: Row, joist: Joist) {
  require after.deck == before.deck
  require every other_row: Int {
    every other: Joist {
      if other_row != row {
        is_joint(after, other_row, other) == is_joint(before, other_row, other)
      }
    }
  }

  claim if is_joint(after, row, joist)
      and not is_joint(before, row, joist)
      and is_near_joint(before, row, joist) {
    has_new_flag(before, after)
  }

  prove every other: Joist {
    if is_joint(after, row, joist) and -before.deck.stagger < other - joist < before.deck.stagger {
      (if is_joint(before, row + 1, other) {
        is_too_close(after, Flag { row, joist, next_joist: other })
      })
        and (if is_joint(before, row - 1, other) {
          is_too_close(after, Flag { row: row - 1, joist: other, next_joist: joist })
        })
    }
  }
}
