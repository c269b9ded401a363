import ./deck { Deck }
import ./helpers { own, plan_with, span }
import ./lengths { foot, inch }

// Rows of two 12 foot pieces, each from the next board.
fn jointed_in_the_middle(rows: Row, feet: [Int]) -> Plan {
  var plan = plan_with(feet)
  for row in 0..rows {
    plan.lay(span(row, 0, 9), :pile(own(2 * row)))
    plan.lay(span(row, 9, 18), :pile(own(2 * row + 1)))
  }

  plan
}

test "a moved joint recuts both pieces from their own boards" {
  move = move_joint(jointed_in_the_middle(1, [12, 16]), 0, 9, 8)
  expect move.plan.leftover(own(0)) == 16 * inch - 2 and move.plan.leftover(own(1)) == 32 * inch - 2
  expect move.new_wood is none
}

test "a piece that outgrows its board takes the shortest wood that will do" {
  move = move_joint(jointed_in_the_middle(1, [12, 12, 16, 14, 10]), 0, 9, 10)
  expect move.new_wood == own(3) and move.plan.leftover(own(0)) == 12 * foot
}

test "a move is refused if a piece would be too short, or has no wood" {
  expect move_joint(jointed_in_the_middle(1, [12, 12]), 0, 9, 10) fails :too_short
  expect move_joint(jointed_in_the_middle(1, [24, 24]), 0, 9, 1) fails :too_few_joists
}

test "staggering clears a flag, if there's wood for it" {
  flag = Flag { row: 0, joist: 9, next_joist: 9 }
  move =
    stagger(jointed_in_the_middle(2, [12, 12, 12, 12, 16]), flag, []) else panic("there's a move")
  expect (move.row, move.to) == (1, 7) and joints.flags(move.plan).is_empty()
  expect stagger(jointed_in_the_middle(2, [12, 12, 12, 12, 14]), flag, []) is none
}

test "staggering buys a board only if the pile has nothing that will do" {
  flag = Flag { row: 0, joist: 9, next_joist: 9 }
  (spare, bought) = each((16, 0), (14, 1))
  plan = jointed_in_the_middle(2, [12, 12, 12, 12, spare])
  move = stagger(plan, flag, store.usual_offers()) else panic("there's a move")
  expect joints.flags(move.plan).is_empty() and move.plan.boards.size == 5 + bought
}

test "a piece that's the only one from a new board keeps that board when it's recut" {
  var plan = plan_with([])
  plan.lay(span(0, 0, 6), :store(10 * foot))
  to = each(5, 7)
  move = move_joint(plan, 0, 6, to)
  expect move.plan.pieces == [Piece { span: span(0, 0, to), board: 0 }]
  expect move.plan.boards == plan.boards
}

test "an end can't move over another piece" {
  var plan = plan_with([24])
  plan.lay(span(0, 0, 3), :pile(own(0)))
  plan.lay(span(0, 4, 7), :pile(own(0)))
  expect move_joint(plan, 0, 3, 4) succeeds
  expect move_joint(plan, 0, 3, 5) fails :already_covered
}

test "staggering passes over a joist that's too close to the row on the other side" {
  var plan = jointed_in_the_middle(2, [12, 12, 16, 16, 24])
  plan.lay(span(2, 0, 6), :pile(own(4)))
  move = stagger(plan, Flag { row: 0, joist: 9, next_joist: 9 }, []) else panic("there's a move")
  expect (move.row, move.to) == (1, 11) and joints.flags(move.plan).is_empty()
}

test "staggering passes over a joist that would leave a gap too short to cover" {
  var plan = plan_with([24, 24])
  plan.lay(span(0, 3, 18), :pile(own(0)))
  plan.lay(span(1, 3, 18), :pile(own(1)))
  move = stagger(plan, Flag { row: 0, joist: 3, next_joist: 3 }, []) else panic("there's a move")
  expect (move.row, move.to) == (1, 5)
}

test "staggering moves the upper joint if the lower one can't move, and only as far as it has to" {
  var plan = plan_with([12, 14, 12, 12], Deck { stagger: 1 })
  for row in 0..2 {
    plan.lay(span(row, 0, 9), :pile(own(2 * row)))
    plan.lay(span(row, 9, 18), :pile(own(2 * row + 1)))
  }

  // A new board would let the lower joint move, but this move needs none.
  flag = Flag { row: 0, joist: 9, next_joist: 9 }
  move = stagger(plan, flag, store.usual_offers()) else panic("there's a move")
  expect (move.row, move.to) == (0, 8) and move.plan.boards == plan.boards
}

test "a gap that was too short already doesn't stop a joint in its row from being staggered" {
  var plan = plan_with([14, 12, 12])
  plan.lay(span(0, 1, 9), :pile(own(0)))
  plan.lay(span(1, 0, 9), :pile(own(1)))
  plan.lay(span(1, 9, 18), :pile(own(2)))

  flag = Flag { row: 0, joist: 9, next_joist: 9 }
  move = stagger(plan, flag, each([], store.usual_offers())) else panic("there's a move")
  expect (move.row, move.to) == (0, 7) and move.plan.boards == plan.boards
}

test "a joint that a cut piece touches can't move, so staggering takes the other" {
  var plan = jointed_in_the_middle(2, [16, 16, 16, 16])
  (cut, number) = each((span(1, 0, 9), 3), (span(1, 9, 18), 4))
  plan.tick(cut)
  expect move_joint(plan, 1, 9, each(1, 8, 10)) fails Refusal.already_cut(number)

  flag = Flag { row: 0, joist: 9, next_joist: 9 }
  expect stagger(plan, flag, [])?.row == 0
  plan.tick(span(0, 0, 9))
  expect stagger(plan, flag, store.usual_offers()) is none
}

type SpareBays = Int where 0 <= it <= 3

// A row with one joint, whose pieces may stop short of its ends, and their boards' spare bays.
data JointedRow {
  from: Int where 0 <= it <= 2,
  joint: Int where 5 <= it <= 7,
  to: Int where 10 <= it <= 12,
  spare: [SpareBays; 2],
}

fn plan_of(rows: [JointedRow]) -> Plan {
  var plan = plan_with([], Deck { length: 16 * foot })
  for row, laid in rows {
    for at, piece in [span(row, laid.from, laid.joint), span(row, laid.joint, laid.to)] {
      board = plan.add_board(plan.deck.measure(piece) + laid.spare[at] * plan.deck.spacing)
      plan.lay(piece, :pile(own(board)))
    }
  }

  plan
}

// Tries both joints on every joist. Each move that will do gives whether it buys, and its length.
fn clear_moves(plan: Plan, flag: Flag, offers: [Offer]) -> List<(Bool, Int)> {
  var found = List<(Bool, Int)>()
  for (row, joist) in [(Int(flag.row), flag.joist), (flag.row + 1, flag.next_joist)] {
    for to in 1..plan.deck.last_joist() {
      after = move_joint(plan, row, joist, to, offers).plan catch _ { continue }
      is_flagged = joints.flags(after).any(
        it => (it.row == row and it.joist == to) or (it.row + 1 == row and it.next_joist == to)
      )
      makes_stub = stretches.gaps(after)
        .any(gap => gap.joist_count() < plan.deck.min_joists and not stretches.gaps(plan).has(gap))
      if not is_flagged and not makes_stub {
        found.push((after.boards.size > plan.boards.size, (to - joist).abs()))
      }
    }
  }

  found
}

test "staggering takes the nearest move that will do, and one that buys nothing if it can" (
  rows: [JointedRow; 3],
  is_store_open: Bool,
) {
  plan = plan_of(rows)
  offers = store.usual_offers().filter(_ => is_store_open)
  for flag in joints.flags(plan) {
    made = stagger(plan, flag, offers).map(move => {
      joist = if move.row == flag.row { flag.joist } else { flag.next_joist }
      (move.plan.boards.size > plan.boards.size, (move.to - joist).abs())
    })

    expect made == clear_moves(plan, flag, offers).min()
  }
}

// A piece in one of two rows of a 9 foot deck. It's cut from one of three boards, or a new one.
data Laying {
  row: Int where 0 <= it <= 1,
  from: Int where 0 <= it <= 6,
  bays: Int where 1 <= it <= 5,
  board: Int where 0 <= it <= 3,
}

type FewTicks = List<u8> where it.size <= 2

type Feet = Int where 3 <= it <= 9
type FewJoists = Int where 2 <= it <= 4
type Sixteenths = Int where 0 <= it <= 2

// Whether the pieces would keep the rules, and every board would have the wood for its own.
fn could_be_laid(pieces: [Piece], plan: Plan) -> Bool {
  deck = plan.deck
  for piece in pieces {
    (row, from, to) = (piece.span.row, piece.span.from, piece.span.to)
    if to - from + 1 < deck.min_joists { return false }
    if pieces.count(it => it.span.row == row and it.span.from < to and from < it.span.to) > 1 {
      return false
    }

    lengths = pieces.filter(it => it.board == piece.board).map(it => deck.measure(it.span))
    if lengths.sum() + (lengths.size - 1) * deck.kerf > plan.boards[piece.board].length {
      return false
    }
  }

  true
}

// Tries the piece that grows on every board.
fn could_move(plan: Plan, row: Row, joist: Joist, to: Joist) -> Bool {
  plan.boards.keys().any(board => {
    pieces = plan.pieces.map(piece => {
      var moved = copy piece
      if piece.span.row == row and piece.span.from == joist { moved.span.from = to }
      if piece.span.row == row and piece.span.to == joist { moved.span.to = to }
      if moved.span.joist_count() > piece.span.joist_count() { moved.board = board }
      moved
    })

    is_fixed = plan.pieces.any(
      it => it.is_ticked and it.span.row == row and [it.span.from, it.span.to].has(joist)
    )
    could_be_laid(pieces, plan) and not is_fixed
  })
}

test "an end moves to just those joists that the rules and the wood allow" (
  layings: [Laying; 8],
  feet: [Feet; 3],
  min_joists: FewJoists,
  overhang: Sixteenths,
  kerf: Sixteenths,
  ticks: FewTicks,
) {
  var plan = plan_with(feet, Deck { length: 9 * foot, min_joists, overhang, kerf })
  last = plan.deck.last_joist()
  for laid in layings {
    source: Source = if laid.board < 3 { :pile(own(laid.board)) } else { :store(8 * foot) }
    plan.lay(span(laid.row, laid.from, min(last, laid.from + laid.bays)), source) catch _ {
      continue
    }
  }

  for at in ticks { plan.tick(plan.pieces.get(at % 8)?.span else continue) }

  for piece in plan.pieces {
    for joist in [piece.span.from, piece.span.to] {
      for to in 0..=last {
        if could_move(plan, piece.span.row, joist, to) {
          expect move_joint(plan, piece.span.row, joist, to) succeeds
        } else {
          expect move_joint(plan, piece.span.row, joist, to) fails _
        }
      }
    }
  }
}
