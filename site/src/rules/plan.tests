import ./cuts { cut_list, wood_name }
import ./helpers { numbered_rows, own, plan_with, span }
import ./lengths { foot, inch }
import ./lumber { Origin }
import ./pile { pile }
import ./shopping
import ./stretches

test "a piece takes its length and a saw cut from its board" {
  var plan = plan_with([10])
  plan.lay(span(0, 0, 7), :pile(own(0)))
  expect plan.leftover(own(0)) == 8 * inch - 2
}

test "a board can be used to its very end" {
  var plan = plan_with([8])
  plan.lay(span(0, 0, 6), :pile(own(0)))
  expect plan.leftover(own(0)) == 0
}

test "an 8 foot board doesn't give two 4 foot pieces, because of the saw cut" {
  var plan = plan_with([8])
  plan.lay(span(0, 0, 3), :pile(own(0)))
  expect plan.lay(span(1, 0, 3), :pile(own(0))) fails :too_short
}

test "a piece that breaks a rule is refused" {
  var plan = plan_with([16])
  plan.lay(span(0, 0, 3), :pile(own(0)))
  expect plan.lay(span(0, 2, 5), :pile(own(0))) fails :already_covered
  expect plan.lay(span(0, 3, 4), :pile(own(0))) fails :too_few_joists
  expect plan.lay(span(0, 16, 19), :pile(own(0))) fails :off_the_deck
  expect plan.lay(span(26, 0, 3), :pile(own(0))) fails :off_the_deck
  expect plan.lay(span(0, 3, 6), :pile(own(1))) fails :not_there
}

test "removing a piece leaves the one that was cut from its offcut" {
  var plan = plan_with([16])
  plan.lay(span(0, 0, 6), :pile(own(0)))
  plan.lay(span(1, 0, 3), :pile(own(0)))
  plan.remove(span(0, 0, 6))
  expect plan.pieces == [Piece { span: span(1, 0, 3), board: 0 }]
  expect plan.leftover(own(0)) == 12 * foot - 2
  expect plan.remove(span(0, 0, 6)) fails :not_there
}

test "a new board is bought for as long as any piece needs it" {
  var plan = plan_with([])
  plan.lay(span(0, 0, 6), :store(16 * foot))
  plan.lay(span(1, 0, 3), :pile(own(0)))
  plan.remove(span(0, 0, 6))
  expect plan.boards.values() == [Board { length: 16 * foot, origin: :to_buy }]
  plan.remove(span(1, 0, 3))
  expect plan.boards.is_empty()
}

test "a board can't be discarded once it's in use" {
  var plan = plan_with([16, 12])
  plan.lay(span(0, 0, 6), :pile(own(0)))
  expect plan.discard_board(0) fails :in_use
  plan.discard_board(1)
  expect plan.boards.keys() == [0]
}

// Rows 0 and 2 are from board B, and row 1 is from board A.
fn three_pieces() -> Plan {
  var plan = plan_with([16, 16])
  for row, board in [1, 0, 1] { plan.lay(span(row, 0, 3), :pile(own(board))) }
  plan
}

test "the first tick keeps the cut list's numbers, and unticking it leaves no trace" {
  var plan = three_pieces()
  row = each(0..3)
  plan.tick(span(row, 0, 3))
  expect plan.is_sawing() and numbered_rows(plan) == [(1, 1), (2, 0), (3, 2)]
  plan.untick(span(row, 0, 3))
  expect plan == three_pieces()
}

test "while a piece is ticked, no number changes or comes back" {
  var plan = three_pieces()
  plan.tick(span(0, 0, 3))
  plan.remove(span(2, 0, 3))
  plan.lay(span(3, 0, 3), :pile(own(0)))
  expect numbered_rows(plan) == [(1, 1), (4, 3), (2, 0)]

  plan = plan.with_new_span(span(1, 0, 3), span(1, 0, 4))
  expect numbered_rows(plan) == [(1, 1), (4, 3), (2, 0)]
  plan.swap(span(1, 0, 4), span(1, 0, 4), :pile(own(1)))
  plan.lay(span(4, 0, 3), :pile(own(0)))
  expect numbered_rows(plan) == [(4, 3), (5, 4), (1, 1), (2, 0)]

  plan.untick(span(0, 0, 3))
  expect numbered_rows(plan) == [(1, 3), (2, 4), (3, 1), (4, 0)]
}

test "a cut piece can't be removed, swapped or recut" {
  var plan = three_pieces()
  cut = span(2, 0, 3)
  plan.tick(cut)
  expect plan.remove(cut) fails :already_cut(3)
  expect plan.swap(cut, cut, :pile(own(0))) fails :already_cut(3)
  expect plan.with_new_span(cut, span(2, 0, 2)) fails :already_cut(3)
}

test "ticking a piece buys its board, and no other" {
  var plan = plan_with([])
  for row in 0..2 { plan.lay(span(row, 0, 3), :store(8 * foot)) }
  plan.tick(span(1, 0, 3))
  plan.untick(span(1, 0, 3))
  expect plan.boards.values().map(board => board.origin) == [Origin.to_buy, Origin.on_hand]
}

test "a piece that's taken up is a separate offcut, which never rejoins its board" {
  var plan = plan_with([16])
  for row in 0..2 { plan.lay(span(row, 0, 4), :pile(own(0))) }
  plan.tick(span(0, 0, 4))
  offcut = plan.take_up(span(0, 0, 4))
  expect pile(plan).map(it => (it.wood, it.length))
    == [(offcut, 64 * inch), (own(0), 64 * inch - 4)]

  plan.remove(span(1, 0, 4))
  expect pile(plan).map(it => (it.wood, it.length))
    == [(own(0), 128 * inch - 2), (offcut, 64 * inch)]
  expect pile(plan).all(it => it.is_offcut) and plan.is_sawing()
  expect plan.discard_board(0) fails :in_use
}

test "a board's offcuts are marked in turn, and use up no letter" {
  var plan = plan_with([16]), wood = own(0), marks = List<Text>()
  plan.lay(span(1, 0, 2), :pile(wood))
  plan.tick(span(1, 0, 2))
  plan.spoil(span(1, 0, 2))
  for to in [9, 6, 3] {
    plan.lay(span(0, 0, to), :pile(wood))
    plan.tick(span(0, 0, to))
    wood = plan.take_up(span(0, 0, to))
    marks.push(wood_name(wood))
  }

  expect marks == ["A2", "A3", "A4"] and plan.add_board(8 * foot) == 1
}

test "only a cut piece can be spoiled, or taken up unless it's ripped" {
  var plan = plan_with([16])
  ripped = span(25, 0, 3)
  plan.lay(ripped, :pile(own(0)))
  expect plan.take_up(ripped) fails :not_cut
  expect plan.spoil(ripped) fails :not_cut
  plan.tick(ripped)
  expect plan.take_up(ripped) fails :ripped
  plan.spoil(ripped)
  expect pile(plan).map(it => it.length) == [12 * foot - 2]
}

// Board A gives #1 and #2, which are 64 inches, and #3, which is 48. Board B gives #4.
fn board_of_three() -> Plan {
  var plan = plan_with([16, 8])
  plan.lay(span(3, 0, 3), :pile(own(1)))
  for row, to in [4, 4, 3] { plan.lay(span(row, 0, to), :pile(own(0))) }
  plan
}

fn rows_of(pieces: [Piece]) -> List<Int> { pieces.map(piece => Int(piece.span.row)) }

test "a corrected board keeps each piece that still fits, to the sixteenth" {
  var plan = board_of_three()
  (length, rows, left) = each(
    (24 * foot, List<Int>(), 112 * inch - 6),
    (176 * inch + 4, [], 0),
    (176 * inch + 3, [2], 48 * inch - 1),
    (10 * foot, [1], 8 * inch - 4),
    (4 * foot, [0, 1], 0),
    (foot, [0, 1, 2], foot),
  )
  expect rows_of(plan.correct_length(0, length)) == rows and plan.leftover(own(0)) == left
  expect rows_of(plan.pieces) == [3, 0, 1, 2].filter(row => not rows.has(row))
}

test "a correction removes an uncut piece rather than a cut one with a higher number" {
  var plan = board_of_three()
  plan.tick(span(1, 0, 4))
  expect rows_of(plan.correct_length(0, 10 * foot)) == [0]
  expect numbered_rows(plan) == [(2, 1), (3, 2), (4, 3)]
}

test "a board can't be corrected to less than has been sawn from it" {
  var plan = board_of_three()
  for row in 0..2 { plan.tick(span(row, 0, 4)) }
  match each("cut", "taken up", "spoiled") {
    "taken up" => plan.take_up(span(0, 0, 4))
    "spoiled" => plan.spoil(span(0, 0, 4))
    else => {}
  }

  expect plan.correct_length(0, 128 * inch + 1) fails :already_sawn(2050)
  expect rows_of(plan.correct_length(0, 128 * inch + 2)) == [2] and plan.leftover(own(0)) == 0
}

test "a correction leaves a separate offcut and its pieces alone" {
  var plan = plan_with([16])
  plan.lay(span(0, 0, 6), :pile(own(0)))
  plan.tick(span(0, 0, 6))
  offcut = plan.take_up(span(0, 0, 6))
  plan.lay(span(1, 0, 3), :pile(own(0)))
  plan.lay(span(2, 0, 3), :pile(offcut))
  expect rows_of(plan.correct_length(0, 8 * foot)) == [1]
  expect pile(plan).map(it => (it.wood, it.length)) == [(offcut, 4 * foot - 2)]
}

test "only a board on hand can be corrected" {
  var plan = plan_with([])
  plan.lay(span(0, 0, 3), :store(8 * foot))
  expect plan.correct_length(each(0, 1), 9 * foot) fails :not_there
}

// With few rows, joists and boards, the steps often meet on the same ones.
type Few = Int where 0 <= it <= 3
type Step = lay(row: Few, from: Few, bays: Few, board: Few) | buy(row: Few, from: Few) | remove(Few)

test "whatever is laid and removed, the deck, the sawdust and the pile hold all the wood" (
  steps: List<Step>,
) {
  var plan = plan_with([16, 8])
  for step in steps {
    take_step(edit plan, step) catch _ { continue }

    laid = plan.pieces.sum(piece => (piece.span.to - piece.span.from) * 16 * inch)
    sawdust = cut_list(plan).sum(account => account.cuts().sum(cut => cut.sawdust))
    in_pile = pile(plan).sum(stock => stock.length)
    bought = shopping.list(plan, []).sum(line => line.length * line.boards.size)
    expect laid + sawdust + in_pile == 24 * foot + bought
    expect laid + stretches.gaps(plan).sum(gap => plan.deck.measure(gap)) == 624 * foot
  }
}

fn take_step(edit plan: Plan, step: Step) {
  match step {
    :lay(row, from, bays, board) =>
      plan.lay(span(row, 3 * from, 3 * from + 2 * bays), :pile(own(board)))
    :buy(row, from) => plan.lay(span(row, 3 * from, 3 * from + 3), :store(12 * foot))
    :remove(position) => plan.remove(plan.pieces.get(position)?.span else return)
  }
}
