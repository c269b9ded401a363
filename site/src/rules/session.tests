// Makes every kind of change to a generated job, and after each one compares all that the page
// would show with a plain model. This covers what the claims leave open, such as that a change does
// anything.
import json
import ./bargains
import ./choices
import ./cuts { cut_list }
import ./deck { Deck, Span }
import ./helpers { with_room }
import ./joints
import ./lengths { foot }
import ./lumber { BoardId, BoardLength, WoodId }
import ./moves
import ./pile { bundles, pile }
import ./plan { Piece, Plan }
import ./planner
import ./project { Project }
import ./resizing { Measurement, resized }
import ./shopping
import ./store { Offer, Usd, usual_offers }
import ./stretches { End, Stretch }

// A u8 picks one of whatever there is, and wraps round.
type Step =
  | add(BoardLength)
  | discard(u8)
  | pick(stretch: u8, wood: u8, start: End)
  | remove(u8)
  | move(piece: u8, end: End, toward: End)
  | stagger(u8)
  | fill
  | buy_cheapest
  | resize(Deck)
  | nudge(Measurement, Nudge)
  | remove_all
  | buy_all
  | tick(u8)
  | untick(u8)
  | take_up(u8)
  | spoil(u8)
  | correct(board: u8, BoardLength)
  | correct_to_fit(board: u8, Nudge)

type Nudge = Int where -16 <= it <= 16
type Steps = List<Step> where it.size <= 12

// The lowest and the highest price put the most strain on the planner's sums.
table Stocking | cents: Int {
  unsold       | 1500
  usual        | 1500
  cheapest     | 1
  dearest      | 100_000
}

test "whatever is done to a job, its lists agree with a plain model" (
  deck: Deck,
  stockings: [Stocking; 6],
  steps: Steps,
  later_steps: Steps,
) {
  set_time_limit(120s)

  var offers = usual_offers()
  for at, stocking in stockings {
    offers[at].price = Usd.units(stocking.cents)
    offers[at].is_sold = stocking != :unsold
  }

  var plan = Plan(with_room(deck, 3)), site = Site {}
  for step in opening + steps + first_cuts + later_steps {
    before = copy plan
    take_step(step, edit plan, edit site, offers)
    expect_wood_to_add_up(plan, site, offers)
    expect_sawn_wood_to_stay(plan, site)
    expect_true_numbers(before, plan, edit site)
    expect_true_gaps_and_flags(plan)

    saved = Project { plan, offers }
    expect json.try_decode<Project>(json.encode(saved)) == saved
  }
}

// Two rows that start with like boards usually have a flag, for the later steps to work on.
const opening: List<Step> = [
  :add(10 * foot),
  :add(10 * foot),
  :pick(0, 0, :left),
  :pick(2, 0, :left),
]

// So that the later steps have cut pieces to work round.
const first_cuts: List<Step> = [:tick(0), :tick(3)]

// What someone who watched the job would have written down. `mistakes` has the wood that each was
// cut from and its length, and `separate` has the length of each piece that was taken up.
data Site {
  on_hand: List<Int> = [],
  cut: List<Cut> = [],
  mistakes: List<(WoodId, Int)> = [],
  separate: Map<WoodId, Int> = Map(),
  spoiled: Int = 0,
  kerf: Int = 0,
  highest_number: Int = 0,
}

data Cut { span: Span, wood: WoodId, number: Int, length: Int, width: Int }

fn Site.is_sawing(self) -> Bool { not @cut.is_empty() or not @mistakes.is_empty() }

fn numbers(plan: Plan) -> Map<Span, Int> {
  Map.of(cut_list(plan).flat_map(account => account.cuts()), cut => (cut.span, cut.number))
}

fn as_cut(piece: Piece, plan: Plan) -> Cut {
  Cut {
    span: piece.span,
    wood: piece.wood(),
    number: numbers(plan)[piece.span],
    length: length_of(piece.span, plan.deck),
    width: plan.deck.row_width(piece.span.row),
  }
}

fn one_of<T: Copy>(items: [T], choice: u8) -> T? {
  if items.is_empty() { none } else { items[Int(choice) % items.size] }
}

fn take_step(step: Step, edit plan: Plan, edit site: Site, offers: [Offer]) {
  match step {
    :add(length) => {
      plan.add_board(length)
      site.on_hand.push(length)
    }
    :discard(which) => {
      bundle = one_of(bundles(plan), which) else return
      plan.discard_board(bundle.unused.max() else return)
      position = site.on_hand.find(bundle.length) else panic("a bundle is of boards on hand")
      site.on_hand.remove(position)
    }
    :pick(stretch, wood, start) => {
      target = one_of(stretches.all(plan), stretch) else panic("a deck has a row")
      fitting = choices.list(plan, offers, target, start).filter(it => it.outcome is not none)
      chosen = one_of(fitting, wood) else return
      _ = choices.pick(
        edit plan,
        target,
        chosen.source,
        chosen.outcome else panic("it fits"),
      ) catch :already_cut(number) {
        return expect_cut(target.span, number, site)
      }
    }
    :remove(which) => {
      span = one_of(plan.pieces, which)?.span else return
      plan.remove(span) catch :already_cut(number) { return expect_cut(span, number, site) }
    }
    :move(which, end, toward) => {
      span = one_of(plan.pieces, which)?.span else return
      joist = if end == :left { span.from } else { span.to }
      to = if toward == :left { joist - 1 } else { joist + 1 }
      if not (0 <= to <= plan.deck.last_joist()) { return }
      move = moves.move_joint(plan, span.row, joist, to) catch _ { return }
      plan = move.plan
    }
    :stagger(which) => {
      (flags, gaps) = (joints.flags(plan), stretches.gaps(plan))
      move = moves.stagger(plan, one_of(flags, which) else return, offers) else return
      plan = move.plan
      expect joints.flags(plan).size < flags.size
      expect stretches.gaps(plan).all(gap => gaps.has(gap) or plan.deck.allows(gap))
    }
    :fill => {
      plan = planner.filled(plan, offers)

      // A gap is only left if there's no wood to start it with.
      for gap in stretches.gaps(plan) {
        for start in End.all {
          expect choices.list(plan, offers, Stretch { span: gap, wood: none }, start)
            .all(it => it.outcome is none)
        }
      }
    }
    :buy_cheapest => plan = bargains.at_cheapest(plan, offers)
    // A new spacing would always take up every piece.
    :resize(deck) => resize(edit plan, Deck { ..deck, spacing: plan.deck.spacing }, site)
    :nudge(measurement, amount) => {
      deck = measurement.set(plan.deck, measurement.get(plan.deck) + amount) else return
      resize(edit plan, deck, site)
    }
    :remove_all => {
      plan = plan.moved_to(plan.deck, piece => piece.is_ticked)
      expect plan.pieces.size == site.cut.size
    }
    :buy_all => {
      for _, board in plan.boards {
        if board.origin == :to_buy { site.on_hand.push(board.length) }
      }

      plan.buy_all()
    }
    :tick(which) => {
      piece = one_of(plan.pieces.filter(it => not it.is_ticked), which) else return
      board = plan.boards[piece.board]
      if board.origin == :to_buy { site.on_hand.push(board.length) }
      if not site.is_sawing() {
        (site.kerf, site.highest_number) = (plan.deck.kerf, plan.pieces.size)
      }

      site.cut.push(as_cut(piece, plan))
      plan.tick(piece.span)
    }
    :untick(which) => {
      cut = one_of(site.cut, which) else return
      plan.untick(cut.span)
      site.cut.retain(it => it != cut)
    }
    :take_up(which) => {
      cut = one_of(site.cut, which) else return
      if cut.width < plan.deck.board_width {
        expect plan.take_up(cut.span) fails :ripped
        return
      }

      part = 1 + site.separate.count((wood, _) => wood.board == cut.wood.board)
      offcut = WoodId { board: cut.wood.board, part }
      expect plan.take_up(cut.span) == offcut
      site.separate[offcut] = cut.length
      site.note_mistake(cut)
    }
    :spoil(which) => {
      cut = one_of(site.cut, which) else return
      plan.spoil(cut.span)
      site.spoiled += cut.length
      site.note_mistake(cut)
    }
    :correct(which, length) => {
      id = one_of(plan.pieces, which)?.board else return
      correct(edit plan, id, length, edit site)
    }
    // A length near what its pieces need is where a slip would show.
    :correct_to_fit(which, amount) => {
      id = one_of(plan.pieces, which)?.board else return
      length = plan.boards[id].length - plan.leftover(WoodId { board: id }) + amount
      correct(edit plan, id, BoardLength.of(length) else return, edit site)
    }
  }
}

// README.md's rule for correcting a board, taken a clause at a time.
fn correct(edit plan: Plan, id: BoardId, length: BoardLength, edit site: Site) {
  before = copy plan
  (wood, board) = (WoodId { board: id }, before.boards[id])
  if board.origin == :to_buy {
    expect plan.correct_length(id, length) fails :not_there
    return
  }

  var kept = site.cut.filter(it => it.wood == wood).map(it => it.length)
    + site.mistakes.filter(it => it.0 == wood).map(it => it.1)
  sawn = end_to_end(kept, before.deck)
  if sawn > length {
    plan.correct_length(id, length) catch :already_sawn(least) {
      expect least == sawn and plan == before
      return
    }

    panic("a board is shorter than what was sawn from it")
  }

  numbered = numbers(before)
  var removed = List<Piece>()
  for piece in before.pieces.sorted_by(it => numbered[it.span]) {
    if piece.wood() != wood or piece.is_ticked { continue }
    with_it = kept + [length_of(piece.span, before.deck)]
    if end_to_end(with_it, before.deck) <= length { kept = with_it } else { removed.push(piece) }
  }

  expect plan.correct_length(id, length) == removed
  expect plan.pieces == before.pieces.filter(it => not removed.has(it))
  expect before.boards.all((other, was) => other == id or plan.boards.get(other) == was)
  site.on_hand[site.on_hand.find(board.length) else panic("it's on hand")] = length
}

fn end_to_end(lengths: [Int], deck: Deck) -> Int { lengths.sum() + (lengths.size - 1) * deck.kerf }

fn Site.note_mistake(edit self, cut: Cut) {
  @cut.retain(it => it != cut)
  @mistakes.push((cut.wood, cut.length))
}

fn resize(edit plan: Plan, deck: Deck, site: Site) {
  plan = resized(plan, with_room(deck, 3)) catch _ {
    expect site.is_sawing()
    return
  }
}

fn expect_cut(span: Span, number: Int, site: Site) {
  expect site.cut.any(cut => cut.span == span and cut.number == number)
}

fn expect_sawn_wood_to_stay(plan: Plan, site: Site) {
  ticked = plan.pieces.filter(piece => piece.is_ticked).map(piece => as_cut(piece, plan))
  expect ticked.sorted_by(cut => cut.number) == site.cut.sorted_by(cut => cut.number)
  expect plan.is_sawing() == site.is_sawing()
  expect not site.is_sawing() or plan.deck.kerf == site.kerf

  // The pile has just what's left of each length of wood, with none joined to another.
  var left = copy site.separate
  for id, board in plan.boards { left[WoodId { board: id }] = board.length }
  for (wood, length) in site.mistakes { left[wood] -= length + site.kerf }
  for piece in plan.pieces {
    left[piece.wood()] -= length_of(piece.span, plan.deck) + plan.deck.kerf
  }

  expect Map.of(pile(plan), it => (it.wood, it.length)) == left.filter((_, length) => length > 0)
  expect pile(plan)
    .all(it => it.is_offcut or not site.mistakes.any(made => made.0.board == it.wood.board))
}

fn expect_true_numbers(before: Plan, after: Plan, edit site: Site) {
  (was, now) = (numbers(before), numbers(after))
  if not site.is_sawing() {
    expect now.values() == List.filled_by(after.pieces.size, at => at + 1)
    return
  }

  // No step both lays pieces and moves others. A piece that's moved stays in its turn in its row.
  if now.size == was.size {
    expect in_deck_order(now) == in_deck_order(was)
  } else {
    expect now.all((span, number) => (was.get(span) else number) == number)
    added = now.filter((span, _) => not was.has(span)).values().sorted()
    expect added == List.filled_by(added.size, at => site.highest_number + 1 + at)
    site.highest_number += added.size
  }

  for part in cut_list(after).flat_map(account => account.parts) {
    expect part.cuts == part.cuts.sorted_by(cut => cut.number)
  }
}

fn in_deck_order(numbered: Map<Span, Int>) -> List<Int> {
  numbered.keys().sorted_by(span => (span.row, span.from)).map(span => numbered[span])
}

// Measures a span a bay at a time.
fn length_of(span: Span, deck: Deck) -> Int {
  var length = 0
  for bay in span.from..span.to {
    is_last = bay + 1 == deck.last_joist()
    length += if is_last { deck.length - bay * deck.spacing + deck.overhang } else { deck.spacing }
    if bay == 0 { length += deck.overhang }
  }

  length
}

fn expect_wood_to_add_up(plan: Plan, site: Site, offers: [Offer]) {
  expect bundles(plan).flat_map(it => List.filled(it.count, Int(it.length)))
    == site.on_hand.sorted().reversed()

  laid = plan.pieces.sum(piece => length_of(piece.span, plan.deck))
  bought = shopping.list(plan, offers).sum(line => line.length * line.boards.size)
  sawdust = cut_list(plan).sum(account => account.sawdust())
  expect laid + sawdust + site.spoiled + pile(plan).sum(stock => stock.length)
    == site.on_hand.sum() + bought
}

// Which piece is on each bay of a row, if any is.
fn bays_of(row: Int, plan: Plan) -> List<Size?> {
  List.filled_by(plan.deck.last_joist(), bay => {
    plan.pieces.find_where(it => it.span.row == row and it.span.from <= bay < it.span.to)
  })
}

fn expect_true_gaps_and_flags(plan: Plan) {
  var gaps = List<Span>(), ends = List<(Int, Int)>()
  for row in 0..plan.deck.row_count() {
    bays = bays_of(row, plan)
    for bay, piece in bays {
      is_joint = bay > 0 and bays[bay - 1] != piece
      if is_joint { ends.push((row, bay)) }
      if piece is not none { continue }
      if bay == 0 or is_joint { gaps.push(Span { row, from: bay, to: bay }) }
      gaps[gaps.size - 1].to += 1
    }
  }

  var flags = List<joints.Flag>()
  for (row, joist) in ends {
    for (next_row, next_joist) in ends {
      if next_row == row + 1 and (joist - next_joist).abs() < plan.deck.stagger {
        flags.push(joints.Flag { row, joist, next_joist })
      }
    }
  }

  expect stretches.gaps(plan) == gaps and joints.flags(plan) == flags
}
