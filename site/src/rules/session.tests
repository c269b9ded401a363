// Makes every kind of change to a generated job, and after each one compares all that the page
// would show with a plain model. This covers what the claims leave open, such as that a change does
// anything.
import json
import ./bargains
import ./choices
import ./cuts { cut_list }
import ./deck { Deck, Span }
import ./helpers { with_room }
import ./joints
import ./lengths { foot }
import ./moves
import ./pile { bundles, pile }
import ./plan { BoardLength, Plan }
import ./planner
import ./project { Project }
import ./resizing { resized }
import ./shopping
import ./store { Offer, Usd, usual_offers }
import ./stretches { End, Stretch }

// A u8 picks one of whatever there is, and wraps round.
type Step =
  | add(BoardLength)
  | discard(u8)
  | pick(stretch: u8, wood: u8, start: End)
  | remove(u8)
  | move(piece: u8, end: End, toward: End)
  | stagger(u8)
  | fill
  | buy_cheapest
  | resize(Deck)

type Steps = List<Step> where it.size <= 12

// The lowest and the highest price put the most strain on the planner's sums.
table Stocking | cents: Int {
  unsold       | 1500
  usual        | 1500
  cheapest     | 1
  dearest      | 100_000
}

test "whatever is done to a job, its lists agree with a plain model" (
  deck: Deck,
  stockings: [Stocking; 6],
  steps: Steps,
) {
  set_time_limit(120s)

  var offers = usual_offers()
  for at, stocking in stockings {
    offers[at].price = Usd.units(stocking.cents)
    offers[at].is_sold = stocking != :unsold
  }

  var plan = Plan(with_room(deck, 3)), on_hand = List<Int>()
  for step in opening + steps {
    take_step(step, edit plan, edit on_hand, offers)
    expect_wood_to_add_up(plan, on_hand, offers)
    expect_true_gaps_and_flags(plan)

    saved = Project { plan, offers }
    expect json.try_decode<Project>(json.encode(saved)) == saved
  }
}

// Two rows that start with like boards usually have a flag, for the later steps to work on.
const opening: List<Step> = [
  :add(10 * foot),
  :add(10 * foot),
  :pick(0, 0, :left),
  :pick(2, 0, :left),
]

fn one_of<T: Copy>(items: [T], choice: u8) -> T? {
  if items.is_empty() { none } else { items[Int(choice) % items.size] }
}

fn take_step(step: Step, edit plan: Plan, edit on_hand: List<Int>, offers: [Offer]) {
  match step {
    :add(length) => {
      plan.add_board(length)
      on_hand.push(length)
    }
    :discard(which) => {
      bundle = one_of(bundles(plan), which) else return
      plan.discard_board(bundle.unused.max() else return)
      on_hand.remove(on_hand.find(bundle.length) else panic("a bundle is of boards on hand"))
    }
    :pick(stretch, wood, start) => {
      target = one_of(stretches.all(plan), stretch) else panic("a deck has a row")
      fitting = choices.list(plan, offers, target, start).filter(it => it.outcome is not none)
      chosen = one_of(fitting, wood) else return
      _ = choices.pick(edit plan, target, chosen.source, chosen.outcome else panic("it fits"))
    }
    :remove(which) => plan.remove(one_of(plan.pieces, which)?.span else return)
    :move(which, end, toward) => {
      span = one_of(plan.pieces, which)?.span else return
      joist = if end == :left { span.from } else { span.to }
      to = if toward == :left { joist - 1 } else { joist + 1 }
      if not (0 <= to <= plan.deck.last_joist()) { return }
      move = moves.move_joint(plan, span.row, joist, to) catch _ { return }
      plan = move.plan
    }
    :stagger(which) => {
      (flags, gaps) = (joints.flags(plan), stretches.gaps(plan))
      move = moves.stagger(plan, one_of(flags, which) else return, offers) else return
      plan = move.plan
      expect joints.flags(plan).size < flags.size
      expect stretches.gaps(plan).all(gap => gaps.has(gap) or plan.deck.allows(gap))
    }
    :fill => {
      plan = planner.filled(plan, offers)

      // A gap is only left if there's no wood to start it with.
      for gap in stretches.gaps(plan) {
        for start in End.all {
          expect choices.list(plan, offers, Stretch { span: gap, wood: none }, start)
            .all(it => it.outcome is none)
        }
      }
    }
    :buy_cheapest => plan = bargains.at_cheapest(plan, offers)
    // A new spacing would always take up every piece.
    :resize(deck) => plan = resized(plan, with_room(Deck { ..deck, spacing: plan.deck.spacing }, 3))
  }
}

// Measures a span a bay at a time.
fn length_of(span: Span, deck: Deck) -> Int {
  var length = 0
  for bay in span.from..span.to {
    is_last = bay + 1 == deck.last_joist()
    length += if is_last { deck.length - bay * deck.spacing + deck.overhang } else { deck.spacing }
    if bay == 0 { length += deck.overhang }
  }

  length
}

fn expect_wood_to_add_up(plan: Plan, on_hand: [Int], offers: [Offer]) {
  expect bundles(plan).flat_map(it => List.filled(it.count, Int(it.length)))
    == on_hand.sorted().reversed()

  cuts = cut_list(plan).flat_map(sawn => sawn.cuts())
  expect cuts.map(cut => cut.number) == List.filled_by(plan.pieces.size, at => at + 1)

  laid = plan.pieces.sum(piece => length_of(piece.span, plan.deck))
  bought = shopping.list(plan, offers).sum(line => line.length * line.boards.size)
  expect laid + cuts.sum(cut => cut.sawdust) + pile(plan).sum(stock => stock.length)
    == on_hand.sum() + bought
}

// Which piece is on each bay of a row, if any is.
fn bays_of(row: Int, plan: Plan) -> List<Size?> {
  List.filled_by(plan.deck.last_joist(), bay => {
    plan.pieces.find_where(it => it.span.row == row and it.span.from <= bay < it.span.to)
  })
}

fn expect_true_gaps_and_flags(plan: Plan) {
  var gaps = List<Span>(), ends = List<(Int, Int)>()
  for row in 0..plan.deck.row_count() {
    bays = bays_of(row, plan)
    for bay, piece in bays {
      is_joint = bay > 0 and bays[bay - 1] != piece
      if is_joint { ends.push((row, bay)) }
      if piece is not none { continue }
      if bay == 0 or is_joint { gaps.push(Span { row, from: bay, to: bay }) }
      gaps[gaps.size - 1].to += 1
    }
  }

  var flags = List<joints.Flag>()
  for (row, joist) in ends {
    for (next_row, next_joist) in ends {
      if next_row == row + 1 and (joist - next_joist).abs() < plan.deck.stagger {
        flags.push(joints.Flag { row, joist, next_joist })
      }
    }
  }

  expect stretches.gaps(plan) == gaps and joints.flags(plan) == flags
}
