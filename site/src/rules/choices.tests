import ./deck { Deck }
import ./helpers { own, plan_with, span }
import ./lengths { foot, inch }

test "boards of one length are one choice, and scraps are left out" {
  var plan = plan_with([10, 16, 10, 10])
  plan.lay(span(0, 0, 7), :pile(own(0)))
  offers = [
    Offer { length: 8 * foot, price: 9 },
    Offer { length: 9 * foot, price: 9, is_sold: false },
  ]
  expect list(plan, offers, none, :left).map(it => (it.source, it.count))
    == [(Source.pile(own(1)), 1), (Source.pile(own(2)), 2), (Source.store(8 * foot), 1)]
}

test "a choice tells what it would leave, and whether its joint would be flagged" {
  var plan = plan_with([10, 16, 10])
  plan.lay(span(1, 0, 7), :pile(own(0)))
  row = each(0, 2)
  gap = Stretch { span: span(row, 0, 18), wood: none }
  expect list(plan, [], gap, :left).filter_map(it => it.outcome) == [
    Outcome { span: span(row, 0, 12), length: 16 * foot, leftover: 0, is_flagged: false },
    Outcome { span: span(row, 0, 7), length: 112 * inch, leftover: 8 * inch - 2, is_flagged: true },
  ]
}

test "a piece can be swapped for wood that's as long, but not for its own offcut" {
  var plan = plan_with([24, 12, 10])
  plan.lay(span(0, 0, 8), :pile(own(0)))
  piece = Stretch { span: span(0, 0, 8), wood: own(0) }
  expect list(plan, [], piece, :left).map(it => it.outcome?.span) == [some(span(0, 0, 8)), none]
}

test "a choice warns just when picking it adds a flag" {
  var plan = plan_with([24, 16, 12, 10, 8, 6, 4], deck.Deck { stagger: each(1, 2, 3) })
  plan.lay(span(1, 7, 12), :pile(own(0)))
  gap = Stretch { span: span(each(0, 2, 3), 0, 18), wood: none }

  for listed in list(plan, [], gap, each(End.left, End.right)) {
    outcome = listed.outcome else panic("every board fits an empty row")
    var picked = copy plan
    board = pick(edit picked, gap, listed.source, outcome)
    expect outcome.is_flagged == not joints.flags(picked).is_empty()
    expect outcome.leftover == picked.leftover(board)
  }
}

test "an offcut isn't counted among the whole boards of its length" {
  var plan = plan_with([16, 8], Deck { kerf: 0 })
  plan.lay(span(0, 0, 6), :pile(own(0)))
  expect list(plan, [], none, :left).map(it => (it.kind, it.source, it.count))
    == [(Kind.offcut, Source.pile(own(0)), 1), (Kind.whole, Source.pile(own(1)), 1)]
}
