import ./helpers { own, plan_with, span }
import ./lengths { foot }

test "cuts are numbered a board at a time" {
  var plan = plan_with([16, 10, 12])
  plan.lay(span(0, 0, 9), :pile(own(2)))
  plan.lay(span(1, 0, 6), :pile(own(0)))
  plan.lay(span(2, 0, 3), :pile(own(0)))

  boards = cut_list(plan)
  expect boards.map(account => account.leftover()) == [4 * foot - 4, 10 * foot, 0]
  expect boards.flat_map(account => account.cuts()) == [
    Cut { number: 1, span: span(1, 0, 6), length: 8 * foot, sawdust: 2 },
    Cut { number: 2, span: span(2, 0, 3), length: 4 * foot, sawdust: 2 },
    Cut { number: 3, span: span(0, 0, 9), length: 12 * foot, sawdust: 0 },
  ]
}

test "a cut that's nearer the end than the blade is wide takes just what's there" {
  var plan = plan_with([])
  plan.lay(span(0, 0, 6), :store(8 * foot + 1))
  account = cut_list(plan)[0]
  expect account.cuts()[0].sawdust == 1 and account.leftover() == 0
}

test "a mistake's saw cut stays spent, unless the board ran out first" {
  (length, spent) = each((8 * foot, 0), (8 * foot + 1, 1), (9 * foot, 2))
  var plan = plan_with([])
  plan.lay(span(0, 0, 6), :store(length))
  plan.tick(span(0, 0, 6))
  offcut = plan.take_up(span(0, 0, 6))
  expect cut_list(plan)[0].parts == [
    PartAccount { wood: own(0), cuts: [], spent, leftover: length - 8 * foot - spent },
    PartAccount { wood: offcut, cuts: [], spent: 0, leftover: 8 * foot },
  ]
}

expect [0, 25, 26, 27, 701, 702].map(id => board_name(id)) == ["A", "Z", "AA", "AB", "ZZ", "AAA"]
