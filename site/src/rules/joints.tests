import ./deck { Deck }
import ./helpers { own, plan_with, span }

fn rows_ending_at(joists: [Joist], deck: Deck = Deck {}) -> Plan {
  var plan = plan_with(joists.map(_ => 24), deck)
  for row, joist in joists { plan.lay(span(row, 0, joist), :pile(own(row))) }
  plan
}

test "joints are flagged if they line up, or are a bay apart" {
  expect flags(rows_ending_at([9, 9, 8, 6]))
    == [Flag { row: 0, joist: 9, next_joist: 9 }, Flag { row: 1, joist: 9, next_joist: 8 }]
}

test "the stagger says how close is too close" {
  expect flags(rows_ending_at([9, 9, 8, 6], Deck { stagger: 1 })).size == 1
  expect flags(rows_ending_at([9, 9, 8, 6], Deck { stagger: 3 })).size == 3
}

test "the ends of the deck, and joints two rows apart, aren't flagged" {
  expect flags(rows_ending_at([18, 18, 9, 6, 9])).is_empty()
}

test "a joint is flagged once, though two pieces end there" {
  var plan = rows_ending_at([9, 9])
  plan.lay(span(1, 9, 12), :pile(own(1)))
  expect flags(plan).size == 1
}
