import ./deck { Deck }
import ./example
import ./helpers { own, plan_with, span }
import ./lengths { foot }

test "a project reads back as it was saved" {
  expect json.try_decode<Project>(json.encode(example.project())) == example.project()
}

test "a saved plan that breaks a rule isn't read" {
  var plan = plan_with([16])
  plan.lay(span(0, 0, 6), :pile(own(0)))
  plan.lay(span(1, 0, 3), :pile(own(0)))
  saved = json.encode(Project { plan, offers: [] })
  expect json.try_decode<Project>(saved) is not none

  (good, bad) = each(
    (`"to":3`, `"to":6`),  // The board would give more than it has.
    (`"to":3`, `"to":1`),
    (`"row":1`, `"row":0`),
    (`"row":1`, `"row":26`),
    (`"board":0`, `"board":1`),
  )
  expect json.try_decode<Project>(saved.replace(good, bad)) is none
}

test "a save whose ticks and numbers don't agree isn't read" {
  var plan = plan_with([16])
  for row in 0..2 { plan.lay(span(row, 0, 3), :pile(own(0))) }
  plan.tick(span(0, 0, 3))
  saved = json.encode(Project { plan, offers: [] })
  expect json.try_decode<Project>(saved)?.plan == plan

  (good, bad) = each(
    (`"number":2`, `"number":1`),
    (`"number":2`, `"number":0`),
    (`"last_number":2`, `"last_number":1`),
    (`"is_ticked":true`, `"is_ticked":false`),
    ("on_hand", "to_buy"),
  )
  expect json.try_decode<Project>(saved.replace(good, bad)) is none
}

test "a save whose separate offcuts come from nowhere isn't read" {
  var plan = plan_with([8])
  plan.lay(span(0, 0, 6), :pile(own(0)))
  plan.tick(span(0, 0, 6))
  offcut = plan.take_up(span(0, 0, 6))
  plan.lay(span(0, 0, 3), :pile(offcut))
  saved = json.encode(Project { plan, offers: [] })
  expect json.try_decode<Project>(saved)?.plan == plan

  (good, bad) = each(
    (`"part":0,"length":1536`, `"part":0,"length":1537`),
    (`"part":0,"length":1536`, `"part":1,"length":1`),
    (`"part":1`, `"part":0`),
    (`"part":1`, `"part":2`),
    (`"spoiled":[]`, `"spoiled":[{"part":1,"length":768}]`),
    (`"spoiled":[]`, `"spoiled":[{"part":2,"length":1}]`),
    ("on_hand", "to_buy"),
  )
  expect json.try_decode<Project>(saved.replace(good, bad)) is none
}

test "a saved deck is only read if it has room for its shortest piece" {
  // A 4 foot deck on 16 inch centers has four joists.
  saved = json.encode(Project { plan: plan_with([16], Deck { length: 4 * foot }), offers: [] })
  (joists, is_read) = each((4, true), (5, false), (6, false))
  edited = saved.replace(`"min_joists":3`, `"min_joists":` + "{joists}")
  expect (json.try_decode<Project>(edited) is not none) == is_read
}

test "a saved job can't have two prices for one length" {
  saved = json.encode(Project { plan: plan_with([]), offers: store.usual_offers() })
  expect json.try_decode<Project>(saved.replace(":{10 * foot}", ":{8 * foot}")) is none
}
