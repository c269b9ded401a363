import ./example
import ./helpers { plan_with, span }

test "a project reads back as it was saved" {
  expect json.try_decode<Project>(json.encode(example.project())) == example.project()
}

test "a saved plan that breaks a rule isn't read" {
  var plan = plan_with([16])
  plan.lay(span(0, 0, 6), :pile(0))
  plan.lay(span(1, 0, 3), :pile(0))
  saved = json.encode(Project { plan, offers: [] })
  expect json.try_decode<Project>(saved) is not none

  (good, bad) = each(
    (`"to":3`, `"to":6`),  // The board would give more than it has.
    (`"to":3`, `"to":1`),
    (`"row":1`, `"row":0`),
    (`"row":1`, `"row":26`),
    (`"board":0`, `"board":1`),
  )
  expect json.try_decode<Project>(saved.replace(good, bad)) is none
}
