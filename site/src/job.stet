// The job that's being planned, and all that follows from it. It's saved in the browser at each
// change, and so is the job that it replaced.
import storage
import extra/undo { History }
import widgets/toasts
import ./pressing
import ./rules/cuts { Cut }
import ./rules/deck { Span }
import ./rules/example
import ./rules/jobs { Jobs }
import ./rules/joints
import ./rules/pile { pile }
import ./rules/plan { Plan }
import ./rules/project { Project }
import ./rules/shopping
import ./rules/stretches

const undo_steps = 200

live saved = storage.slot("deck-project", example.project(), on.outside_change: follow_other_tab())

live kept =
  storage.slot<Project?>("deck-previous-project", none, on.outside_change: follow_other_tab())

// A step has both jobs, or undoing a trade would lose the one that was brought back.
var history = History<Jobs>.new(undo_steps)

// What the latest change did, in a sentence or two.
pub var news =
  "Select a gap on the deck and pick wood for it from the pile, or let the page fill the rest."

pub live project = @saved.value
pub live previous = @kept.value
pub live is_unreadable = @saved.is_unreadable
pub live can_undo = @history.can_undo()
pub live can_redo = @history.can_redo()

pub live plan = @project.plan
pub live offers = @project.offers
pub live deck = @plan.deck
pub live accounts = cuts.cut_list(@plan)
pub live boards_in_use = @accounts.filter(account => account.is_in_use())
pub live stock = pile(@plan)
pub live gaps = stretches.gaps(@plan)
pub live bare_length = @gaps.sum(gap => @deck.measure(gap))
pub live flags = joints.flags(@plan)
pub live shopping_list = shopping.list(@plan, @offers)
pub live total_cost = shopping.total(@shopping_list)

pub fn cut_at(span: Span) -> Cut? {
  @accounts.flat_map(account => account.cuts()).first_where(cut => cut.span == span)
}

fn both_jobs() -> Jobs { Jobs { current: @project, previous: @previous } }

// Every change goes through here, and is one step to undo.
fn set_jobs(changed: Jobs, what_happened: Str) {
  @news = pressing.with_held_news(what_happened)
  if changed.current == @project { return }
  @history.record(both_jobs())
  save(changed)
}

fn save(changed: Jobs) {
  if changed.previous != @previous { @kept.set(changed.previous) }
  @saved.set(changed.current)

  // Storage that had no room for the replaced job twice over may have room for it now.
  if @kept.has_failed { @kept.set(changed.previous) }
}

// Puts another job in this one's place, and keeps this one if it's worth keeping.
pub fn replace_with(next: Project, what_happened: Str) {
  set_jobs(both_jobs().replaced_by(next), what_happened)
}

pub fn set_project(changed: Project, what_happened: Str) {
  set_jobs(Jobs { current: changed, previous: @previous }, what_happened)
}

pub fn set_plan(changed: Plan, what_happened: Str) {
  set_project(Project { plan: changed, offers: @offers }, what_happened)
}

// Says why a change wasn't made.
pub fn refuse(reason: Str) { toasts.show(reason, kind: :error) }

pub fn undo() {
  var restored = both_jobs()
  if not @history.undo(edit restored) { return }
  save(restored)
  @news = "Undone."
}

pub fn redo() {
  var restored = both_jobs()
  if not @history.redo(edit restored) { return }
  save(restored)
  @news = "Redone."
}

// An Undo here would now erase the other tab's work.
fn follow_other_tab() {
  @history.clear()
  @news = "This plan was changed in another tab."
}
