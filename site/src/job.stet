// The job that's being planned, and all that follows from it. It's saved in the browser at each
// change.
import storage
import extra/undo { History }
import ./rules/cuts
import ./rules/example
import ./rules/joints
import ./rules/pile { pile }
import ./rules/plan { Plan }
import ./rules/project { Project }
import ./rules/shopping
import ./rules/stretches

const undo_steps = 200

live saved = storage.slot("deck-project", example.project(), on.outside_change: follow_other_tab())
var history = History<Project>.new(undo_steps)

// What the latest change did, in a sentence or two.
pub var news =
  "Select a gap on the deck and pick wood for it from the pile, or let the page fill the rest."

pub live project = @saved.value
pub live is_unreadable = @saved.is_unreadable
pub live can_undo = @history.can_undo()
pub live can_redo = @history.can_redo()

pub live plan = @project.plan
pub live offers = @project.offers
pub live deck = @plan.deck
pub live sawn_boards = cuts.cut_list(@plan)
pub live stock = pile(@plan)
pub live gaps = stretches.gaps(@plan)
pub live bare_length = @gaps.sum(gap => @deck.measure(gap))
pub live flags = joints.flags(@plan)
pub live shopping_list = shopping.list(@plan, @offers)
pub live total_cost = shopping.total(@shopping_list)

// Every change goes through here, and is one step to undo.
pub fn set_project(changed: Project, what_happened: Str) {
  @news = what_happened
  if changed == @project { return }
  @history.record(@project)
  @saved.set(changed)
}

pub fn set_plan(changed: Plan, what_happened: Str) {
  set_project(Project { plan: changed, offers: @offers }, what_happened)
}

pub fn undo() {
  var restored = copy @project
  if not @history.undo(edit restored) { return }
  @saved.set(restored)
  @news = "Undone."
}

pub fn redo() {
  var restored = copy @project
  if not @history.redo(edit restored) { return }
  @saved.set(restored)
  @news = "Redone."
}

// An Undo here would now erase the other tab's work.
fn follow_other_tab() {
  @history.clear()
  @news = "This plan was changed in another tab."
}
