// The job that's being planned, and all that follows from it.
import ./rules/cuts
import ./rules/example
import ./rules/joints
import ./rules/pile { pile }
import ./rules/plan { Plan }
import ./rules/store
import ./rules/stretches

pub var plan = example.plan()
pub var offers = store.usual_offers()

// What the latest change did, in a sentence or two.
pub var news = ""

pub live deck = @plan.deck
pub live sawn_boards = cuts.cut_list(@plan)
pub live stock = pile(@plan)
pub live gaps = stretches.gaps(@plan)
pub live flags = joints.flags(@plan)

pub fn set_plan(changed: Plan, what_happened: Str) {
  @plan = changed
  @news = what_happened
}
