// The job that's being planned, and all that follows from it.
import ./rules/cuts
import ./rules/example
import ./rules/joints
import ./rules/stretches

pub var plan = example.plan()

pub live deck = @plan.deck
pub live sawn_boards = cuts.cut_list(@plan)
pub live gaps = stretches.gaps(@plan)
pub live flags = joints.flags(@plan)
