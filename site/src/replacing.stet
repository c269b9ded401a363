// The ways to put another job in this one's place. None asks first, since it can be undone, and a
// job that's replaced is kept.
import json
import ./job
import ./rules/deck { Deck }
import ./rules/example
import ./rules/plan { Plan }
import ./rules/project { Project }
import ./selection
import ./words

// The lumberyard's prices carry over from one job to the next.
pub fn start_new() {
  blank = Project { plan: Plan(Deck {}), offers: job.offers }
  switch_to(blank, "This is a new job. Enter the deck's size, and then add your boards.")
}

pub fn load_example() {
  switch_to(Project { ..example.project(), offers: job.offers }, "This is the example job.")
}

pub fn bring_back() {
  switch_to(job.previous else return, "This is the previous job.")
}

// Returns false if the text isn't a job that this page saved.
pub fn open(text: Str) -> Bool {
  opened = json.try_decode<Project>(text) else return false
  switch_to(opened, "Opened the job in that file.")
  true
}

fn switch_to(next: Project, what_happened: Str) {
  job.replace_with(next, "{what_happened} {words.undo_hint}")
  selection.select(none)
}
