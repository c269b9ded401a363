// Starting over, and keeping a job in a file. Nothing here asks first, since it can all be undone,
// and a job that's replaced is kept.
import browser
import icons { Icon }
import json
import uploads
import widgets/dialog
import widgets/menus { Menu, MenuItem }
import /site/src/job
import /site/src/rules/deck { Deck }
import /site/src/rules/example
import /site/src/rules/plan { Plan }
import /site/src/rules/project { Project }
import /site/src/selection

pub view JobMenu() {
  var is_opening = false

  <Menu>
    view label() { "Job" <Icon name={icons.chevron_down}/> }
    <MenuItem on.click={start_new()}><Icon name={icons.file_plus}/>"Start a new job"</MenuItem>
    <MenuItem on.click={remove_every_piece()}>
      <Icon name={icons.eraser}/>"Remove every piece"
    </MenuItem>
    <MenuItem on.click={load_example()}><Icon name={icons.lightbulb}/>"Load the example"</MenuItem>
    <MenuItem disabled={job.previous is none} on.click={bring_back()}>
      <Icon name={icons.history}/>"Bring back the previous job"
    </MenuItem>
    <hr/>
    <MenuItem on.click={save_file()}><Icon name={icons.download}/>"Save to a file"</MenuItem>
    <MenuItem on.click={@is_opening = true}><Icon name={icons.folder_open}/>"Open a file"</MenuItem>
  </Menu>
  if @is_opening { <OpenDialog on.close={@is_opening = false}/> }
}

const undo_hint = "Undo brings back what was here."

fn switch_to(next: Project, what_happened: Str) {
  job.replace_with(next, "{what_happened} {undo_hint}")
  selection.select(none)
}

// The lumberyard's prices carry over from one job to the next.
fn start_new() {
  blank = Project { plan: Plan(Deck {}), offers: job.offers }
  switch_to(blank, "This is a new job. Enter the deck's size, and then add your boards.")
}

fn load_example() {
  switch_to(Project { ..example.project(), offers: job.offers }, "This is the example job.")
}

fn bring_back() {
  switch_to(job.previous else return, "This is the previous job.")
}

fn remove_every_piece() {
  laid = job.plan
  bare = laid.moved_to(laid.deck, piece => piece.is_ticked)
  kept = if bare.is_sawing() {
    "Only what's been cut stays"
  } else {
    "Every board on hand is whole again"
  }

  job.set_plan(bare, "{kept}, and there's nothing to buy. {undo_hint}")
  selection.select(none)
}

fn save_file() {
  Files.download(File([json.encode(job.project)], "deck.json"))
}

view OpenDialog(on.close) {
  var is_refused = false

  action open(file: File) {
    restart if running

    text = await Files.read_text(file)
    if json.try_decode<Project>(text else "") is some(opened) {
      switch_to(opened, "Opened the job in that file.")
      await on.close()
    } else {
      @is_refused = true
    }
  }

  <dialog.Dialog aria-label="Open a job" on.close={on.close()}>
    <div class="stack">
      <h2>"Open a job"</h2>
      <uploads.DropZone class="empty" on.files={for file in value { open(file) }}>
        <p>"Drop a file here that this page saved."</p>
        <uploads.FileButton
          accept=".json"
          multiple={false}
          on.files={for file in value { open(file) }}
        >
          "Choose a file"
        </uploads.FileButton>
      </uploads.DropZone>
      if @is_refused {
        <p class="alert danger" role="alert">
          "That file isn't a job from this page, or it's damaged."
        </p>
      }
      <div class="row"><button class="end" on.click={on.close()}>"Cancel"</button></div>
    </div>
  </dialog.Dialog>
}
