// The menu for starting over, and for keeping a job in a file.
import browser
import icons { Icon }
import json
import uploads
import widgets/dialog
import widgets/menus { Menu, MenuItem }
import /site/src/job
import /site/src/laying
import /site/src/replacing

pub view JobMenu() {
  var is_opening = false

  <Menu>
    view label() { "Job" <Icon name={icons.chevron_down}/> }
    <MenuItem on.click={replacing.start_new()}>
      <Icon name={icons.file_plus}/>"Start a new job"
    </MenuItem>
    <MenuItem on.click={laying.remove_every_piece()}>
      <Icon name={icons.eraser}/>"Remove every piece"
    </MenuItem>
    <MenuItem on.click={replacing.load_example()}>
      <Icon name={icons.lightbulb}/>"Load the example"
    </MenuItem>
    <MenuItem disabled={job.previous is none} on.click={replacing.bring_back()}>
      <Icon name={icons.history}/>"Bring back the previous job"
    </MenuItem>
    <hr/>
    <MenuItem on.click={save_file()}><Icon name={icons.download}/>"Save to a file"</MenuItem>
    <MenuItem on.click={@is_opening = true}><Icon name={icons.folder_open}/>"Open a file"</MenuItem>
  </Menu>
  if @is_opening { <OpenDialog on.close={@is_opening = false}/> }
}

fn save_file() {
  Files.download(File([json.encode(job.project)], "deck.json"))
}

view OpenDialog(on.close) {
  var is_refused = false

  action open(file: File) {
    restart if running

    text = await Files.read_text(file)
    if replacing.open(text else "") { await on.close() } else { @is_refused = true }
  }

  <dialog.Dialog aria-label="Open a job" on.close={on.close()}>
    <div class="stack">
      <h2>"Open a job"</h2>
      <uploads.DropZone class="empty" on.files={for file in value { open(file) }}>
        <p>"Drop a file here that this page saved."</p>
        <uploads.FileButton
          accept=".json"
          multiple={false}
          on.files={for file in value { open(file) }}
        >
          "Choose a file"
        </uploads.FileButton>
      </uploads.DropZone>
      if @is_refused {
        <p class="alert danger" role="alert">
          "That file isn't a job from this page, or it's damaged."
        </p>
      }
      <div class="row"><button class="end" on.click={on.close()}>"Cancel"</button></div>
    </div>
  </dialog.Dialog>
}
