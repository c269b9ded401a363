// The page's title, and the controls for the job as a whole.
import browser
import icons { Icon }
import /site/src/job
import ./help { Help }
import ./job_menu { JobMenu }

// The lists and the drawing get ready for paper at beforeprint. When it's the page that asks to
// print, the browser makes the sheets before any of that can be drawn, so they're told first.
action print() {
  skip if running

  _ = await window.dispatch_event(Event("beforeprint"))
  await next_draw()
  Window.print()
}

pub view Toolbar() {
  <header>
    <img class="wide-only" src="/logo.svg" alt="" width="32" height="32"/>
    <h1>"Deck Board Layout"</h1>
    <div class="tools screen-only">
      <button
        class="ghost icon"
        aria-label="Undo"
        data-tip="Undo"
        disabled={not job.can_undo}
        on.click={job.undo()}
      >
        <Icon name={icons.undo_2}/>
      </button>
      <button
        class="ghost icon"
        aria-label="Redo"
        data-tip="Redo"
        disabled={not job.can_redo}
        on.click={job.redo()}
      >
        <Icon name={icons.redo_2}/>
      </button>
      <Help/>
      <JobMenu/>
      <button aria-label="Print" on.click={print()}>
        <Icon name={icons.printer}/><span class="wide-only">"Print"</span>
      </button>
    </div>
  </header>
}
