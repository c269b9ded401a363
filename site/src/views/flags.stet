// The joints that are ringed on the drawing, each with its Stagger button.
import icons { Icon }
import /site/src/job
import /site/src/laying
import /site/src/words

pub view FlagList() {
  if job.flags.is_empty() { return }

  <ul class="flags" aria-label="Flagged joints" tabindex="-1">
    for flag in job.flags key flag {
      <li>
        <Icon name={icons.triangle_alert}/>
        <span>{words.describe(flag)}</span>
        <button class="small screen-only" data-part-of-plan="" on.click={laying.stagger(flag)}>
          "Stagger"
        </button>
      </li>
    }
  </ul>
}
