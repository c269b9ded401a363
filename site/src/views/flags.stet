// The joints that are ringed on the drawing, each with its Stagger button.
import icons { Icon }
import /site/src/job
import /site/src/laying
import /site/src/pressing { PlanButton }
import /site/src/words

pub view FlagList() {
  if job.flags.is_empty() { return }

  <ul class="flags" aria-label="Flagged joints" tabindex="-1">
    for flag in job.flags key flag {
      <li>
        <Icon name={icons.triangle_alert}/>
        <span>{words.describe(flag)}</span>
        <PlanButton subject={:flag(flag)} class="small screen-only" on.press={laying.stagger(flag)}>
          "Stagger"
        </PlanButton>
      </li>
    }
  </ul>
}
