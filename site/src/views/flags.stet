// What needs putting right before the deck is built.
import icons { Icon }
import /site/src/job
import /site/src/laying
import /site/src/rules/lengths { in_feet, in_inches, inch }
import /site/src/words

// A strip that's narrower than this is likely to split at its screws.
const narrowest_strip = 3 * inch / 2

pub view SliverWarning() {
  last_row = job.deck.row_count() - 1
  strip = job.deck.row_width(last_row)

  if strip >= narrowest_strip { return }

  narrower = job.deck.width - strip - job.deck.gap

  <p class="alert warning sliver">
    "The last row is only {in_inches(strip)} wide. A deck that's {in_feet(narrower)} or "
    "{in_feet(narrower + job.deck.pitch())} wide would end on a whole board."
  </p>
}

// The joints that are ringed on the drawing.
pub view FlagList() {
  if job.flags.is_empty() { return }

  <ul class="flags" aria-label="Flagged joints" tabindex="-1">
    for flag in job.flags key flag {
      <li>
        <Icon name={icons.triangle_alert}/>
        <span>{words.describe(flag)}</span>
        <button class="small screen-only" data-part-of-plan="" on.click={laying.stagger(flag)}>
          "Stagger"
        </button>
      </li>
    }
  </ul>
}
