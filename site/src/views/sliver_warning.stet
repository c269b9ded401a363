// Says so if the last row is ripped too thin, and which widths of deck would avoid that.
import /site/src/job
import /site/src/rules/lengths { in_feet, in_inches, inch }

// A strip that's narrower than this is likely to split at its screws.
const narrowest_strip = 3 * inch / 2

pub view SliverWarning() {
  last_row = job.deck.row_count() - 1
  strip = job.deck.row_width(last_row)

  if strip >= narrowest_strip { return }

  narrower = job.deck.width - strip - job.deck.gap

  <p class="alert warning sliver">
    "The last row is only {in_inches(strip)} wide. A deck that's {in_feet(narrower)} or "
    "{in_feet(narrower + job.deck.pitch())} wide would end on a whole board."
  </p>
}
