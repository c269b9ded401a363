// A dialog for saying which lengths the lumberyard sells and for how much, and its button.
import browser
import widgets/dialog
import widgets/toasts
import /site/src/job
import /site/src/rules/lengths { in_feet }
import /site/src/rules/project { Project }
import /site/src/rules/store { Offer, parse_price }

pub view PriceEditor() {
  var is_open = false

  <button class="link small" on.click={@is_open = true}>"Lengths and prices"</button>
  if @is_open {
    <dialog.Dialog aria-label="At the lumberyard" on.close={@is_open = false}>
      <div class="stack">
        <hgroup>
          <h2>"At the lumberyard"</h2>
          <p>"Tick the lengths that you can buy, and give their prices in dollars."</p>
        </hgroup>
        for offer in job.offers key offer.length { <OfferRow offer={offer}/> }
        <div class="row"><button class="end" on.click={@is_open = false}>"Close"</button></div>
      </div>
    </dialog.Dialog>
  }
}

view OfferRow(offer: Offer) {
  length = in_feet(offer.length)

  <div class="row">
    <label>
      <input
        type="checkbox"
        checked={offer.is_sold}
        on.change={update(Offer { ..offer, is_sold: checked })}
      />
      "{length} boards"
    </label>
    <input
      class="end"
      style.width="7rem"
      inputmode="decimal"
      aria-label="Price for {length}"
      value={offer.price.text()}
      on.change={enter_price(offer, value)}
    />
  </div>
}

fn enter_price(offer: Offer, typed: Str) {
  price = parse_price(typed, decimal_mark())
    else return toasts.show("Give a price from 0.01 to 1,000 dollars.", kind: :error)
  update(Offer { ..offer, price })
}

// This goes by the reader's language, where `locale` would go by the page's.
fn decimal_mark() -> Text {
  parts = NumberFormat(navigator.language).format_to_parts(0.5) catch _ { return "." }
  parts.first_where(part => part.type == "decimal")?.value else "."
}

fn update(changed: Offer) {
  offers = job.offers.map(offer => if offer.length == changed.length { changed } else { offer })
  job.set_project(
    Project { plan: job.plan, offers },
    "Updated the lumberyard's {in_feet(changed.length)} boards.",
  )
}
