// A dialog for saying which lengths the lumberyard sells and for how much, and its button.
import widgets/dialog
import /site/src/buying
import /site/src/job
import /site/src/rules/lengths { in_feet }
import /site/src/rules/store { Offer }

pub view PriceEditor() {
  var is_open = false

  <button class="link small" on.click={@is_open = true}>"Lengths and prices"</button>
  if @is_open {
    <dialog.Dialog aria-label="At the lumberyard" on.close={@is_open = false}>
      <div class="stack">
        <hgroup>
          <h2>"At the lumberyard"</h2>
          <p>"Tick the lengths that you can buy, and give their prices in dollars."</p>
        </hgroup>
        for offer in job.offers key offer.length { <OfferRow offer={offer}/> }
        <div class="row"><button class="end" on.click={@is_open = false}>"Close"</button></div>
      </div>
    </dialog.Dialog>
  }
}

view OfferRow(offer: Offer) {
  length = in_feet(offer.length)

  <div class="row">
    <label>
      <input type="checkbox" checked={offer.is_sold} on.change={buying.set_sold(offer, checked)}/>
      "{length} boards"
    </label>
    <input
      class="end"
      style.width="7rem"
      inputmode="decimal"
      aria-label="Price for {length}"
      value={offer.price.text()}
      on.change={buying.enter_price(offer, value)}
    />
  </div>
}
