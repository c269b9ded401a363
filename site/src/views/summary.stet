// The figures that show how the job is going.
import /site/src/job
import /site/src/rules/lengths { in_feet }
import /site/src/words

pub view Summary() {
  in_use = job.boards_in_use
  whole_deck = job.deck.row_count() * job.deck.row_length()
  to_buy = job.shopping_list.sum(line => line.boards.size)

  <dl class="figures">
    <div>
      <dt>"Covered"</dt>
      <dd>"{(whole_deck - job.bare_length) * 100 / whole_deck}%"</dd>
      <dd>
        if job.gaps.is_empty() { "Nothing to go" } else { "{in_feet(job.bare_length)} to go" }
      </dd>
    </div>
    <div>
      <dt><span class="swatch on_hand"></span>"From the pile"</dt>
      <dd>{(in_use.size - to_buy).with_noun("board", "boards")}</dd>
      <dd>"{job.accounts.size - in_use.size} not used"</dd>
    </div>
    <div>
      <dt><span class="swatch to_buy"></span>"To buy"</dt>
      <dd>{to_buy.with_noun("board", "boards")}</dd>
      <dd>{words.dollars(job.total_cost)}</dd>
    </div>
    <div>
      <dt>"Offcuts and scraps"</dt>
      <dd>{in_feet(in_use.sum(account => account.leftover()))}</dd>
      <dd>"From {in_use.count(account => account.leftover() > 0).with_noun("board", "boards")}"</dd>
    </div>
    <div>
      <dt>"Pieces cut"</dt>
      <dd class="progress">{words.progress(job.plan)}</dd>
      <dd>
        if job.plan.is_sawing() { "Numbers are fixed" } else { "Numbers may change" }
      </dd>
    </div>
  </dl>
}
