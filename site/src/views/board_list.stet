// Each board that's in use, drawn to scale, with the sum that accounts for its length.
import /site/src/job
import /site/src/rules/cuts { BoardAccount, board_name, wood_name }
import /site/src/rules/lengths { in_feet }
import /site/src/rules/lumber { WoodId }
import /site/src/words
import ./length_editor { LengthEditor }

live longest = job.boards_in_use.map(account => Int(account.board.length)).max() else 1

pub view BoardList() {
  <header>
    <p>"Each board's pieces, saw cuts, spoiled wood and leftovers add up to its length."</p>
  </header>
  if job.boards_in_use.is_empty() { <p class="empty">"No board is in use yet."</p> }
  <ul class="boards" tabindex="-1">
    for account in job.boards_in_use key account.id { <BoardDiagram account={account}/> }
  </ul>
}

view BoardDiagram(account: BoardAccount) {
  <li class="{account.board.origin.name} shade-{account.id % 5}">
    <div class="name">
      <strong>{board_name(account.id)}</strong><small>{words.board(account.board)}</small>
    </div>
    <div class="plank" style.width="{percent(account.board.length, @longest)}%">
      for cut in account.cuts() key cut.number {
        <span style.width="{percent(cut.length + cut.sawdust, account.board.length)}%">
          "#{cut.number}"
        </span>
      }
      for at, mistake in account.board.spoiled key at {
        <span class="spoiled" style.width="{percent(mistake.length, account.board.length)}%">
          "✕"
        </span>
      }
      for part in account.parts[1..] key part.wood {
        if part.leftover == 0 { continue }
        <span class="separate" style.width="{percent(part.leftover, account.board.length)}%">
          {wood_name(part.wood)}
        </span>
      }
    </div>
    <div class="under">
      <p class="sum">{sum_for(account)}</p>
      if account.board.origin == :on_hand { <LengthEditor account={account}/> }
    </div>
  </li>
}

fn percent(part: Int, whole: Int) -> F64 { 100.0 * F64(part) / F64(whole) }

fn sum_for(account: BoardAccount) -> Text {
  whole = in_feet(account.board.length)
  if account.parts[0].cuts.any(cut => cut.length == account.board.length) {
    return "{whole}, used whole"
  }

  var terms = account.parts.flat_map(
    part => part.cuts.map(cut => "{in_feet(cut.length)}{marked("from", part.wood)}")
  )
  for mistake in account.board.spoiled { terms.push("{in_feet(mistake.length)} spoiled") }
  if account.sawdust() > 0 { terms.push("{in_feet(account.sawdust())} saw") }
  for part in account.parts {
    if part.leftover > 0 {
      terms.push("{in_feet(part.leftover)} left{marked("as", part.wood)}")
    }
  }

  "{terms.join(" + ")} = {whole}"
}

// Only a separate offcut needs naming.
fn marked(word: Str, wood: WoodId) -> Text {
  if wood.part == 0 { "" } else { " {word} {wood_name(wood)}" }
}
