// Each board that's in use, drawn to scale, with the sum that accounts for its length.
import /site/src/job
import /site/src/rules/cuts { SawnBoard, board_name, wood_name }
import /site/src/rules/lengths { in_feet }
import /site/src/rules/lumber { WoodId }
import /site/src/words
import ./length_editor { LengthEditor }

live in_use = job.sawn_boards.filter(sawn => sawn.is_in_use())
live longest = @in_use.map(sawn => Int(sawn.board.length)).max() else 1

pub view BoardList() {
  <header>
    <p>"Each board's pieces, saw cuts, spoiled wood and leftovers add up to its length."</p>
  </header>
  if @in_use.is_empty() { <p class="empty">"No board is in use yet."</p> }
  <ul class="boards" tabindex="-1">
    for sawn in @in_use key sawn.id { <BoardDiagram sawn={sawn}/> }
  </ul>
}

view BoardDiagram(sawn: SawnBoard) {
  <li class="{sawn.board.origin.name} shade-{sawn.id % 5}">
    <div class="name">
      <strong>{board_name(sawn.id)}</strong><small>{words.board(sawn.board)}</small>
    </div>
    <div class="plank" style.width="{percent(sawn.board.length, @longest)}%">
      for cut in sawn.cuts() key cut.number {
        <span style.width="{percent(cut.length + cut.sawdust, sawn.board.length)}%">
          "#{cut.number}"
        </span>
      }
      for at, mistake in sawn.board.spoiled key at {
        <span class="spoiled" style.width="{percent(mistake.length, sawn.board.length)}%">"✕"</span>
      }
      for part in sawn.parts[1..] key part.wood {
        if part.leftover == 0 { continue }
        <span class="separate" style.width="{percent(part.leftover, sawn.board.length)}%">
          {wood_name(part.wood)}
        </span>
      }
    </div>
    <div class="under">
      <p class="sum">{sum_for(sawn)}</p>
      if sawn.board.origin == :on_hand { <LengthEditor sawn={sawn}/> }
    </div>
  </li>
}

fn percent(part: Int, whole: Int) -> F64 { 100.0 * F64(part) / F64(whole) }

fn sum_for(sawn: SawnBoard) -> Text {
  whole = in_feet(sawn.board.length)
  if sawn.parts[0].cuts.any(cut => cut.length == sawn.board.length) { return "{whole}, used whole" }

  var terms = sawn.parts.flat_map(
    part => part.cuts.map(cut => "{in_feet(cut.length)}{marked("from", part.wood)}")
  )
  for mistake in sawn.board.spoiled { terms.push("{in_feet(mistake.length)} spoiled") }
  if sawn.sawdust() > 0 { terms.push("{in_feet(sawn.sawdust())} saw") }
  for part in sawn.parts {
    if part.leftover > 0 {
      terms.push("{in_feet(part.leftover)} left{marked("as", part.wood)}")
    }
  }

  "{terms.join(" + ")} = {whole}"
}

// Only a separate offcut needs naming.
fn marked(word: Str, wood: WoodId) -> Text {
  if wood.part == 0 { "" } else { " {word} {wood_name(wood)}" }
}
