// Each board that's in use, drawn to scale, with the sum that accounts for its length.
import /site/src/job
import /site/src/rules/cuts { SawnBoard, board_name }
import /site/src/rules/lengths { in_feet }
import /site/src/words

live in_use = job.sawn_boards.filter(sawn => not sawn.cuts().is_empty())
live longest = @in_use.map(sawn => Int(sawn.board.length)).max() else 1

pub view BoardList() {
  <header><p>"Each board's pieces, saw cuts and leftover add up to its length."</p></header>
  if @in_use.is_empty() { <p class="empty">"No board is in use yet."</p> }
  <ul class="boards">
    for sawn in @in_use key sawn.id { <BoardDiagram sawn={sawn}/> }
  </ul>
}

view BoardDiagram(sawn: SawnBoard) {
  <li class="{sawn.board.origin.name} shade-{sawn.id % 5}">
    <div class="name">
      <strong>{board_name(sawn.id)}</strong><small>{words.board(sawn.board)}</small>
    </div>
    <div class="plank" style.width="{percent(sawn.board.length, @longest)}%">
      for cut in sawn.cuts() key cut.number {
        <span style.width="{percent(cut.length + cut.sawdust, sawn.board.length)}%">
          "#{cut.number}"
        </span>
      }
    </div>
    <p class="sum">{sum_for(sawn)}</p>
  </li>
}

fn percent(part: Int, whole: Int) -> F64 { 100.0 * F64(part) / F64(whole) }

fn sum_for(sawn: SawnBoard) -> Text {
  var terms = sawn.cuts().map(cut => in_feet(cut.length))
  sawdust = sawn.cuts().sum(cut => cut.sawdust)
  if sawdust > 0 { terms.push("{in_feet(sawdust)} saw") }
  if sawn.leftover() > 0 { terms.push("{in_feet(sawn.leftover())} left") }

  whole = in_feet(sawn.board.length)
  if terms.size == 1 { "{whole}, used whole" } else { "{terms.join(" + ")} = {whole}" }
}
