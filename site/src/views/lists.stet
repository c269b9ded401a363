// The lists that go to the job site. The screen shows one at a time, and a printout has them all.
import widgets/tabs
import ./board_list { BoardList }
import ./cut_list { CutList }
import ./shopping_list { ShoppingList }

table Sheet | title: Str {
  cuts      | "Cut list"
  boards    | "Board by board"
  shopping  | "Shopping list"
}

pub view Lists() {
  var chosen = Sheet.cuts

  <div class="lists">
    <tabs.Tabs
      id="lists"
      class="screen-only"
      aria-label="Lists"
      items={Sheet.all}
      selected={@chosen}
      on.select={@chosen = value}
    >
      view label(sheet) { {sheet.title} }
    </tabs.Tabs>
    <tabs.Panel id="lists">
      for sheet in Sheet.all {
        <section class.put-away={sheet != @chosen}>
          <h2 class="paper-only">{sheet.title}</h2>
          match sheet {
            :cuts => <CutList/>
            :boards => <BoardList/>
            :shopping => <ShoppingList/>
          }
        </section>
      }
    </tabs.Panel>
  </div>
}
