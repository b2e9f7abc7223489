import site
import widgets/tooltips
import ./game
import ./order_slip
import ./pointer
import ./room_picker
import ./stage
import ./verdict

const config = site.Config { base: "./", wasm: ["site/src/rules/forecast"] }

fn enter_room(index: Int) {
  pointer.cancel()
  game.begin(index)
}

view Page() {
  <main class="light">
    <header class="masthead">
      <h1>"Teacups " <em>"and the"</em> " Pile Driver"</h1>
      <room_picker.Rooms on.choose={enter_room(value)}/>
    </header>
    <stage.Cafe>
      if game.attempt.stage() is :won | :lost { <verdict.Card on.choose={enter_room(value)}/> }
    </stage.Cafe>
    <order_slip.Slip on.start_over={enter_room(game.level_index)}/>
    <tooltips.Tooltips/>
  </main>
}
