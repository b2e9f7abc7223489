import site
import widgets/tooltips
import ./commands
import ./game
import ./help
import ./order_slip
import ./room_picker
import ./stage
import ./verdict

const config = site.Config { base: "./", wasm: ["site/src/rules/forecast"] }

view Page() {
  <main class="light" on.keydown={commands.press(event)}>
    <header class="masthead">
      <h1>"Teacups " <em>"and the"</em> " Pile Driver"</h1>
      <room_picker.Rooms/>
      <help.Button/>
    </header>
    <stage.Cafe>
      if game.attempt.stage() is :won | :lost { <verdict.Card/> }
    </stage.Cafe>
    <order_slip.Slip/>
    <tooltips.Tooltips/>
  </main>
}
