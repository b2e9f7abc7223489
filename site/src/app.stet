import icons { Icon }
import site
import widgets/tooltips
import ./commands
import ./game
import ./help
import ./order_slip
import ./room_picker
import ./rules/forecast
import ./rules/play { Play }
import ./rules/round { Round }
import ./sounds
import ./stage
import ./verdict

// Every index, sum and requirement in the page has to be proved safe.
must only panic explicitly

const config = site.Config { base: "./", wasm: ["site/src/rules/forecast"] }

// Tea only comes back with a new round, and only Start over, the row of rooms and the card that
// ends a round can begin one.
claim never uses Round.new except [Play.new, forecast.rehearse]
claim never uses Play.new except [game.begin, game.current]
claim never uses game.begin except [commands.enter_room]
claim never uses commands.enter_room except [commands.run, room_picker.Rooms, verdict.Card]
claim never uses commands.run except [commands.press_key, order_slip.Controls]

view Page() {
  <main class="light" on.keydown={commands.press_key(event)}>
    <header class="masthead">
      <h1>"Teacups " <em>"and the"</em> " Pile Driver"</h1>
      <room_picker.Rooms/>
      <div class="row">
        <SoundSwitch/>
        <help.Button/>
      </div>
    </header>
    <stage.Cafe>
      if game.attempt.stage() is :won | :lost { <verdict.Card/> }
    </stage.Cafe>
    <order_slip.Slip/>
    <tooltips.Tooltips/>
  </main>
}

view SoundSwitch() {
  live label = if sounds.is_on { "Turn sound off" } else { "Turn sound on" }

  <button class="icon tool" aria-label={@label} data-tip={@label} on.click={sounds.toggle()}>
    <Icon name={if sounds.is_on { icons.volume_2 } else { icons.volume_x }}/>
  </button>
}
