// The paper slip beside the picture, with the round's figures and its controls.
import icons { Icon }
import ./commands
import ./game
import ./rules/cup { Cup, full }
import ./rules/forecast { Outlook }
import ./rules/level { least_force, most_force }

pub view Slip() {
  <aside class="slip" aria-label="This order">
    <hgroup>
      <h2>{game.attempt.level.name}</h2>
      <p>{game.attempt.level.advice}</p>
    </hgroup>
    <ul class="cups">
      rows = forecast.with_outlooks(game.attempt.tea_set.cups, game.foreseen)
      for index, (piece, outlooks) in rows key index {
        <CupRow piece={piece} outlooks={outlooks}/>
      }
    </ul>
    <Tally/>
    <Legend/>
    <Controls/>
  </aside>
}

view CupRow(piece: Cup, outlooks: [Outlook]) {
  <li class="kind-{piece.kind.name}">
    <Icon name={icons.coffee}/>
    <span class="kind">{piece.kind.label}</span>
    if forecast.stays_served(piece, outlooks) {
      <span class="fate served">"served"</span>
    } else {
      <span class="fates">
        for coming in outlooks {
          <span class="fate fate-{coming.name}">{coming.label}</span>
        }
      </span>
    }
    <span class="sips" role="img" aria-label="{piece.sips} of {full} sips left">
      for sip in 0..full { <span class.gone={sip >= piece.sips}></span> }
    </span>
  </li>
}

view Tally() {
  <dl class="tally">
    <div>
      <dt>"Served"</dt>
      <dd>
        "{game.attempt.tea_set.served()} " <small>"of {game.attempt.tea_set.cups.size}"</small>
      </dd>
    </div>
    <div>
      <dt>"Thumps"</dt>
      <dd>"{game.attempt.thumps} " <small>"par {game.attempt.level.par()}"</small></dd>
    </div>
    <div>
      <dt>"Sips spilled"</dt>
      <dd>"{game.attempt.tea_set.spilled()}"</dd>
    </div>
  </dl>
}

view Legend() {
  <figure class="legend">
    <figcaption>"Shading shows what the floor will lift"</figcaption>
    <span>"nothing"</span>
    <span>"china"</span>
    <span>"teacups"</span>
    <span>"mugs"</span>
  </figure>
}

view Controls() {
  <div class="controls">
    <div class="force">
      <label for="force">"Force"</label>
      <input
        id="force"
        type="range"
        min={least_force}
        max={most_force}
        value={Int(game.chosen_blow.force)}
        on.input={game.set_force(value)}
      />
      <b>"{game.chosen_blow.force}"</b>
    </div>
    <button class="swing" disabled={not game.can_swing} on.click={commands.run(:swing)}>
      "Swing"
    </button>
    <div class="row">
      <button
        disabled={not commands.has_hint}
        data-tip="Marks a good place for the first thump"
        on.click={commands.run(:hint)}
      >
        <Icon name={icons.hard_hat}/>"Hint"
      </button>
      <button on.click={commands.run(:start_over)}>
        <Icon name={icons.rotate_ccw}/>"Start over"
      </button>
    </div>
  </div>
}
