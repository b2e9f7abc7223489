// The paper slip beside the picture, with the round's figures and its controls.
import icons { Icon }
import ./commands { Order }
import ./focus
import ./game
import ./paint/labels { Badge }
import ./rules/cup { Cup, full }
import ./rules/forecast { Outlook }
import ./rules/level { Side, gap_in_words, least_force, longest_gap }

pub view Slip() {
  <aside class="slip" aria-label="This order">
    <hgroup>
      <h2>{game.attempt.level.name}</h2>
      <p>{game.attempt.level.advice}</p>
    </hgroup>
    <ul class="cups">
      rows = forecast.with_outlooks(game.attempt.tea_set.cups, game.foreseen)
      for index, (piece, outlooks) in rows key index {
        <CupRow
          piece={piece}
          badge={labels.badge_of(piece.kind, index, rows.size)}
          outlooks={outlooks}
        />
      }
    </ul>
    <Tally/>
    <Legend/>
    <Controls/>
  </aside>
}

view CupRow(piece: Cup, badge: Badge?, outlooks: [Outlook]) {
  <li class="kind-{piece.kind.name}">
    if badge is some(shown) {
      <b class="letter" style.background-color={shown.color}>{shown.letter}</b>
    } else {
      <Icon name={icons.coffee}/>
    }
    <span class="kind">{piece.kind.label}</span>
    if forecast.stays_served(piece, outlooks) {
      <span class="fate served">"served"</span>
    } else {
      <span class="fates">
        for coming in outlooks {
          <span class="fate fate-{coming.name}">{coming.label}</span>
        }
      </span>
    }
    <span class="sips" role="img" aria-label="{piece.sips} of {full} sips left">
      for sip in 0..full { <span class.gone={sip >= piece.sips}></span> }
    </span>
  </li>
}

view Tally() {
  <dl class="tally">
    <div>
      <dt>"Served"</dt>
      <dd>
        "{game.attempt.tea_set.served()} " <small>"of {game.attempt.tea_set.cups.size}"</small>
      </dd>
    </div>
    <div>
      <dt>"Thumps"</dt>
      <dd>"{game.attempt.thumps()} " <small>"par {game.attempt.level.par()}"</small></dd>
    </div>
    <div>
      <dt>"Sips spilled"</dt>
      <dd>"{game.attempt.tea_set.spilled()}"</dd>
    </div>
  </dl>
}

view Legend() {
  <figure class="legend">
    <figcaption>"Shading shows what the floor will lift"</figcaption>
    <span>"nothing"</span>
    <span>"china"</span>
    <span>"teacups"</span>
    <span>"mugs"</span>
  </figure>
}

view Controls() {
  <div class="controls">
    if game.aim.is_pair() { <Weights/> }
    <div class="force">
      <label for="force">"Force"</label>
      <input
        id="force"
        type="range"
        min={least_force}
        max={Int(game.aim.most_force())}
        value={Int(game.chosen_blow.force)}
        on.input={game.set_force(value)}
      />
      <b>"{game.chosen_blow.force}"</b>
    </div>
    if game.aim.is_pair() { <GapSlider/> }
    <OrderButton order={:swing} class="swing" disabled={not game.can_swing}>"Swing"</OrderButton>
    <div class="row">
      <OrderButton
        order={:hint}
        disabled={not commands.has_hint}
        data-tip={
          if game.aim.is_pair() {
            "Sets both marks for the first thump"
          } else {
            "Marks a good place for the first thump"
          }
        }
      >
        <Icon name={icons.hard_hat}/>"Hint"
      </OrderButton>
      <OrderButton
        order={:take_back}
        id="take-back"
        disabled={not (game.can_take_back or focus.is_kept_on_take_back)}
        aria-disabled={not game.can_take_back}
        data-tip="Puts the cups back, but not their tea"
        on.blur={focus.after_take_back_blurs()}
      >
        <Icon name={icons.undo_2}/>"Take back"
      </OrderButton>
      <OrderButton order={:start_over}><Icon name={icons.rotate_ccw}/>"Start over"</OrderButton>
    </div>
  </div>
}

view OrderButton(order: Order, children: view(), ...button) {
  <button ... on.click={commands.run(order, focus.press_of(event))}>children()</button>
}

view Weights() {
  <div class="weights segmented" role="group" aria-label="Chosen weight">
    for side in Side.all {
      blow = game.aim.blow(side)
      <OrderButton order={:choose(side)} aria-pressed={side == game.chosen}>
        <b>"{side.name} {blow.force}"</b>
        " "
        <small>"at ({blow.spot.column}, {blow.spot.row})"</small>
      </OrderButton>
    }
  </div>
}

view GapSlider() {
  live words = gap_in_words(game.aim.gap())

  <div class="gap">
    <label for="gap">"Gap"</label>
    <OrderButton order={:add_gap(-1)} class="icon" aria-label="A tick toward left first">
      <Icon name={icons.chevron_left}/>
    </OrderButton>
    <b>{@words}</b>
    <OrderButton order={:add_gap(1)} class="icon" aria-label="A tick toward right first">
      <Icon name={icons.chevron_right}/>
    </OrderButton>
    <input
      id="gap"
      type="range"
      min={-longest_gap}
      max={longest_gap}
      aria-valuetext={@words}
      value={Int(game.aim.gap())}
      on.input={game.set_gap(value)}
    />
  </div>
}
