// The paper slip beside the picture, with the round's figures and its controls.
import icons { Icon }
import ./commands { Notch }
import ./game
import ./paint/labels { Badge }
import ./rules/cup { Cup, full }
import ./rules/forecast { Outlook }
import ./rules/level { Side, gap_in_words, least_force, longest_gap }

pub view Slip() {
  <aside class="slip" aria-label="This order">
    <hgroup>
      <h2>{game.attempt.level.name}</h2>
      <p>{game.attempt.level.advice}</p>
    </hgroup>
    <ul class="cups">
      rows = forecast.with_outlooks(game.attempt.tea_set.cups, game.foreseen)
      for index, (piece, outlooks) in rows key index {
        <CupRow
          piece={piece}
          badge={labels.badge_of(piece.kind, index, rows.size)}
          outlooks={outlooks}
        />
      }
    </ul>
    <Tally/>
    <Legend/>
    <Controls/>
  </aside>
}

view CupRow(piece: Cup, badge: Badge?, outlooks: [Outlook]) {
  <li class="kind-{piece.kind.name}">
    if badge is some(shown) {
      <b class="letter" style.background-color={shown.color}>{shown.letter}</b>
    } else {
      <Icon name={icons.coffee}/>
    }
    <span class="kind">{piece.kind.label}</span>
    if forecast.stays_served(piece, outlooks) {
      <span class="fate served">"served"</span>
    } else {
      <span class="fates">
        for coming in outlooks {
          <span class="fate fate-{coming.name}">{coming.label}</span>
        }
      </span>
    }
    <span class="sips" role="img" aria-label="{piece.sips} of {full} sips left">
      for sip in 0..full { <span class.gone={sip >= piece.sips}></span> }
    </span>
  </li>
}

view Tally() {
  <dl class="tally">
    <div>
      <dt>"Served"</dt>
      <dd>
        "{game.attempt.tea_set.served()} " <small>"of {game.attempt.tea_set.cups.size}"</small>
      </dd>
    </div>
    <div>
      <dt>"Thumps"</dt>
      <dd>"{game.attempt.thumps} " <small>"par {game.attempt.level.par()}"</small></dd>
    </div>
    <div>
      <dt>"Sips spilled"</dt>
      <dd>"{game.attempt.tea_set.spilled()}"</dd>
    </div>
  </dl>
}

view Legend() {
  <figure class="legend">
    <figcaption>"Shading shows what the floor will lift"</figcaption>
    <span>"nothing"</span>
    <span>"china"</span>
    <span>"teacups"</span>
    <span>"mugs"</span>
  </figure>
}

view Controls() {
  <div class="controls">
    if game.aim.is_pair() { <Weights on.choose={commands.run(:choose(value))}/> }
    <div class="force">
      <label for="force">"Force"</label>
      <input
        id="force"
        type="range"
        min={least_force}
        max={Int(game.aim.most_force())}
        value={Int(game.chosen_blow.force)}
        on.input={game.set_force(value)}
      />
      <b>"{game.chosen_blow.force}"</b>
    </div>
    if game.aim.is_pair() {
      <GapSlider on.tick={commands.run(:add_gap(value.ticks), keeps_focus: value.is_by_key)}/>
    }
    <button class="swing" disabled={not game.can_swing} on.click={commands.run(:swing)}>
      "Swing"
    </button>
    <div class="row">
      <button
        disabled={not commands.has_hint}
        data-tip={
          if game.aim.is_pair() {
            "Sets both marks for the first thump"
          } else {
            "Marks a good place for the first thump"
          }
        }
        on.click={commands.run(:hint)}
      >
        <Icon name={icons.hard_hat}/>"Hint"
      </button>
      <TakeBack on.press={commands.run(:take_back, keeps_focus: value)}/>
      <button on.click={commands.run(:start_over)}>
        <Icon name={icons.rotate_ccw}/>"Start over"
      </button>
    </div>
  </div>
}

// Space and Enter press a button with a click that has no count.
fn is_by_key(click: PointerEvent) -> Bool { click.click_count == 0 }

// `on.press` says whether it was pressed by key.
view TakeBack(on.press: Bool) {
  // A disabled button loses the focus, and then Space would swing. So while it's keeping the focus,
  // it only says that it's disabled.
  var is_keeping_focus = false

  <button
    id="take-back"
    disabled={not (game.can_take_back or @is_keeping_focus)}
    aria-disabled={not game.can_take_back}
    data-tip="Puts the cups back, but not their tea"
    on.click={
      @is_keeping_focus = is_by_key(event)
      on.press(@is_keeping_focus)
    }
    on.blur={
      // Going to another window is a blur too, but the focus is still here on coming back.
      if not commands.is_focus_on("#take-back") { @is_keeping_focus = false }
    }
  >
    <Icon name={icons.undo_2}/>"Take back"
  </button>
}

view Weights(on.choose: Side) {
  <div class="weights segmented" role="group" aria-label="Chosen weight">
    for side in Side.all {
      blow = game.aim.blow(side)
      <button aria-pressed={side == game.chosen} on.click={on.choose(side)}>
        <b>"{side.name} {blow.force}"</b>
        " "
        <small>"at ({blow.spot.column}, {blow.spot.row})"</small>
      </button>
    }
  </div>
}

data Tick { ticks: Notch, is_by_key: Bool }

view GapSlider(on.tick: Tick) {
  live words = gap_in_words(game.aim.gap())

  fn tick(ticks: Notch, click: PointerEvent) {
    on.tick(Tick { ticks, is_by_key: is_by_key(click) })
  }

  <div class="gap">
    <label for="gap">"Gap"</label>
    <button class="icon" aria-label="A tick toward left first" on.click={tick(-1, event)}>
      <Icon name={icons.chevron_left}/>
    </button>
    <b>{@words}</b>
    <button class="icon" aria-label="A tick toward right first" on.click={tick(1, event)}>
      <Icon name={icons.chevron_right}/>
    </button>
    <input
      id="gap"
      type="range"
      min={-longest_gap}
      max={longest_gap}
      aria-valuetext={@words}
      value={Int(game.aim.gap())}
      on.input={game.set_gap(value)}
    />
  </div>
}
