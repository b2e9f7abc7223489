import ./game
import ./rules/level { least_force, most_force }
import ./stage

view Page() {
  <main>
    <stage.Cafe/>
    <input
      type="range"
      aria-label="Force"
      min={least_force}
      max={most_force}
      value={Int(game.aim.force)}
      on.input={game.set_force(value)}
    />
    <button disabled={not game.can_swing} on.click={game.swing()}>"Swing"</button>
    <p>"{game.attempt.tea_set.served()} served"</p>
  </main>
}
