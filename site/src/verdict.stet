// The card that ends a round.
import ./commands { enter_room }
import ./game
import ./progress
import ./rules/levels
import ./rules/stars { Goal, most_stars }

pub view Card() {
  live is_won = game.attempt.stage() == :won
  live is_all_served = not progress.best.has(0)
  live next_index = if game.level_index + 1 < levels.all.size {
    game.level_index + 1
  } else {
    progress.first_unserved()
  }

  <section class="verdict" aria-label="How the round went">
    if @is_won {
      <h2>"Tea is served!"</h2>
      <ul>
        for goal in Goal.all { <Star goal={goal}/> }
      </ul>
      if @is_all_served {
        <p>
          "Every room has had its tea. You have {progress.best.sum()} of {most_stars * levels.all.size} stars."
        </p>
      }
    } else {
      <h2>"Not a drop left"</h2>
      <p>"Nobody orders an empty cup. Swing more gently, or from further off."</p>
    }
    <div class="row">
      <button
        class.primary={not @is_won}
        autofocus={not @is_won}
        on.click={enter_room(game.level_index)}
      >
        "Try again"
      </button>
      if @is_won {
        <button class="primary" autofocus on.click={enter_room(@next_index)}>"Next room"</button>
      }
    </div>
  </section>
}

view Star(goal: Goal) {
  live is_met = goal.is_met_by(game.attempt)

  <li class.met={@is_met}>
    <span class="star" role="img" aria-label={if @is_met { "Earned" } else { "Missed" }}></span>
    {goal.label}
  </li>
}
