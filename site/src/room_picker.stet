// A button for each room, with the stars that it has earned.
import ./commands { enter_room }
import ./game
import ./rules/levels
import ./rules/stars { most_stars }

pub view Rooms() {
  <nav aria-label="Rooms">
    for index, puzzle in levels.all key index {
      earned = game.stars_shown(index)
      <button
        class="plain"
        aria-label="Room {index + 1}: {puzzle.name}, {earned.with_noun("star", "stars")}"
        aria-current={index == game.level_index}
        data-tip={puzzle.name}
        on.click={enter_room(index)}
      >
        <b>"{index + 1}"</b>
        <small>
          for star in 0..most_stars { <span class.earned={star < earned}>"★"</span> }
        </small>
      </button>
    }
  </nav>
}
