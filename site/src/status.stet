// The sentence under the picture, which says what's happening or what to do next.
import ./game
import ./rules/round { Refusal }

pub live line = match game.attempt.stage() {
  :aiming if game.is_ready => advice(game.refusal)
  :aiming => "Stand clear!"
  :shaking => "Press the floor to hurry the ripples along."
  :won => "Tea is served."
  :lost => "A cup has run dry."
}

table advice(refusal: Refusal?) -> Text {
  some(:off_the_floor) => "The weight needs open floor, clear of walls and pillars."
  some(:out_of_reach)  => "The crane only reaches inside the striped tape."
  some(:near_china)    => "Mind the china! Aim a little further off."
  else                 => "Press the floor, pull back and let go."
}
