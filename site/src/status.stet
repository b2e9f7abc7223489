// The sentence under the picture, which says what's happening or what to do next.
import ./aiming
import ./game
import ./rules/round { Fault, Refusal }

pub live line = match game.attempt.stage() {
  :aiming if game.is_ready => game.refusal.map(it => explained(it)) else advice()
  :aiming => "Stand clear!"
  :shaking => "Press the floor to hurry the ripples along."
  :won => "Tea is served."
  :lost => "A cup has run dry."
}

table complaint(fault: Fault) -> Text {
  :off_the_floor => "The weight needs open floor, clear of walls and pillars."
  :out_of_reach  => "The crane only reaches inside the striped tape."
  :near_crockery => "Mind the china! Aim a little further off."
  :over_a_cup    => "A cup would be under it as it lands."
  :wrong_weights => "This room's crane has other weights."
  :not_now       => "Wait for the floor to settle."
}

fn explained(refusal: Refusal) -> Text {
  words = complaint(refusal.fault)
  if game.aim.is_pair() {
    "The {refusal.side.name} weight can't land there. {words}"
  } else {
    words
  }
}

fn advice() -> Text {
  if game.aim.is_pair() {
    if aiming.is_taut {
      "Let go to keep this force. It won't swing yet."
    } else {
      "Press inside a tape to place its weight, and pull back for force. Then set the gap, and swing."
    }
  } else if aiming.is_taut {
    "Let go to swing, or go back to the mark to call it off."
  } else if aiming.is_pinned {
    "The mark is set. Pull back from it, or choose a force and swing."
  } else {
    "Press where the weight should land, pull back until the dots reach a saucer, and let go."
  }
}
