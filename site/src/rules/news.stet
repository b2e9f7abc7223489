// What has just happened in a round, for the effects and the sound to react to.
import ./cup { Cup, Sips }
import ./level { Blow }
import ./vector { Vector }

pub type News =
  | thumped(Blow)
  | tossed(Cup)
  | landed(piece: Cup, touchdown: Vector)
  | spilled(piece: Cup, sips: Sips)
  | won
  | lost

pub fn between(before: [Cup], after: [Cup]) -> List<News> {
  require before.size == after.size
  claim every item in result { item is not :thumped(_) }

  var found = List<News>()
  for index, piece in after {
    was = before[index]
    if piece.is_airborne() and not was.is_airborne() { found.push(:tossed(piece)) }
    if was.is_airborne() and not piece.is_airborne() { found.push(:landed(piece, was.position)) }
    if piece.sips < was.sips { found.push(:spilled(piece, was.sips - piece.sips)) }
  }

  found
}
