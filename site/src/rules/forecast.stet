// What a thump would do, found by playing it on a copy of the round. It tells of all that each cup
// will spill, but shows only its first hop, so that the echoes still hold some surprises.
import ./cup { Cup, Sips }
import ./floor
import ./level { Level, Thump }
import ./room { columns, rows }
import ./round { Round }
import ./vector { Vector }

pub data Waypoint { position: Vector, height: F64 }
pub data Landing { position: Vector, is_served: Bool }

// The flight and the landing are the first hop's, and a cup that stays where it is has neither. The
// spill is the whole thump's.
pub data Prospect {
  flight: List<Waypoint> = [],
  landing: Landing? = none,
  hops_again: Bool = false,
  spill: Sips = 0,
}

// The strongest jolt that each cell gets, and a prospect for each cup.
pub data Forecast { jolts: List<F64>, prospects: List<Prospect> } where jolts.size == columns * rows

// This is none for a thump that would be refused.
pub fn of(attempt: Round, thump: Thump) -> Forecast? {
  claim never panics
  claim terminates
  claim (result is none) == (attempt.refusal(thump) is not none)
  claim if result is some(foreseen) { foreseen.prospects.size == attempt.tea_set.cups.size }

  // No cup is forecast to spill more than it has left.
  claim if result is some(foreseen) {
    every i, piece in attempt.tea_set.cups { foreseen.prospects[i].spill <= piece.sips }
  }

  if attempt.refusal(thump) is not none { return none }
  cups = attempt.tea_set.cups
  var foreseen =
    rehearse(Level { ..attempt.level, cups: cups.map(it => (it.kind, it.position)) }, thump)

  // The rehearsal's cups were full, and the real ones may have less to lose.
  for index, edit prospect in foreseen.prospects {
    prospect.spill = min(prospect.spill, cups[index].sips)
  }

  foreseen
}

// This runs as Wasm to keep up with the pointer, so it takes plain data in place of a Round.
export fn rehearse(puzzle: Level, thump: Thump) -> Forecast {
  // Each cup's spill is all that it has lost by the time the floor is at rest.
  spec ending = Round.rehearsing(puzzle, thump).outcome()
  claim result.prospects.size == ending.tea_set.cups.size
  claim every i, piece in ending.tea_set.cups { result.prospects[i].spill == 5 - piece.sips }

  var attempt = Round.rehearsing(puzzle, thump)
  var jolts = floor.flat(), prospects = List.filled(puzzle.cups.size, Prospect {})
  while attempt.stage() == :shaking {
    invariant identical(attempt.outcome(), ending)
    decreases attempt.most_steps_left()

    attempt.step()
    attempt.floor.record_strongest(edit jolts)
    for index, piece in attempt.tea_set.cups { prospects[index].follow(piece) }
  }

  for index, piece in attempt.tea_set.cups { prospects[index].spill = piece.spilled() }

  Forecast { jolts, prospects }
}

fn Prospect.follow(edit self, piece: Cup) {
  if @landing is not none {
    if piece.is_airborne() { @hops_again = true }
  } else if piece.is_airborne() {
    @flight.push(Waypoint { position: piece.position, height: piece.height() })
  } else if not @flight.is_empty() {
    @landing = Landing { position: piece.position, is_served: piece.is_served() }
  }
}

pub table Outlook | label: Str {
  stays           | "stays"
  hops            | "hops"
  lands           | "on target"
  echoes          | "hops again"
  spills          | "spills"
}

// All that the slip says of a cup, with the gravest first.
pub fn Prospect.outlooks(self) -> List<Outlook> {
  claim result.has(:spills) == (@spill > 0)
  claim result.has(:echoes) == @hops_again
  claim result.size > 0 and (result[0] == :spills) == result.has(:spills)

  // Each cup with no warning gets just one word, and it's the right one. So a cup that's called on
  // target is forecast to end the thump on a saucer, and to spill nothing.
  claim match @landing {
    _ if @spill > 0 or @hops_again =>
      result == [:spills] or result == [:echoes] or result == [:spills, :echoes]
    none => result == [:stays]
    some(landing) => result == [if landing.is_served { :lands } else { :hops }]
  }

  var warnings = List<Outlook>()
  if @spill > 0 { warnings.push(:spills) }
  if @hops_again { warnings.push(:echoes) }
  if not warnings.is_empty() { return warnings }
  landing = @landing else return [:stays]
  if landing.is_served { [:lands] } else { [:hops] }
}

// The slip's rows. Each cup is beside its own outlooks, and has none if there's no forecast.
pub fn with_outlooks(cups: [Cup], foreseen: Forecast?) -> List<(Cup, List<Outlook>)> {
  require if foreseen is some(known) { known.prospects.size == cups.size }
  claim result.size == cups.size
  claim every i, (piece, outlooks) in result {
    identical(piece, cups[i])
      and if foreseen is some(known) {
        outlooks == known.prospects[i].outlooks()
      } else {
        outlooks.is_empty()
      }
  }

  var pairs = List<(Cup, List<Outlook>)>()
  for index, piece in cups {
    pairs.push((piece, foreseen.map(it => it.prospects[index].outlooks()) else []))
  }

  pairs
}

// The slip calls a cup "served" in place of its outlooks, if it's going to stay on its saucer.
pub fn stays_served(piece: Cup, outlooks: [Outlook]) -> Bool {
  claim if result { piece.footing is :saucer(_) }
  claim if any coming in outlooks { coming != :stays } { not result }
  claim if piece.footing is :saucer(_) and (outlooks.is_empty() or outlooks == [:stays]) { result }

  piece.is_served() and outlooks.all(coming => coming == :stays)
}

// What's written on the floor where a cup lands. It's empty if there's nothing to warn of.
pub fn Prospect.warning(self) -> Text {
  claim result.starts_with("spills ") == (@spill > 0)
  claim result.ends_with("and again…") == @hops_again
  claim @spill > 0 or result == "" or result == "and again…"
  claim if @spill > 0 { result.starts_with("spills {@spill} sip") }

  if @spill == 0 {
    return if @hops_again { "and again…" } else { "" }
  }

  spills = "spills {@spill.with_noun("sip", "sips")}"
  if @hops_again { "{spills}, and again…" } else { spills }
}
