// What a thump would do, found by playing it on a copy of the round. It tells only of each cup's
// first hop, and whether there's another, so that the echoes still hold some surprises.
import ./cup { Cup }
import ./floor
import ./level { Thump }
import ./round { Round }

pub data Prospect {
  // The cup at each step of its first hop. This is empty if it stays where it is.
  flight: List<Cup> = [],
  landed: Cup? = none,
  spill: Int = 0,
  hops_again: Bool = false,
}

// The strongest jolt that each cell gets, and a prospect for each cup.
pub data Forecast { jolts: List<F64>, prospects: List<Prospect> }

// This is none for a thump that would be refused. It's exported so that it can run as Wasm, which
// is quick enough to keep up with the pointer.
export fn of(take attempt: Round, thump: Thump) -> Forecast? {
  attempt.strike(thump) catch _ { return none }
  cups_before = attempt.tea_set.cups
  var jolts = floor.flat(), prospects = List.filled(cups_before.size, Prospect {})
  while attempt.stage() == :shaking {
    attempt.step()
    attempt.floor.record_strongest(edit jolts)
    for index, piece in attempt.tea_set.cups { prospects[index].follow(piece, cups_before[index]) }
  }

  Forecast { jolts, prospects }
}

fn Prospect.follow(edit self, piece: Cup, before_thump: Cup) {
  if @landed is not none {
    if piece.is_airborne() { @hops_again = true }
  } else if piece.is_airborne() {
    @flight.push(piece)
  } else if not @flight.is_empty() {
    @landed = piece
    @spill = before_thump.sips - piece.sips
  }
}

pub table Outlook | label: Str {
  stays           | "stays"
  hops            | "hops"
  lands           | "on target"
  echoes          | "hops again"
  spills          | "spills"
}

pub fn Prospect.outlook(self) -> Outlook {
  landed = @landed else return :stays
  if @spill > 0 { return :spills }
  if @hops_again { return :echoes }
  if landed.is_served() { :lands } else { :hops }
}
