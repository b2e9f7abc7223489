import ./helpers { played, simple }
import ./level { Blow }
import ./levels { mind_your_head }

const serving = Thump(40, 40, 33)

fn news_of(edit play: Play, steps: Int) -> List<News> {
  var heard = List<News>()
  for _ in 0..steps { heard += play.step(simple.opening, :left, Vector {}) }

  heard
}

test "a win is announced once, after the thump and the hop" {
  var play = Play(simple)
  play.swing(serving)
  expect news_of(edit play, 600) is [:thumped(_), :tossed(_), :landed(_, _), :won]
}

test "a loss is announced once, at the end" {
  var play = Play(simple)
  play.swing(Thump(50, 40, 100))
  heard = news_of(edit play, 600)
  expect heard.filter(it => it is :won | :lost) == [:lost] and heard is [.., :lost]
}

test "a second swing does nothing while the weight falls, the floor shakes or the round is over" {
  var play = Play(simple)
  play.swing(serving)
  var heard = news_of(edit play, each(0, 41, 42, 200, 600))
  play.swing(Thump(50, 40, 100))
  heard += news_of(edit play, 600)
  expect heard.filter(it => it is :thumped(_)) == [:thumped(serving.first())]
}

test "a pair lands whole and on time, however the player aims and swings meanwhile" (aim: Thump) {
  set_time_limit(120s)
  (left, right, gap) = (Blow(25, 62, 40), Blow(59, 47, 48), each(-55, 0, 1, 60))
  var play = Play(mind_your_head), landings = List<(Int, Blow)>()
  play.swing(Thump.paired(left, right, gap))
  for step in 1..=falling_steps + gap.abs() + 20 {
    play.swing(aim)
    for item in play.step(aim, :right, Vector(9.0, 4.0)) {
      :thumped(blow) = item else continue
      landings.push((step, blow))

      // A weight is seen to touch its mark in the very step in which it dents the floor.
      ball = play.balls[if blow == left { 0 } else { 1 }]
      expect ball.height == 0.0 and ball.position.distance_to(blow.spot.center()) < 0.001
    }
  }

  expect landings
    == if gap <= 0 { [(42, left), (42 - gap, right)] } else { [(42, right), (42 + gap, left)] }
  expect play.attempt.outcome() == played(mind_your_head, [Thump.paired(left, right, gap)])
}

test "a refused pair drops neither weight" {
  var play = Play(mind_your_head)
  play.swing(Thump.paired(Blow(28, 40, 24), Blow(54, 40, 10), -38))
  expect play.is_ready() and news_of(edit play, 200).is_empty()
}
