import ./helpers { simple }

const serving = Thump(40, 40, 33)

fn news_of(edit play: Play, steps: Int) -> List<News> {
  var heard = List<News>()
  for _ in 0..steps { heard += play.step(simple.opening, Vector {}) }

  heard
}

test "a win is announced once, after the thump and the hop" {
  var play = Play(simple)
  play.swing(serving)
  expect news_of(edit play, 600) is [:thumped(_), :tossed(_), :landed(_, _), :won]
}

test "a loss is announced once, at the end" {
  var play = Play(simple)
  play.swing(Thump(50, 40, 100))
  heard = news_of(edit play, 600)
  expect heard.filter(it => it is :won | :lost) == [:lost] and heard is [.., :lost]
}

test "a second swing does nothing while the weight falls, the floor shakes or the round is over" {
  var play = Play(simple)
  play.swing(serving)
  var heard = news_of(edit play, each(0, 41, 42, 200, 600))
  play.swing(Thump(50, 40, 100))
  heard += news_of(edit play, 600)
  expect heard.filter(it => it is :thumped(_)) == [:thumped(serving.first())]
}
