// What a thump earns if the player doesn't stay to watch it.
import random
import test_tabs { BrowserTab, becomes_true, css, wait }
import ./player {
  choose_room, has_card, is_shaking, open_cafe, open_room, stars_of, status, swing_thump, tally,
  wait_for_calm,
}
import ./rules/helpers { played }
import ./rules/level { Blow, Thump }
import ./rules/levels { first_order, mind_your_head, off_the_wall, tea_for_two }
import ./rules/stars { earned_by }

with test_tabs

type Exit = choose_a_room | start_over | reload

fn leave(tab: BrowserTab, exit: Exit) {
  match exit {
    :choose_a_room => choose_room(tab, tea_for_two)
    :start_over => tab.click("Start over")
    :reload => tab.reload()
  }
}

test "a win is kept by a player who leaves once the cup is served, or just after the thump" {
  set_time_limit(120s)
  (force, stars, seen) = each((39, 3, "1 of 1"), (39, 3, "0 of 1"), (45, 2, "1 of 1"))
  tab = open_cafe()
  swing_thump(tab, Thump(40, 42, force))
  expect becomes_true(3s, () => is_shaking(tab) and tally(tab)[0] == seen)
  leave(tab, each(Exit.choose_a_room, Exit.start_over, Exit.reload))
  expect stars_of(tab, first_order) == stars and tally(tab)[1] == "0 par 1" and not has_card(tab)

  wait_for_calm()
  expect stars_of(tab, first_order) == stars
    and stars_of(tab, tea_for_two) == 0
    and not has_card(tab)
}

test "leaving while the weight is falling earns nothing" {
  set_time_limit(120s)
  tab = open_cafe()
  swing_thump(tab, Thump(40, 42, 39))
  wait(200ms)
  expect status(tab) == "Stand clear!"
  leave(tab, each(Exit.choose_a_room, Exit.start_over, Exit.reload))
  wait_for_calm()
  expect stars_of(tab, first_order) == 0
}

test "leaving before an echo tosses the cup off its saucer earns nothing" {
  set_time_limit(120s)
  tab = open_cafe()
  tab.set_frame_rate(30)
  choose_room(tab, off_the_wall)
  swing_thump(tab, Thump(22, 12, 91))
  expect becomes_true(3s, () => tally(tab)[0] == "1 of 1")
  leave(tab, each(Exit.choose_a_room, Exit.start_over, Exit.reload))
  expect stars_of(tab, off_the_wall) == 0
}

test "a player who stays sees the new stars only with the card" {
  set_time_limit(120s)
  tab = open_cafe()
  for (force, before, after) in [(45, 0, 2), (39, 2, 3)] {
    swing_thump(tab, Thump(40, 42, force))
    expect becomes_true(4s, () => stars_of(tab, first_order) != before or has_card(tab))
    expect stars_of(tab, first_order) == after and has_card(tab)
    tab.click("Try again")
  }
}

// The last thump is near the solution's, so that some win, some win with a spill, and some miss.
test "in any room, a thump that has landed earns its stars, however and whenever it's left" {
  set_time_limit(120s)
  seed = each(0..2 * levels.all.size)
  var dice = random.new(u64(seed))
  puzzle = levels.all[seed % levels.all.size]
  (opening, ideal) = (puzzle.solution[..puzzle.par() - 1], puzzle.solution[puzzle.par() - 1])
  var last = ideal
  last.set_force(:left, ideal.blow(:left).force - 3 + dice.below(12))

  tab = open_room(puzzle, after: opening)
  swing_thump(tab, last)
  expect becomes_true(1s, () => is_shaking(tab))
  wait(200ms * dice.below(16))

  // Closing the tab is a way to leave too.
  if Exit.all.get(seed % (Exit.all.size + 1)) is some(exit) { leave(tab, exit) }
  tab.close()

  earned = earned_by(played(puzzle, opening + [last]))
  later = open_cafe()
  expect stars_of(later, puzzle) == earned and later.count(css("nav .earned")) == earned
}

// Its weights land 350 and 808 milliseconds after the swing.
const winning_pair = Thump.paired(Blow(25, 62, 40), Blow(59, 47, 48), -55)

test "a pair earns its stars once its first weight has landed, and the second lands in no new round" {
  set_time_limit(120s)
  (delay, thumps, stars) = each((200ms, "0 par 1", 0), (600ms, "1 par 1", 3))
  tab = open_room(mind_your_head)
  swing_thump(tab, winning_pair)
  wait(delay)
  expect tally(tab)[1] == thumps
  leave(tab, each(Exit.choose_a_room, Exit.start_over, Exit.reload))
  for _ in 0..5 {
    wait(200ms)
    expect stars_of(tab, mind_your_head) == stars
      and tally(tab)[1] == "0 par 1"
      and tab.is_enabled("Swing")
  }
}

test "a pair's stars still wait for the card once its second weight has landed" {
  set_time_limit(120s)
  tab = open_room(mind_your_head)
  swing_thump(tab, winning_pair)
  expect becomes_true(5s, () => stars_of(tab, mind_your_head) != 0 or has_card(tab))
  expect stars_of(tab, mind_your_head) == 3 and has_card(tab)
}
