# Reviews

## 2027-01-08, after Take back

I drove the built site in Chromium by mouse, keys and emulated touch, at about 20 window sizes.

- **Take back:** twice over, during a pull, during a drag of the gap's slider, behind How to play, after a spill and with the card up. Each did as the ticket says.
- **Random play in all fourteen rooms:** 168 thumps and 78 take-backs on the page, and 5,600 thumps on the rules alone. Every warning came true to the sip. On the rules, no cup entered a wall or stood in another, and a thump that was taken back and swung again ended in the same places.
- **Saved stars:** two tabs, a reload while the floor shook, and storage that's full or blocked. The tabs and the reload lost none. Without storage the game plays on, and when it's full the page says that it couldn't save.

### Bugs

**1. On a small phone held sideways, the picture fills the screen, and trying to scroll to the controls swings the weight.**

- Input: a touch screen of 592 by 280. Tap room 4, and swipe up from (296, 220) to (296, 80) to get to the controls.
- Right: README.md says, "On a phone that's held sideways, the picture shrinks to leave room for the sentence under it." The player should see the whole floor, and be able to reach the controls without swinging.
- Seen: the picture is 579 by 371, and covers all of the screen but 6 pixels at each side. The front of the floor, the sentence, the rooms and every button are out of sight. The swipe swings at force 73, spills 8 sips and loses the round. The picture is taller than the screen at 568 by 320 and 620 by 340 too, and Start over brings it back to fill the screen.
- At 640 by 300 and 667 by 320 the picture fits, but the sentence is cut off: it runs to 350 and 359 pixels down. It's whole at 640 by 360, 667 by 375 and the ticket's 800 by 380.

**2. After the browser resets its graphics, the café vanishes and the picture smears.**

- Input: open room 1 with a GPU-drawn canvas, and have the browser lose and restore it, as it does when a graphics driver resets. I started Chromium with `--enable-gpu --use-angle=swiftshader --enable-unsafe-swiftshader --ignore-gpu-blocklist --enable-gpu-rasterization`, and sent `Browser.crashGpuProcess` over the DevTools protocol. Then choose room 2, and move the mouse across the floor.
- Right: the whole picture is back once the browser has restored the canvas, since the round goes on and the player aims by it.
- Seen: the walls, boards, sky and jib are gone, and the weight's chain leaves a copy of itself in every frame. Rooms 3 and 4 stay blank too. In room 5, the shading was gone as well, the tape was filled solid yellow, and Start over didn't help. Resizing the window mended it, and so did going from room 5 to room 6. No stars or thumps were lost.

### For the owner to decide

- **A second Space on Take back swings again.** In First Order, swing (40, 42) 10 and then (40, 42) 55, which spills a sip. Tab to Take back, and press Space twice. The first press takes back, and moves the focus to the floor. The second swings the same thump, and spills another sip for good. How to play says, "Press it again to go further back." The gap's buttons do the same: two presses of Space give one tick and a swing. Moving the focus looks deliberate, and U, A and D aren't affected.
- **Thumps that were taken back can lose the round.** This follows from README.md's open question about tea. In First Order, swing (40, 42) 50 and take it back, four times. The fifth swing ends in "Not a drop left", with 1 thump on the slip. The slip warns of each spill, but not that the last will empty the cup.
