# Reviews

## 2027-01-08, after Take back

I drove the built site in Chromium by mouse, keys and emulated touch, at about 20 window sizes.

- **Take back:** twice over, during a pull, during a drag of the gap's slider, behind How to play, after a spill and with the card up. Each did as the ticket says.
- **Random play in all fourteen rooms:** 168 thumps and 78 take-backs on the page, and 5,600 thumps on the rules alone. Every warning came true to the sip. On the rules, no cup entered a wall or stood in another, and a thump that was taken back and swung again ended in the same places.
- **Saved stars:** two tabs, a reload while the floor shook, and storage that's full or blocked. The tabs and the reload lost none. Without storage the game plays on, and when it's full the page says that it couldn't save.

### Bugs

**1. On a small phone held sideways, the picture fills the screen, and trying to scroll to the controls swings the weight.**

- Input: a touch screen of 592 by 280. Tap room 4, and swipe up from (296, 220) to (296, 80) to get to the controls.
- Right: README.md says, "On a phone that's held sideways, the picture shrinks to leave room for the sentence under it." The player should see the whole floor, and be able to reach the controls without swinging.
- Seen: the picture is 579 by 371, and covers all of the screen but 6 pixels at each side. The front of the floor, the sentence, the rooms and every button are out of sight. The swipe swings at force 73, spills 8 sips and loses the round. The picture is taller than the screen at 568 by 320 and 620 by 340 too, and Start over brings it back to fill the screen.
- At 640 by 300 and 667 by 320 the picture fits, but the sentence is cut off: it runs to 350 and 359 pixels down. It's whole at 640 by 360, 667 by 375 and the ticket's 800 by 380.

**2. After the browser resets its graphics, the café vanishes and the picture smears.**

- Input: open room 1 with a GPU-drawn canvas, and have the browser lose and restore it, as it does when a graphics driver resets. I started Chromium with `--enable-gpu --use-angle=swiftshader --enable-unsafe-swiftshader --ignore-gpu-blocklist --enable-gpu-rasterization`, and sent `Browser.crashGpuProcess` over the DevTools protocol. Then choose room 2, and move the mouse across the floor.
- Right: the whole picture is back once the browser has restored the canvas, since the round goes on and the player aims by it.
- Seen: the walls, boards, sky and jib are gone, and the weight's chain leaves a copy of itself in every frame. Rooms 3 and 4 stay blank too. In room 5, the shading was gone as well, the tape was filled solid yellow, and Start over didn't help. Resizing the window mended it, and so did going from room 5 to room 6. No stars or thumps were lost.

### For the owner to decide

- **A second Space on Take back swings again.** In First Order, swing (40, 42) 10 and then (40, 42) 55, which spills a sip. Tab to Take back, and press Space twice. The first press takes back, and moves the focus to the floor. The second swings the same thump, and spills another sip for good. How to play says, "Press it again to go further back." The gap's buttons do the same: two presses of Space give one tick and a swing. Moving the focus looks deliberate, and U, A and D aren't affected.
- **Thumps that were taken back can lose the round.** This follows from README.md's open question about tea. In First Order, swing (40, 42) 50 and take it back, four times. The fifth swing ends in "Not a drop left", with 1 thump on the slip. The slip warns of each spill, but not that the last will empty the cup.

## 2027-01-08, where that review didn't look

I drove the built site in Chromium, and played the rules from a test that isn't committed. Touch and high contrast were emulated. I didn't try the two bugs above again.

- **Crowded cups:** 92,000 thumps in ten rooms, steered to herd the cups together. About a quarter left two cups within 7 cells. No cup entered a wall or stood in another. I checked the forecast of every fourth thump, and its sips, and the resting place of each cup that hopped at most once, were right.
- **The player's settings:** high contrast, dark mode, larger type, no WebAssembly, Caps Lock and a Russian keyboard.
- **Gestures:** a pinch, a double tap on the card's buttons at nine screen sizes, a pull that ends outside the window, Enter held through a win, and a win behind How to play.
- **Long and slow play:** 3,000 forecasts in a row, at 15 to 20 ms each, didn't grow the Wasm's memory. With the processor six times slower, a thump still took about 3 seconds. Leaving the page in mid-thump and coming Back lost no stars, nor any that were saved meanwhile.

### Bugs

**1. In high contrast, rooms that were never played show three stars, and the card shows none.**

- Input: turn on forced colors, as a Windows contrast theme does. I used DevTools' emulation of `forced-colors: active`. With nothing saved, swing (40, 42) 45 in First Order, which wins two stars. Look at the card, and then reload.
- Right: the card and room 1's button show two stars, and the other rooms none. README.md says, "The browser keeps your best in each room", and that row is the only place to see it.
- Seen: the card has an empty space for its stars, though its words are right. After the reload, room 1 and rooms 3 to 14 each show the same three solid stars. Only the room that's being played shows its true score. The saved scores are right.
- The legend also loses its four colors, so nothing says what the floor's shades mean. A full cup's drops are all hollow, which otherwise means spilled, and a spilled one is only fainter.

### For the owner to decide

- **A pinch on the picture swings the weight.** At 360 by 740 in First Order, put one finger on (52, 42) and another 40 pixels to its right, spread each by 90 pixels, and lift them. Nothing zooms. The weight swings at force 48 and spills 3 sips, which Take back doesn't return. A test says that a second finger doesn't disturb a pull, so this may be deliberate, but the cups are small enough there to invite a pinch.
- **Without WebAssembly, the page is blank and doesn't say why.** Some browsers' stricter security modes turn it off. I started Chromium with `--js-flags=--jitless`. Only the console says "WebAssembly is not defined", and README.md doesn't list it as a need.
- **A pillar can hide the mark or a cup's landing.** In In the Shade, aim at (36, 14) 10. The slip says that the china cup hops, but its landing is wholly behind the pillar. In Rush Hour, a mark at (80, 40) is allowed, and only its tips show. A pillar turns see-through for a cup or a saucer, but not for these.
- **After a click on the sound switch or How to play, Space doesn't swing.** Click to turn the sound off, move the mouse to aim, and press Space: the sound comes back on. After "Back to the café", Space opens the guide again. A click on the floor mends it. The slip's buttons and the rooms hand Space back to the floor.
- **On a phone, a double tap on the card changes the next round's gap.** At 360 by 740, win Rush Hour and tap Next room twice. The second tap lands on the slider, so Heave Together opens at "right first by 21" in place of "together". Nothing swings.
