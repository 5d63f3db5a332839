# Reviews

## 2027-01-09, of 0da62cd

I tried the built site in Chromium, and found two bugs. Neither loses anything that's saved.

**Tried, and found right.** I played 56 whole nights, over all seven days, three window shapes and
three frame rates, with careful, random and constant biting. A separate model checked each bite, the
time that each strand held, the numbers, threads, padlocks, warning colors, points, stars, the story's
things and the biggest slurp. By hand, with real mouse, key and touch events: double clicks on the
buttons that change the screen, a held Enter, keys after a notice is dismissed, negative and 64-bit
dream numbers, storage that's full, blocked or cut short, and Sunday on a processor slowed six times.

### Bug 1: a pause sends the firefly away if the mouse is over the picture

- **Input.** At 1280 by 800, open `?night=monday&dream=2` and click Start before the snout has moved.
  Point at the strand balloon–bat, and leave the mouse there. At 0.5 seconds press Esc, wait a second,
  and press Esc again.
- **Right answer.** The firefly is still on balloon–bat, and the snout gets there at 4.5 seconds, as
  it does with no pause. README.md says that "a pause changes nothing in the night", and that the mouse
  sends the firefly away by pointing off the picture.
- **What it did.** The firefly vanished at the pause, and stayed away until the mouse moved. The snout
  slowed down and took another way, and got to balloon–bat at 12.8 seconds. The picture hides the
  pointer at night, so nothing showed where the mouse was either.
- It's the same for a player who clicks Start, lets go of the mouse, and places the firefly with Up,
  Up, Up. If the mouse has never been on the page, the firefly stays.

### Bug 2: a bite's tune starts to play after the sound is turned off

- **Input.** With the sound on, open `?night=monday&dream=1` and start at once. Bite at 1 second,
  which takes the storm, and press M a quarter of a second later.
- **Right answer.** No new note. README.md says that the sounds are "silent once they're off", and
  that turning the sound off plays nothing.
- **What it did.** The sound died away, and then three new notes began, 0.39, 0.48 and 0.57 seconds
  after M. They peaked at 0.24 of full scale, where the snout's notes are 0.05 to 0.09, and took until
  1.7 seconds to fade. site/test/sounds.mjs doesn't look at the two seconds after the switch.

### For the owner to decide

- **On a real 1366 by 768 laptop, the firefly's rule is still out of sight.** With best points showing,
  bedtime needs 731 pixels. In a window of 1366 by 657, about what a browser's bars leave, that rule
  starts 14 pixels below the bottom, and has to be scrolled to. README.md admits this, but it's the
  snag that the ticket was about.
- **A friend's dream is easy to lose.** Open `?night=friday&dream=42` and click "Fri", which is
  already chosen. That deals another dream and clears the address, and Back doesn't return to it.
- **A link that's slightly off opens something else, with no word.** `?night=friday&dream=42.`, with a
  full stop, deals a random dream on each visit. `?night=Friday&dream=42` opens Monday for a new
  player. The address goes on naming the dream that was meant.
- **Two nights that end at the same instant in two tabs lose one's stars and points,** as README.md
  says. That happened four times of four, and not with a tenth of a second between them. I had to make
  both tabs think that they had the focus, so a player is unlikely to meet it.
