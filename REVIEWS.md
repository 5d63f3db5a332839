# Reviews

## 2027-01-09, of 0da62cd

I tried the built site in Chromium, and found two bugs. Neither loses anything that's saved.

**Tried, and found right.** I played 56 whole nights, over all seven days, three window shapes and
three frame rates, with careful, random and constant biting. A separate model checked each bite, the
time that each strand held, the numbers, threads, padlocks, warning colors, points, stars, the story's
things and the biggest slurp. By hand, with real mouse, key and touch events: double clicks on the
buttons that change the screen, a held Enter, keys after a notice is dismissed, negative and 64-bit
dream numbers, storage that's full, blocked or cut short, and Sunday on a processor slowed six times.

### Bug 1: a pause sends the firefly away if the mouse is over the picture

- **Input.** At 1280 by 800, open `?night=monday&dream=2` and click Start before the snout has moved.
  Point at the strand balloon–bat, and leave the mouse there. At 0.5 seconds press Esc, wait a second,
  and press Esc again.
- **Right answer.** The firefly is still on balloon–bat, and the snout gets there at 4.5 seconds, as
  it does with no pause. README.md says that "a pause changes nothing in the night", and that the mouse
  sends the firefly away by pointing off the picture.
- **What it did.** The firefly vanished at the pause, and stayed away until the mouse moved. The snout
  slowed down and took another way, and got to balloon–bat at 12.8 seconds. The picture hides the
  pointer at night, so nothing showed where the mouse was either.
- It's the same for a player who clicks Start, lets go of the mouse, and places the firefly with Up,
  Up, Up. If the mouse has never been on the page, the firefly stays.

### Bug 2: a bite's tune starts to play after the sound is turned off

- **Input.** With the sound on, open `?night=monday&dream=1` and start at once. Bite at 1 second,
  which takes the storm, and press M a quarter of a second later.
- **Right answer.** No new note. README.md says that the sounds are "silent once they're off", and
  that turning the sound off plays nothing.
- **What it did.** The sound died away, and then three new notes began, 0.39, 0.48 and 0.57 seconds
  after M. They peaked at 0.24 of full scale, where the snout's notes are 0.05 to 0.09, and took until
  1.7 seconds to fade. site/test/sounds.mjs doesn't look at the two seconds after the switch.

### For the owner to decide

- **On a real 1366 by 768 laptop, the firefly's rule is still out of sight.** With best points showing,
  bedtime needs 731 pixels. In a window of 1366 by 657, about what a browser's bars leave, that rule
  starts 14 pixels below the bottom, and has to be scrolled to. README.md admits this, but it's the
  snag that the ticket was about.
- **A friend's dream is easy to lose.** Open `?night=friday&dream=42` and click "Fri", which is
  already chosen. That deals another dream and clears the address, and Back doesn't return to it.
- **A link that's slightly off opens something else, with no word.** `?night=friday&dream=42.`, with a
  full stop, deals a random dream on each visit. `?night=Friday&dream=42` opens Monday for a new
  player. The address goes on naming the dream that was meant.
- **Two nights that end at the same instant in two tabs lose one's stars and points,** as README.md
  says. That happened four times of four, and not with a tenth of a second between them. I had to make
  both tabs think that they had the focus, so a player is unlikely to meet it.

## 2027-01-09, of 5fbb32e

A second review, of what the one above left out: how the page meets a device and a browser. I found
one more bug, which loses nothing that's saved. The code hasn't changed, so bugs 1 and 2 are still open.

**Tried, and found right.** In Chromium, on the built site: two fingers at once, a long press on Bite,
and double taps on Pause, "Dream it again" and "On to Thursday" at seven sizes. Keys after a click on
the picture, the text or the pause's backdrop, and Esc eight times running. Windows from 568 by 270 to
3440 by 1000, and reduced motion. A page brought back by Back after another tab had set a best, and
storage cleared during a night. Fifteen nights in one tab, with no errors, and memory level at about
4 MB. I didn't check the rules against a model again.

### Bug 3: turning a phone upright puts the Bite button off the screen

- **Input.** Use Chromium's phone emulation, with touch. That's `mobile: true` in
  `Emulation.setDeviceMetricsOverride`. At 844 by 390, open `?night=friday&dream=42` and tap Start.
  Then turn the phone upright, to 390 by 664.
- **Right answer.** The game fits the screen, as it does on a phone that was upright all along: the
  whole web, the warning, and the Bite button at 594 to 650 pixels down. README.md says that from 320
  by 568 up the numbers are whole, and that touching a strand sends the firefly there.
- **What it did.** The picture was drawn for a screen of 719 by 1225, and stayed so. The Bite button
  was at 1149 pixels down, on a screen of 664. The warning, the bed and five of the eleven things were
  out of sight or cut off. Swiping didn't scroll, and a finger has no other way to bite, so the night
  ran on with no way to play it. A touch at (200, 250) put the firefly at (36, 250).
- Pausing and going on didn't mend it, nor did pausing before the turn. The picture kept its wrong
  width through the morning and the next bedtime. Turning the phone on its side again did mend it.
- The button was off the screen at 412 by 783, 360 by 640 and 320 by 568 too, but not on a tablet.
- A turn at bedtime spoils the night that follows as well. The clock and the Pause button were then
  above the top of the screen, and the firefly landed 45 pixels to the left of the finger.
- A desktop window that's resized in the same way is right. I had no real phone to try.

### For the owner to decide

- **A stylus bites when it's meant to steer.** On a tablet, bedtime says "Touch a strand to send it
  there", and to bite with the Bite button. But a pen's tap anywhere on the picture bites the lit
  strand, as a mouse's click does, and so could cost a treat.
- **In a light high-contrast theme, the Pause and sound buttons can hardly be seen.** With forced
  colors, they're black on the night sky.
- **A night that's left for another page in the same tab comes back unpaused.** Go to another address
  during a night, and then Back. No time is lost meanwhile, but there's no pause to come back to, as
  there is after going to another tab.
- **M doesn't switch the sound on a Russian keyboard layout,** where that key types "ь".
- **Large text is cut off in places.** With the browser's font at 24 pixels, the warning's third line
  runs off the bottom at 390 by 664. At 320 by 180, which is 1280 by 720 zoomed to 400%, the week's
  days overlap and the morning's stars can't be seen. That's smaller than README.md promises.
