// What a mouse, a finger or a pen does on the picture.
import browser
import ./firefly
import ./game

// A pause's dialog comes between the picture and the pointer, which then seems to have left it.
live is_listening = game.phase is :bedtime | :dreaming

// Chromium drags the mouse's pointer along behind a pen, and says that the mouse has left when only
// the pen has. It reports no moves or presses for that pointer, so those tell which is in use.
var is_mouse_in_use = true

fn is_mouse(event: PointerEvent) -> Bool { not event.touch and not event.pen }

// A finger or a pen only moves the firefly, and bites with the button.
pub fn press(event: PointerEvent) {
  // On the picture, only the main button of a mouse bites.
  claim before game.bite() { event.button == 0 and not event.touch and not event.pen }

  @is_mouse_in_use = is_mouse(event)
  if not @is_listening { return }

  // The second half of a double click on "Keep dreaming" lands here.
  if game.stands_still and is_mouse(event) { return }
  firefly.follow(event)
  if event.button == 0 and is_mouse(event) { game.bite() }
}

pub fn move(event: PointerEvent) {
  @is_mouse_in_use = is_mouse(event)
  if @is_listening and not is_pen_in_air(event) { firefly.follow(event) }
}

// A pen is still felt as it's taken away, and mustn't take the firefly with it.
fn is_pen_in_air(event: PointerEvent) -> Bool {
  event.pen and browser.event_of(event.handle)?.as<MouseEvent>()?.buttons == 0
}

pub fn leave(event: PointerEvent) {
  if @is_listening and is_mouse(event) and @is_mouse_in_use { firefly.dismiss() }
}
