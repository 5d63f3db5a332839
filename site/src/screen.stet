// The window that the page is in.

var size = Window.size()

live width = F64(@size.0)
live height = F64(@size.1)

pub var prefers_stillness = Window.matches_media("(prefers-reduced-motion: reduce)")

task follow_size {
  loop {
    await Window.wait_for(["resize"])
    @size = Window.size()
  }
}

const bar_height = 76.0
const bar_width = 200.0

// A panel goes beside the picture if the window is wide enough, and otherwise below it.
pub live is_wide = @width > @height * 1.15

// So does the bar with the Bite button, on a phone on its side, where every pixel of height counts.
pub live is_low = @height < 500.0 and @width > @height * 1.5

// The picture's width and height in pixels.
pub fn picture_size(has_panel: Bool) -> (F64, F64) {
  if not has_panel and @is_low { return (@width - bar_width, @height) }
  if not has_panel { return (@width, @height - bar_height) }
  if @is_wide { return (@width - min(@width * 0.48, 460.0), @height) }
  (@width, @height * 0.54)
}
