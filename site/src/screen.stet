// The window that the page is in.

var size = Window.size()

pub live width = F64(@size.0)
pub live height = F64(@size.1)

pub var prefers_stillness = Window.matches_media("(prefers-reduced-motion: reduce)")

task follow_size {
  loop {
    await Window.wait_for(["resize"])
    @size = Window.size()
  }
}
