// The page's address, which can be a link to a dream, so that two people can try the same one.
import browser
import router
import ./rules/link { Link }
import ./rules/week { Day }

const night_key = "night"
const dream_key = "dream"

// What the page was opened with, which is none if that link was broken.
pub var opening_link = Link.read(router.query(night_key), router.query(dream_key))

pub fn link_to(day: Day, seed: Int) -> Text {
  here = "{window.location.origin}{window.location.pathname}"
  "{here}?{night_key}={day.name}&{dream_key}={seed}"
}

// Takes the night and the dream from the address, or a reload would go back to them.
pub fn forget_link() {
  url = URL(window.location.href)
  keys = [night_key, dream_key]
  if not keys.any(key => url.search_params.has(key)) { return }
  for key in keys { url.search_params.delete(key) }
  window.history.replace_state(window.history.state, "", url: url)
}

task forget_broken_link {
  if @opening_link is none { forget_link() }
}
