// Copying the morning's story, with a link to the same dream for a friend to try.
import browser
import widgets/toasts
import ./game
import ./rules/slurp
import ./rules/story

pub action copy_story() {
  skip if running

  here = "{window.location.origin}{window.location.pathname}"
  link = "{here}?night={game.tonight.day.name}&dream={game.seed}"
  told = story.in_full(story.retell(game.tonight.web), slurp.biggest(game.tonight))
  if await Clipboard.write("{told}\n\n{link}") {
    toasts.show("Copied, with a link to this dream.", kind: :success)
  } else {
    toasts.show("This browser wouldn’t copy it.", kind: :error)
  }
}
