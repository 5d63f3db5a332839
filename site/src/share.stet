// Copying the morning's story, with a link to the same dream for a friend to try.
import widgets/toasts
import ./address
import ./game
import ./rules/slurp
import ./rules/story

pub action copy_story() {
  skip if running

  link = address.link_to(game.tonight.day, game.seed)
  told = story.in_full(story.retell(game.tonight.web), slurp.biggest(game.tonight))
  if await Clipboard.write("{told}\n\n{link}") {
    toasts.show("Copied, with a link to this dream.", kind: :success)
  } else {
    toasts.show("This browser wouldn’t copy it.", kind: :error)
  }
}
