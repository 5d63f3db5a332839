// The panel in which Mio tells her dream.
import icons { Icon }
import ./captions
import ./game
import ./pictures/figure { Bubble }
import ./rules/slurp
import ./rules/story
import ./rules/tally { Tally }
import ./share
import ./stars { StarRow }

// The buttons are locked at first, or a late click on Bite would land on one and skip the story.
const lock_time = 900ms

pub view Morning() {
  live lines = story.retell(game.tonight.web)

  <section class="panel morning light">
    <article aria-label="Mio’s story">
      <p class="eyebrow">"Mio wakes up, and tells her dream"</p>
      // The focus goes here and not to a button, so that a late press of Space can't skip the
      // story.
      <h1 tabindex="-1" autofocus>{story.title(@lines)}</h1>
      <ol>
        for at, line in @lines {
          <li
            class.nightmare={line.thing.is_nightmare()}
            style.animation-delay="{200 + at * 160}ms"
          >
            <svg viewBox="-54 -54 108 108" aria-hidden="true"><Bubble thing={line.thing}/></svg>
            {story.sentence(@lines, at)}
          </li>
        }
      </ol>
      if slurp.biggest(game.tonight) is some(heard) {
        <p class="heard">{story.slurp_sentence(heard)}</p>
      }

      <p class="ending">{story.ending(@lines)}</p>
    </article>
    <Verdict/>
  </section>
}

view Verdict() {
  live counts = Tally.of(game.tonight.web)
  live day = game.tonight.day
  var is_locked = true

  task unlock {
    await sleep(lock_time)
    @is_locked = false
  }

  <footer>
    <div class="verdict">
      <StarRow count={@counts.stars()}/>
      <p>
        <span>"Nightmares: {@counts.nightmares_eaten} eaten, {@counts.nightmares_left} left"</span>
        <span>"Treats: {@counts.treats_left} kept, {@counts.treats_eaten} lost"</span>
        <strong>
          <b class="points">{captions.points(game.tonight.points)}</b>
          if game.is_new_best { <mark>"A new best!"</mark> }
        </strong>
      </p>
    </div>
    <fieldset class="row" disabled={@is_locked}>
      if @day.next() is some(tomorrow) {
        <button class="primary" on.click={game.tuck_in(tomorrow)}>"On to {tomorrow.title}"</button>
      } else {
        <button class="primary" on.click={game.tuck_in(:monday)}>"Start a new week"</button>
      }

      <button on.click={game.start_over()}>"Dream it again"</button>
      <button aria-label="Copy the story" data-tip="Copy the story" on.click={share.copy_story()}>
        <Icon name={icons.share_2}/>
      </button>
    </fieldset>
  </footer>
}
