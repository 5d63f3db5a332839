// The panel that's shown before a night starts.
import ./address
import ./captions
import ./firefly { FireflyFigure }
import ./game
import ./pictures/figure { Bubble }
import ./pictures/marks { Mark }
import ./rules/tally { Stars }
import ./rules/week { Day }
import ./saved
import ./stars { StarRow }

pub view Bedtime() {
  if address.opening_link is none and not game.has_played {
    <p class="broken-link" role="alert">"That link is broken, so here's another dream."</p>
  }

  <section class="panel">
    <h1>"The Tapir’s " <br/> "Midnight Snack"</h1>
    <p class="lead">
      "Mio is dreaming, and not all of it is nice. Eat her nightmares before morning, and leave her the treats."
    </p>
    <div class="row">
      <button class="primary" autofocus on.click={game.play()}>
        "Start {game.tonight.day.title} night"
      </button>
    </div>
    <Week/>
    <Rules/>
  </section>
}

view Rules() {
  <ul>
    <li>
      <svg viewBox="-56 -56 112 112" aria-hidden="true"><Bubble thing={:monster}/></svg>
      <p>
        <strong>"Bite the strand under the snout"</strong>
        <span class="with-mouse">" with a click or Space. "</span>
        <span class="with-finger">" with the Bite button. "</span>
        "Whatever has no path left to the pillow is slurped up, nasty or nice. Green means only nightmares will go."
      </p>
    </li>
    <li>
      <svg
        viewBox="0 0 40 40"
        aria-hidden="true"
        fill="none"
        stroke-linecap="round"
        stroke-width="2.5"
      >
        <path d="M 4 20 C 14 2 22 22 36 6" stroke="#f3dfae"/>
        <path d="M 4 36 C 14 18 22 38 36 22" stroke="#b9d4ff" stroke-dasharray="0 5.5"/>
      </svg>
      <p>
        <strong>"New strands keep growing."</strong>
        " They’re faint for three seconds before they hold, so catch a nightmare while it hangs by one thread."
      </p>
    </li>
    <li>
      <svg class="marked" viewBox="-56 -70 112 112" aria-hidden="true">
        <Bubble thing={:ghost}/>
        <Mark thing={:ghost} threads={2}/>
      </svg>
      <p>
        <strong>"Joined nightmares make a knot."</strong>
        " Their number counts its pink threads. Bite on blue to cut one. The last frees the whole knot."
      </p>
    </li>
    <li>
      <svg class="marked" viewBox="-56 -70 112 112" aria-hidden="true">
        <Bubble thing={:cake}/>
        <Mark thing={:cake} threads={2}/>
      </svg>
      <p>
        <strong>"A padlocked treat is caught"</strong>
        " behind nightmares, and goes down with their knot."
      </p>
    </li>
    <li>
      <span class="gain" aria-hidden="true">"+9"</span>
      <p>
        <strong>"Big mouthfuls score:"</strong>
        " 1, 4 or 9 points for 1, 2 or 3 nightmares, and none with a treat."
      </p>
    </li>
    <li>
      <svg viewBox="-30 -30 60 60" aria-hidden="true"><FireflyFigure/></svg>
      <p>
        <strong>"The snout follows the firefly."</strong>
        <span class="with-mouse">" Point at a strand, or use the arrow keys."</span>
        <span class="with-finger">" Touch a strand to send it there."</span>
      </p>
    </li>
  </ul>
}

view Week() {
  <div class="week">
    <div role="group" aria-label="Choose a night">
      for day in Day.all {
        stars = saved.best_stars.best(day)
        points = saved.best_points.best(day)
        <button
          class="plain"
          aria-label={night_label(day, stars, points)}
          aria-pressed={day == game.tonight.day}
          on.click={game.tuck_in(day)}
        >
          {day.title.first_bytes(3)}
          <StarRow count={stars else 0}/>
          if points > 0 { <small>{points.with_noun("pt", "pts")}</small> }
        </button>
      }
    </div>
    <p>"The week gets harder as it goes. Each nightmare left or treat eaten costs a star."</p>
  </div>
}

fn night_label(day: Day, stars: Stars?, points: Size) -> Text {
  var bests = List<Text>()
  if stars is some(count) { bests.push(count.with_noun("star", "stars")) }
  if points > 0 { bests.push(captions.points(points)) }
  if bests.is_empty() { day.title } else { "{day.title}, best {bests.join(" and ")}" }
}
