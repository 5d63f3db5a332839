// The panel that's shown before a night starts.
import ./game

pub view Bedtime() {
  <section class="panel">
    <h1>"The Tapir’s " <br/> "Midnight Snack"</h1>
    <p class="lead">
      "Mio is dreaming, and not all of it is nice. Eat her nightmares before six, and leave her the treats."
    </p>
    <div class="row">
      <button class="primary" autofocus on.click={game.play()}>
        "Start {game.tonight.day.title} night"
      </button>
    </div>
  </section>
}
