// What's shown round the picture while the night is being played.
import icons { Icon }
import widgets/dialog
import ./captions
import ./game
import ./keys { KeyList }
import ./rules/tally { Tally }
import ./rules/week
import ./saved
import ./sound

pub view TopBar() {
  live eaten = Tally.of(game.tonight.web)

  <header>
    <div class="clock">
      <h1>
        {game.tonight.day.title} " " <span role="timer">{week.clock(game.tonight.time)}</span>
      </h1>
      <progress
        aria-label="Time until morning"
        max={week.night_length}
        value={game.tonight.time}
      ></progress>
    </div>
    <p class="score">
      <span>{@eaten.nightmares_eaten.with_noun("nightmare", "nightmares")} " eaten"</span>
      <span class.lost={@eaten.treats_eaten > 0}>
        {@eaten.treats_eaten.with_noun("treat", "treats")} " lost"
      </span>
      <strong class="points">{captions.points(game.tonight.points)}</strong>
    </p>
    // These have titles, since one of Stet's tooltips would take the Escape that's meant to pause.
    <button
      class="icon ghost"
      aria-label={if saved.is_muted { "Turn sound on" } else { "Turn sound off" }}
      title="Sound (M)"
      on.click={sound.toggle()}
    >
      <Icon name={if saved.is_muted { icons.volume_x } else { icons.volume_2 }}/>
    </button>
    <button class="icon ghost" aria-label="Pause" title="Pause (Esc)" on.click={game.pause()}>
      <Icon name={icons.pause}/>
    </button>
  </header>
}

pub view BottomBar() {
  <footer>
    <div class="caption">
      if game.cue is :warning(stakes) {
        <p>{captions.warning(stakes)}</p>
      } else if game.cue is :waiting {
        <p>"The tapir waits for a new dream."</p>
      }

      <p role="status">
        if game.cue is :outcome(stakes) { {captions.outcome(stakes)} }
      </p>
    </div>
    // A click comes only when the button is let go, which is too late for a finger or a mouse. One
    // with no count is from the keyboard or a screen reader.
    <button
      class="primary bite"
      class.busy={game.cue is not :warning(_)}
      autofocus
      on.pointerdown={if event.button == 0 { game.bite() }}
      on.click={if event.click_count == 0 { game.bite() }}
    >
      "Bite"
    </button>
  </footer>
}

pub view Paused() {
  // A key never leaves a dialog, so the page's own handler doesn't hear it. The Escape that paused
  // the night may still be down, and its repeats mustn't end the pause.
  <dialog.Dialog
    aria-label="Paused"
    on.close={game.play()}
    on.keydown={keys.press(event)}
    on.keydown.escape={if event.repeat { event.prevent_default() }}
  >
    <h2>"The tapir holds its breath"</h2>
    <p>"Nothing grows until you come back."</p>
    <div class="keys"><KeyList/></div>
    <div class="row">
      <button class="primary" autofocus on.click={game.play()}>"Keep dreaming"</button>
      <button on.click={game.start_over()}>"Back to bedtime"</button>
    </div>
  </dialog.Dialog>
}
