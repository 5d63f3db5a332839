// The page: the picture, with the controls round it at night and a panel beside it otherwise.
import widgets/toasts
import widgets/tooltips
import ./bedtime { Bedtime }
import ./controls { BottomBar, Paused, TopBar }
import ./firefly { Firefly }
import ./game
import ./keys
import ./layout
import ./morning { Morning }
import ./pictures/scene { Scene }
import ./pointer
import ./rules/night
import ./saved
import ./sound

// Whatever handler or task is added later, the tapir bites only by way of game.bite.
claim never uses night.Night.bite except [game.bite]

// Only the picture, the keys and the Bite button call that, and never a frame or a timer.
claim never uses game.bite except [pointer.press, keys.press, BottomBar]

// No control turns the sound on without its note.
claim never uses saved.toggle_sound except [sound.toggle]

view Page() {
  <main
    class="phase-{game.phase.name}"
    data-stakes={game.cue.stakes().name}
    data-arrangement={layout.arrangement.name}
    style.--picture-width="{layout.pixels.0}px"
    style.--picture-height="{layout.pixels.1}px"
    on.keydown={keys.press(event)}
  >
    <Picture/>
    match game.phase {
      :bedtime => <Bedtime/>
      :dreaming | :paused => {
        <TopBar/>
        <BottomBar/>
      }
      :morning => <Morning/>
    }

    if game.phase == :paused { <Paused/> }
    <toasts.ToastList/>
    <tooltips.Tooltips/>
  </main>
}

view Picture() {
  live names = game.tonight.web.things.map(thing => thing.noun).join(", ")

  <svg
    class="picture"
    viewBox="{layout.stage.corner().svg()} {layout.stage.width} {layout.stage.height}"
    preserveAspectRatio="xMidYMax slice"
    role="img"
    aria-label="The dream: {@names}"
    on.pointerdown={pointer.press(event)}
    on.pointermove={pointer.move(event)}
    on.pointerleave={pointer.leave(event)}
  >
    <Scene
      tonight={game.tonight}
      sky={layout.sky}
      hanging={game.hanging}
      latest={game.latest_gulp}
      lure={firefly.lure}
    />
    <Firefly/>
  </svg>
}
