// The page: the picture, with the controls round it at night and a panel beside it otherwise.
import ./bedtime { Bedtime }
import ./controls { BottomBar, Paused, TopBar }
import ./game
import ./pictures/scene { Scene }
import ./pictures/stage { Sky, Stage }
import ./screen

live has_panel = game.phase is :bedtime | :morning
live pixels = screen.picture_size(@has_panel)
live layout = Stage.filling(@pixels.0, @pixels.1)
live sky = Sky { stage: @layout, perches: game.tonight.weaver.perches, time: game.drift }

view Page() {
  <main
    class="phase-{game.phase.name}"
    class.beside={@has_panel and screen.is_wide}
    style.--picture-width="{@pixels.0}px"
    style.--picture-height="{@pixels.1}px"
    on.keydown={press_key(event)}
  >
    <Picture/>
    match game.phase {
      :bedtime => <Bedtime/>
      :dreaming | :paused => {
        <TopBar/>
        <BottomBar/>
      }
      :morning => {}
    }

    if game.phase == :paused { <Paused/> }
  </main>
}

view Picture() {
  live names = game.tonight.web.things.map(thing => thing.noun).join(", ")

  <svg
    class="picture"
    viewBox="{@layout.corner().svg()} {@layout.width} {@layout.height}"
    preserveAspectRatio="xMidYMax slice"
    role="img"
    aria-label="The dream: {@names}"
    on.pointerdown={if event.button == 0 { game.bite() }}
  >
    <Scene tonight={game.tonight} sky={@sky} latest={game.latest_gulp}/>
  </svg>
}

fn press_key(event: KeyEvent) {
  if game.phase != :dreaming or event.ctrl or event.meta or event.alt { return }
  match event.key {
    // A key that's held down mustn't go on biting.
    " " => if not event.repeat { game.bite() }
    "Enter" if event.repeat => {}
    "Escape" | "p" => game.pause()
    else => return
  }

  event.prevent_default()
}
