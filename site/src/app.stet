import ./game
import ./pictures/scene { Scene }
import ./pictures/stage { Sky, Stage }
import ./screen

live stage = Stage.filling(screen.width, screen.height)
live sky = Sky { stage: @stage, perches: game.tonight.weaver.perches, time: game.drift }

view Page() {
  <main>
    <svg
      viewBox="{@stage.corner().svg()} {@stage.width} {@stage.height}"
      role="img"
      aria-label="The dream"
    >
      <Scene tonight={game.tonight} sky={@sky}/>
    </svg>
  </main>
}
