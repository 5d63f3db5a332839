import ./pictures/bed { Bed }
import ./pictures/dream { Dream }
import ./pictures/room { Room }
import ./pictures/stage { Sky, Stage }
import ./rules/night { Night }
import ./screen

var tonight = Night(:monday, 1)

live stage = Stage.filling(screen.width, screen.height)
live sky = Sky { stage: @stage, perches: @tonight.weaver.perches, time: 0.0 }

view Page() {
  <main>
    <svg
      viewBox="{@stage.corner().svg()} {@stage.width} {@stage.height}"
      role="img"
      aria-label="The dream"
    >
      <Room stage={@stage} dawn={0.0}/>
      <Bed is_awake={false} is_uneasy={false}/>
      <Dream dream={@tonight.web} sky={@sky}/>
    </svg>
  </main>
}
