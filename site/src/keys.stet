// The keyboard, at bedtime, while a night is being played, and in a pause.
import widgets/shortcuts { Command }
import ./firefly
import ./game { Phase }
import ./sound

type Move = bite | left | right | up | down | dismiss | pause | mute

const steering: List<Command<Move>> = [
  Command { id: :left, label: "Firefly left", keys: "left" },
  Command { id: :right, label: "Firefly right", keys: "right" },
  Command { id: :up, label: "Firefly up", keys: "up" },
  Command { id: :down, label: "Firefly down", keys: "down" },
  Command { id: :dismiss, label: "Firefly away", keys: "backspace" },
]

const playing: List<Command<Move>> = [
  Command { id: :bite, label: "Bite", keys: "space" },
  Command { id: :pause, label: "Pause", keys: "escape" },
]

const muting: List<Command<Move>> = [Command { id: :mute, label: "Sound on or off", keys: "m" }]

const listed = playing + muting + steering

table commands(phase: Phase) -> [Command<Move>] {
  :bedtime  => steering
  :dreaming => listed
  :paused   => muting
  :morning  => []
}

var listener = shortcuts.Listener()

pub fn press(event: KeyEvent) {
  move = @listener.press(event, commands(game.phase)) else return

  // A key that's held down only goes on moving the firefly.
  if event.repeat and move is not :left | :right | :up | :down { return }
  match move {
    :bite => game.bite()
    :left => firefly.hop(-1.0, 0.0)
    :right => firefly.hop(1.0, 0.0)
    :up => firefly.hop(0.0, -1.0)
    :down => firefly.hop(0.0, 1.0)
    :dismiss => firefly.dismiss()
    :pause => game.pause()
    :mute => sound.toggle()
  }
}

pub view KeyList() { <shortcuts.Sheet commands={listed}/> }
