// How the picture fits the window just now.
import ./game
import ./pictures/stage { Sky, Stage }
import ./screen

pub live has_panel = game.phase is :bedtime | :morning
pub live pixels = screen.picture_size(@has_panel)
pub live stage = Stage.filling(@pixels.0, @pixels.1, has_top_bar: not @has_panel)
pub live sky = Sky { stage: @stage, perches: game.tonight.weaver.perches, time: game.drift }
