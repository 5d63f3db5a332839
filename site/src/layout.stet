// How the picture and the controls share the window just now. The style sheets follow this.
import browser
import ./game
import ./pictures/stage { Sky, Stage }
import ./screen

// The bar with the warning and the Bite button is this many pixels high below the picture, or this
// many wide beside it.
const bar_height = 76.0
const bar_width = 200.0

// A panel below the picture gets this much of the window's height.
const panel_percent = 46.0

// Bedtime and the morning have a panel, and the night has the bar.
live has_panel = game.phase is :bedtime | :morning

pub type Arrangement = panel_beside | panel_below | bar_beside | bar_below

// A panel goes beside the picture if the window is wide enough. The bar does so only on a phone on
// its side, where every pixel of height counts.
pub live arrangement: Arrangement = if @has_panel {
  if screen.width > screen.height * 1.15 { :panel_beside } else { :panel_below }
} else {
  if screen.height < 500.0 and screen.width > screen.height * 1.5 {
    :bar_beside
  } else {
    :bar_below
  }
}

// The picture's width and height in pixels.
pub live pixels = match @arrangement {
  :panel_beside => (screen.width - min(screen.width * 0.48, 460.0), screen.height)
  :panel_below => (screen.width, screen.height * ((100.0 - panel_percent) / 100.0))
  :bar_beside => (screen.width - bar_width, screen.height)
  :bar_below => (screen.width, screen.height - bar_height)
}

pub live stage = Stage.filling(@pixels.0, @pixels.1, has_top_bar: not @has_panel)
pub live sky = Sky { stage: @stage, perches: game.tonight.weaver.perches, time: game.drift }

// Notices keep clear of the bar and the panel. Stet draws its own outside `main`, so these sizes go
// on the root.
task tell_style_sheets {
  root = document.document_element
  root.style.set_property("--bar-height", "{bar_height}px")
  root.style.set_property("--bar-width", "{bar_width}px")
  root.style.set_property("--panel-height", "{panel_percent}dvh")
}
