// The night stands still in a pause, and for 0.35 seconds after one or after its start.
import test_tabs { BrowserTab, css, role, wait }
import ./helpers {
  drawn, drawn_strands, middle_of, night_time, open_dream, open_on_touch_screen, play_until,
  point_at_strand, start_monday, start_on, touch_picture,
}
import ./rules/night { Night }

with test_tabs

fn nose(tab: BrowserTab) -> Text? { tab.attribute(css(".nose"), "transform") }

test "a pause stops the clock, and the press that ends it doesn't bite" {
  tab = start_on("pillow", "kite")
  wait(2100ms)
  if each(true, false) { tab.click("Pause") } else { tab.press("escape") }
  wait(1m)
  expect tab.is_visible(role(:dialog, "Paused")) and tab.texts(css("[role=timer]")) == ["12:10"]
  expect tab.texts(css("dialog dt")).has("Firefly left")
  tab.press("space")
  wait(350ms + 1800ms)
  expect tab.texts(css("[role=timer]")) == ["12:20"] and tab.count(css(".strand")) == 11
}

test "a faint strand doesn't get any older in a pause" {
  tab = start_on("pillow", "kite")
  wait(1200ms)
  tab.press("escape")
  wait(10s)
  tab.click("Keep dreaming")
  wait(350ms + 2700ms)
  expect tab.count(css(".strand")) == 11
  wait(400ms)
  expect tab.count(css(".strand")) == 12
}

test "going to another tab pauses the night" {
  tab = start_on("pillow", "kite")
  tab.hide()
  wait(5m)
  tab.show()
  expect tab.is_visible("Keep dreaming") and tab.texts(css("[role=timer]")) == ["12:00"]
}

test "the second half of a double click on Start doesn't bite" {
  set_time_limit(120s)
  tab = open_dream()
  tab.click("Start Monday night")
  wait(200ms)
  tab.click(css(".picture"))
  expect tab.count(css(".strand")) == 11
}

test "a pause doesn't cost the bite that was about to be made" {
  tab = start_monday(1)
  play_until(tab, 2400)
  tab.press("escape")
  paused_at = nose(tab)
  tab.click("Keep dreaming")
  wait(300ms)
  tab.press("space")
  expect night_time(tab) == 2400 and nose(tab) == paused_at and drawn(tab, "eaten") == []
  wait(100ms)
  tab.press("space")
  expect drawn(tab, "eaten") == ["storm"]
}

test "a night that's started by a double click is unbitten, and gets its full 72 seconds" {
  set_time_limit(120s)
  tab = start_monday(1)
  strands = drawn_strands(tab, "strand")
  wait(200ms)
  tab.click("Bite")
  wait(1s)
  expect drawn_strands(tab, "strand") == strands
  wait(71_140ms)
  expect tab.count(css(".morning")) == 0

  // That's 72.35 seconds and a frame.
  wait(110ms)
  expect tab.count(css(".morning")) == 1 and drawn(tab, "eaten") == []
}

test "each end of a pause gets the whole 0.35 seconds afresh" {
  tab = start_monday(2)
  play_until(tab, 1500)
  [faint] = drawn_strands(tab, "wisp") else panic("one strand sprouts at 1.5 seconds")
  play_until(tab, 3500)
  tab.press("escape")
  tab.click("Keep dreaming")
  wait(200ms)
  tab.press("escape")
  tab.click("Keep dreaming")
  wait(1340ms)
  expect drawn_strands(tab, "wisp").has(faint)

  // That's 1.35 seconds and a frame.
  wait(110ms)
  expect drawn_strands(tab, "strand").has(faint)
}

// What's drawn of the clock, the snout, its mouthful and the web.
fn sight(tab: BrowserTab) -> (Int, Text?, List<Int>) {
  kinds = [".strand", ".wisp", ".thing", ".bud", ".slurped"]
  (night_time(tab), nose(tab), kinds.map(kind => tab.count(css(kind))))
}

type Step = press | pause | leave | nothing

test "whenever pauses and presses come, the night either stands still or takes a press" (
  steps: List<(Step, u8)>,
) {
  set_time_limit(4m)
  tab = start_monday(2)

  // The twin is never paused, and gets only the presses that should count.
  var twin = Night(:monday, 2), stopped = sight(tab), since_stop = 0
  for (step, gap) in steps[..min(steps.size, 8)] {
    // These are whole frames, so that the page and its twin get the same ones.
    waited = (Int(gap) % 8 + 1) * 100
    wait(Duration.from_ms(waited))
    since_stop += waited
    if since_stop < 350 {
      expect sight(tab) == stopped
    } else {
      // The clock has none of the time that it stood still, and is at most two frames behind.
      expect 0 <= since_stop - 350 - (night_time(tab) - stopped.0) <= 200
    }

    while twin.time < night_time(tab) { twin.advance(100, none) }
    match step {
      :press => {
        tab.press("space")
        if since_stop >= 350 { _ = twin.bite() }
      }
      :pause | :leave => {
        stopped = sight(tab)
        if step == :pause { tab.press("escape") } else { tab.hide() }
        wait(Duration.from_ms(waited))
        if step == :leave { tab.show() }
        tab.click("Keep dreaming")
        since_stop = 0
      }
      :nothing => {}
    }

    lit = twin.touched().map(it => ("{it.from.noun}", "{it.to.noun}"))
    expect drawn_strands(tab, "touched").first() == lit
    expect tab.count(css(".strand")) == twin.web.strands.size
  }
}

test "presses count from just 0.35 seconds on, at any frame rate" {
  tab = start_monday(1)
  tab.set_frame_rate(each(2, 10, 144))
  wait(349ms)
  tab.press("space")
  expect night_time(tab) == 0 and drawn(tab, "eaten") == []
  wait(2ms)
  tab.press("space")
  expect drawn(tab, "eaten") == ["storm"]
}

test "a press that begins while the night stands still doesn't bite later" {
  set_time_limit(120s)
  tab = start_monday(1)
  control = each("space", "enter", "Bite")
  if control == "Bite" {
    tab.hover(control)
    tab.pointer_down()
    wait(600ms)
    tab.pointer_up()
  } else {
    tab.key_down(control)
    wait(600ms)
    tab.key_repeat(control)
    tab.key_up(control)
  }

  expect night_time(tab) > 0 and drawn(tab, "hanging") == ["storm"]
}

test "the firefly and the sound switch work while the night stands still" {
  set_time_limit(120s)
  tab = start_monday(2)
  tab.press("up")
  tab.press("m")
  expect drawn_strands(tab, "lured") == [("pillow", "whale")] and tab.is_visible("Turn sound off")
  expect night_time(tab) == 0
}

test "the snout gets to the firefly on time after a pause, with the mouse resting on the picture" {
  set_time_limit(120s)
  tab = start_monday(2)
  if each(true, false) {
    point_at_strand(tab, "balloon", "bat")
  } else {
    for _ in 0..3 { tab.press("up") }
  }

  play_until(tab, 500)
  tab.press("escape")
  wait(1s)
  tab.press("escape")
  play_until(tab, 4400)
  expect drawn_strands(tab, "lured") == [("balloon", "bat")]
    and tab.count(css(".touched.lured")) == 0
  play_until(tab, 4500)
  expect drawn_strands(tab, "touched") == [("balloon", "bat")]
  tab.hover("Bite")
  expect tab.count(css(".firefly")) == 0
}

fn firefly_place(tab: BrowserTab) -> Text? {
  if tab.count(css(".firefly")) == 0 { return none }
  tab.attribute(css(".firefly"), "style")
}

type Rest = on_picture | held_on_picture | on_bite | on_pause

test "however a pause begins and ends, and whatever the mouse does, the firefly stays as it was" {
  set_time_limit(4m)
  tab = start_monday(2)
  rest = each(Rest.all)
  for beginning in ["escape", "enter", "hide"] {
    for ending in ["escape", "enter", "click", "double click", "move and escape"] {
      tab.hover(match rest {
        :on_picture | :held_on_picture => css(".picture")
        :on_bite => "Bite"
        :on_pause => "Pause"
      })

      if rest == :held_on_picture { tab.pointer_down() }
      tab.press("left")
      before = firefly_place(tab)
      expect before is not none

      match beginning {
        "hide" => {
          tab.hide()
          tab.show()
        }
        "enter" => tab.press_in("Pause", "enter")
        key => tab.press(key)
      }

      wait(200ms)
      if ending == "move and escape" { tab.hover("Back to bedtime") }
      if rest == :held_on_picture { tab.pointer_up() }
      expect tab.is_visible("Keep dreaming") and firefly_place(tab) == before
      match ending {
        "click" => tab.click("Keep dreaming")
        "double click" => tab.double_click("Keep dreaming")
        "enter" => tab.press("enter")
        else => tab.press("escape")
      }

      wait(200ms)
      expect tab.count(css(".phase-dreaming")) == 1 and firefly_place(tab) == before
    }
  }
}

test "just after a pause a finger steers, and a mouse's press does nothing" {
  set_time_limit(120s)
  tab = open_on_touch_screen("/?night=monday&dream=1")
  tab.resize(1024, 768)
  tab.tap("Start Monday night")
  play_until(tab, 2900)
  strands = drawn_strands(tab, "strand")

  // The mouse is put in its place beforehand, since a move would bring the firefly.
  is_finger = each(true, false)
  if not is_finger {
    point_at_strand(tab, "sandcastle", "balloon")
    tab.press("backspace")
  }

  tab.press("escape")
  tab.press("escape")
  wait(200ms)
  expect tab.count(css(".phase-dreaming")) == 1 and firefly_place(tab) is none
  if is_finger {
    touch_picture(tab, middle_of(tab, "sandcastle", "balloon"))
    expect drawn_strands(tab, "lured") == [("sandcastle", "balloon")]
  } else {
    tab.pointer_down()
    tab.pointer_up()
    expect firefly_place(tab) is none
  }

  expect drawn_strands(tab, "strand") == strands and night_time(tab) == 2900
}
