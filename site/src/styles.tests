// What the style sheets declare for the things that a player goes by. This is the quick check,
// since `stet test` skips scripts. site/test/colors.mjs reads what ends up on the screen.
import colors

const page_sheet: [u8] = embed "../style.css"
const controls_sheet: [u8] = embed "controls.css"
const dream_sheet: [u8] = embed "pictures/dream.css"

// The value that a sheet's last rule for this selector gives a property.
fn declared(sheet: [u8], selector: Str, property: Str) -> Text {
  var found: Text? = none
  for rule in sheet.utf8_lossy().split('}') {
    (head, some(body)) = rule.cut('{') else continue
    if head.lines().last()?.trim() != selector { continue }
    for declaration in body.split(';') {
      (name, some(value)) = declaration.cut(':') else continue
      if name.trim() == property { found = value.trim() }
    }
  }

  found else panic("{selector} has no {property}")
}

fn color_name(stakes: Str) -> Str {
  color = colors.parse(declared(page_sheet, "[data-stakes=\"{stakes}\"]", "--stakes"))
    else panic("it isn't a color")
  (red, green, blue) = (Int(color.red()), Int(color.green()), Int(color.blue()))
  if min(red, min(green, blue)) > 220 { return "white" }
  if green > 180 and green > red + 60 and green > blue + 20 { return "green" }
  if blue > 200 and blue > green + 50 and blue > red + 100 { return "blue" }
  if red > 200 and red > green + 50 and green > blue + 30 { "orange" } else { "other" }
}

test "the lit strand is green for nightmares, orange for a treat, blue to loosen, or else white" {
  expect color_name("tasty") == "green"
  expect color_name("costly") == "orange"
  expect color_name("loosening") == "blue"
  expect color_name("nothing") == "white"
  expect declared(dream_sheet, "path.strand.touched", "stroke") == "var(--stakes) !important"
}

test "a new strand and its bud are faint, but not invisible" {
  opacity =
    declared(dream_sheet, each(".wisp", ".bud"), "opacity").to_float() else panic("no number")
  expect 0.25 <= opacity <= 0.7
}

expect declared(controls_sheet, ".bite.busy", "opacity") == "0.45"
