import test_tabs { BrowserTab, css, open_tab, wait }
import ../fixture { open_gear }
import ../rules/project { Project }

with test_tabs

// The places of the two circles for the struts, from behind.
fn struts(tab: BrowserTab) -> List<Text> {
  [1, 2].map(nth => {
    circle = css(".behind .lump:nth-child({nth})")
    "{tab.attribute(circle, "cx") else ""} {tab.attribute(circle, "cy") else ""}"
  })
}

// X is (220 × 1000 + 214 × 1200 + 40.2 × 500) / 474.2, and Y is 40.2 × 200 / 474.2. Z is
// (220 × 1000 + 40.2 × 2000) / 474.2 until the leg folds up level with the valve.
test "the balance point is given in both positions, at one mass" {
  expect open_gear().texts(css(".balance-table tbody tr")) == [
    "Mass, kg 474.2 474.2",
    "X aft, mm 1,047.9 1,047.9",
    "Y right, mm 17.0 17.0",
    "Z up, mm 633.5 2,000.0",
  ]
}

// From behind, 6 m fill 464 units about (270, 130). From the left, 2 m fill 184 about (125, 130).
test "both balance points are drawn where the figures put them" {
  tab = open_gear()
  expect tab.attribute(css(".behind .mark:not(.folded)"), "transform") == "translate(271.3 158.3)"
  expect tab.attribute(css(".behind .mark.folded"), "transform") == "translate(271.3 52.7)"
  expect tab.attribute(css(".left .mark:not(.folded)"), "transform") == "translate(143.2 163.7)"
  expect tab.attribute(css(".left .mark.folded"), "transform") == "translate(143.2 38)"
  expect tab.count(css(".behind .lump")) == 7
}

test "the gear folds, and can be turned back on its way" {
  tab = open_gear()
  tab.set_frame_rate(10)
  expect struts(tab) == ["502 130", "38 130"]
  tab.click("Gear up")
  wait(2s)
  expect struts(tab) == ["424.7 52.7", "115.3 52.7"]

  tab.click("Gear down")
  wait(500ms)
  expect tab.count(css(".behind .moving")) == 1
  tab.click("Gear up")
  wait(2s)
  expect struts(tab) == ["424.7 52.7", "115.3 52.7"]
}

test "the slider takes over from a fold that's under way" {
  tab = open_gear()
  tab.set_frame_rate(10)
  tab.click("Gear up")
  wait(500ms)
  tab.type("How far the gear is folded", "0")
  wait(2s)
  expect struts(tab) == ["502 130", "38 130"] and tab.is_visible("Gear up")
}

test "an empty gear has no balance point" {
  tab = open_gear(gear: Project.blank())
  expect tab.texts(css(".balance-table tbody td")) == ["0.0", "0.0", "–", "–", "–", "–", "–", "–"]
  expect tab.count(css(".mark")) == 0
}

// A strut is 110 kg with its allowance, and the valve 40.2 kg, so its radius is 21 × √(40.2 / 110).
test "a circle's area follows its mass, on a grid of whole meters" {
  tab = open_gear()
  expect tab.attribute(css(".behind .lump:first-child"), "r") == "21"
  expect tab.attribute(css(".behind .lump[data-tone=weighed]"), "r") == "12.7"
  expect tab.texts(css(".left .grid text:not(.caption)")) == ["0", "1", "2", "0", "1", "2"]
  expect tab.attribute(css(".left .grid .axis"), "x1") == "46.8"
}

// A line of 11px text is about 12 pixels high.
test "on a phone, the rear view's text is large enough to read, here and in the statement" {
  set_time_limit(120s)
  tab = open_tab("/")
  width = each(320, 360, 430)
  tab.resize(width, 740)
  for label in ["Assemblies", "Statement"] {
    tab.click(label)
    boxes = tab.bounding_boxes(css(".behind text"))
    expect boxes.size > 10 and not tab.overflows_horizontally(css("html"))
    for at, box in boxes {
      expect box.height >= 12.0 and box.x >= 0.0 and box.x + box.width <= F64(width)
      expect not boxes[..at].any(other => other.overlaps(box))
    }
  }
}

test "the side view's labels are clear of the circles, however the gear folds" {
  set_time_limit(120s)
  tab = open_tab("/")
  tab.click("Settings")
  tab.type("The leg swings", each("Inboard", "Forward", "Aft"))
  tab.click("Save")
  for travel in ["0", "100"] {
    tab.type("How far the gear is folded", travel)
    (drawing, labels) =
      (tab.bounding_box(css("svg.left")), tab.bounding_boxes(css(".left .mark text")))
    circles = tab.bounding_boxes(css(".left :is(.lump, .mark circle)"))
    expect labels.size == 2 and circles.size > 80
    for label in labels {
      expect not circles.any(circle => circle.overlaps(label))
      expect drawing.x <= label.x and label.x + label.width <= drawing.x + drawing.width
    }
  }
}

// The leg reaches just over 2 m from its hinge, which is 155 units.
test "a leg's stick folds with its parts" {
  tab = open_gear()
  right_leg = css(".behind .grid + .sweep + .leg")
  expect tab.attribute(right_leg, "points") == "502,52.7 502,207.7"
  tab.type("How far the gear is folded", "100")
  expect tab.attribute(right_leg, "points") == "502,52.7 347,52.7"
}
