import test_tabs { BrowserTab, css, open_tab }
import ../fixture { issue, open_gear, revise, small_gear }
import ../rules/examples { design_of }
import ../rules/parts { Assembly, Item, Part }
import ../rules/tree

with test_tabs

test "the statement gives the mass by assembly and by basis, and the changes that it includes" {
  tab = open_gear()
  tab.click("Changes")
  tab.click("Shorter")
  tab.click("Statement")
  expect tab.texts(css(".lead"))
    == ["The predicted mass is 452.2 kg, which is 17.8 kg under target (470 kg)."]
  expect tab.texts(css(".masses tbody tr")) == [
    "Leg 380.00 32.00 412.00",
    "Valve 1 piece, weighed 40.00 0.20 40.20",
    "Whole gear 420.00 32.20 452.20",
  ]
  expect tab.texts(css(".bases tbody tr")) == [
    "Estimated +10.0% 280.00 28.00 308.00",
    "Calculated +4.0% 100.00 4.00 104.00",
    "Weighed +0.5% 40.00 0.20 40.20",
  ]
  expect tab.texts(css(".proposals tbody tr")) == ["Titanium No −44.00", "Shorter Yes −22.00"]

  tab.click("List every part")
  expect tab.texts(css(".masses tbody th")) == [
    "Leg", "Wheel set", "Wheel W-17 · 4 pieces, calculated", "Brake 2 pieces, estimated",
    "Short strut 2 pieces, estimated", "Valve 1 piece, weighed", "Whole gear",
  ]
}

test "an issued statement stays as it was when the design moves on" {
  tab = open_gear()
  issue(tab, note: "For review")
  expect tab.texts(css(".stamp")) == ["Issue 1 Jan 8, 2027"] and tab.is_visible("For review")
  as_issued = tab.texts(css(".statement"))

  tab.click("Changes")
  tab.click("Titanium")
  tab.click("Statement")
  expect tab.texts(css(".stamp")) == ["Issue 2 Draft"]
  expect tab.texts(css(".masses .sum")) == ["Whole gear 400.00 30.20 430.20"]
  tab.type("Statement to show", "Issue 1, Jan 8, 2027")
  expect tab.texts(css(".statement")) == as_issued
}

test "undoing an issue goes back to its draft" {
  tab = open_gear()
  issue(tab)
  tab.click("Undo")
  expect tab.texts(css(".stamp")) == ["Issue 1 Draft"] and tab.is_visible("Issue this statement")
}

test "no part's count can be read as more of its number" (part: Part) {
  words = remarks(listing.rows(Version(design_of([:part(part)])))[0])
  number = if part.number.is_blank() { "" } else { part.number.trim() }
  after_number = words.strip_prefix(number) else panic("the number comes first")
  expect after_number.trim()[0].is_digit() == part.number.is_blank()
}

test "a part number that can't be seen is left out" {
  part = Part { ..examples.part(1, 1), number: "\u{feff}" }
  expect remarks(listing.rows(Version(design_of([:part(part)])))[0]) == "1 piece, estimated"
}

// A4 less the page's margins, in pixels.
const paper_width = 688

// Lays the statement out as it's printed. Nothing may stick out of the paper or of its own place.
fn expect_fits_paper(tab: BrowserTab) {
  tab.set_printing(true)
  tab.resize(paper_width, 1017)
  expect not tab.overflows_horizontally(
    css(".statement, .statement :is(hgroup, p, section, div, th, td)")
  )
  expect tab.bounding_boxes(css(".statement td"))
    .all(box => box.x + box.width <= F64(paper_width) + 0.5)

  // A cell that wraps is still wider than any figure in it, so none is split.
  expect tab.bounding_boxes(css(".statement :is(tbody th, .drift)")).all(box => box.width >= 60.0)
  tab.set_printing(false)
}

test "long names with no spaces leave every figure on the paper" {
  set_time_limit(120s)
  title = "ECR_2027_0142_ELECTRIC_RETRACTION_ACTUATOR_TRADE_STUDY"
  name = "MLG_SHOCK_STRUT_MAIN_FITTING_MACHINED_FORGING_300M_LH_RH_REV_C02_RELEASED"
  tab = open_tab("/")
  revise(tab, "Main fitting", [("Name", name), ("Mass of one, kg", "250")])
  tab.click("Changes")
  tab.click("Edit Electric retraction")
  tab.type("Title", title)
  tab.click("Save")
  tab.click("Statement")
  expect tab.texts(css(".proposals tr")).has("{title} No +15.40")
  expect tab.texts(css(".step"))
    .any(row => row.starts_with("{name} 236 → 250 kg +28.00 +1.12 +29.12"))
  expect_fits_paper(tab)
  tab.click("List every part")
  expect_fits_paper(tab)
}

fn all_called(text: Str, items: [Item]) -> List<Item> {
  items.map(item => match item {
    :part(part) => :part(Part { ..part, name: text, number: text })
    :assembly(group) =>
      :assembly(Assembly { ..group, name: text, items: all_called(text, group.items) })
  })
}

test "whatever has been typed, and wherever, the statement fits the paper" {
  set_time_limit(120s)
  text =
    each("W".repeat(45), "W".repeat(400), "Long\u{a0}name\u{a0}".repeat(20), "A word ".repeat(60))
  var gear = small_gear()
  examples.issue(edit gear)
  gear.name = text
  gear.design.items = all_called(text, gear.design.items)
  for id in [1, 3] {
    tree.change_assembly(edit gear.design.items, id, it => it.reading = 200)
  }

  var titanium = copy gear.design.changes.all[0]
  (titanium.title, titanium.adds[0].part.name, titanium.is_included) = (copy text, copy text, true)
  gear.design.changes.put(titanium)

  tab = open_gear(gear: gear)
  issue(tab, note: text)
  tab.click("List every part")

  // The gear and the note, two causes and an inner reading, six items and three numbers, and a
  // change.
  expect tab.texts(css(".statement"))[0].split_text(text.replace("\u{a0}", " ").trim()).list().size
      - 1
    == 15
  expect_fits_paper(tab)
}
