import test_tabs { BrowserTab, css, open_tab }

with test_tabs

fn label_of(tab: BrowserTab, selector: Str) -> Text? { tab.attribute(css(selector), "aria-label") }

test "each of the example's defects is attributed, or says why it isn't" {
  tab = open_tab("/")
  expect tab.texts(css(".defect")) == [
    "Iron burn near the window Tom Walker",
    "Red wine stain by the sofa Marta Kowal",
    "Scuffs behind the chairs Fair wear",
    "Six picture-hook holes Marta Kowal",
    "Split seam on the left arm Never seen clear",
    "Sun-faded lining Fair wear",
    "Pan scorch beside the hob Can't be placed",
    "Cracked salad drawer Marta Kowal",
    "Gouge by the washer While empty",
    "Bleach spill by the wardrobe Marta Kowal",
    "Chip on the rim Priya Nair",
    "Hair dye on the seal Marta Kowal",
  ]
}

test "a window reaches back past a visit that skipped the item" {
  tab = open_tab("/")
  expect label_of(tab, "[data-defect^=Pan] .window-bar")
    == "Appeared between Jan 28, 2025 and Oct 28, 2025"
  expect tab.count(css("[data-fitting$=Worktop] [aria-label='Not inspected on Feb 28, 2025']")) == 1
  expect tab.count(css("[data-fitting$=Worktop] [data-grade=good]")) == 6
}

fn middle_of(tab: BrowserTab, selector: Str) -> F64 {
  box = tab.bounding_box(css(selector))
  box.x + box.width / 2.0
}

test "a bar is drawn from one inspection's mark to the other's, and a band from move-in to move-out" {
  tab = open_tab("/")
  marks =
    tab.bounding_boxes(css("[data-fitting$=Worktop] .check")).map(box => box.x + box.width / 2.0)
  bar = tab.bounding_box(css("[data-defect^=Pan] .window-bar"))
  band = tab.bounding_box(css(".band", text: "Marta Kowal"))
  expect (bar.x - marks[5]).abs() < 1.0 and (bar.x + bar.width - marks[7]).abs() < 1.0
  expect (band.x - marks[6]).abs() < 1.0 and (band.x + band.width - marks[9]).abs() < 1.0
  expect marks[7] < middle_of(tab, "[data-defect^=Cracked] .repaired") < marks[8]
}

test "an address for a home that isn't there says so" {
  expect open_tab("/homes/99").is_visible("That home isn't in this logbook")
}

test "a defect's line ends when it goes, and an item's begins when it's fitted" {
  tab = open_tab("/")
  hair = tab.bounding_box(css("[data-defect^=Hair] .tail"))
  scuffs = tab.bounding_box(css("[data-defect^=Scuffs] .tail"))
  fan = tab.bounding_box(css("[data-fitting$=fan] .life"))
  marks = tab.bounding_boxes(css("[data-fitting$=Oven] .check")).map(box => box.x + box.width / 2.0)
  expect hair.width < 1.0
  expect marks[5] < scuffs.x + scuffs.width < marks[6]
  expect marks[7] < fan.x < marks[8]
}

test "damage has the color of its tenancy's band, and the rest has none of theirs" {
  tab = open_tab("/")
  expect tab.texts(css(".band.tenant-1, .defect.tenant-1 .outcome")) == ["Tom Walker", "Tom Walker"]
  expect tab.count(css(".defect.unplaced")) == 3 and tab.count(css(".defect.wear")) == 2
}
