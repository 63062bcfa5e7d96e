// What the page tests do again and again. Their clock says March 1, 2027, so the example's last
// tenant left on February 28.
import test_tabs { BoundingBox, BrowserTab, css, open_tab, role, wait }

pub fn fill(tab: BrowserTab, fields: [(Str, Str)], button: Str) {
  for (label, text) in fields { tab.type(label, text) }
  tab.click(button)
}

pub fn complaints(tab: BrowserTab) -> List<Text> { tab.texts(css(".form-error, .field-error")) }

pub fn confirm(tab: BrowserTab) { tab.click(css("dialog.confirm .danger")) }

pub fn choose_from_homes(tab: BrowserTab, choice: Str) {
  tab.click("Homes")
  tab.click(role(:menuitem, choice))
}

pub fn open_new_home() -> BrowserTab {
  tab = open_tab("/")
  tab.click("Add your own home")
  fill(tab, [("Name or address", "2 Mill Lane")], "Save home")
  tab
}

// Fills in the form for a new fitting, which has to be open.
pub fn add_carpet(tab: BrowserTab, room: Str, fitted: Str = "2020-01-01", cost: Str = "1000") {
  tab.type("Room", room)
  fill(
    tab,
    [
      ("Fitting", "Carpet"),
      ("Category", "Carpets"),
      ("Fitted on", fitted),
      ("Cost when new (GBP)", cost),
    ],
    "Add fitting",
  )
}

pub fn start_visit(tab: BrowserTab, date: Str) {
  tab.click(role(:link, "Visits"))
  tab.click("Log a visit")
  fill(tab, [("Day of the visit", date)], "Start the visit")
}

// `fitting` is a title, such as "Hall · Carpet".
pub fn grade(tab: BrowserTab, fitting: Str, label: Str) {
  tab.click(css("[data-fitting='{fitting}'] button", text: label))
}

pub fn rows(tab: BrowserTab, table: Str) -> List<Text> {
  tab.texts(css("table[aria-label='{table}'] tbody tr:has(td + td)"))
}

pub fn log_stain(tab: BrowserTab, fitting: Str, description: Str, quote: Str = "") {
  tab.click("New defect on {fitting}")
  fill(
    tab,
    [("What and where", description), ("Kind", "Stain"), ("Quote for the repair (GBP)", quote)],
    "Log defect",
  )
}

pub fn add_tenancy(tab: BrowserTab, tenant: Str, start: Str, end: Str = "") {
  tab.click(role(:link, "Tenancies"))
  tab.click("Add a tenancy")
  fill(
    tab,
    [("Tenant's name", tenant), ("Move-in day", start), ("Move-out day", end)],
    "Save tenancy",
  )
}

pub fn open_comparison(tab: BrowserTab, tenant: Str) {
  tab.click(role(:link, "Timeline"))
  tab.click(css(".band a", text: tenant))
}

pub fn open_fitting(tab: BrowserTab, title: Str) {
  tab.click(role(:link, "Timeline"))
  tab.click(css("[data-fitting='{title}'] a"))
}

// This and the next start on a fitting's screen.
pub fn choose_from_more(tab: BrowserTab, choice: Str) {
  tab.click("More")
  tab.click(role(:menuitem, choice))
}

// What isn't given is left as the form suggests it.
pub fn log_replacement(tab: BrowserTab, date: Str? = none, cost: Str? = none) {
  tab.click("Log a replacement")
  if date is some(text) { tab.type("Replaced on", text) }
  if cost is some(text) { tab.type("Cost when new (GBP)", text) }
  tab.click("Save replacement")
}

pub const hall = "Hall · Carpet"

// The carpet cost 1,000 in 2020, so it's worth 500 when Ann leaves.
pub fn open_hall() -> BrowserTab {
  tab = open_new_home()
  tab.click("Add fittings")
  add_carpet(tab, "Hall")
  tab.click("Done")
  add_tenancy(tab, "Ann", "2022-01-01", "2024-01-01")
  add_tenancy(tab, "Bo", "2024-02-01", "2026-01-01")
  tab
}

// Grades the carpet on each day, and stays at the last visit.
pub fn visit_hall(tab: BrowserTab, dates: [Str]) {
  for date in dates {
    start_visit(tab, date)
    grade(tab, hall, "Good")
  }
}

pub fn open_visit(tab: BrowserTab, date: Str) {
  tab.click(role(:link, "Visits"))
  tab.click(css("a[href$='/visits/{date}']"))
}

pub fn move_to(tab: BrowserTab, date: Str) {
  tab.click("Edit visit")
  fill(tab, [("Day of the visit", date)], "Save visit")
}

// This is of the comparison that's open.
pub fn total(tab: BrowserTab) -> Text { tab.texts(css(".total strong")).join(" ") }

pub fn total_for(tab: BrowserTab, tenant: Str) -> Text {
  open_comparison(tab, tenant)
  total(tab)
}

pub fn log_repair(tab: BrowserTab, description: Str, date: Str, cost: Str) {
  open_fitting(tab, hall)
  tab.click("Repair {description}")
  fill(tab, [("Repaired on", date), ("Cost to the landlord (GBP)", cost)], "Save repair")
}

pub fn edit_ink(tab: BrowserTab, field: Str, text: Str) {
  open_fitting(tab, hall)
  tab.click("Edit Ink")
  fill(tab, [(field, text)], "Save defect")
}

// Ink is found in 2023, and cleaned a month later for 80.
pub fn open_cleaned_hall() -> BrowserTab {
  tab = open_hall()
  visit_hall(tab, ["2022-01-01", "2023-01-01"])
  log_stain(tab, hall, "Ink", quote: "80")
  log_repair(tab, "Ink", "2023-02-01", "80")
  tab
}

// Ann has a deposit of 900. Ink is hers and Wine is Bo's, and each is quoted at 200. So her draft
// is 200, and his is the 49.82 that's left of 249.82. This ends on her comparison.
pub fn open_stained_hall() -> BrowserTab {
  tab = open_hall()
  visit_hall(tab, ["2022-01-01", "2024-01-01"])
  log_stain(tab, hall, "Ink", quote: "200")
  visit_hall(tab, ["2024-02-01", "2026-01-01"])
  log_stain(tab, hall, "Wine", quote: "200")
  open_comparison(tab, "Ann")
  tab.click("Edit tenancy")
  fill(tab, [("Deposit (GBP)", "900")], "Save tenancy")
  tab
}

pub fn agreed_for(description: Str) -> Text { "Agreed for {description} on {hall}" }

pub fn add_deduction(tab: BrowserTab, description: Str, amount: Str, number: Int = 1) {
  tab.click("Add another deduction")
  tab.type("Description of deduction {number}", description)
  tab.type("Amount of deduction {number}", amount)
}

// Ann agrees Ink at `ink`, and Cleaning at 90.
pub fn open_settled_hall(ink: Str = "150") -> BrowserTab {
  tab = open_stained_hall()
  tab.click("Settle")
  add_deduction(tab, "Cleaning", "90")
  fill(tab, [("Day of settlement", "2024-01-10"), (agreed_for("Ink"), ink)], "Save settlement")
  tab
}

pub fn settle_as_suggested(tab: BrowserTab, tenant: Str) {
  open_comparison(tab, tenant)
  tab.click("Settle")
  tab.click("Save settlement")
}

pub fn reopen_for(tab: BrowserTab, tenant: Str) {
  open_comparison(tab, tenant)
  tab.click("Reopen")
  confirm(tab)
}

pub fn balance(tab: BrowserTab) -> List<Text> { tab.texts(css(".balance > div")) }

pub fn settlement_of(tab: BrowserTab, tenant: Str) -> List<Text> {
  open_comparison(tab, tenant)
  tab.texts(css(".settlement :is(dl > div, li)"))
}

pub fn set_carpet_life(tab: BrowserTab, years: Str) {
  tab.click(role(:link, "Agency"))
  tab.type("Life of Carpets", years)
  tab.press("enter")
}

pub fn set_vat(tab: BrowserTab, rate: Str) {
  tab.click(role(:link, "Agency"))
  tab.type("VAT on quotes", rate)
  tab.press("enter")
}

pub fn whole_window(size: (Int, Int)) -> BoundingBox {
  BoundingBox { x: 0.0, y: 0.0, width: F64(size.0), height: F64(size.1) }
}

pub fn is_within(inner: BoundingBox, outer: BoundingBox) -> Bool {
  outer.x <= inner.x
    and inner.x + inner.width <= outer.x + outer.width
    and outer.y <= inner.y
    and inner.y + inner.height <= outer.y + outer.height
}

// Pointing fails the test if something else is in the way.
pub fn expect_in_view(tab: BrowserTab, target: Str, window: (Int, Int)) {
  box = tab.bounding_box(target)
  expect is_within(box, whole_window(window))
  for share in [0.1, 0.9] { tab.point_at(target, box.width / 2.0, box.height * share) }
  expect tab.bounding_box(target) == box
}

// These are all of the example's screens.
pub const screens: List<Str> = [
  "/homes/1",
  "/homes/1/fittings/5",
  "/homes/1/visits",
  "/homes/1/visits/2027-02-28",
  "/homes/1/tenancies",
  "/homes/1/tenancies/4",
  "/homes/1/forecast",
  "/agency",
]

pub fn backup_from(tab: BrowserTab) -> Text {
  tab.click(role(:link, "Agency"))
  tab.click("Download a backup")
  tab.downloads()[0].text()
}

pub fn restore(tab: BrowserTab, text: Str) {
  tab.add_file("backup.json", "application/json", text.bytes)
  tab.type(css("input[type=file]"), "backup.json")
  wait(1s)
}
