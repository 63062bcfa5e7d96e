// What the page tests do again and again. Their clock says March 1, 2027, so the example's last
// tenant left on February 28.
import test_tabs { BrowserTab, css, open_tab, role }

pub fn fill(tab: BrowserTab, fields: [(Str, Str)], button: Str) {
  for (label, text) in fields { tab.type(label, text) }
  tab.click(button)
}

pub fn complaints(tab: BrowserTab) -> List<Text> { tab.texts(css(".form-error, .field-error")) }

pub fn confirm(tab: BrowserTab) { tab.click(css("dialog.confirm .danger")) }

pub fn choose_from_homes(tab: BrowserTab, choice: Str) {
  tab.click("Homes")
  tab.click(role(:menuitem, choice))
}

pub fn open_new_home() -> BrowserTab {
  tab = open_tab("/")
  tab.click("Add your own home")
  fill(tab, [("Name or address", "2 Mill Lane")], "Save home")
  tab
}

// Fills in the form for a new fitting, which has to be open.
pub fn add_carpet(tab: BrowserTab, room: Str, fitted: Str = "2020-01-01", cost: Str = "1000") {
  tab.type("Room", room)
  fill(
    tab,
    [
      ("Fitting", "Carpet"),
      ("Category", "Carpets"),
      ("Fitted on", fitted),
      ("Cost when new (GBP)", cost),
    ],
    "Add fitting",
  )
}

pub fn start_visit(tab: BrowserTab, date: Str) {
  tab.click(role(:link, "Visits"))
  tab.click("Log a visit")
  fill(tab, [("Day of the visit", date)], "Start the visit")
}

// `fitting` is a title, such as "Hall · Carpet".
pub fn grade(tab: BrowserTab, fitting: Str, label: Str) {
  tab.click(css("[data-fitting='{fitting}'] button", text: label))
}

pub fn rows(tab: BrowserTab, table: Str) -> List<Text> {
  tab.texts(css("table[aria-label='{table}'] tbody tr:has(td + td)"))
}

pub fn log_stain(tab: BrowserTab, fitting: Str, description: Str, quote: Str = "") {
  tab.click("New defect on {fitting}")
  fill(
    tab,
    [("What and where", description), ("Kind", "Stain"), ("Quote for the repair (GBP)", quote)],
    "Log defect",
  )
}

pub fn add_tenancy(tab: BrowserTab, tenant: Str, start: Str, end: Str = "") {
  tab.click(role(:link, "Tenancies"))
  tab.click("Add a tenancy")
  fill(
    tab,
    [("Tenant's name", tenant), ("Move-in day", start), ("Move-out day", end)],
    "Save tenancy",
  )
}

pub fn open_comparison(tab: BrowserTab, tenant: Str) {
  tab.click(role(:link, "Timeline"))
  tab.click(css(".band a", text: tenant))
}

pub fn open_fitting(tab: BrowserTab, title: Str) {
  tab.click(role(:link, "Timeline"))
  tab.click(css("[data-fitting='{title}'] a"))
}
