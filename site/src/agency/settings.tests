import test_tabs { BrowserTab, css, in_row, open_tab, role }
import ../steps { open_comparison, open_new_home, set_carpet_life }

with test_tabs

fn martas_charges(tab: BrowserTab) -> List<Text> {
  open_comparison(tab, "Marta Kowal")
  tab.texts(css(".amount"))
}

// The bedroom carpet cost 640, and was 2,222 days old. Ten years are 3,652 days.
test "the agency's life and curve set the charges" {
  tab = open_tab("/")
  set_carpet_life(tab, "10")
  expect martas_charges(tab) == ["£85.00", "£60.00", "£28.00", "£250.60"]
  tab.click(role(:link, "Agency"))
  tab.type("Curve for Carpets", "Faster at first")
  expect martas_charges(tab) == ["£56.32", "£60.00", "£28.00", "£98.12"]
  set_carpet_life(tab, "6")
  expect martas_charges(tab) == ["£0.00", "£60.00", "£28.00", "£0.00"]
}

test "a life of no years isn't taken" {
  tab = open_tab("/")
  set_carpet_life(tab, "0")
  expect martas_charges(tab)[3] == "£153.31" and tab.is_disabled("Undo")
}

// Leaving out new damage, one carpet lost a grade in 1,611 days, and the other two in 1,946. With
// the rule's four grades in 2,922 days, that's 3,702 days for four.
test "the pace of wear is learned from the example, but not for a real home" {
  tab = open_tab("/agency")
  expect tab.texts(in_row("Carpets", css("strong, small")))
    == ["10.1 years", "3 grades lost in 9.7 years of use"]
  other = open_new_home()
  other.click(role(:link, "Agency"))
  expect other.count(css("td"), showing: "Not yet known") == 8
}

test "the currency changes every amount's symbol" {
  tab = open_tab("/agency")
  tab.type("Currency", "Euros")
  expect martas_charges(tab)[0] == "€85.00"
}
