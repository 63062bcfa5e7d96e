import json
import test_tabs { css, open_tab, role }
import ../steps {
  backup_from, choose_from_homes, open_new_home, open_settled_hall, open_stained_hall, restore,
  set_vat, settle_as_suggested, settlement_of, total_for,
}

with test_tabs

test "a backup brings a logbook to another browser, and restoring it can be undone" {
  text = backup_from(open_new_home())
  tab = open_tab("/agency", browser: "office")
  restore(tab, text)
  expect tab.is_visible("It has 2 homes, and takes the place of all that's here now.")
  tab.click("Restore")
  choose_from_homes(tab, "2 Mill Lane")
  expect tab.texts(css("h1")) == ["2 Mill Lane"]
  tab.click("Undo")
  expect tab.is_visible("That home isn't in this logbook")
}

test "a file that's cut short, or that lists a defect twice, is turned away" {
  tab = open_tab("/")
  text = backup_from(tab)
  for damaged in [text[..500], text.replace(`"id":7,`, `"id":6,`)] {
    tab.reload()
    restore(tab, damaged)
    expect tab.has_text(role(:alert), "isn't a backup from this page") and tab.is_disabled("Undo")
  }
}

test "a backup keeps deposits and settlements" {
  first = open_settled_hall()
  settled = settlement_of(first, "Ann")
  tab = open_tab("/agency", browser: "office")
  restore(tab, backup_from(first))
  tab.click("Restore")
  choose_from_homes(tab, "2 Mill Lane")
  expect settlement_of(tab, "Ann") == settled and settled.has("To return to the tenant £660.00")
  expect total_for(tab, "Bo") == "£99.82"
}

test "a backup that agrees more than was suggested, or has an entry paid for twice, is turned away" {
  tab = open_settled_hall()
  settle_as_suggested(tab, "Bo")
  text = backup_from(tab)
  ids = json.decode<Logbook>(text).homes[1].defect_ids()
  forged = [
    text.replace(`"agreed":150.00`, `"agreed":200.01`),
    text.replace(`"suggested":200.00,`, ""),
    text.replace("\"defect_id\":{ids[1]}", "\"defect_id\":{ids[0]}"),
  ]

  for damaged in forged {
    tab.reload()
    restore(tab, damaged)
    expect tab.has_text(role(:alert), "isn't a backup from this page") and tab.is_disabled("Undo")
  }

  restore(tab, text.replace(`"agreed":150.00`, `"agreed":200.00`))
  expect tab.is_visible("Restore this backup?")
}

test "a backup keeps the rate of VAT" {
  first = open_stained_hall()
  set_vat(first, "20")
  tab = open_tab("/agency", browser: "office")
  restore(tab, backup_from(first))
  tab.click("Restore")
  expect tab.value("VAT on quotes") == "20"
  choose_from_homes(tab, "2 Mill Lane")
  expect total_for(tab, "Ann") == "£240.00"
}

test "a backup with a rate of VAT that isn't allowed is turned away" {
  tab = open_tab("/")
  text = backup_from(tab)
  for rate in ["101", "100.01", "-1", "17.555", `"abc"`, "null"] {
    tab.reload()
    restore(tab, text.replace(`"vat_rate":0.00`, "\"vat_rate\":{rate}"))
    expect tab.has_text(role(:alert), "isn't a backup from this page") and tab.is_disabled("Undo")
  }

  restore(tab, text.replace(`"vat_rate":0.00`, `"vat_rate":100`))
  expect tab.is_visible("Restore this backup?")
}

// This is how a log was written before there were deposits, settlements and VAT.
const old_log = """
  \{"homes":[\{"id":5,"name":"2 Mill Lane","is_example":false,"tenancies":\{"all":[
  \{"id":1,"tenant":"Ann","start":"2022-01-01","end":"2024-01-01"},
  \{"id":2,"tenant":"Bo","start":"2024-01-01","end":"2026-01-01"}]},
  "visits":[\{"date":"2022-01-01"},\{"date":"2024-01-01"},\{"date":"2026-01-01"}],
  "fittings":[\{"id":3,"room":"Hall","name":"Carpet","category":"carpet","items":[
  \{"fitted":"2020-01-01","cost":1000.00,"checks":[\{"date":"2022-01-01","grade":"good"},
  \{"date":"2024-01-01","grade":"good"},\{"date":"2026-01-01","grade":"good"}],"defects":[
  \{"id":6,"kind":"stain","description":"Ink","seen":["2024-01-01"],"remedy":\{"quoted":200.00}},
  \{"id":7,"kind":"stain","description":"Wine","seen":["2026-01-01"],"remedy":\{"quoted":200.00}}
  ]}]}]}],"policy":\{"rules":[]},"currency":"eur"}
  """

test "an old log or backup opens with nothing settled, no VAT, and the same charges" {
  tab = open_tab("/agency")
  set_vat(tab, "20")
  if each(true, false) {
    tab.store(:unsent, "logbook", old_log)
    tab.reload()
  } else {
    restore(tab, old_log)
    tab.click("Restore")
  }

  expect tab.value("VAT on quotes") == "0"
  expect total_for(tab, "Ann") == "€200.00" and total_for(tab, "Bo") == "€49.82"
}
