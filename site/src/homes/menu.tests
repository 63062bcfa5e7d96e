import test_tabs { css, open_tab, wait }
import ../steps { choose_from_homes, complaints, confirm, fill, open_new_home }

with test_tabs

test "a new home opens, is kept, and can be renamed" {
  tab = open_new_home()
  tab.reload()
  expect tab.texts(css("h1")) == ["2 Mill Lane"]
  choose_from_homes(tab, "Rename this home")
  fill(tab, [("Name or address", " ")], "Save home")
  expect complaints(tab) == ["Fill this in."]
  fill(tab, [("Name or address", "2a Mill Lane")], "Save home")
  expect tab.texts(css("h1")) == ["2a Mill Lane"]
  choose_from_homes(tab, "14 Alder Row")
  expect tab.texts(css("h1")) == ["14 Alder Row"]
}

test "deleting the last home asks first, leaves a welcome, and can be undone" {
  tab = open_tab("/")
  expect tab.is_disabled("Undo")
  choose_from_homes(tab, "Delete this home")
  tab.click("Cancel")
  expect tab.count(css(".fitting")) == 14

  choose_from_homes(tab, "Delete this home")
  confirm(tab)
  expect tab.is_visible("Add your first home")
  tab.click("Undo")
  expect tab.is_visible("Undone: deleted 14 Alder Row")
  expect tab.count(css(".fitting")) == 14 and tab.is_disabled("Undo")
}

test "two tabs keep each other's changes, and Undo can't erase the other's" {
  (first, second) = (open_new_home(), open_tab("/homes/1"))
  choose_from_homes(first, "Rename this home")
  choose_from_homes(second, "Rename this home")
  fill(first, [("Name or address", "The mill")], "Save home")
  fill(second, [("Name or address", "The example")], "Save home")
  wait(1s)
  expect first.is_disabled("Undo")
  second.click("Undo")
  wait(1s)
  expect first.texts(css("h1")) == ["The mill"] and second.texts(css("h1")) == ["14 Alder Row"]
}

test "a form for a home that another tab has deleted says so" {
  (first, second) = (open_tab("/"), open_tab("/"))
  choose_from_homes(first, "Rename this home")
  choose_from_homes(second, "Delete this home")
  confirm(second)
  fill(first, [("Name or address", "Too late")], "Save home")
  expect complaints(first)
    == ["That's no longer in the logbook. It may have been deleted in another tab."]
}

test "the page opens on the home that was open last, and another tab doesn't switch it" {
  _ = open_new_home()
  tab = open_tab("/")
  _ = open_tab("/homes/1")
  wait(1s)
  expect tab.texts(css("h1")) == ["2 Mill Lane"]
}
