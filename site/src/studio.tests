import test_tabs { css, open_tab, wait }

with test_tabs

test "changes are saved, and can be undone and redone" {
  tab = open_tab("/")
  expect tab.is_disabled("Undo") and tab.is_disabled("Redo")
  tab.type("Cycle", "4")
  tab.type("Cycle", "5")
  tab.click("Undo")
  tab.click("Undo")
  expect tab.value("Cycle") == "2" and tab.is_disabled("Undo")
  tab.click("Redo")
  tab.reload()
  expect tab.has_text(css(".verdict"), "land on cycle 4, beat 1 + 1/2")
}

test "two tabs build on each other's changes, and neither can undo the other's" {
  (first, second) = (open_tab("/"), open_tab("/"))
  first.type("Cycle", "4")
  wait(100ms)
  second.type("Past the beat", "+ 3/4")
  wait(100ms)
  expect first.has_text(css(".verdict"), "land on cycle 4, beat 1 + 3/4")
  expect first.is_disabled("Undo") and second.is_enabled("Undo")
}

test "a damaged save gives the first lesson" {
  tab = open_tab("/")
  tab.store(:local, "lesson", `{"tala":[]}`)
  tab.reload()
  expect tab.is_visible("5 (3) 7 (3) 9 = 27 pulses")
}
