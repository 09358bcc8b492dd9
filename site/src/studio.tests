import json
import test_tabs { BrowserTab, css, open_tab, wait }
import ./examples { Example }
import ./helpers {
  add_phrase, chapu, lost_notice, open_example, rupaka, save_text, store_save, toast_texts, verdict,
}
import ./phrase { written }

with test_tabs

test "changes are saved, and can be undone and redone" {
  tab = open_tab("/")
  expect tab.is_disabled("Undo") and tab.is_disabled("Redo")
  tab.type("Cycle", "4")
  tab.type("Cycle", "5")
  tab.click("Undo")
  tab.click("Undo")
  expect tab.value("Cycle") == "2" and tab.is_disabled("Undo")
  tab.click("Redo")
  tab.reload()
  expect tab.has_text(css(".verdict"), "land on cycle 4, beat 1 + 1/2")
}

test "two tabs build on each other's changes, and neither can undo the other's" {
  (first, second) = (open_tab("/"), open_tab("/"))
  first.type("Cycle", "4")
  wait(100ms)
  second.type("Past the beat", "+ 3/4")
  wait(100ms)
  expect first.has_text(css(".verdict"), "land on cycle 4, beat 1 + 3/4")
  expect first.is_disabled("Undo") and second.is_enabled("Undo")
}

test "a tab that missed another's save doesn't write over it" {
  tab = open_tab("/")
  store_save(tab, json.encode(Example.rupaka.lesson()))
  tab.type("Past the beat", "+ 3/4")
  tab.reload()
  expect verdict(tab)[0] == rupaka
  expect verdict(tab)[1].ends_with("to land on cycle 4, beat 1 + 3/4.")
}

// Each way in which the page comes to save a lesson.
type Step = land | choose | change_tala | add_phrase | remove_clip | undo | redo | open_example

fn take_step(tab: BrowserTab, step: Step) {
  match step {
    :land => tab.type("Cycle", "7")
    :choose => tab.click(css(".formula", text: "9 + 9 + 9"))
    :change_tala => for target in ["Tala", "Add a beat"] { tab.click(target) }
    :add_phrase => {
      tab.click("Phrases")
      add_phrase(tab, "na na")
    }
    :remove_clip => for target in ["Clips", "Remove clip 1"] { tab.click(target) }
    :undo => tab.click("Undo")
    :redo => tab.click("Redo")
    :open_example => for target in ["Lessons", "An empty lesson"] { tab.click(target) }
  }
}

// This leaves an example, which is replaced without a question, and a step to undo and to redo.
fn open_for_any_step() -> BrowserTab {
  tab = open_tab("/")
  for cycle in ["4", "3", "5"] { tab.type("Cycle", cycle) }
  tab.click("Undo")
  tab
}

test "whatever a tab does next, a phrase that it hadn't heard of is kept" {
  tab = open_for_any_step()
  var newer = Example.adi.lesson()
  newer.add_phrase(written("dhim ta"))
  store_save(tab, json.encode(newer))
  take_step(tab, Step.all[each(0..Step.all.size)])
  tab.reload()
  tab.click("Phrases")
  expect tab.is_visible("dhim ta")
}

test "whatever a tab does next, a damaged save that it hadn't heard of is reported once" {
  set_time_limit(120s)
  tab = open_for_any_step()
  store_save(tab, save_text(:cut_short, :rupaka))
  take_step(tab, Step.all[each(0..Step.all.size)])
  wait(1s)
  expect toast_texts(tab) == [lost_notice]
}

test "a tab that missed a shorter tala changes that one, and Undo goes back to it" {
  tab = open_tab("/")
  tab.click("Tala")
  store_save(tab, json.encode(Example.rupaka.lesson()))
  tab.type("Hand for beat 8", "Thumb")
  expect tab.is_visible("Rupaka tala, 3 beats") and tab.is_disabled("Undo")
  store_save(tab, json.encode(Example.chapu.lesson()))
  tab.click("Add a beat")
  expect tab.is_visible("Your own tala, 8 beats")
  tab.click("Undo")
  expect tab.is_visible("Misra chapu tala, 7 beats")
}
