import json
import test_tabs { BrowserTab, TabStorageArea, css, open_blank_tab, open_tab, wait }
import ./examples { Example }
import ./helpers {
  add_phrase, adi, chapu, link_notice, link_to, lost_notice, open_example, open_lesson, rupaka,
  save_text, store_save, stored_save, toast_texts, verdict,
}
import ./phrase { written }

with test_tabs

test "changes are saved, and can be undone and redone" {
  tab = open_tab("/")
  expect tab.is_disabled("Undo") and tab.is_disabled("Redo")
  tab.type("Cycle", "4")
  tab.type("Cycle", "5")
  tab.click("Undo")
  tab.click("Undo")
  expect tab.value("Cycle") == "2" and tab.is_disabled("Undo")
  tab.click("Redo")
  tab.reload()
  expect tab.has_text(css(".verdict"), "land on cycle 4, beat 1 + 1/2")
}

test "two tabs build on each other's changes, and neither can undo the other's" {
  (first, second) = (open_tab("/"), open_tab("/"))
  first.type("Cycle", "4")
  wait(100ms)
  second.type("Past the beat", "+ 3/4")
  wait(100ms)
  expect first.has_text(css(".verdict"), "land on cycle 4, beat 1 + 3/4")
  expect first.is_disabled("Undo") and second.is_enabled("Undo")
}

test "a save that was cut short is reported until that's dismissed, and its text is kept" {
  tab = open_tab("/")
  tab.type("Cycle", "4")
  cut = (stored_save(tab) else "").first_bytes(200)
  store_save(tab, cut)
  tab.reload()
  wait(1m)
  expect verdict(tab)[0] == adi and toast_texts(tab) == [lost_notice]
  tab.type("Cycle", "5")
  wait(1m)
  expect toast_texts(tab) == [lost_notice]
  tab.click("Dismiss")
  wait(1s)
  expect toast_texts(tab).is_empty()
  tab.reload()
  expect verdict(tab)[1].ends_with("to land on cycle 5, beat 1 + 1/2.")
    and toast_texts(tab).is_empty()
  expect tab.stored(:unsent, "lesson.unread") == cut
}

test "another tab's save that can't be read is reported too, and this tab keeps what it had" {
  tab = open_tab("/")
  area = each(TabStorageArea.local, :unsent)
  had_save = each(true, false)
  if had_save {
    store_save(tab, save_text(:sound, :rupaka), area: area, is_heard: true)
  }

  wait(1s)
  expect toast_texts(tab).is_empty()
  store_save(tab, save_text(:cut_short, :chapu), area: area, is_heard: true)
  wait(1s)
  expect toast_texts(tab) == [lost_notice]
    and verdict(tab)[0] == if had_save { rupaka } else { adi }
}

test "a link brings the lesson back, and doesn't hide that a save was lost" {
  tab = open_tab("/")
  store_save(tab, save_text(:cut_short, :rupaka))
  opened = open_lesson(Example.rupaka.lesson())
  expect verdict(opened)[0] == rupaka and toast_texts(opened) == [link_notice]
  opened.reload()
  expect verdict(opened)[0] == rupaka and toast_texts(opened).is_empty()
}

// A tab that has no page yet.
fn with_damaged_save(area: TabStorageArea = :unsent) -> BrowserTab {
  earlier = open_tab("/")
  store_save(earlier, save_text(:cut_short, :chapu), area: area)
  earlier.close()
  open_blank_tab()
}

test "once a link has opened in place of a damaged save, the one notice says so" {
  tab = with_damaged_save()
  if each(false, true) {
    tab.visit("/")
    expect toast_texts(tab, after: 1m) == [lost_notice]
  }

  tab.visit(link_to(:rupaka))
  expect toast_texts(tab, after: 1m) == [link_notice] and verdict(tab)[0] == rupaka
  expect tab.stored(:unsent, "lesson.unread") == save_text(:cut_short, :chapu)
  expect tab.texts(css(".toast button")) == ["×"]
  tab.click("Dismiss")
  expect toast_texts(tab, after: 1m).is_empty()
}

test "undoing a link that opened in place of a damaged save leaves the notice and the unread text" {
  tab = open_tab("/")
  tab.type("Cycle", "4")
  cut = (stored_save(tab) else "").first_bytes(200)
  store_save(tab, cut)
  tab.reload()
  tab.visit(link_to(:rupaka))
  expect toast_texts(tab, after: 1m) == [link_notice] and verdict(tab)[0] == rupaka
  tab.click("Undo")
  expect toast_texts(tab, after: 1m) == [link_notice] and verdict(tab)[0] == adi
  tab.reload()
  expect toast_texts(tab, after: 1m).is_empty() and verdict(tab)[0] == adi
  expect tab.stored(:unsent, "lesson.unread") == cut
}

// What may happen while the first notice shows, and what the page should then say.
table Sequel    | notice: Text? {
  link          | link_notice
  link_to_shown | link_notice
  link_in_tab   | link_notice
  replaced      | link_notice
  canceled      | lost_notice
  example       | lost_notice
  damaged_again | lost_notice
  dismissed     | none
}

test "the notice speaks of a link just when one has opened since the save was found damaged" {
  set_time_limit(120s)
  tab = with_damaged_save()
  tab.visit("/")
  sequel = Sequel.all[each(0..Sequel.all.size)]
  match sequel {
    :link => tab.visit(link_to(:rupaka))
    :link_to_shown => tab.visit(link_to(:adi))
    :link_in_tab => expect toast_texts(open_tab(link_to(:rupaka)), after: 1m) == [link_notice]
    :replaced | :canceled => {
      tab.type("Cycle", "4")
      tab.visit(link_to(:rupaka))
      expect toast_texts(tab, after: 1m) == [lost_notice]
      tab.click(if sequel == :replaced { "Replace" } else { "Cancel" })
    }
    :example => for target in ["Lessons", Example.rupaka.label] { tab.click(target) }
    :damaged_again => {
      tab.visit(link_to(:rupaka))
      store_save(tab, save_text(:emptied, :rupaka), is_heard: true)
    }
    :dismissed => {
      tab.click("Dismiss")
      tab.visit(link_to(:rupaka))
    }
  }

  expect toast_texts(tab, after: 1m) == [sequel.notice].filter_map(notice => notice)
  expect tab.stored(:unsent, "lesson.unread") == save_text(:cut_short, :chapu)
}

test "someone who comes by a link is never told to open one, then or after a reload" {
  area = each(TabStorageArea.local, :unsent)
  example = each(Example.adi, :rupaka)
  tab = with_damaged_save(area)
  tab.visit(link_to(example))
  expect toast_texts(tab, after: 1m) == [link_notice]
  tab.reload()
  expect toast_texts(tab, after: 1m).is_empty()
  expect stored_save(tab) == save_text(:sound, example)
  expect tab.stored(area, if area == :local { "lesson" } else { "lesson.unread" })
    == save_text(:cut_short, :chapu)
}

test "a link opens in place of a damaged save while storage is full, and the unread text is kept" {
  tab = with_damaged_save()
  tab.visit("/")
  tab.set_storage_full(true)
  tab.visit(link_to(each(Example.adi, :rupaka)))
  expect toast_texts(tab, after: 1m).filter(text => text.contains("couldn't be read"))
    == [link_notice]
  expect stored_save(tab) == save_text(:cut_short, :chapu)
}

test "a link that's cut short leaves the first notice, beside its own" {
  tab = with_damaged_save()
  tab.visit(link_to(:rupaka).first_bytes(200))
  expect toast_texts(tab, after: 1m).sorted()
    == ["That link is damaged or cut short. Ask for it again.", lost_notice]
  expect stored_save(tab) == save_text(:cut_short, :chapu)
}

test "a tab that missed another's save doesn't write over it" {
  tab = open_tab("/")
  store_save(tab, json.encode(Example.rupaka.lesson()))
  tab.type("Past the beat", "+ 3/4")
  tab.reload()
  expect verdict(tab)[0] == rupaka
  expect verdict(tab)[1].ends_with("to land on cycle 4, beat 1 + 3/4.")
}

// Each way in which the page comes to save a lesson.
type Step = land | choose | change_tala | add_phrase | remove_clip | undo | redo | open_example

fn take_step(tab: BrowserTab, step: Step) {
  match step {
    :land => tab.type("Cycle", "7")
    :choose => tab.click(css(".formula", text: "9 + 9 + 9"))
    :change_tala => for target in ["Tala", "Add a beat"] { tab.click(target) }
    :add_phrase => {
      tab.click("Phrases")
      add_phrase(tab, "na na")
    }
    :remove_clip => for target in ["Clips", "Remove clip 1"] { tab.click(target) }
    :undo => tab.click("Undo")
    :redo => tab.click("Redo")
    :open_example => for target in ["Lessons", "An empty lesson"] { tab.click(target) }
  }
}

// This leaves an example, which is replaced without a question, and a step to undo and to redo.
fn open_for_any_step() -> BrowserTab {
  tab = open_tab("/")
  for cycle in ["4", "3", "5"] { tab.type("Cycle", cycle) }
  tab.click("Undo")
  tab
}

test "whatever a tab does next, a phrase that it hadn't heard of is kept" {
  tab = open_for_any_step()
  var newer = Example.adi.lesson()
  newer.add_phrase(written("dhim ta"))
  store_save(tab, json.encode(newer))
  take_step(tab, Step.all[each(0..Step.all.size)])
  tab.reload()
  tab.click("Phrases")
  expect tab.is_visible("dhim ta")
}

test "whatever a tab does next, a damaged save that it hadn't heard of is reported once" {
  set_time_limit(120s)
  tab = open_for_any_step()
  store_save(tab, save_text(:cut_short, :rupaka))
  take_step(tab, Step.all[each(0..Step.all.size)])
  wait(1s)
  expect toast_texts(tab) == [lost_notice]
}

test "a damaged save that a tab finds, and doesn't save over, is reported once" {
  tab = open_tab("/")
  tab.type("Cycle", "4")
  store_save(tab, save_text(:cut_short, :rupaka))
  for target in ["Lessons", "An empty lesson", "Cancel"] { tab.click(target) }
  wait(1s)
  expect toast_texts(tab) == [lost_notice]
}

test "a tab that missed a shorter tala changes that one, and Undo goes back to it" {
  tab = open_tab("/")
  tab.click("Tala")
  store_save(tab, json.encode(Example.rupaka.lesson()))
  tab.type("Hand for beat 8", "Thumb")
  expect tab.is_visible("Rupaka tala, 3 beats") and tab.is_disabled("Undo")
  store_save(tab, json.encode(Example.chapu.lesson()))
  tab.click("Add a beat")
  expect tab.is_visible("Your own tala, 8 beats")
  tab.click("Undo")
  expect tab.is_visible("Misra chapu tala, 7 beats")
}
