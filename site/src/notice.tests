import test_tabs { BrowserTab, TabStorageArea, css, open_blank_tab, open_tab, wait }
import ./examples { Example }
import ./helpers {
  adi, link_notice, link_to, lost_notice, open_lesson, rupaka, save_text, store_save, stored_save,
  toast_texts, verdict,
}

with test_tabs

test "a save that was cut short is reported until that's dismissed, and its text is kept" {
  tab = open_tab("/")
  tab.type("Cycle", "4")
  cut = (stored_save(tab) else "").first_bytes(200)
  store_save(tab, cut)
  tab.reload()
  wait(1m)
  expect verdict(tab)[0] == adi and toast_texts(tab) == [lost_notice]
  tab.type("Cycle", "5")
  wait(1m)
  expect toast_texts(tab) == [lost_notice]
  tab.click("Dismiss")
  wait(1s)
  expect toast_texts(tab).is_empty()
  tab.reload()
  expect verdict(tab)[1].ends_with("to land on cycle 5, beat 1 + 1/2.")
    and toast_texts(tab).is_empty()
  expect tab.stored(:unsent, "lesson.unread") == cut
}

test "another tab's save that can't be read is reported too, and this tab keeps what it had" {
  tab = open_tab("/")
  area = each(TabStorageArea.local, :unsent)
  had_save = each(true, false)
  if had_save {
    store_save(tab, save_text(:sound, :rupaka), area: area, is_heard: true)
  }

  wait(1s)
  expect toast_texts(tab).is_empty()
  store_save(tab, save_text(:cut_short, :chapu), area: area, is_heard: true)
  wait(1s)
  expect toast_texts(tab) == [lost_notice]
    and verdict(tab)[0] == if had_save { rupaka } else { adi }
}

test "a link brings the lesson back, and doesn't hide that a save was lost" {
  tab = open_tab("/")
  store_save(tab, save_text(:cut_short, :rupaka))
  opened = open_lesson(Example.rupaka.lesson())
  expect verdict(opened)[0] == rupaka and toast_texts(opened) == [link_notice]
  opened.reload()
  expect verdict(opened)[0] == rupaka and toast_texts(opened).is_empty()
}

// A tab that has no page yet.
fn with_damaged_save(area: TabStorageArea = :unsent) -> BrowserTab {
  earlier = open_tab("/")
  store_save(earlier, save_text(:cut_short, :chapu), area: area)
  earlier.close()
  open_blank_tab()
}

test "once a link has opened in place of a damaged save, the one notice says so" {
  tab = with_damaged_save()
  if each(false, true) {
    tab.visit("/")
    expect toast_texts(tab, after: 1m) == [lost_notice]
  }

  tab.visit(link_to(:rupaka))
  expect toast_texts(tab, after: 1m) == [link_notice] and verdict(tab)[0] == rupaka
  expect tab.stored(:unsent, "lesson.unread") == save_text(:cut_short, :chapu)
  expect tab.texts(css(".toast button")) == ["×"]
  tab.click("Dismiss")
  expect toast_texts(tab, after: 1m).is_empty()
}

test "undoing a link that opened in place of a damaged save leaves the notice and the unread text" {
  tab = open_tab("/")
  tab.type("Cycle", "4")
  cut = (stored_save(tab) else "").first_bytes(200)
  store_save(tab, cut)
  tab.reload()
  tab.visit(link_to(:rupaka))
  expect toast_texts(tab, after: 1m) == [link_notice] and verdict(tab)[0] == rupaka
  tab.click("Undo")
  expect toast_texts(tab, after: 1m) == [link_notice] and verdict(tab)[0] == adi
  tab.reload()
  expect toast_texts(tab, after: 1m).is_empty() and verdict(tab)[0] == adi
  expect tab.stored(:unsent, "lesson.unread") == cut
}

// What may happen while the first notice shows, and what the page should then say.
table Sequel    | notice: Text? {
  link          | link_notice
  link_to_shown | link_notice
  link_in_tab   | link_notice
  replaced      | link_notice
  canceled      | lost_notice
  example       | lost_notice
  damaged_again | lost_notice
  dismissed     | none
}

test "the notice speaks of a link just when one has opened since the save was found damaged" {
  set_time_limit(120s)
  tab = with_damaged_save()
  tab.visit("/")
  sequel = Sequel.all[each(0..Sequel.all.size)]
  match sequel {
    :link => tab.visit(link_to(:rupaka))
    :link_to_shown => tab.visit(link_to(:adi))
    :link_in_tab => expect toast_texts(open_tab(link_to(:rupaka)), after: 1m) == [link_notice]
    :replaced | :canceled => {
      tab.type("Cycle", "4")
      tab.visit(link_to(:rupaka))
      expect toast_texts(tab, after: 1m) == [lost_notice]
      tab.click(if sequel == :replaced { "Replace" } else { "Cancel" })
    }
    :example => for target in ["Lessons", Example.rupaka.label] { tab.click(target) }
    :damaged_again => {
      tab.visit(link_to(:rupaka))
      store_save(tab, save_text(:emptied, :rupaka), is_heard: true)
    }
    :dismissed => {
      tab.click("Dismiss")
      tab.visit(link_to(:rupaka))
    }
  }

  expect toast_texts(tab, after: 1m) == [sequel.notice].filter_map(notice => notice)
  expect tab.stored(:unsent, "lesson.unread") == save_text(:cut_short, :chapu)
}

test "someone who comes by a link is never told to open one, then or after a reload" {
  area = each(TabStorageArea.local, :unsent)
  example = each(Example.adi, :rupaka)
  tab = with_damaged_save(area)
  tab.visit(link_to(example))
  expect toast_texts(tab, after: 1m) == [link_notice]
  tab.reload()
  expect toast_texts(tab, after: 1m).is_empty()
  expect stored_save(tab) == save_text(:sound, example)
  expect tab.stored(area, if area == :local { "lesson" } else { "lesson.unread" })
    == save_text(:cut_short, :chapu)
}

test "a link opens in place of a damaged save while storage is full, and the unread text is kept" {
  tab = with_damaged_save()
  tab.visit("/")
  tab.set_storage_full(true)
  tab.visit(link_to(each(Example.adi, :rupaka)))
  expect toast_texts(tab, after: 1m).filter(text => text.contains("couldn't be read"))
    == [link_notice]
  expect stored_save(tab) == save_text(:cut_short, :chapu)
}

test "a link that's cut short leaves the first notice, beside its own" {
  tab = with_damaged_save()
  tab.visit(link_to(:rupaka).first_bytes(200))
  expect toast_texts(tab, after: 1m).sorted()
    == ["That link is damaged or cut short. Ask for it again.", lost_notice]
  expect stored_save(tab) == save_text(:cut_short, :chapu)
}

test "a damaged save that a tab finds, and doesn't save over, is reported once" {
  tab = open_tab("/")
  tab.type("Cycle", "4")
  store_save(tab, save_text(:cut_short, :rupaka))
  for target in ["Lessons", "An empty lesson", "Cancel"] { tab.click(target) }
  wait(1s)
  expect toast_texts(tab) == [lost_notice]
}
