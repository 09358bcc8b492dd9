import test_tabs { TabStorageArea, open_blank_tab, open_tab }
import ./helpers {
  Save, adi, chapu, lost_notice, rupaka, save_text, store_save, stored_save, toast_texts, verdict,
}
import ./phrase { Phrase }

with test_tabs

test "the lesson is saved where a crash of the browser can't undo it" {
  tab = open_tab("/")
  tab.type("Cycle", "4")
  expect json.try_decode<Lesson>(stored_save(tab) else "")?.landing.cycle == 3
}

test "a lesson that an earlier version saved is opened, and doesn't come back over later changes" {
  tab = open_blank_tab()
  store_save(tab, json.encode(Example.rupaka.lesson()), area: :local, is_heard: true)
  tab.visit("/")
  tab.type("Cycle", "6")
  tab.reload()
  expect verdict(tab)[0] == rupaka
  expect verdict(tab)[1].ends_with("to land on cycle 6, beat 1.")
}

test "a lesson that was saved with a phrase from an unchecked link still opens, to be mended" {
  var earlier = Example.rupaka.lesson()
  earlier.add_phrase(Phrase { pulses: ["ta;ka"] })
  tab = open_tab("/")
  store_save(tab, json.encode(earlier), area: :local, is_heard: true)
  tab.reload()
  expect tab.is_visible(rupaka)
  tab.click("Phrases")
  tab.click("Reword ta;ka")
  tab.click("Save")
  expect tab.is_visible("ta , , ka")
}

test "a damaged save gives the first lesson" {
  tab = open_tab("/")
  store_save(tab, `{"tala":[]}`, area: each(TabStorageArea.local, :unsent), is_heard: true)
  tab.reload()
  expect tab.is_visible(adi)
}

test "the page opens on the newest save, or else says that it couldn't, until there's a new one" {
  set_time_limit(120s)
  newer = Save.all[each(0..Save.all.size)]
  older = each(Save.absent, :sound, :cut_short)
  tab = open_tab("/")
  store_save(tab, save_text(newer, :chapu))
  store_save(tab, save_text(older, :rupaka), area: :local)
  tab.reload()
  expect verdict(tab)[0]
    == if newer == :sound { chapu } else if older == :sound { rupaka } else { adi }
  newest = if newer == :absent { older } else { newer }
  expect toast_texts(tab) == if newest is :absent | :sound { [] } else { [lost_notice] }

  tab.type("Cycle", "7")
  tab.reload()
  expect tab.value("Cycle") == "6" and toast_texts(tab).is_empty()
  expect stored_save(tab, area: :local) == save_text(older, :rupaka)
  expect tab.stored(:unsent, "lesson.unread")
    == if newer == :sound { none } else { save_text(newer, :chapu) }
}

test "edits build on each other while storage is full, and are all saved once there's room" {
  tab = open_tab("/")
  tab.type("Beat", "3 · ring")
  tab.set_storage_full(true)
  tab.type("Cycle", "4")
  tab.type("Past the beat", "+ 3/4")
  expect verdict(tab)[1].ends_with("to land on cycle 4, beat 3 + 3/4.")
  tab.set_storage_full(false)
  tab.click("Undo")
  tab.reload()
  expect verdict(tab)[1].ends_with("to land on cycle 4, beat 3 + 1/2.")
}
