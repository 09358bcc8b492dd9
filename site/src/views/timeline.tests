import test_tabs { css, open_tab, role, wait }
import ../helpers { spoken }

with test_tabs

test "the first lesson is written out under its hand counts" {
  tab = open_tab("/")
  expect tab.texts(css(".line h2")) == ["Cycle 1", "Cycle 2", "Cycle 3"]
  expect tab.texts(css(".count span"))[8..16]
    == ["clap", "little", "ring", "middle", "clap", "wave", "clap", "wave"]
  expect spoken(tab, "clip-1") == "ta ki ta ta ki ta ta ki ta"
  expect spoken(tab, "statement-1") == "ta di gi na tom"
  expect spoken(tab, "statement-2") == "ta , di , gi na tom"
  expect spoken(tab, "statement-3") == "ta , di , gi , na , tom"
  expect spoken(tab, "gap") == ", , , , , ,"
}

test "the last syllable is drawn right up to the lamp, halfway through its beat" {
  tab = open_tab("/")
  lamp = tab.bounding_box(role(:img, "Landing at cycle 3, beat 1 + 1/2"))
  last = tab.bounding_boxes(css(".tile")).last() else panic("there are tiles")
  beat = tab.bounding_boxes(css(".count"))[16]
  expect (last.x + last.width - lamp.x).abs() < 2.0
  expect (beat.x + beat.width / 2.0 - lamp.x).abs() < 2.0
  expect (last.width - beat.width / 4.0).abs() < 1.0
}

test "the lines get shorter on a phone" {
  tab = open_tab("/")
  tab.resize(1280, 800)
  expect tab.count(css(".line")) == 6
  tab.resize(390, 800)
  wait(100ms)
  expect tab.count(css(".line")) == 12
  expect not tab.overflows_horizontally(css("html"))
}
