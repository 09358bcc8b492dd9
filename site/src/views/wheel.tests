import test_tabs { BrowserTab, css, open_tab }
import ../examples { Example }
import ../helpers { open_lesson }

with test_tabs

fn center_of(tab: BrowserTab, selector: Str) -> List<Text> {
  ["cx", "cy"].map(name => {
    text = tab.attribute(css(selector), name) else ""
    (text.to_float() else panic("a circle has a center")).to_fixed(1)
  })
}

test "the wheel puts the lamp, the bead and the ending where they fall in the cycle" {
  tab = open_tab("/")

  // The landing is 1/16 of a turn past the top, and 16.5/24 of the way in from 78 to 48.
  expect center_of(tab, ".niche") == ["22.0", "-53.0"]
  points = tab.attribute(css("polyline[data-tone=statement-3]"), "points") else ""
  expect points.ends_with(" 22.0,-53.0")

  // The khanda clip begins on the seventh beat, which is straight to the left.
  tab.click(css(".tile[data-tone=clip-2]", text: "ta"))
  expect center_of(tab, ".bead")[0] == "-70.5"
  expect tab.texts(css(".spoke.now")) == ["7"]
  expect tab.texts(css(".spoke.clap")) == ["1", "5", "7"]
}

test "a turn of the wheel is one cycle of any tala" {
  tab = open_lesson(Example.chapu.lesson())
  tab.type("Past the beat", "on the beat")

  // The landing is 1/7 of a turn before the top, and 13/14 of the way in from 78 to 48.
  expect center_of(tab, ".niche") == ["-39.2", "-31.3"]
  expect tab.texts(css(".spoke.clap")) == ["4", "6"]
}
