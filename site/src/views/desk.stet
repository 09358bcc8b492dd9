// The teacher's side of the page, with a tab for each part of a lesson.
import widgets/tabs
import ./clips { ClipsPanel }
import ./endings { EndingsPanel }
import ./phrases { PhrasesPanel }
import ./tala_panel { TalaPanel }

table Part | label: Str {
  tala     | "Tala"
  phrases  | "Phrases"
  clips    | "Clips"
  ending   | "Ending"
}

pub view Desk() {
  var part = Part.ending

  <div class="desk">
    <tabs.Tabs
      id="parts"
      class="parts"
      aria-label="Parts of the lesson"
      items={Part.all}
      selected={@part}
      on.select={@part = value}
    >
      view label(item) { {item.label} }
    </tabs.Tabs>
    <tabs.Panel id="parts" class="panel" key={@part}>
      match @part {
        :tala => <TalaPanel/>
        :phrases => <PhrasesPanel/>
        :clips => <ClipsPanel/>
        :ending => <EndingsPanel/>
      }
    </tabs.Panel>
  </div>
}
