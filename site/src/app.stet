import site
import widgets/dialog
import widgets/tooltips
import ./copier { BrowserClipboard, Copier }
import ./keys
import ./notice { Toasts }
import ./player
import ./speaker { Speaker, WebAudio }
import ./views/desk { Desk }
import ./views/stage { Stage }
import ./views/symbols { Lamp }
import ./views/timeline { Timeline }
import ./views/toolbar { Toolbar }
import ./views/verdict { Verdict }

const config = site.Config { base: "./" }

with Speaker = WebAudio {}, Copier = BrowserClipboard {}

// When the desk is under the timeline, following the playhead would scroll it out of reach.
fn turn_to_desk() {
  if not timeline.is_beside_desk { player.stop_following() }
}

view Page() {
  <div class="page" on.keydown={keys.press(event)}>
    <header>
      <h1><Lamp/>"Landing on the Beat"</h1>
      <p>"Say it three times, and land where the song returns."</p>
      <Toolbar/>
    </header>
    <main>
      <div
        class="performance"
        on.wheel={player.stop_following()}
        on.touchmove={player.stop_following()}
      >
        <Stage/>
        <div class="sheet"><Timeline/></div>
      </div>
      <aside
        on.focusin={turn_to_desk()}
        on.keydown={turn_to_desk()}
        on.wheel={turn_to_desk()}
        on.touchmove={turn_to_desk()}
      >
        <Verdict/>
        <Desk/>
      </aside>
    </main>
    <dialog.ConfirmDialog/>
    <Toasts/>
    <tooltips.Tooltips/>
  </div>
}
