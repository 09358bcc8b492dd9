import widgets/tooltips
import ./speaker { Speaker, WebAudio }
import ./views/stage { Stage }
import ./views/symbols { Lamp }
import ./views/timeline { Timeline }

with Speaker = WebAudio {}

view Page() {
  <div class="page">
    <header>
      <h1><Lamp/>"Landing on the Beat"</h1>
      <p>"Say it three times, and land where the song returns."</p>
    </header>
    <main>
      <div class="performance">
        <Stage/>
        <div class="sheet"><Timeline/></div>
      </div>
    </main>
    <tooltips.Tooltips/>
  </div>
}
