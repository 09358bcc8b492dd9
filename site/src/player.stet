// The playhead, and the settings of whoever is practicing.
import json { Json }
import storage
import ./beats { ticks_per_beat }
import ./studio
import ./transport { Section, Tempo, Transport, ticks_per_ms }

// A frame that comes later than this holds the music up, so that no syllable is jumped over.
const longest_frame_ms = 250.0

pub data Settings { tempo: Tempo = 72, is_looping: Bool = false, is_ending_only: Bool = false }

Settings is Json

live saved = storage.slot("settings", Settings {})
pub live settings = @saved.value

pub var is_playing = false
var reached = 0
var jumps = 0

// An edit may have shortened the score since the playhead last moved.
pub live playhead = min(@reached, studio.score.end - 1)
pub live note = studio.score.note_at(@playhead)
pub live beat_start = @playhead - @playhead % ticks_per_beat
pub live has_landed = @playhead >= studio.score.landing

live run_up = transport.run_up(studio.score)

live section = Section {
  from: if @settings.is_ending_only { @run_up } else { 0 },
  to: studio.score.end,
  is_looping: @settings.is_looping,
}

pub fn set(settings: Settings) { @saved.set(settings) }

pub fn set_ending_only(is_ending_only: Bool) {
  set(Settings { ..@settings, is_ending_only })
  if is_ending_only { rewind() }
}

pub fn toggle() {
  if not @is_playing and @playhead < @section.from { rewind() }
  @is_playing = not @is_playing
}

pub fn jump_to(position: Int) {
  @reached = position
  @jumps += 1
}

pub fn rewind() { jump_to(@section.from) }

pub fn step_forward() {
  @is_playing = false
  jump_to(transport.stops(studio.score).first_where(stop => stop > @playhead) else @playhead)
}

pub fn step_back() {
  @is_playing = false
  jump_to(transport.stops(studio.score).last_where(stop => stop < @playhead) else 0)
}

task play {
  run while @is_playing
  restart on @jumps, studio.score.end

  var transport = Transport(@playhead)
  var last_frame = await Window.next_frame()
  loop {
    now = await Window.next_frame()
    ticks = min(now - last_frame, longest_frame_ms) * ticks_per_ms(@settings.tempo)
    last_frame = now
    @reached = transport.advance(ticks, @section) else break
  }

  @reached = @section.from
  @is_playing = false
}

// A hidden tab gets no frames, so it pauses and doesn't start again by surprise.
task pause_when_hidden {
  loop {
    await Window.wait_for(["visibilitychange"])
    if not Window.is_visible() { @is_playing = false }
  }
}
