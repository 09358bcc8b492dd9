// The playhead, and the settings of whoever is practicing.
import json { Json }
import storage
import ./beats { ticks_per_beat }
import ./cues { Sound, cues_of }
import ./speaker { Speaker }
import ./studio
import ./transport { Section, Tempo, Transport, ticks_per_ms }

// Sounds are sent this far ahead. A frame that takes longer holds the music up, so none is skipped.
const lookahead_ms = 200.0

pub data Settings {
  tempo: Tempo = 72,
  is_looping: Bool = false,
  is_ending_only: Bool = false,
  hears_drum: Bool = true,
  hears_hands: Bool = true,
}

Settings is Json

fn Settings.hears(self, sound: Sound) -> Bool {
  match sound {
    :drum(_) => @hears_drum
    :hand(_) => @hears_hands
    :bell | :melody(_) => true
  }
}

live saved = storage.slot("settings", Settings {})
pub live settings = @saved.value

pub var is_playing = false

// Whether the timeline scrolls to keep the playhead in view.
pub var is_followed = false

// A playhead that waits at Ending only's start has no position of its own, since edits move that.
type Place = at(Int) | waiting

var place = Place.at(0)
var jumps = 0

pub live playhead = match @place {
  // An edit may have shortened the score since the playhead last moved.
  :at(position) => min(position, studio.score.end - 1)
  :waiting => @run_up
}

pub live note = studio.score.note_at(@playhead)
pub live beat_start = @playhead - @playhead % ticks_per_beat
pub live has_landed = @playhead >= studio.score.landing

live cues = cues_of(studio.score).filter(cue => @settings.hears(cue.sound))
live run_up = transport.run_up(studio.score)

live section = Section {
  from: if @settings.is_ending_only { @run_up } else { 0 },
  to: studio.score.end,
  is_looping: @settings.is_looping,
}

pub fn set(settings: Settings) { @saved.set(settings) }

pub fn set_ending_only(is_ending_only: Bool) {
  set(Settings { ..@settings, is_ending_only })
  if is_ending_only { rewind() }
}

// Turning Ending only off, here or in another tab, leaves the playhead where it is.
task stop_waiting {
  run while @place == :waiting and not @settings.is_ending_only

  @place = :at(@run_up)
}

fn put_at(position: Int) {
  @place = if @settings.is_ending_only and position == @run_up { :waiting } else { :at(position) }
}

pub fn toggle() {
  if @is_playing { pause() } else { start() }
}

fn start() {
  // The last tick is where a shortened score leaves the playhead, with nothing more to hear.
  if @playhead < @section.from or @playhead == @section.to - 1 { rewind() }
  Speaker.wake()
  @is_playing = true
  @is_followed = true
}

fn pause() {
  Speaker.hush()
  @is_playing = false
}

pub fn jump_to(position: Int) {
  put_at(position)
  @jumps += 1
  @is_followed = true
}

// Someone who scrolls away, as to choose another ending on a phone, shouldn't be dragged back.
pub fn stop_following() { @is_followed = false }

pub fn rewind() { jump_to(@section.from) }

pub fn stop() {
  pause()
  rewind()
}

pub fn step_forward() {
  pause()
  jump_to(transport.stops(studio.score).first_where(stop => stop > @playhead) else @playhead)
}

pub fn step_back() {
  pause()
  jump_to(transport.stops(studio.score).last_where(stop => stop < @playhead) else 0)
}

task play {
  run while @is_playing
  restart on @jumps, studio.score.end

  Speaker.hush()
  var transport = Transport(@playhead)
  var last_frame = await Window.next_frame()
  loop {
    speed = ticks_per_ms(@settings.tempo)
    for due in transport.take_due(@cues, lookahead_ms * speed, @section) {
      Speaker.play(due.sound, last_frame + due.delay / speed)
    }

    now = await Window.next_frame()
    reached = transport.advance(min(now - last_frame, lookahead_ms) * speed, @section) else break
    @place = :at(reached)
    last_frame = now
  }

  put_at(@section.from)
  @is_playing = false
}

// A hidden tab gets no frames, so it pauses and doesn't start again by surprise.
task pause_when_hidden {
  loop {
    await Window.wait_for(["visibilitychange"])
    if not Window.is_visible() { pause() }
  }
}
