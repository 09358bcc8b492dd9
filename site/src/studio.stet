// The lesson that's open, and what follows from it. It's saved in the browser at every change.
import json
import storage
import extra/undo
import ./examples { Example }
import ./lesson { Lesson }
import ./notice
import ./score { room_in, score_of, standing_in }

var history = undo.History<Lesson>.new(max_steps: 200)

// Earlier versions of the page saved here. It's only read, until the first change is saved below.
live saved_before = storage.slot("lesson", Example.adi.lesson())

// This area outlasts a crash. The history is cleared so that Undo can't erase another tab's work.
live saved =
  storage.slot("lesson", @saved_before.value, area: :unsent, on.outside_change: @history.clear())

// What a crash took is put back a moment after the page opens. Until that's done, the lesson may
// not be the newest.
pub type Recovery = awaited | overdue | done

pub var recovery = Recovery.awaited

// Storage doesn't say when it has nothing to put back, but a read of any file waits its turn behind
// that. test/crash.mjs checks that it still does.
task await_recovery {
  _ = await Storage.get_file("lesson")
  @recovery = :done
}

task stop_awaiting_recovery {
  run while @recovery == :awaited

  await sleep(5s)
  @recovery = :overdue
}

pub live lesson = @saved.value
pub live score = score_of(@lesson)
pub live room = room_in(@lesson)
pub live standing = standing_in(@lesson)

pub live can_undo = @history.can_undo()
pub live can_redo = @history.can_redo()

// What an earlier version saved stops mattering once there's a newer save.
live is_unreadable = @saved.is_unreadable or (@saved.found is none and @saved_before.is_unreadable)

task watch_for_unreadable {
  run while @is_unreadable

  notice.report_lost_save()
}

// A tab that was frozen may not have heard of another's save, and mustn't write over it.
pub fn catch_up() {
  was_unreadable = @is_unreadable
  @saved.read_again()

  // An edit can find such a save and write over it in one step, which the task above wouldn't see.
  if @is_unreadable and not was_unreadable { notice.report_lost_save() }
}

// A link may hold the very lesson that stood in for a lost save. The slot sees no change in that,
// and would leave the save unread, so this does what it does for any other lesson.
pub fn save_over_unreadable() {
  if not @is_unreadable { return }
  if Storage.get(:unsent, "lesson") is some(unread) {
    if not Storage.set(:unsent, "lesson.unread", unread) { return }
  }

  _ = Storage.set(:unsent, "lesson", json.encode(@lesson))
  @saved.read_again()
}

// Every edit comes through here, and is one step for Undo.
pub fn change<E>(make_change: fn(edit Lesson) fails E) fails E {
  catch_up()
  var changed = copy @lesson
  make_change(edit changed)
  if changed == @lesson { return }
  @history.record(@lesson)
  @saved.set(changed)
}

pub fn undo() {
  catch_up()
  var earlier = copy @lesson
  if @history.undo(edit earlier) { @saved.set(earlier) }
}

pub fn redo() {
  catch_up()
  var later = copy @lesson
  if @history.redo(edit later) { @saved.set(later) }
}
