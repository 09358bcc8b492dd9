// The lesson that's open, and what follows from it. It's saved in the browser at every change.
import extra/undo
import ./lesson { Lesson }
import ./saving
import ./score { room_in, score_of, standing_in }

var history = undo.History<Lesson>.new(max_steps: 200)

// The history is cleared so that Undo can't erase another tab's work.
pub live saved = saving.saved_lesson(on.outside_change: @history.clear())

pub live lesson = @saved.lesson
pub live score = score_of(@lesson)
pub live room = room_in(@lesson)
pub live standing = standing_in(@lesson)

pub live can_undo = @history.can_undo()
pub live can_redo = @history.can_redo()

// Every edit comes through here, and is one step for Undo.
pub fn change<E>(make_change: fn(edit Lesson) fails E) fails E {
  @saved.catch_up()
  var changed = copy @lesson
  make_change(edit changed)
  if changed == @lesson { return }
  @history.record(@lesson)
  @saved.set(changed)
}

pub fn undo() {
  @saved.catch_up()
  var earlier = copy @lesson
  if @history.undo(edit earlier) { @saved.set(earlier) }
}

pub fn redo() {
  @saved.catch_up()
  var later = copy @lesson
  if @history.redo(edit later) { @saved.set(later) }
}
