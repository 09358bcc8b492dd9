// Keeps the lesson in the browser.
import json
import storage
import ./examples { Example }
import ./lesson { Lesson }

const lesson_key = "lesson"

// `on.outside_change` runs when the lesson is one that this tab didn't save.
pub helper saved_lesson(on.outside_change) {
  // Earlier versions of the page saved here. It's only read, until the first save below.
  live older = storage.slot(lesson_key, Example.adi.lesson())

  // This area outlasts a crash.
  live newer =
    storage.slot(lesson_key, @older.value, area: :unsent, on.outside_change: on.outside_change())

  pub live lesson = @newer.value

  // What an earlier version saved stops mattering once there's a newer save.
  live is_unreadable = @newer.is_unreadable or (@newer.found is none and @older.is_unreadable)

  // This goes up whenever the save turns out to be unreadable, and stays up once that's saved over.
  pub var losses = 0

  task count_loss {
    run while @is_unreadable

    @losses += 1
  }

  // A tab that was frozen may not have heard of another's save, and mustn't write over it.
  pub fn catch_up() {
    was_unreadable = @is_unreadable
    @newer.read_again()

    // An edit can find such a save and write over it in one step, which the task wouldn't see.
    if @is_unreadable and not was_unreadable { @losses += 1 }
  }

  pub fn set(lesson: Lesson) { @newer.set(lesson) }

  // Saves the lesson that stands in for an unreadable one. A slot replaces unreadable text only
  // with a changed value, and saving another lesson first would show that one in the other tabs. So
  // this writes it directly, after keeping the text where the slot would.
  pub fn keep_stand_in() {
    if not @is_unreadable { return }
    if Storage.get(:unsent, lesson_key) is some(unread) {
      if not Storage.set(:unsent, "{lesson_key}.unread", unread) { return }
    }

    _ = Storage.set(:unsent, lesson_key, json.encode(@lesson))
    @newer.read_again()
  }
}
