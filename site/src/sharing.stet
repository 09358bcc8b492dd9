// Sends a lesson to students as a link, and opens one that has been sent.
import browser
import router
import widgets/dialog
import widgets/toasts
import ./copier { Copier }
import ./examples { Example }
import ./lesson { Lesson }
import ./link
import ./notice
import ./player
import ./recovery
import ./studio

// A link that the browser wouldn't copy, which is shown until it's closed.
pub var uncopied_link: Text? = none

pub fn close_link() { @uncopied_link = none }

pub action copy_link() {
  skip if running

  if link.odd_phrase_in(studio.lesson) is some(phrase) {
    advice = "Reword or remove it in the phrases, the clips and the ending."
    toasts.show("A link can't hold “{phrase.text()}”. {advice}", kind: :error, duration: 0s)
    return
  }

  (address, _) = window.location.href.cut('#')
  whole_link = "{address}#{link.fragment_for(studio.lesson)}"
  if await Copier.write(whole_link) is :copied {
    toasts.show("Link copied. It holds the whole lesson.", kind: :success)
  } else {
    @uncopied_link = whole_link
  }
}

// Only one lesson is saved, so this asks before it replaces someone's own work. It returns false if
// she would rather keep that.
fn replace_lesson(lesson: Lesson) -> Bool {
  await until recovery.progress != :awaited
  studio.saved.catch_up()
  is_own_work =
    studio.lesson != lesson and Example.all.all(example => example.lesson() != studio.lesson)
  if is_own_work or recovery.progress == :overdue {
    detail = "To keep the one that you have, cancel and copy its link first."
    if not await dialog.confirm("Replace your lesson?", detail: detail, accept: "Replace") {
      return false
    }
  }

  studio.change(current => current = copy lesson)
  player.stop()
  true
}

pub action open_example(example: Example) {
  restart if running

  _ = await replace_lesson(example.lesson())
}

action open_linked(lesson: Lesson) {
  restart if running

  // An example that was picked while the link waited may be asking its own question by now.
  open_example.stop()
  if not await replace_lesson(lesson) { return }

  // The link may hold the very lesson that stood in for a lost save, which is no change.
  studio.saved.keep_stand_in()
  notice.report_link_opened()
}

// The link stays in the address until it can be opened, so a reload before then doesn't drop it.
task watch_for_link {
  run while recovery.progress != :awaited
  restart on router.fragment()

  fragment = router.fragment()
  if not link.is_lesson(fragment) { return }

  // A change of address dismisses any question, so the one that brought the link has to be over.
  await sleep(0s)

  // Otherwise a reload would bring the link's lesson back over later changes.
  router.replace("#")
  if link.lesson_in(fragment) is some(lesson) {
    open_linked(lesson)
  } else {
    toasts.show("That link is damaged or cut short. Ask for it again.", kind: :error, duration: 0s)
  }
}
