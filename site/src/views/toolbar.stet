// The buttons that act on the whole lesson.
import icons { Icon }
import widgets/menus
import ../examples { Example }
import ../sharing
import ../studio
import ./help { Help }
import ./link_dialog { LinkDialog }

pub view Toolbar() {
  var shows_help = false

  <div class="row end toolbar">
    <button
      class="ghost icon"
      aria-label="Undo"
      data-tip="Undo"
      disabled={not studio.can_undo}
      on.click={studio.undo()}
    >
      <Icon name={icons.undo_2}/>
    </button>
    <button
      class="ghost icon"
      aria-label="Redo"
      data-tip="Redo"
      disabled={not studio.can_redo}
      on.click={studio.redo()}
    >
      <Icon name={icons.redo_2}/>
    </button>
    <menus.Menu class="ghost">
      view label() { <Icon name={icons.book_open}/> "Lessons" }
      for example in Example.all {
        <menus.MenuItem on.click={sharing.open_example(example)}>{example.label}</menus.MenuItem>
      }
    </menus.Menu>
    <button class="ghost" on.click={sharing.copy_link()}>
      <Icon name={icons.link}/> "Copy link"
    </button>
    <button class="ghost icon" aria-label="Print" data-tip="Print" on.click={Window.print()}>
      <Icon name={icons.printer}/>
    </button>
    <button
      class="ghost icon"
      aria-label="How it works"
      data-tip="How it works"
      on.click={@shows_help = true}
    >
      <Icon name={icons.circle_question_mark}/>
    </button>
  </div>
  if @shows_help { <Help on.close={@shows_help = false}/> }
  if sharing.uncopied_link is some(link) {
    <LinkDialog link={link} on.close={sharing.close_link()}/>
  }
}
