// The buttons that act on the whole lesson.
import icons { Icon }
import widgets/menus
import ../examples { Example }
import ../sharing
import ../studio

pub view Toolbar() {
  <div class="row end toolbar">
    <button
      class="ghost icon"
      aria-label="Undo"
      data-tip="Undo"
      disabled={not studio.can_undo}
      on.click={studio.undo()}
    >
      <Icon name={icons.undo_2}/>
    </button>
    <button
      class="ghost icon"
      aria-label="Redo"
      data-tip="Redo"
      disabled={not studio.can_redo}
      on.click={studio.redo()}
    >
      <Icon name={icons.redo_2}/>
    </button>
    <menus.Menu class="ghost">
      view label() { <Icon name={icons.book_open}/> "Lessons" }
      for example in Example.all {
        <menus.MenuItem on.click={sharing.open(example.lesson())}>{example.label}</menus.MenuItem>
      }
    </menus.Menu>
    <button class="ghost" on.click={sharing.copy_link()}>
      <Icon name={icons.link}/> "Copy link"
    </button>
    <button class="ghost icon" aria-label="Print" data-tip="Print" on.click={Window.print()}>
      <Icon name={icons.printer}/>
    </button>
  </div>
}
