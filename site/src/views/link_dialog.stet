// Shows a link that the browser wouldn't copy.
import browser
import widgets/dialog

fn select_all(event: BasicEvent) {
  target = browser.event_of(event.handle)?.target else return
  if target.as<HTMLTextAreaElement>() is some(field) { field.select() }
}

// A tap outside doesn't close it, since that's how a phone's menu for copying is put away.
pub view LinkDialog(link: Str, on.close) {
  <dialog.AlertDialog aria-label="Copy the link by hand" on.close={on.close()}>
    <h2>"Copy the link by hand"</h2>
    <p>"This browser wouldn't copy it for you. It's selected below, and holds the whole lesson."</p>
    <textarea
      aria-label="Link to this lesson"
      rows="5"
      readonly
      autofocus
      value={link}
      on.focus={select_all(event)}
    ></textarea>
    <footer><button class="primary" on.click={on.close()}>"Close"</button></footer>
  </dialog.AlertDialog>
}
