// The one notice that a saved lesson couldn't be read. It stays until it's dismissed.
import router
import storage
import widgets/toasts
import ./link

type Notice = lost_save | link_opened

table text_of(notice: Notice) -> Str {
  :lost_save   => "Your saved lesson couldn't be read, so this is another lesson. A link to yours would bring it back."
  :link_opened => "Your saved lesson couldn't be read. The link's lesson was opened in its place."
}

var shown: Notice? = none

// A link often opens in a new tab. The others then show its lesson too, and hear of it by this.
live links_opened =
  storage.slot("links_opened", 0, shows_notice: false, on.outside_change: reword_for_link())

pub fn report_lost_save() { @shown = :lost_save }

pub fn report_link_opened() {
  if @shown is not none { @links_opened.change(count => count += 1) }
  reword_for_link()
}

fn reword_for_link() {
  if @shown is not none { @shown = :link_opened }
}

task show {
  restart on @shown

  notice = @shown else return

  // Someone who has come by a link isn't told to open one while it's still on its way.
  await until not link.is_lesson(router.fragment())

  // Only a toast with a button goes when its task restarts. app.css hides the empty button.
  _ = await toasts.show_with_button(text_of(notice), "", kind: :error, duration: 0s)
  @shown = none
}
