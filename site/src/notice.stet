// The one notice that a saved lesson couldn't be read.
import router
import storage
import widgets/toasts
import ./link
import ./studio

type Notice = lost_save | link_opened

table text_of(notice: Notice) -> Str {
  :lost_save   => "Your saved lesson couldn't be read, so this is another lesson. A link to yours would bring it back."
  :link_opened => "Your saved lesson couldn't be read. The link's lesson was opened in its place."
}

// The count of lost saves when the notice was last dismissed, and when a link last opened.
var dismissed_at = 0
var linked_at = 0

// The notice shows from each loss until it's dismissed, and says so if a link has opened since.
live shown: Notice? = if studio.saved.losses == @dismissed_at {
  none
} else if studio.saved.losses == @linked_at {
  :link_opened
} else {
  :lost_save
}

// A link often opens in a new tab. The others then show its lesson too, and hear of it by this.
live links_opened = storage.slot(
  "links_opened",
  0,
  shows_notice: false,
  on.outside_change: @linked_at = studio.saved.losses,
)

pub fn report_link_opened() {
  if @shown is not none { @links_opened.change(count => count += 1) }
  @linked_at = studio.saved.losses
}

task show {
  restart on @shown

  notice = @shown else return

  // Someone who has come by a link isn't told to open one while it's still on its way.
  await until not link.is_lesson(router.fragment())

  // Only a toast with a button goes when its task restarts, so this has an empty one.
  _ = await toasts.show_with_button(text_of(notice), "", kind: :error, duration: 0s)
  @dismissed_at = studio.saved.losses
}

// The page's toasts, with the notice's empty button hidden by notice.css.
pub view Toasts() { <toasts.ToastList class="with-notice"/> }
