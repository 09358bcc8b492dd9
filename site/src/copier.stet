// The clipboard, behind a port of our own so that a test can have the browser refuse.
pub port Copier {
  // It has no time limit, since a browser may ask the person first.
  write(text: Str) within forever -> copied | refused
}

pub data BrowserClipboard {}

pub BrowserClipboard is Copier {
  fn write(self, text: Str) -> Copier.write {
    if await Clipboard.write(text) { :copied } else { :refused }
  }
}
