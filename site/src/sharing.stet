// Gives out links to films, and opens the film in a link.
import browser
import router
import widgets/toasts
import ./link { fragment_for, read_fragment }
import ./own_films
import ./play
import ./popup { Popup }

// The clipboard is behind a port, since a test has no other way to make it refuse.
pub port Copier {
  write(text: Str) within forever -> copied | refused
}

pub data BrowserCopier {}

pub BrowserCopier is Copier {
  fn write(self, text: Str) -> Copier.write {
    if await Clipboard.write(text) { :copied } else { :refused }
  }
}

pub fn link_to_open_film() -> Text {
  "{window.origin}{window.location.pathname}#{fragment_for(play.puzzle)}"
}

// Returns false if the page's address holds no film that can be played.
pub fn open_linked_film() -> Bool {
  fragment = router.fragment()
  if fragment.is_empty() { return false }

  // Otherwise every reload would open this film again.
  router.replace(Href.on_this_site(router.url.cut('#').0) else "/")
  puzzle = read_fragment(fragment) else {
    toasts.show("This link doesn't hold a film that can be played.", kind: :error, duration: 15s)
    return false
  }

  own_films.receive(puzzle)
  true
}

pub view LinkToCopy(link: Str, on.close) {
  <Popup title="Link to this film" on.close={on.close()}>
    <label>
      "The browser wouldn't copy the link, so copy it from here."
      <textarea
        readonly
        autofocus
        value={link}
        on.focus={document.element("textarea").select()}
      ></textarea>
    </label>
  </Popup>
}
