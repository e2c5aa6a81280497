// A link that holds a whole bench, so that one prepared at home can be opened in class.
import browser
import json
import router
import widgets/toasts
import ./rules/bench { Bench }
import ./session

const prefix = "bench="

pub action copy_link() {
  skip if running

  (address, _) = window.location.href.cut('#')
  if await Clipboard.write("{address}#{prefix}{json.encode(session.bench).percent_encode()}") {
    toasts.show("Copied a link to this bench.", kind: :success)
  } else {
    toasts.show("This browser wouldn't copy the link.", kind: :error)
  }
}

task open_link {
  restart on router.fragment()

  fragment = router.fragment()
  encoded = fragment.strip_prefix(prefix) else return
  match json.try_decode<Bench>(encoded) {
    some(linked) if linked == session.bench => {}
    some(linked) => {
      session.open(linked, none)
      toasts.show("Opened the bench in this link. Undo brings back your own.")
    }
    none => toasts.show("That link is damaged, so your own bench has been kept.", kind: :error)
  }

  // Otherwise a reload would open the link again, over any changes since.
  router.replace(page_address())
}

// The page may be in any folder. The dot keeps a path that starts with two slashes from being read
// as another site's name.
fn page_address() -> Href {
  (path_and_query, _) = router.url.cut('#')
  Href.on_this_site("/.{path_and_query.replace("\\", "%5C")}")
    else panic("a browser's address has no control characters")
}
