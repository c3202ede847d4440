// A link holds the whole design after its #, so it can be sent to a customer or kept as a bookmark.
import browser
import codec
import json
import router
import widgets/toasts
import ./design { Design }
import ./studio

pub action copy_link() {
  skip if running

  (path, _) = router.url.cut('#')
  link = "{window.origin}{path}#{codec.base64_url(json.encode(studio.design))}"
  if await Clipboard.write(link) {
    toasts.show("A link to this table was copied.", kind: :success)
  } else {
    toasts.show("This browser wouldn't copy the link.", kind: :error)
  }
}

task open_link {
  restart on router.fragment()

  code = router.fragment()
  if code.is_empty() { return }
  if decode(code) is some(linked) {
    studio.open(linked)
    toasts.show("Opened the table in the link. Earlier ones are under Examples.")
  } else {
    toasts.show("That link is damaged, so nothing was opened.", kind: :error)
  }

  // Otherwise a reload would open the link again, over whatever had been changed since.
  router.replace("./")
}

fn decode(code: Str) -> Design? {
  bytes = try codec.from_base64(code)
  json.try_decode<Design>(try bytes.utf8())
}
