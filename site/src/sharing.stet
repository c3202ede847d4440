// A link holds the whole design after its #, so it can be sent to a customer or kept as a bookmark.
// The name of its units and a dot come first, so that a link can't be cut short of just those.
import browser
import codec
import json
import router
import widgets/toasts
import ./design { Design }
import ./studio
import ./units { Units }

// Earlier links have no units.
data Linked { design: Design, units: Units? }

pub action copy_link() {
  skip if running

  (path, _) = router.url.cut('#')
  code = "{studio.units.name}.{codec.base64_url(json.encode(studio.design))}"
  link = "{window.origin}{path}#{code}"
  if await Clipboard.write(link) {
    toasts.show("A link to this table was copied.", kind: :success)
  } else {
    toasts.show("This browser wouldn't copy the link.", kind: :error)
  }
}

task open_link {
  restart on router.fragment()

  code = router.fragment()
  if code.is_empty() { return }
  if decode(code) is some(linked) {
    studio.open(linked.design)
    if linked.units is some(units) { studio.set_units(units) }
    toasts.show("Opened the table in the link. Earlier ones are under Examples.")
  } else {
    toasts.show("That link is damaged, so nothing was opened.", kind: :error)
  }

  // Otherwise a reload would open the link again, over whatever had been changed since.
  router.replace("./")
}

fn decode(code: Str) -> Linked? {
  match code.cut('.') {
    (name, some(rest)) => Linked {
      design: try decode_design(rest),
      units: try Units.from_name(name),
    }
    (_, none) => Linked { design: try decode_design(code), units: none }
  }
}

fn decode_design(code: Str) -> Design? {
  bytes = try codec.from_base64(code)
  json.try_decode<Design>(try bytes.utf8())
}
