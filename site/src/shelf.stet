// The tables that links and examples have replaced. Undo can't be relied on to bring one back,
// since it ends with its tab.
import ./design { Design }
import ./examples { Example }

const max_tables = 20

// The newest comes first. An example that the menu can give again isn't worth a place.
pub fn shelve(edit shelf: List<Design>, replaced: Design, replacement: Design) {
  is_example = Example.all.any(example => {
    replaced == example.design() or replaced == example.design_for(replacement.diner)
  })

  if is_example or replaced == replacement { return }

  shelf.retain(other => other != replaced)
  shelf.insert(0, replaced)
  shelf.truncate(max_tables)
}
