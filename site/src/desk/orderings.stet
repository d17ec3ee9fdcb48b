// Which lists an editor has to confirm. The app can't tell whether "comes after" runs the same way
// as "nine, ten, eleven", and if it doesn't, each comparison says the opposite of its logic.
import /share/theme { ThemeList }

pub data Ordering { key position: Int, list: ThemeList }

// The ordered lists that aren't among the `trusted` ones. One with no items can't be saved anyway.
pub fn to_confirm(lists: [ThemeList], trusted: [ThemeList]) -> List<Ordering> {
  // No list can make a comparison that nobody has vouched for.
  claim every position, list in lists {
    list.comparison == ""
      or list.items.is_empty()
      or (any asked in result { asked.position == position })
      or (any known in trusted { ThemeList { ..known, name: list.name } == list })
  }

  // And the editor isn't troubled with any other.
  claim every asked in result {
    lists.get(asked.position) == asked.list
      and asked.list.comparison != ""
      and every known in trusted { ThemeList { ..known, name: asked.list.name } != asked.list }
  }

  var orderings = List<Ordering>()
  for position, list in lists {
    if list.comparison.is_empty() or list.items.is_empty() { continue }
    if not trusted.any(known => reads_the_same(known, list)) {
      orderings.push(Ordering { position, list })
    }
  }

  orderings
}

fn reads_the_same(a: ThemeList, b: ThemeList) -> Bool {
  a.items == b.items and a.phrase == b.phrase and a.comparison == b.comparison
}
