// The words of a puzzle, as its editor enters them.
import ./grid { Item, ItemCount, ListCount, Shape }

// `phrase` says that someone has an item, as in "lives behind the _ door". If the items are in
// order, `comparison` relates an earlier one's owner to a later one's, as in "arrives before".
// Otherwise it's empty. The first list has the owners themselves, and needs neither.
pub data ThemeList { name: Text, items: List<Text>, phrase: Text = "", comparison: Text = "" }

// Follows "whoever", to say which way an ordered list runs.
pub fn ThemeList.meaning(self) -> Text {
  "{@phrase.replace("_", @items[0])} {@comparison} all the others"
}

pub data Theme { title: Text, story: Text = "", lists: List<ThemeList> }

pub fn Theme.name_of(self, item: Item) -> Text { @lists[item.list].items[item.index] }

// Returns none unless the lists make a grid.
pub fn Theme.shape(self) -> Shape? {
  lists = try ListCount.of(@lists.size)
  items = try ItemCount.of(@lists[0].items.size)
  if @lists.all(list => list.items.size == items) { Shape { lists, items } } else { none }
}
