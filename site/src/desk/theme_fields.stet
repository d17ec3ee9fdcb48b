// The fields for a puzzle's words and its difficulty.
import editing { Draft }
import icons { Icon }
import /share/difficulty { Difficulty }
import /share/grid { max_items, max_lists, min_items, min_lists }
import /share/theme { Theme, ThemeList }
import ./items_field { ItemsField }

const blank_list = ThemeList { name: "", items: [], phrase: "has the _" }

pub fn blank_theme() -> Theme { Theme { title: "", lists: List.filled(3, blank_list) } }

pub view ThemeFields(edit theme: Draft<Theme>) {
  <label>"Title" <input value={edit @theme.title} required/></label>
  <label>"Story (optional)" <textarea value={edit @theme.story} rows="2"></textarea></label>
  for position in 0..@theme.lists.size {
    <ListFields
      list={edit @theme.lists[position]}
      position={position}
      may_remove={position > 0 and @theme.lists.size > min_lists}
      on.remove={_ = @theme.lists.remove(position)}
    />
  }
  if @theme.lists.size < max_lists {
    <div>
      <button type="button" on.click={@theme.lists.push(Draft.of(blank_list))}>
        <Icon name={icons.plus}/>"Add a list"
      </button>
    </div>
  }
}

view ListFields(edit list: Draft<ThemeList>, position: Int, may_remove: Bool, on.remove) {
  live number = position + 1
  live items = @list.items.value() else []

  <div class="card stack list-card list-{position}" role="group" aria-label="List {@number}">
    <div class="row list-head">
      <input
        aria-label="Name of list {@number}"
        placeholder={if position == 0 { "Who, such as Neighbors" } else { "What, such as Pets" }}
        value={edit @list.name}
      />
      if may_remove {
        <button
          type="button"
          class="ghost icon"
          aria-label="Remove list {@number}"
          data-tip="Remove this list"
          // The second half of a double click would land on the next list.
          on.click={if event.click_count <= 1 { on.remove() }}
        >
          <Icon name={icons.trash_2}/>
        </button>
      }
    </div>
    <ItemsField
      aria-label="Items of list {@number}"
      placeholder={
        if @items.is_empty() { "{min_items} to {max_items} items, with commas between" } else { "" }
      }
      items={@items}
      on.change={@list.items.set(value)}
    />
    if position > 0 {
      <div class="columns wordings">
        <label>
          "Wording"
          <input aria-label="Wording for list {@number}" value={edit @list.phrase}/>
          <small>"The _ stands for the item."</small>
        </label>
        <label>
          "Comparison (optional)"
          <input aria-label="Comparison for list {@number}" value={edit @list.comparison}/>
          <small>"If they're in order, as in “arrives before”."</small>
        </label>
      </div>
    }
  </div>
}

pub view DifficultyField(edit difficulty: Draft<Difficulty>) {
  <label>
    "Difficulty"
    <select aria-label="Difficulty" value={edit @difficulty}>
      for level in Difficulty.all { <option value={level.name}>{level.label}</option> }
    </select>
    <small>{@difficulty.value()?.description else ""}</small>
  </label>
}
