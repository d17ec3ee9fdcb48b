// The part of the desk that lists an editor's own themes.
import calls
import fields
import icons { Icon }
import extra/data_table { Query, column }
import widgets/dialog
import /src/rotation
import /src/themes { OwnTheme }

data Row { title: Text, contents: Text, own: OwnTheme }

Row is fields.Fields

// Titles needn't be unique, so this helps to tell two themes apart.
pub fn contents_of(own: OwnTheme) -> Text {
  names = own.outline.theme.lists.map(list => list.name)
  "{own.outline.difficulty.label} · {names.join(", ")}"
}

pub view OwnThemes(themes: List<OwnTheme>) {
  var query = Query { page_size: 10 }
  live rows =
    themes.map(own => Row { title: own.outline.theme.title, contents: contents_of(own), own })
  live columns = [
    column("title", "Theme", cell_class: "wrap"),
    column("contents", "Lists", sortable: false, cell_class: "wrap"),
    data_table.actions_column("Actions", width: 290),
  ]
  live table = data_table.table(
    @rows,
    row => row.own.id,
    @columns,
    @query,
    default_sort: "title",
    on.query: @query = value,
  )

  <section class="themes">
    <header>
      <h2>"Your themes"</h2>
      <a class="button" href="/desk/themes/new"><Icon name={icons.plus}/>"New theme"</a>
    </header>
    if themes.is_empty() {
      <p class="muted">
        "Type a theme once, and start puzzles from it, or put it in the rotation."
      </p>
    } else {
      is_long = themes.size > 10 or @query.is_filtered()
      if is_long { <data_table.Search table={@table}/> }
      <data_table.Table table={@table} label="Your themes">
        view cell(row, field) {
          match field {
            "title" => {
              <span>{row.title}</span>
              if row.own.is_in_rotation { " " <span class="badge">"In rotation"</span> }
            }
            "contents" => "{row.contents}"
            else => <Actions own={row.own}/>
          }
        }
      </data_table.Table>
      if is_long {
        <data_table.Footer table={@table} label="Pages of your themes"/>
      }
    }
  </section>
}

view Actions(own: OwnTheme) {
  live decision = calls.deciding_on(own)
  live title = own.outline.theme.title

  if own.is_in_rotation {
    <button
      class="ghost small"
      aria-label="Take out {@title}"
      on.click={await Server.rotation.take_out(own.editor_id, own.id)}
    >
      "Take out"
    </button>
  } else {
    <button
      class="ghost small"
      aria-label="Put in rotation: {@title}"
      on.click={await Server.rotation.put_in(own.id)}
    >
      "Put in rotation"
    </button>
  }
  <a class="button ghost small" aria-label="Change {@title}" href="/desk/themes/{own.id}">
    "Change"
  </a>
  <button
    class="ghost small"
    aria-label="Delete {@title}"
    on.click={
      detail = "Puzzles that were made from it stay as they are."
      if await dialog.confirm(
        "Delete “{@title}”?",
        detail,
        accept: "Delete",
        is_destructive: true,
      ) {
        await Server.themes.delete(@decision.seen)
      }
    }
  >
    "Delete"
  </button>
}
