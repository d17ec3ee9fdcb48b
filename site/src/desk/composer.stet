// The form that's shared by the screens for puzzles and for themes.
import editing { Draft }
import router
import widgets/toasts
import /share/theme { Theme }
import ./confirmation { SaveDialog, confirmation }

// Only the view that declares a draft may write its form's `edits`, `on.submit` and Autosave. So
// each screen passes those in, with the Autosave as its one child. Unsaved drafts are stored under
// that Autosave's name, so it has to stay. `theme` is the part of the draft that has the lists.
pub view Composer(
  edit theme: Draft<Theme>,
  confirming: confirmation,
  save_label: Str,
  heading: view(),
  fields: view(),
  children: view(),
  ...form,
) {
  fn reverse_list(position: Int) {
    items = @theme.lists[position].items.value() else []
    @theme.lists[position].items.set(items.reversed())
  }

  <main class="flow composer">
    heading()
    <form ...>
      <div class="autosave">children()</div>
      fields()
      <footer>
        <button
          type="button"
          on.click={
            form.reset()
            router.push("/desk")
          }
        >
          "Cancel"
        </button>
        <button class="primary">
          if confirming.opens_now { "Publish now" } else { {save_label} }
        </button>
      </footer>
    </form>
    <SaveDialog confirming={confirming} on.reverse={reverse_list(value)}/>
  </main>
}

// Sets the fields beside their preview, or above it in a narrow window.
pub view FieldsAndPreview(children: view(), preview: view()) {
  <div class="recipe">
    <div class="stack fields">children()</div>
    preview()
  </div>
}

pub fn return_to_desk(news: Str) {
  toasts.show(news, kind: :success)
  router.push("/desk")
}
