// A list's items, as chips. It looks and works as Stet's MultiSelect does, but that one ends an
// item at every comma.
import page
import widgets/list_keys
import ./item_text { all_items, ended_items }

pub view ItemsField(items: List<Text>, on.change: List<Text>, ...input) {
  var id = page.uuid()
  var text = ""
  var correcting: Text? = none  // It stays in the list until its correction is entered.
  var was_pasted = false
  var is_pressing = false
  var news = ""
  live chips = items.filter(item => item != @correcting)

  task watch_presses {
    loop {
      await Window.wait_for(["mousedown"])
      @is_pressing = true

      // A menu that the press opens may keep its release.
      await Window.wait_for(["mouseup", "keydown"])
      @is_pressing = false
    }
  }

  // A new chip can move the page, so it waits for the end of a press, which would otherwise miss.
  action leave() {
    restart if running

    await until not @is_pressing
    enter(all_items(@text))
  }

  // Puts `entered` in the list, less any that it has, and takes out `removed`.
  fn enter(entered: [Text], removed: Text? = none) {
    at = items.find_where(item => item == @correcting) else items.size
    var added = List<Text>()
    for item in entered {
      if not @chips.has(item) and not added.has(item) { added.push(item) }
    }

    now = (@chips[..at] + added + @chips[at..]).filter(item => item != removed)
    if now != items {
      gone = items.filter(item => not now.has(item))
      @news = if added.is_empty() {
        "Removed: {gone.join(", ")}"
      } else {
        "Added: {added.join(", ")}"
      }

      on.change(now)
    }

    (@text, @correcting, @was_pasted) = ("", none, false)
  }

  // What's after the caret is left alone, or deleting the 1 of "$1,000" would cut that in two.
  fn read_typing(typed: Str, caret: Int) {
    (ended, rest) = ended_items(typed[..caret])
    if not ended.is_empty() { enter(ended) }
    (@text, @was_pasted) = (rest + typed[caret..], false)
    if @text != typed { Window.place_caret("items-{@id}", rest) }
  }

  // The browser would turn pasted line breaks into spaces.
  fn paste(pasted: TextEvent) {
    (from, to) = pasted.selection else (@text.size, @text.size)
    whole = @text[..from] + pasted.text + @text[to..]
    if ended_items(whole).0.is_empty() { return }
    pasted.prevent_default()
    enter(all_items(whole))
    @was_pasted = true
  }

  fn correct(item: Text) {
    enter(all_items(@text))
    (@text, @correcting, @news) = (item, item, "Editing: {item}")
    Window.focus("items-{@id}")
  }

  fn remove(item: Text) {
    enter(all_items(@text), removed: item)
    Window.focus("items-{@id}")
  }

  // The text field comes after the last chip.
  fn focus(index: Int) {
    Window.focus(if index < @chips.size { "items-{@id}-{index}" } else { "items-{@id}" })
  }

  fn press_in_text(key: KeyEvent) {
    match key.key {
      // The Enter that ends a pasted list mustn't save the puzzle.
      "Enter" if @was_pasted or @text != "" or @correcting is not none => enter(all_items(@text))
      "Escape" if @correcting is not none => (@text, @correcting) = ("", none)
      "Backspace" if @text == "" and not key.repeat => correct(@chips.last() else return)
      "ArrowLeft" if key.selection == (0, 0) and @chips.size > 0 => focus(@chips.size - 1)
      else => return
    }

    key.prevent_default()
  }

  fn press_on_chip(key: KeyEvent, index: Size) {
    match key.key {
      "Backspace" => correct(@chips[index])
      "Delete" => remove(@chips[index])
      else => {
        move = list_keys.move_for(key.key, :row) else return
        focus(list_keys.item_after(move, index, @chips.size + 1, :stop, _ => true) else index)
      }
    }

    key.prevent_default()
  }

  <div class="multi-select" on.click={if event.target_is_self { focus(@chips.size) }}>
    for index, item in @chips key item {
      // If a press took the focus, the text would become a chip and move this one.
      <span class="chip" on.mousedown.prevent={} on.keydown={press_on_chip(event, index)}>
        // allow(a11y): The keys go to the chip's ×, where Backspace does this.
        <span role="button" tabindex="-1" on.click={correct(item)}>{item}</span>
        <button
          type="button"
          id="items-{@id}-{index}"
          class="chip-remove"
          tabindex="-1"
          aria-label="Remove: {item}"
          on.click={remove(item)}
        >
          "×"
        </button>
      </span>
    }
    <input
      id="items-{@id}"
      autocomplete="off"
      value={@text}
      on.input={
        if event.is_composing {
          @text = value
        } else {
          read_typing(value, event.selection?.1 else value.size)
        }
      }
      on.paste={paste(event)}
      on.keydown={press_in_text(event)}
      on.blur={leave()}
      ...
    />
    <span class="sr-only" role="status">{@news}</span>
  </div>
}
