// The fields that people type in.
import browser
import widgets/shortcuts
import widgets/toasts
import ../rules/figures { Figure }

// It shows `text`, apart from what's being typed. The undo keys work on that typing, as far back as
// `text`, and otherwise go on to the page.
pub view TextField(text: Str, on.type: Text, on.enter: Text, ...input) {
  var typed: Text? = none

  fn type(now: Str) {
    @typed = now
    on.type(now)
  }

  fn enter(entered: Str, event: TextEvent) {
    forget_typing(event)
    @typed = none
    on.enter(entered)
  }

  fn route(key: KeyEvent) {
    match shortcuts.keys_of(key) else return {
      "mod+z" | "enter" if @typed == text => @typed = none
      "mod+z" | "mod+shift+z" if @typed is not none => key.stop_propagation()
      else => {}
    }
  }

  <input
    value={@typed else text}
    on.input={type(value)}
    on.change={enter(value, event)}
    on.keydown={route(event)}
    on.blur={@typed = none}
    ...
  />
}

// The browser's own undo could go back past an entry, but it forgets a field whose text is
// replaced.
fn forget_typing(event: TextEvent) {
  field = browser.event_of(event.handle)?.target?.as<HTMLInputElement>() else return
  text = field.value
  field.value = "{text} "
  field.value = text
}

// It goes back to `text` if what's entered is turned down.
pub view FigureField<T: Copy + Owned>(figure: Figure<T>, text: Str, on.enter: T, ...input) {
  fn enter(typed: Str) {
    on.enter(figure.read(typed) else return toasts.show(figure.rule, kind: :warning))
  }

  <TextField
    inputmode={if figure.is_length { "decimal" } else { "numeric" }}
    text={text}
    on.enter={enter(value)}
    ...
  />
}
