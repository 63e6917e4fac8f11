// The fields that people type in.
import browser
import widgets/shortcuts
import widgets/toasts
import ../rules/figures { Figure }
import ../rules/species { Plantable }
import ../state/open_plan
import ../state/spacings

// It shows `text`, apart from what's being typed, which counts for nothing until it's entered.
pub view TextField(text: Str, on.enter: Text, ...input) {
  var typed: Text? = none

  <Input
    text={@typed else text}
    before_typing={if @typed is none { none } else { text }}
    on.type={@typed = value}
    on.end_typing={@typed = none}
    on.enter={on.enter(value)}
    ...
  />
}

// It goes back to `text` if what's entered is turned down.
pub view FigureField<T: Copy + Owned>(figure: Figure<T>, text: Str, on.enter: T, ...input) {
  fn enter(typed: Str) {
    on.enter(figure.read(typed) else return toasts.show(figure.rule, kind: :warning))
  }

  <TextField
    inputmode={if figure.is_length { "decimal" } else { "numeric" }}
    text={text}
    on.enter={enter(value)}
    ...
  />
}

// A spacing counts as it's typed, since a finger can draw a row without leaving the field.
pub view SpacingField(species: Plantable) {
  var before_typing: Text? = none

  // Such a row is then what Ctrl+Z should take back, and not the typing.
  task end_typing_when_the_plan_changes {
    restart on open_plan.plan

    @before_typing = none
  }

  fn type(text: Str) {
    if @before_typing is none { @before_typing = spacings.text_of(species) }
    spacings.type(species, text)
  }

  <Input
    inputmode="decimal"
    aria-invalid={spacings.of(species) is none}
    text={spacings.text_of(species)}
    before_typing={@before_typing}
    on.type={type(value)}
    on.end_typing={@before_typing = none}
    on.enter={if spacings.of(species) is none { spacings.refuse() }}
  />
}

// What the fields share. It keeps no text of its own. `before_typing` is none unless there's typing
// that hasn't been entered. The undo keys work on that typing, as far back as `before_typing`, and
// otherwise go on to the page.
view Input(
  text: Str,
  before_typing: Text?,
  on.type: Text,
  on.end_typing,
  on.enter: Text,
  ...input,
) {
  fn enter(entered: Str, event: TextEvent) {
    forget_typing(event)
    on.end_typing()
    on.enter(entered)
  }

  fn route(key: KeyEvent) {
    match shortcuts.keys_of(key) else return {
      "mod+z" | "enter" if before_typing == text => on.end_typing()
      "mod+z" | "mod+shift+z" if before_typing is not none => key.stop_propagation()
      else => {}
    }
  }

  <input
    value={text}
    on.input={on.type(value)}
    on.change={enter(value, event)}
    on.keydown={route(event)}
    on.blur={on.end_typing()}
    ...
  />
}

// The browser's own undo could go back past an entry, but it forgets a field whose text is
// replaced.
fn forget_typing(event: TextEvent) {
  field = browser.event_of(event.handle)?.target?.as<HTMLInputElement>() else return
  text = field.value
  field.value = "{text} "
  field.value = text
}
