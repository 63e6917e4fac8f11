// The fields that people type in.
import widgets/toasts
import ../rules/figures { Figure }

// It shows `text`, and goes back to that if what's entered is turned down.
pub view FigureField<T: Copy + Owned>(figure: Figure<T>, text: Str, on.enter: T, ...input) {
  <input
    inputmode={if figure.is_length { "decimal" } else { "numeric" }}
    value={text}
    on.change={
      if figure.read(value) is some(entered) {
        on.enter(entered)
      } else {
        toasts.show(figure.rule, kind: :warning)
      }
    }
    ...
  />
}
