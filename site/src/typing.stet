// Typing in a setting or a floor, which isn't in force until it's entered.
import browser
import widgets/toasts
import ./keys

// Goes round a field that shows `typed`. While there's no typing, that holds `in_force`, which the
// field writes as `text_in_force`. `parse` gives none for typing that has to be refused.
pub view Typing<Typed: Copy + Owned + Equal, Value: Copy + Owned>(
  edit typed: Typed,
  in_force: Typed,
  text_in_force: Str,
  parse: fn(Typed) -> Value?,
  refusal: Str,
  children: view(),
  on.accept: Value,
) {
  // Whether there's been typing since the value came into force.
  var is_edited = false

  task follow_value_in_force {
    restart on in_force

    @typed = in_force
    @is_edited = false
  }

  fn accept_or_refuse() {
    @is_edited = false
    if parse(@typed) is some(entered) {
      on.accept(entered)
    } else {
      toasts.show(refusal, kind: :error)
      @typed = in_force
    }
  }

  // Typing such as "1." leaves a number's var as it was, so this goes by the field's own text.
  fn drop_typing_at_undo(key: KeyEvent) {
    field = browser.event_of(key.handle)?.target?.as<HTMLInputElement>() else return
    if @is_edited and field.value != text_in_force and keys.take_undo(key) {
      if @typed == in_force { field.value = text_in_force } else { @typed = in_force }
    }
  }

  <div
    on.input={@is_edited = true}
    on.change={accept_or_refuse()}
    on.keydown={drop_typing_at_undo(event)}
  >
    children()
  </div>
}
