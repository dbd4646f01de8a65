// Fields whose text the page may change too. A browser keeps a field's undo steps when that
// happens, and Ctrl+Z would then join discarded text to the new. So the field is replaced by a
// fresh one.

// `version` is the field's key. A fresh field takes the focus only if the old one had it.
pub helper renewal() {
  pub var version = 0
  pub var has_focus = false

  pub fn renew() { @version += 1 }

  // This waits for the focus to settle.
  pub action renew_soon() {
    restart if running

    _ = await Window.next_frame()
    renew()
  }

  pub fn set_focus(is_focused: Bool) { @has_focus = is_focused }
}

view RenewedInput(field: renewal, ...input) {
  <input
    key={field.version}
    autofocus={field.has_focus}
    on.focus={field.set_focus(true)}
    on.blur={field.set_focus(false)}
    ...
  />
}

// Renews a field whenever it has to show something other than what she last typed there.
helper text_entry(shown: Text, field: renewal) {
  var entered = shown

  task follow {
    restart on shown, @entered

    if shown == @entered { return }
    @entered = shown
    field.renew()
  }

  pub fn enter(value: Text) { @entered = value }
}

pub view TextField(text: Text, on.enter: Text, ...input) {
  live field = renewal()
  live entry = text_entry(text, @field)

  <RenewedInput
    field={@field}
    value={text}
    on.input={
      @entry.enter(value)
      on.enter(value)
    }
    ...
  />
}

// A view passes its attributes to just one kind of tag, so this one can't be a RenewedInput.
pub view TextBox(text: Text, on.enter: Text, ...textarea) {
  live field = renewal()
  live entry = text_entry(text, @field)

  <textarea
    key={@field.version}
    autofocus={@field.has_focus}
    value={text}
    on.input={
      @entry.enter(value)
      on.enter(value)
    }
    on.focus={@field.set_focus(true)}
    on.blur={@field.set_focus(false)}
    ...
  ></textarea>
}

// The page may round a number, refuse it or put it back without its value changing. So its field is
// renewed at the end of each entry. The caller renews it in `on.change`, since only the handler
// that's beside `value` is spared text that isn't a number, which has to stay for her to mend.
pub view NumberField(field: renewal, ...input) {
  <RenewedInput field={field} on.blur={field.renew_soon()} .../>
}
