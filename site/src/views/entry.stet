// Fields whose text the page may change too. A browser keeps a field's undo steps when that
// happens, and Ctrl+Z would then join discarded text to the new. So the field is replaced by a
// fresh one.

// `version` is the field's key. It changes whenever the field has to show something other than what
// she last typed there.
helper text_entry(shown: Text) {
  var entered = shown
  pub var version = 0
  pub var has_focus = false

  task renew {
    restart on shown, @entered

    if shown == @entered { return }
    @entered = shown
    @version += 1
  }

  pub fn enter(value: Text) { @entered = value }

  pub fn set_focus(is_focused: Bool) { @has_focus = is_focused }
}

pub view TextField(text: Text, on.enter: Text, ...input) {
  live field = text_entry(text)

  <input
    key={@field.version}
    autofocus={@field.has_focus}
    value={text}
    on.input={
      @field.enter(value)
      on.enter(value)
    }
    on.focus={@field.set_focus(true)}
    on.blur={@field.set_focus(false)}
    ...
  />
}

pub view TextBox(text: Text, on.enter: Text, ...textarea) {
  live field = text_entry(text)

  <textarea
    key={@field.version}
    autofocus={@field.has_focus}
    value={text}
    on.input={
      @field.enter(value)
      on.enter(value)
    }
    on.focus={@field.set_focus(true)}
    on.blur={@field.set_focus(false)}
    ...
  ></textarea>
}

// The same for a number, which the page may round, refuse or put back without its value changing.
// So its field is replaced at the end of each entry.
pub helper number_entry() {
  pub var version = 0
  pub var has_focus = false

  pub fn set_focus(is_focused: Bool) { @has_focus = is_focused }

  // This waits for the focus to settle, so that the new field has it only if the old one kept it.
  pub action finish() {
    restart if running

    _ = await Window.next_frame()
    @version += 1
  }
}
