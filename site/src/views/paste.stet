// The dialog for pasting a whole school's lists at once.
import widgets/dialog

import ../lists
import ../problems
import ../school { Class }
import ../spreadsheet { Columns, Role }
import ../state

pub view PasteDialog(on.close) {
  var text = ""
  var chosen = Columns {}
  live rows = spreadsheet.rows_in(@text)
  live guess = spreadsheet.guess_columns(@rows)

  // Her own choice of columns outlasts corrections to the text, but not a paste of another shape.
  live columns = if @chosen.roles.size == @guess.roles.size { @chosen } else { @guess }
  live classes = @columns.classes_in(@rows)

  fn finish() {
    state.paste_classes(@classes)
    on.close()
  }

  <dialog.AlertDialog class="paste" aria-label="Paste a spreadsheet" on.close={on.close()}>
    <form on.submit={finish()}>
      <h2>"Paste a spreadsheet"</h2>
      <label>
        "A row for each child, with their name and class"
        <textarea autofocus spellcheck="false" value={edit @text}></textarea>
      </label>
      if not @rows.is_empty() {
        <ColumnFields columns={@columns} on.choose={@chosen = value}/>
        <UnreadNames columns={@columns} rows={@rows}/>
      }
      <ul class="list found">
        for class in @classes { <Found pasted={class}/> }
      </ul>
      <footer>
        <button type="button" on.click={on.close()}>"Cancel"</button>
        <button class="primary" disabled={@classes.is_empty()}>"Use these lists"</button>
      </footer>
    </form>
  </dialog.AlertDialog>
}

view ColumnFields(columns: Columns, on.choose: Columns) {
  fn set_role(at: Size, role: Role) {
    var changed = columns
    changed.roles[at] = role
    on.choose(changed)
  }

  <div class="roles">
    for at, current in columns.roles key at {
      <label>
        "Column {at + 1}"
        <select value={current} on.change={set_role(at, value)}>
          for role in Role.all { <option value={role.name}>{role.label}</option> }
        </select>
      </label>
    }
  </div>
  <label>
    <input
      type="checkbox"
      checked={columns.has_headings}
      on.change={on.choose(Columns { ..columns, has_headings: checked })}
    />
    "The first row is headings"
  </label>
}

view UnreadNames(columns: Columns, rows: [List<Text>]) {
  live clashes = columns.clashes()
  live left_out = columns.names_left_out(rows)

  for clash in @clashes {
    numbers = problems.joined_by_and(clash.numbers.map(number => "{number}"))
    <p class="alert danger" role="alert">
      "Columns {numbers} are each set to “{clash.role.label}”, but a row holds one child. "
      "Change a choice, or paste one list at a time."
    </p>
  }
  if @clashes.is_empty() and not @left_out.is_empty() {
    <p class="alert warning">
      "A row holds one child, and its first and last names are used. "
      "That leaves out all or part of {problems.first_few(@left_out)}."
    </p>
  }
}

view Found(pasted: Class) {
  children = lists.listed(pasted.list)
  replaced = state.job.classes.first_where(class => class.is_named(pasted.name))
  lost = lists.groups_on(replaced?.list else "")
    .filter(group => not lists.groups_on(pasted.list).has(group))

  <li>
    <div>
      "{pasted.label()}: {children.size.with_noun("child", "children")}"
      if children.first() is some(child) { <small>"The first is {child.name()}."</small> }
      if not lost.is_empty() {
        <small class="warning">"The new list has nobody in #{lost.join(" or #")}."</small>
      }
    </div>
    if replaced is not none {
      <span class="badge warning">"Replaces its list"</span>
    } else {
      <span class="badge">"New class"</span>
    }
  </li>
}
