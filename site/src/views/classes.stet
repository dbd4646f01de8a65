// The step where class lists are entered and put in order.
import icons { Icon }
import extra/sortable { Sortable }

import ../doubts
import ../lists
import ../name_order { NameOrder }
import ../school { Class }
import ../state
import ./entry { TextBox, TextField }
import ./parts { Swatch }
import ./paste { PasteDialog }

pub view ClassesStep() {
  var chosen_id = 0
  var is_pasting = false
  live classes = state.job.classes
  live chosen = @classes.first_where(class => class.id == @chosen_id) else @classes.first()

  fn add_class() {
    @chosen_id = state.add_class()
    Window.focus("class-name")
  }

  <div class="step three-up">
    <section class="stack">
      <hgroup>
        <h2>"Classes"</h2>
        <p>"Drag them into the order that you hand the bundles out."</p>
      </hgroup>
      <Sortable
        class="picker"
        items={@classes}
        id={class => class.id}
        name={class => class.label()}
        label="Class order"
        on.move={state.move_class(value)}
      >
        view row(class) {
          <button
            class="plain"
            aria-label="Edit {class.label()}"
            aria-pressed={@chosen?.id == class.id}
            on.click={@chosen_id = class.id}
          >
            <Swatch class_at={@classes.find_where(other => other.id == class.id) else 0}/>
            <strong>{class.label()}</strong>
            <small>{lists.listed(class.list).size.with_noun("child", "children")}</small>
          </button>
        }
      </Sortable>
      <div class="row">
        <button on.click={add_class()}><Icon name={icons.plus}/>"Add a class"</button>
        <button on.click={@is_pasting = true}>
          <Icon name={icons.clipboard_paste}/>"Paste a spreadsheet…"
        </button>
      </div>
      if @is_pasting { <PasteDialog on.close={@is_pasting = false}/> }
    </section>
    if @chosen is some(class) {
      <ClassForm key={class.id} shown={class}/>
      <NameList list={class.list}/>
    } else {
      <p class="empty">
        "There are no classes yet. Add them one at a time, or paste a spreadsheet that has them all."
      </p>
    }
  </div>
}

view ClassForm(shown: Class) {
  <section class="card stack">
    <div class="pair">
      <label>
        "Class name"
        <TextField
          id="class-name"
          text={shown.name}
          on.enter={state.update_class(Class { ..shown, name: value })}
        />
      </label>
      <label>
        "Teacher"
        <TextField
          text={shown.teacher}
          on.enter={state.update_class(Class { ..shown, teacher: value })}
        />
      </label>
    </div>
    <label>
      "Children, one on each line"
      <TextBox
        class="class-list"
        spellcheck="false"
        text={shown.list}
        on.enter={state.update_class(Class { ..shown, list: value })}
      />
    </label>
    <small class="muted">
      "Write “Ada Okafor”, or “García Ruiz, Inés” to show where a last name ends. "
      "Add a group such as #choir for trips that only some children go on."
    </small>
    <button class="ghost danger remove" on.click={state.remove_class(shown.id)}>
      <Icon name={icons.trash_2}/>"Remove this class"
    </button>
  </section>
}

view NameList(list: Str) {
  entries = name_order.entries_in(list, state.job.name_order)
  in_use = school.groups_in_use(state.job.trips)

  <section class="card stack">
    <label>
      "Name order, in every class"
      <select value={state.job.name_order} on.change={state.set_name_order(value)}>
        for order in NameOrder.all { <option value={order.name}>{order.label}</option> }
      </select>
    </label>
    if entries.is_empty() {
      <p class="muted">"The names will show here, in the order of their slips."</p>
    }
    <ol class="names">
      for at, entry in entries key at {
        child = entry.child
        <li>
          "{child.first.typed} "<strong>{child.last.typed}</strong>
          for index, group in child.groups key index { " "<span class="badge">{group}</span> }
          for doubt in doubts.about(entry, in_use) {
            <small class="warning doubt">{doubt.reason}</small>
          }
        </li>
      }
    </ol>
  </section>
}
