import ../rules/gear { Bundle, Color }
import ../rules/wording
import ../store
import ./inputs { FormDialog, MeasureField }

// Corrects every cable in a row of the list.
pub view CableForm(start: Bundle, on.close) {
  var length: Int? = start.length
  var color = start.color
  var problem: Text? = none

  fn save() {
    @problem = store.correct(start.id, @length else return, @color)
    if @problem is none { on.close() }
  }

  <FormDialog
    title="Correct {start.count} × {wording.bundle(start, store.system)}"
    problem={@problem}
    is_outdated={not store.saved.cables.has(start)}
    on.save={save()}
    on.close={on.close()}
  >
    <div class="fields"><LengthAndColor length={edit @length} color={edit @color}/></div>
    <p class="muted">
      "This corrects every cable in the row. "
      "Any that are installed stay where they are, so long as they reach."
    </p>
  </FormDialog>
}

pub view LengthAndColor(edit length: Int?, edit color: Color) {
  <MeasureField
    label="Length"
    quantity={:cable}
    value={edit @length}
    most={gear.most_cable_length}
  />
  <label>
    "Color"
    <select value={edit @color}>
      for it in Color.all { <option value={it.name}>{it.name}</option> }
    </select>
  </label>
}
