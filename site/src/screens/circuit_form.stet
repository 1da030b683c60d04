import unicode
import ../rules/gear { Circuit, Watts }
import ../store
import ./inputs { FormDialog }

// With no circuit to `start` from, it adds one.
pub view CircuitForm(start: Circuit?, on.close) {
  var name: Text = start?.name else ""
  var limit: Watts? = start?.limit
  var problem: Text? = none

  fn save() {
    id = start?.id else store.saved.unused_id()
    @problem = store.attempt(:put_circuit(Circuit {
      id,
      name: unicode.trim(@name),
      limit: @limit else return,
    }))

    if @problem is none { on.close() }
  }

  <FormDialog
    title={start.map(it => "Change {it.name}") else "New circuit"}
    problem={@problem}
    is_outdated={start is some(circuit) and store.saved.circuit(circuit.id) != circuit}
    on.save={save()}
    on.close={on.close()}
  >
    <div class="fields">
      <label>"Name" <input required autofocus value={edit @name}/></label>
      <label>"Limit (W)" <input inputmode="numeric" required value={edit @limit}/></label>
    </div>
    <p class="muted">
      "The limit is what the rack may draw, so leave room for whatever else is on the "
      "circuit. "
      "At 80% of its breaker, 15 A at 120 V is 1,440 W, and 16 A at 230 V is 2,944 W."
    </p>
  </FormDialog>
}
