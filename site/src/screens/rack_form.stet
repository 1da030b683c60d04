import ../rules/gear { Rack, Units, most_depth }
import ../store
import ./inputs { FormDialog, MeasureField }

pub view RackForm(start: Rack, on.close) {
  var units: Units? = start.units
  var depth: Int? = start.depth
  var clearance: Int? = start.clearance
  var spare: Int? = start.spare
  var problem: Text? = none

  fn entered() -> Rack? {
    Rack { units: try @units, depth: try @depth, clearance: try @clearance, spare: try @spare }
  }

  fn save() {
    @problem = store.attempt(:set_rack(entered() else return))
    if @problem is none { on.close() }
  }

  <FormDialog
    title="The rack"
    problem={@problem}
    is_outdated={store.saved.rack != start}
    on.save={save()}
    on.close={on.close()}
  >
    <div class="fields">
      <label>"Height (U)" <input inputmode="numeric" required value={edit @units}/></label>
      <MeasureField
        label="Depth"
        quantity={:size}
        value={edit @depth}
        most={most_depth}
        hint="From the front rails to the rear rails."
      />
    </div>
    <div class="fields">
      <MeasureField
        label="Clearance"
        quantity={:size}
        value={edit @clearance}
        least={0}
        most={most_depth}
        hint="Between two devices that share a unit back to back."
      />
      <MeasureField
        label="Spare cable"
        quantity={:size}
        value={edit @spare}
        least={0}
        most={most_depth}
        hint="Added to every path, for bends and for ports that are off center."
      />
    </div>
  </FormDialog>
}
