import fields
import icons { Icon }
import extra/data_table { column }
import ../drawing/colors
import ../rules/gear { Bundle, CableKind, Color, Count }
import ../rules/wording
import ../store
import ./cable_form { LengthAndColor }
import ./dialogs
import ./inputs { EditButton }

data Row {
  id: gear.Id,
  kind: Text,
  length: Int,
  color: Text,
  count: Int,
  installed: Int,
  used: Int,
  spare: Int,
}

Row is fields.Fields

fn row_for(bundle: Bundle, installed: Int, used: Int) -> Row {
  Row {
    id: bundle.id,
    kind: bundle.kind.label,
    length: bundle.length,
    color: bundle.color.name,
    count: bundle.count,
    installed,
    used,
    spare: bundle.count - used,
  }
}

pub view CablesScreen() {
  live wiring = store.planned.wiring
  live installed = @wiring.installed_counts(store.saved.built?.cables else Map())
  live rows = List.filled_by(
    @wiring.stock.size,
    at => row_for(@wiring.stock[at], @installed[at], @wiring.used[at]),
  )
  live columns = [
    column("kind", "Kind"),
    column("color", "Jacket"),
    column("length", "Length"),
    column("count", "Owned"),
    column("installed", "Installed"),
    column("used", "In use"),
    column("spare", "Spare"),
    data_table.actions_column("Actions", width: 128),
  ].filter(it => it.field != "installed" or store.saved.built is not none)
  live table = data_table.table(
    @rows,
    row => "{row.id}",
    @columns,
    default_sort: "kind,length",
    is_paged: false,
  )

  <section class="sheet">
    <header>
      <hgroup>
        <h2>"Cables"</h2>
        <p>
          "What's in your cable box, power cords included. Nothing is bought while one of these would do."
        </p>
      </hgroup>
    </header>
    <NewCables key={store.system}/>
    <data_table.Table table={@table} label="Your cables" empty="There are no cables yet.">
      view cell(row, field) {
        bundle = store.saved.cables.first_where(it => it.id == row.id) else return
        match field {
          "length" => "{store.system.show(:cable, row.length)}"
          "color" => {
            <span class="swatch" style.background-color={colors.of_jacket(bundle.color)}></span> {
              row.color
            }
          }
          "actions" => <RowButtons bundle={bundle}/>
          else => "{@table.cell_text(row, field)}"
        }
      }
    </data_table.Table>
  </section>
}

view RowButtons(bundle: Bundle) {
  name = wording.bundle(bundle, store.system)

  <span class="button-pair">
    <EditButton subject={name} on.press={dialogs.open(:cables(bundle))}/>
    <button
      class="ghost icon small"
      aria-label="One fewer {name}"
      data-tip="One fewer"
      on.click={store.change(:remove_cable(bundle.id))}
    >
      <Icon name={icons.minus}/>
    </button>
    <button
      class="ghost icon small"
      aria-label="One more {name}"
      data-tip="One more"
      on.click={store.change(:add_cables(Bundle { ..bundle, count: 1 }))}
    >
      <Icon name={icons.plus}/>
    </button>
  </span>
}

view NewCables() {
  var kind = CableKind.ethernet
  var length: Int? = none
  var color = Color.black
  var count: Count? = 1

  fn entered() -> Bundle? {
    Bundle {
      id: store.saved.unused_id(),
      kind: @kind,
      length: try @length,
      color: @color,
      count: try @count,
    }
  }

  <form class="fields adding" on.submit={store.change(:add_cables(entered() else return))}>
    <label>
      "Kind of cable"
      <select value={edit @kind}>
        for it in CableKind.all { <option value={it.name}>{it.label}</option> }
      </select>
    </label>
    <LengthAndColor length={edit @length} color={edit @color}/>
    <label>"How many" <input inputmode="numeric" required value={edit @count}/></label>
    <button class="primary">"Add cables"</button>
  </form>
}
