import fields
import extra/data_table { column }
import ../rules/gear { CableKind, Id, Link }
import ../rules/paperwork { Entry }
import ../rules/wording
import ../store
import ./inputs { RemoveButton }

data Row {
  id: Id,
  code: Text,
  from: Text,
  to: Text,
  kind: Text,
  needed: Int?,
  cable: Text,
  is_owned: Bool,
}

Row is fields.Fields

fn rows_for(links: [Link], entries: [Entry]) -> List<Row> {
  links.map(link => {
    entry = entries.first_where(it => it.serves(link))
    Row {
      id: link.id,
      code: entry?.code else "",
      from: store.saved.device(link.from)?.name else "",
      to: store.saved.device(link.to)?.name else "",
      kind: link.kind.label,
      needed: entry?.needed,
      cable: entry.map(it => wording.cable(it, store.system)) else "One end isn't in the rack",
      is_owned: entry?.owned is not none,
    }
  })
}

pub view ConnectionsScreen() {
  live rows = rows_for(store.saved.links, store.entries)
  live columns = [
    column("from", "From", cell_class: "wrap"),
    column("to", "To", cell_class: "wrap"),
    column("kind", "Kind"),
    column("needed", "Needs"),
    column("cable", "Cable", cell_class: "wrap"),
    column("code", "Label"),
    data_table.actions_column("Actions"),
  ]
  live table = data_table.table(@rows, row => "{row.id}", @columns, is_paged: false)

  <section class="sheet">
    <header>
      <hgroup>
        <h2>"Connections"</h2>
        <p>"The data cables that run inside the rack. Power cords are worked out for you."</p>
      </hgroup>
    </header>
    if store.saved.devices.size < 2 {
      <p class="alert">"Add two devices first, and then connect them here."</p>
    } else {
      <NewConnection/>
    }
    <data_table.Table table={@table} label="Your connections" empty="There are no connections yet.">
      view cell(row, field) {
        match field {
          "needed" => if row.needed is some(length) {
            "{store.system.show(:cable, length, rounds_up: true)}"
          }
          "cable" => <span class.warning={not row.is_owned}>{row.cable}</span>
          "actions" => <RemoveButton
            subject="{row.from} to {row.to}"
            on.press={store.change(:remove_link(row.id))}
          />
          else => "{@table.cell_text(row, field)}"
        }
      }
    </data_table.Table>
  </section>
}

view NewConnection() {
  var from: Id? = none
  var to: Id? = none
  var kind = CableKind.ethernet

  fn add() {
    store.change(:add_link(Link {
      id: store.saved.unused_id(),
      from: @from else return,
      to: @to else return,
      kind: @kind,
    }))
  }

  <form class="fields adding" on.submit={add()}>
    <DeviceChoice label="From device" chosen={edit @from}/>
    <DeviceChoice label="To device" chosen={edit @to}/>
    <label>
      "Kind of cable"
      <select value={edit @kind}>
        for it in CableKind.all {
          if it != :power { <option value={it.name}>{it.label}</option> }
        }
      </select>
    </label>
    <button class="primary">"Connect"</button>
  </form>
}

view DeviceChoice(label: Str, edit chosen: Id?) {
  <label>
    {label}
    <select required value={edit @chosen}>
      <option value="">"Choose…"</option>
      for device in store.saved.devices { <option value="{device.id}">{device.name}</option> }
    </select>
  </label>
}
