// What to take to the shop, and what to take down to the basement.
import fields
import icons { Icon }
import extra/data_table { column }
import widgets/toasts
import ../drawing/colors
import ../rules/built { Built }
import ../rules/layout { Mounted }
import ../rules/paperwork { Entry }
import ../rules/route { End }
import ../rules/wording
import ../rules/work
import ../store
import ./summary { Warnings }

pub view PaperworkScreen() {
  <Marking/>
  <ShoppingList/>
  <Labels/>
  if store.saved.built is some(record) { <WorkToDo record={record}/> } else { <MountingOrder/> }
}

view Marking() {
  <section class="sheet marking">
    <header>
      <hgroup>
        <h2>"What's built"</h2>
        <p>
          if store.saved.built is none {
            "Once the rack matches this plan, mark it, and only later changes will be listed. "
          } else {
            "Your rack is on record. Mark it again once all the work below is done. "
          }
          "Marking adds the shopping list to your cables, in black."
        </p>
      </hgroup>
      <button disabled={store.saved.built is none} on.click={store.change(:forget_built)}>
        "Forget what's built"
      </button>
      <button on.click={store.change(:mark_built)}>
        <Icon name={icons.check}/>"Mark as built"
      </button>
    </header>
  </section>
}

view ShoppingList() {
  live purchases = paperwork.shopping_list(store.entries)

  action copy_list() {
    skip if running

    text = @purchases.map(it => wording.purchase(it, store.system)).join("\n")
    toasts.show(
      if await Clipboard.write(text) { "Copied." } else { "This browser wouldn't copy it." }
    )
  }

  <section class="sheet">
    <header>
      <hgroup>
        <h2>"Shopping list"</h2>
        <p>"Each is the next common length up. A longer one will do too."</p>
      </hgroup>
      <button disabled={@purchases.is_empty()} on.click={copy_list()}>
        <Icon name={icons.clipboard}/>"Copy the list"
      </button>
      <button class="primary" on.click={Window.print()}>
        <Icon name={icons.printer}/>"Print it all"
      </button>
    </header>
    <Warnings/>
    if @purchases.is_empty() {
      <p class="alert success">"There are no cables to buy for what's mounted and plugged in."</p>
    } else {
      <ul class="purchases">
        for purchase in @purchases key (purchase.kind, purchase.length) {
          <li>
            <strong>{wording.purchase(purchase, store.system)}</strong>
            <span class="muted">" for {purchase.codes.join(", ")}"</span>
          </li>
        }
      </ul>
    }
  </section>
}

view Labels() {
  var shows_all = false
  live shown = if store.saved.built is some(record) and not @shows_all {
    store.entries.filter(entry => wording.needs_labels(entry, record))
  } else {
    store.entries
  }

  <section class="sheet">
    <header>
      <hgroup>
        <h2>"Cable labels"</h2>
        <p>
          "Cut each pair apart, and put one on each end. It says where that end plugs in, and where the other goes. "
          "Run each cable down whichever side is shorter."
        </p>
      </hgroup>
      if store.saved.built is not none {
        <label><input type="checkbox" checked={edit @shows_all}/>"All labels"</label>
      }
    </header>
    if store.entries.is_empty() {
      <p class="empty">"There are no cables to label yet."</p>
    } else if @shown.is_empty() {
      <p class="empty">"No label is new or has changed, so there are none to print."</p>
    }
    <div class="labels">
      for entry in @shown {
        <figure>
          <figcaption class.warning={entry.owned is none}>
            {wording.cable(entry, store.system)}
          </figcaption>
          <Flag entry={entry} near={entry.need.from} far={entry.need.to}/>
          <Flag entry={entry} near={entry.need.to} far={entry.need.from}/>
        </figure>
      }
    </div>
  </section>
}

view Flag(entry: Entry, near: End, far: End) {
  <div class="flag" style.border-top-color={colors.of_cable(entry, store.planned.power)}>
    <strong><span class="code">{entry.code}</span>" {near.item.device.name}"</strong>
    <span class="here">{wording.socket(near)}</span>
    <span class="there">"to {far.item.device.name}, {wording.socket(far)}"</span>
  </div>
}

view WorkToDo(record: Built) {
  live left = work.left_to_do(record, store.saved.devices, store.planned, store.entries)
  live steps = wording.steps(@left, record, store.saved)

  <section class="sheet">
    <header>
      <hgroup>
        <h2>"Work to do"</h2><p>"These steps, in order, turn what's built into the plan."</p>
      </hgroup>
    </header>
    if @steps.is_empty() {
      <p class="alert success">"The rack is built as planned."</p>
    } else {
      <ol class="steps">
        for at, step in @steps key at {
          <li><strong>{step.task}</strong>" " <span class="muted">{step.detail}</span></li>
        }
      </ol>
    }
  </section>
}

data Step { id: Int, place: Text, name: Text, weight: Text, note: Text }
Step is fields.Fields

fn step_for(item: Mounted) -> Step {
  Step {
    id: item.device.id,
    place: wording.position(item),
    name: item.device.name,
    weight: store.system.show(:weight, item.device.weight),
    note: if item.is_bolted {
      "Bolted down"
    } else if item.device.slides {
      "Fit its rails first"
    } else {
      ""
    },
  }
}

view MountingOrder() {
  live steps = store.planned.layout.mounted.values()
    .sorted_by(item => (item.spot.unit, Int(item.spot.face)))
    .map(item => step_for(item))
  live columns = [
    column("place", "Place", sortable: false),
    column("name", "Device", sortable: false, cell_class: "wrap"),
    column("note", "Note", sortable: false),
    column("weight", "Weight", sortable: false, numeric: true),
  ]
  live table = data_table.table(@steps, step => "{step.id}", @columns, is_paged: false)

  <section class="sheet order">
    <header>
      <hgroup>
        <h2>"Mounting order"</h2><p>"Work from the floor up, so that the rack stays steady."</p>
      </hgroup>
    </header>
    <data_table.Table
      table={@table}
      label="Devices to mount"
      empty="There's nothing to mount yet."
    />
  </section>
}
