// The pieces that the forms share.
import icons { Icon }
import widgets/dialog
import ../rules/measure { Quantity }
import ../store

// The browser won't send a form that has a field with this pattern, and shows that field's title.
const matches_nothing = "(?!)"

// A length or a weight, which is typed in the person's units. `value` is in millimeters or grams,
// and is none while the text isn't a number from `least` to `most`. A field that's left alone keeps
// its exact value, though it shows a rounded one. It may be left empty if `if_empty` says what that
// means.
pub view MeasureField(
  label: Str,
  quantity: Quantity,
  edit value: Int?,
  least: Int = 1,
  most: Int,
  hint: Str = "",
  if_empty: Str? = none,
) {
  // What's typed is in this unit, so it stays even if another tab switches to others.
  var unit = measure.unit_for(store.system, quantity)
  var typed: F64? = @value.map(base => @unit.number(base))?.to_float()
  live is_out_of_range = @typed is not none and @value is none
  live range = "{@unit.number(least, rounds_up: true)} to {@unit.number(most)}"

  fn convert() -> Int? {
    base = try @unit.to_base(try @typed)
    if least <= base <= most { base } else { none }
  }

  <label>
    "{label} ({@unit.symbol()})"
    <input
      inputmode="decimal"
      required={if_empty is none}
      placeholder={if_empty}
      value={edit @typed}
      on.input={@value = convert()}
      pattern={if @is_out_of_range { matches_nothing } else { none }}
      title={if @is_out_of_range { "Enter a number from {@range}." } else { none }}
    />
    if not hint.is_empty() { <small>{hint}</small> }
  </label>
}

// A click outside doesn't close it, since that would lose a form that's half filled. It
// `is_outdated` once its record isn't as it was when it opened, and saving would undo that change.
pub view FormDialog(
  title: Str,
  problem: Text?,
  is_outdated: Bool,
  children: view(),
  on.save,
  on.close,
) {
  <dialog.AlertDialog class="form-dialog" aria-label={title} on.close={on.close()}>
    <form on.submit={on.save()}>
      <h2>{title}</h2>
      children()
      if is_outdated {
        <p class="alert danger" role="alert">
          "This has been changed in another tab. Cancel, and start from what's there now."
        </p>
      } else if problem is some(reason) {
        <p class="alert danger" role="alert">{reason}</p>
      }
      <footer>
        <button type="button" on.click={on.close()}>"Cancel"</button>
        <button class="primary" disabled={is_outdated}>"Save"</button>
      </footer>
    </form>
  </dialog.AlertDialog>
}

pub view EditButton(subject: Str, on.press) {
  <button
    class="ghost icon small"
    aria-label="Edit {subject}"
    data-tip="Edit"
    on.click={on.press()}
  >
    <Icon name={icons.pencil}/>
  </button>
}

pub view RemoveButton(subject: Str, on.press) {
  <button
    class="ghost icon small"
    aria-label="Remove {subject}"
    data-tip="Remove"
    on.click={on.press()}
  >
    <Icon name={icons.trash_2}/>
  </button>
}
