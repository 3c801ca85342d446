// A number with its unit, and a sentence when it has a mistake.
import page
import ../entry { Entry, Quantity }

// `owner` tells apart the fields that several links have, for a screen reader. `conflict` is a
// mistake that comes from the other fields as well as this one.
pub view Field(
  label: Str,
  quantity: Quantity,
  entry: Entry,
  owner: Str = "",
  hint: Str = "",
  conflict: Text? = none,
  on.edit: Entry,
) {
  var id = page.uuid()
  live problem = quantity.problem(entry) else conflict
  live name = if owner.is_empty() { label } else { "{label} of {owner}" }

  <div class="field">
    <label for="field-{@id}">{label}</label>
    <div class="input">
      <input
        id="field-{@id}"
        inputmode="decimal"
        autocomplete="off"
        aria-label={@name}
        aria-invalid={@problem is not none}
        aria-describedby="note-{@id}"
        value={entry.text}
        on.input={on.edit(Entry { ..entry, text: value })}
      />
      if quantity.units().size == 1 {
        <span>{entry.unit.label}</span>
      } else {
        <select
          aria-label="{@name}, unit"
          value={entry.unit}
          on.change={on.edit(Entry { ..entry, unit: value })}
        >
          for unit in quantity.units() {
            <option value={unit.name}>{unit.label}</option>
          }
        </select>
      }
    </div>
    <small id="note-{@id}" class.problem={@problem is not none}>{@problem else hint}</small>
  </div>
}
