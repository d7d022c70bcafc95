// The fields in which someone types one length, in a sail's units.
import calls
import ../../share/length {
  feet_and_inches, fraction, Length, read_feet_and_inches, read_meters, steps_per_inch, Units,
  write_meters,
}

// What's in the fields. Only those for the sail's units are drawn.
pub data Typed { meters: Text = "", feet: Text = "", inches: Text = "", sixteenths: Int = 0 }

fn Typed.of(length: Length) -> Typed {
  (feet, inches, sixteenths) = feet_and_inches(length)
  Typed { meters: write_meters(length), feet: "{feet}", inches: "{inches}", sixteenths }
}

// `field` is the name of the fields at which a refusal is shown.
pub fn Typed.length(self, units: Units, field: Str) -> Length {
  if units is :metric {
    return read_meters(@meters) else fail calls.invalid(
      "Enter meters to the nearest millimeter, such as 10.350, from 0.001 to 200.",
      field: field,
    )
  }

  read_feet_and_inches(@feet, @inches, @sixteenths) else fail calls.invalid(
    "Enter whole feet, and whole inches under 12. Then choose any fraction.",
    field: field,
  )
}

// A form that has more than one of these tells them apart by `legend`.
pub view TapeFields(
  name: Literal,
  units: Units,
  legend: Str? = none,
  initial: Length? = none,
  readonly: Bool = false,
  autofocus: Bool = false,
) {
  live typed = initial.map(it => Typed.of(it)) else Typed {}
  live prefix = legend.map(it => "{it}: ") else ""

  <fieldset name={name} class="tape-fields">
    if legend is some(words) { <legend>{words}</legend> }
    if units is :metric {
      <label class="input">
        <input
          name="{name}.meters"
          value={@typed.meters}
          aria-label="{@prefix}Meters"
          inputmode="decimal"
          autocomplete="off"
          readonly={readonly}
          placeholder="0.000"
          autofocus={autofocus}
        />
        <span>"m"</span>
      </label>
    } else {
      <label class="input">
        <input
          name="{name}.feet"
          value={@typed.feet}
          aria-label="{@prefix}Feet"
          inputmode="numeric"
          autocomplete="off"
          readonly={readonly}
          placeholder="0"
          autofocus={autofocus}
        />
        <span>"ft"</span>
      </label>
      <label class="input">
        <input
          name="{name}.inches"
          value={@typed.inches}
          aria-label="{@prefix}Inches"
          inputmode="numeric"
          autocomplete="off"
          readonly={readonly}
          placeholder="0"
        />
        <span>"in"</span>
      </label>
      <select
        name="{name}.sixteenths"
        value={@typed.sixteenths}
        aria-label="{@prefix}Fraction of an inch"
      >
        <option value="0">"+ 0"</option>
        for sixteenths in 1..steps_per_inch {
          <option value={sixteenths}>"+ {fraction(sixteenths)}"</option>
        }
      </select>
    }
  </fieldset>
}
