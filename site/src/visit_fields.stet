// The fields of a visit's form.
import editing { Draft }
import locale
import widgets/combobox { Combobox }
import ../../share/details { Details, Directions, Headcount, Occasion, time_before_slot }
import ../../src/scheduling { Timing }
import ./layout { Field }
import ./when

pub view OccasionFields(edit occasion: Draft<Occasion>) {
  <h2>"Where and when"</h2>
  <div class="columns">
    <Field label="Job site" value={edit @occasion.site} required autocomplete="off"/>
    <Field label="Address" value={edit @occasion.address} required autocomplete="off"/>
  </div>
  <div class="columns short-fields">
    <Field label="Date" type="date" value={edit @occasion.date} required/>
    <Field label="First appointment" type="time" value={edit @occasion.first_time} required/>
    <Field label="Minutes each" type="number" value={edit @occasion.minutes_each} required/>
    <ZoneField zone={edit @occasion.zone}/>
  </div>
}

view ZoneField(edit zone: Draft<Text>) {
  live matches = Server.scheduling.find_zones(@zone.text())

  <div>
    <label>
      "Time zone"
      <Combobox
        text={@zone.text()}
        options={@matches else []}
        no_options="Try a large city nearby."
        form-part={edit @zone}
        on.input={@zone.set(value)}
        on.pick={@zone.set(value)}
      >
        view row(name) { {name} }
      </Combobox>
    </label>
  </div>
}

pub view DirectionsField(edit directions: Draft<Directions>) {
  <div>
    <label>
      "Directions on site (optional)"
      <textarea
        value={edit @directions}
        placeholder="Which gate to use, and where to find you"
      ></textarea>
    </label>
  </div>
}

pub view TurnoutFields(edit details: Draft<Details>, is_minimum_locked: Bool = false) {
  <h2>"Turnout"</h2>
  <div class="columns">
    <Field
      label="Minimum turnout"
      hint="The visit is confirmed as soon as it has this many names."
      type="number"
      value={edit @details.minimum}
      disabled={is_minimum_locked}
      required
    />
    <Field
      label="Limit on appointments"
      hint="The most people that you can see."
      type="number"
      value={edit @details.limit}
      required
    />
  </div>
}

// This is blank until the fields that it needs are filled in.
pub view HoursPreview(occasion: Draft<Occasion>, limit: Headcount?) {
  (some(first_time), some(minutes_each), some(count)) =
    (occasion.first_time.value(), occasion.minutes_each.value(), limit) else return

  // Without a date and a zone, there's no telling whether the clocks change meanwhile.
  last = first_time.plus(time_before_slot(count, minutes_each))
  usual = "{locale.time(first_time)} to {locale.time(last)}"

  <p class="alert" role="status">
    "{count.with_noun("appointment", "appointments")} would run from "
    if occasion.date.value() is some(date) {
      <SiteHours
        timing={Timing { date, first_time, zone: occasion.zone.text(), minutes_each, limit: count }}
        otherwise={usual}
      />
    } else {
      "{usual}."
    }
  </p>
}

view SiteHours(timing: Timing, otherwise: Str) {
  live answer = Server.scheduling.preview_hours(timing)

  match @answer {
    none => "…"
    some(none) => "{otherwise}."
    some(some(hours)) => "{when.span(hours)}."
  }
}
