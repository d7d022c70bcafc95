// All that has happened to a sail, with the messages between its owner and the loft.
import calls
import locale
import ../../share/length { Units }
import ../../src/event { Happening, NumberChange }
import ../../src/history { ShownEvent }

const page_size = 40

pub view HistoryPanel(sail_id: Text, units: Units) {
  var count: u16 = page_size
  live latest = Server.history.latest(sail_id, @count)
  live kept = calls.keep_previous(@latest)

  <div class="history stack">
    <form
      on.submit={
        await Server.history.write(sail_id, form)
        form.reset()
      }
    >
      <div>
        <label>
          "Message"
          <textarea
            name="text"
            required
            placeholder="Ask a question, or explain something odd about the boat"
          ></textarea>
        </label>
      </div>
      <div><button>"Send message"</button></div>
    </form>
    if @kept.value is some(found) {
      <ol class="list">
        for shown in found.events { <EventRow shown={shown} units={units}/> }
      </ol>
      if found.has_earlier {
        <button class="ghost" on.click={@count += page_size}>"Show earlier"</button>
      }
    }
  </div>
}

// The mark comes first, in a column of its own, and is read aloud as a heading. A name is only text
// in the next column, so it can't pass for one.
view EventRow(shown: ShownEvent, units: Units) {
  <li>
    <h2 class="mark badge" class.primary={not shown.is_by_owner}>
      if shown.is_by_owner { "Owner" } else { "Loft" }
    </h2>
    <span class="sr-only">"Under the name: "</span>
    <div class="event">
      <strong>{shown.author}</strong>" {describe(shown.what, units)}"
      if shown.what is :message(text) { <blockquote class="message">{text}</blockquote> }
      if shown.what is :accepted(_, _, reason) { <blockquote>{reason}</blockquote> }
    </div>
    <time class="muted" datetime="{shown.at}">{locale.date_time(shown.at)}</time>
  </li>
}

fn describe(what: Happening, units: Units) -> Text {
  match what {
    :sent => "sent the sheet."
    :number_changed(change) => describe_number(change, units)
    :voided(name, length) => "cleared {units.show(length)} from {name}."
    :same_twice(name) => "measured {name} again, and got the same."
    :came_close(name, was, now) =>
      "measured {name} again as {units.show(now)}, which counts as the same as {units.show(was)}."
    :accepted(name, length, _) => "accepted {units.show(length)} for {name}:"
    :acceptance_ended(name, length) => "ended the acceptance of {units.show(length)} for {name}."
    :added(name) => "added “{name}” to the sheet."
    :edited(name) => "edited “{name}” on the sheet."
    :removed(name) => "removed “{name}” from the sheet."
    :reordered => "changed the order of the measurements."
    :signed => "signed off."
    :withdrawn => "withdrew the sign-off."
    :cut => "marked the sail as cut."
    :message(_) => "wrote:"
  }
}

fn describe_number(change: NumberChange, units: Units) -> Text {
  match (change.was, change.now) {
    (some(was), some(now)) => "changed {change.name} from {units.show(was)} to {units.show(now)}."
    (none, some(now)) => "measured {change.name} as {units.show(now)}."
    (_, none) => "cleared {change.name}."
  }
}
