// The cutting ticket, which is printed and goes with the cloth.
import icons { Icon }
import locale
import ../../src/sails { ShownSail }
import ./reviews { NumberTable }

// There's a ticket only once a sail is marked as cut. Before that, a printout could go out of date.
pub view Ticket(sail: ShownSail) {
  <article class="ticket card stack">
    <header class="row">
      <h2>"Cutting ticket"</h2>
      <button class="end no-print" on.click={Window.print()}>
        <Icon name={icons.printer}/>"Print"
      </button>
    </header>
    <dl>
      <div><dt>"Sail"</dt><dd>{sail.details.name}</dd></div>
      <div>
        <dt>"Boat"</dt><dd>"{sail.boat.name} " <span class="muted">{sail.boat.design}</span></dd>
      </div>
      if sail.snapshot.signed_at is some(at) {
        <div><dt>"Signed off"</dt><dd>"{sail.owner}, {locale.date_time(at)}"</dd></div>
      }
      if sail.cut is some(cut) {
        <div><dt>"Marked as cut"</dt><dd>"{cut.by}, {locale.date_time(cut.at)}"</dd></div>
      }
    </dl>
    <NumberTable survey={sail.snapshot.survey}/>
  </article>
}
