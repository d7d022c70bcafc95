// The banner that says where a sail has got to, with the button that moves it on.
import calls
import icons { Icon }
import ../../src/orders
import ../../src/sails { ShownSail }

pub view NextStep(sail: ShownSail) {
  live decision = calls.deciding_on(sail.snapshot)

  if sail.status is :draft {
    <Banner
      title="{sail.owner} can't see this yet"
      detail="Check the sheet, and send it when it's ready."
    >
      <button class="primary" on.click={await Server.orders.send(@decision.seen)}>
        <Icon name={icons.send}/>"Send to {sail.owner}"
      </button>
    </Banner>
  }
}

view Banner(title: Str, detail: Str, tone: Literal = "", children: view()) {
  <div class="banner row {tone}" role="status">
    <div class="words"><h2>{title}</h2><p>{detail}</p></div>
    children()
  </div>
}
