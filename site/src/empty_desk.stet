// What staff see until there's some stock.
import icons { Icon }
import ../../src/sample
import ./times

pub view EmptyDesk(may_manage: Bool) {
  <div class="empty stack">
    <Icon name={icons.snowflake}/>
    <h2>"There's no gear yet"</h2>
    if may_manage {
      <p>
        "List what the food bank owns, or try the desk with a made-up week. Sample data can't be removed afterward."
      </p>
      <div class="row">
        <a class="button primary" href="/stock">"Add your stock"</a>
        <button on.click={await Server.sample.load(times.start_of(times.date_of(Clock.now())))}>
          "Load sample data"
        </button>
      </div>
    } else {
      <p>"The coordinator adds it on the Stock screen."</p>
    }
  </div>
}
