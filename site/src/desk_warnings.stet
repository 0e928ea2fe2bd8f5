// The desk's warnings, and whether they can be relied on. As one of the screen's own queries,
// they'd hold up the grid and every save for as long as they took.
import ../../src/desk { Desk }
import ../../src/loans { ShownLoan, Summary }
import ./risks

// They're `awaited` until they've come, and `missing` once they fail or take over 3 seconds.
pub type Standing = awaited | loaded | missing

// `at_risk` has the last warnings that came.
pub helper warnings(board: Desk, loans: List<Summary>) {
  pub var at_risk: List<ShownLoan> = []
  var last_fetch = Standing.awaited
  var is_fetching = false

  // The list of loans can flag a booking before its warning has come.
  live is_behind = @at_risk.is_empty() and loans.any(loan => loan.status is :at_risk)

  pub live standing: Standing = if @last_fetch is :loaded and @is_behind {
    :awaited
  } else {
    @last_fetch
  }

  // The clock alone can change a warning, and so can what the desk doesn't show.
  live basis = (
    board.pieces.map(piece => piece.seen),
    loans,
    board.freezer_slots,
    board.closures,
    board.now.round_down(30s),
  )

  task fetch {
    restart on @basis

    @is_fetching = true
    @at_risk = await Server.loans.at_risk() catch _ {
      @last_fetch = :missing
      return
    }

    (@is_fetching, @last_fetch) = (false, :loaded)
  }

  task lose_patience {
    run while @is_fetching

    await sleep(3s)
    @last_fetch = :missing
  }
}

// On a narrow screen the warnings are below the grid, so this points to them from the top.
pub view WarningsLink(warnings: warnings) {
  if warnings.standing is :missing {
    <a class="alert warning narrow-only" href="#attention">"The warnings are missing"</a>
  } else if not warnings.at_risk.is_empty() {
    <a class="alert danger narrow-only" href="#attention">
      "{warnings.at_risk.size.with_noun("booking", "bookings")} "
      if risks.are_just_short(warnings.at_risk) { "will be short" } else { "at risk" }
    </a>
  }
}
