// The freezer: what's booked for the week, what goes in next, and what could come out.
import ../../share/moves { Move }
import ../../src/desk { DeskPiece }
import ../../src/freezer { Level }
import ./desk_cells { ClosedShades, Day }
import ./desk_moves { MoveQuestion }
import ./layout { Shell }
import ./times

view FreezerScreen() at "/freezer" in Shell {
  live board = await Server.desk.show()
  live levels = await Server.freezer.levels()
  live freezable = @board.pieces.filter(piece => piece.freezer_slots > 0)
  live inside = @freezable.filter(piece => piece.seen.place is :chilling(_))
  live spare = @inside.filter(piece => is_spare(piece, @board.now))
  live waiting = @freezable
    .filter(
      piece => piece.seen.place is not :chilling(_) | :out(_, _) and piece.chill_from is not none
    )
    .sorted_by(piece => piece.chill_from else @board.now)
  live week = desk_cells.week_from(times.date_of(@board.now), @board.closures)
  live peak = @week.map(day => most_on(day, @levels)).max() else 0

  <title>"Freezer"</title>
  <hgroup>
    <h1>"Freezer"</h1>
    <p>
      "Each booking has room for the hours before its pickup. A spare may stay in until that room is needed."
    </p>
  </hgroup>
  <dl class="stats">
    <div><dt>"Slots in use now"</dt><dd>"{@board.slots_in_use} of {@board.freezer_slots}"</dd></div>
    <div><dt>"Of those, spare"</dt><dd>"{@spare.sum(piece => piece.freezer_slots)}"</dd></div>
    <div>
      <dt>"Most booked this week"</dt>
      <dd class.danger={@peak > @board.freezer_slots}>"{@peak} of {@board.freezer_slots}"</dd>
    </div>
  </dl>
  <h2>"Slots booked"</h2>
  <Chart
    levels={@levels}
    slots={@board.freezer_slots}
    top={max(max(@peak, @board.freezer_slots), 1)}
    week={@week}
  />
  if not @board.closures.is_empty() {
    <p class="legend"><i class="shade-key"></i>"Closed"</p>
  }
  <div class="columns freezer-lists">
    <section class="waiting">
      <h2>"Goes in next"</h2>
      if @waiting.is_empty() { <p class="empty">"Nothing is waiting for its chill."</p> }
      <ul class="list" tabindex="-1">
        for piece in @waiting key piece.seen.tag {
          <PieceLine piece={piece} move={:chill}>
            "In by {times.brief(piece.chill_from else @board.now, @board.now)}"
          </PieceLine>
        }
      </ul>
    </section>
    <section class="inside">
      <h2>"In the freezer"</h2>
      if @inside.is_empty() { <p class="empty">"It's empty."</p> }
      <ul class="list" tabindex="-1">
        for piece in @inside key piece.seen.tag {
          <PieceLine piece={piece} move={:take_out}>
            match piece.chill_from {
              none => "Spare"
              some(from) if from > @board.now => "Spare until {times.brief(from, @board.now)}"
              else => "Has to stay in"
            }
          </PieceLine>
        }
      </ul>
    </section>
  </div>
}

fn is_spare(piece: DeskPiece, now: Moment) -> Bool {
  piece.chill_from.map(from => from > now) else true
}

view PieceLine(piece: DeskPiece, move: Move, children: view()) {
  var is_asking = false

  action apply() {
    skip if running

    @is_asking = false
    await desk_moves.make_move(move, [piece])
  }

  <li>
    <div>
      <span><span class="tag">{piece.seen.tag}</span>" {piece.model}"</span>
      <small>
        children()
        if piece.chill_for is some(pantry) { ", for {pantry}" }
      </small>
    </div>
    <span class="badge is-{piece.condition.name}">{piece.condition.title}</span>
    <button
      class="small"
      aria-label="{move.label} {piece.seen.tag}"
      disabled={not piece.moves.has(move)}
      on.click={if desk_moves.needs_question(move, [piece]) { @is_asking = true } else { apply() }}
    >
      {move.label}
    </button>
    if @is_asking {
      <MoveQuestion
        move={move}
        pieces={[piece]}
        on.answer={if value { apply() } else { @is_asking = false }}
      />
    }
  </li>
}

// The booked slots, a day to a column. `top` is how many the chart's height stands for.
view Chart(levels: List<Level>, slots: Int, top: Int, week: List<Day>) {
  <figure class="chart" aria-label="Slots booked over the next seven days">
    for day in week key day.field {
      <div class="chart-day">
        <div class="plot">
          <ClosedShades day={day}/>
          for i, level in levels_on(day, levels) key i {
            (start, end) = (day.percent_at(level.from), day.percent_at(level.until))
            <span
              class="level"
              class.over={level.slots > slots}
              data-tip="{level.slots} slots, {times.full(level.from)} to {times.full(level.until)}"
              style.left="{start}%"
              style.width="{end - start}%"
              style.height="{level.slots * 100 / top}%"
            ></span>
          }
          <span class="capacity" style.bottom="{slots * 100 / top}%">
            if day == week[0] { "Full: {slots}" }
          </span>
        </div>
        <p>"{day.label} " <small>"up to {most_on(day, levels)}"</small></p>
      </div>
    }
  </figure>
}

fn levels_on(day: Day, levels: [Level]) -> List<Level> {
  levels.filter(level => level.from < day.until and day.from < level.until)
}

fn most_on(day: Day, levels: [Level]) -> Int {
  levels_on(day, levels).map(it => it.slots).max() else 0
}
