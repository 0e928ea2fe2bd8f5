// The rows and columns of the desk's grid, and what's drawn in its cells.
import fields
import locale
import time
import extra/data_table { Column, Width }
import ../../share/gear { Condition }
import ../../src/calendar { Closure }
import ../../src/desk { DeskPiece }
import ../../src/outline { Bar }
import ./times

// The grid sorts by these fields. `when` is the time that `news` is about.
pub data PieceRow {
  tag: Text,
  model: Text,
  condition: Condition,
  news: Text,
  when: Moment?,
  pantry: Text,
  piece: DeskPiece,
}

pub PieceRow is fields.Fields

pub fn PieceRow.new(piece: DeskPiece) -> PieceRow {
  (news, when) = news_of(piece)
  pantry = piece.out_on?.pantry else piece.next?.pantry else ""
  PieceRow {
    tag: piece.seen.tag,
    model: piece.model,
    condition: piece.condition,
    news,
    when,
    pantry,
    piece,
  }
}

fn news_of(piece: DeskPiece) -> (Text, Moment?) {
  match (piece.condition, piece.step) {
    (:out, _) => ("Due", piece.out_on?.at)
    (:overdue, _) => ("Was due", piece.out_on?.at)
    (_, some(:wash_by(at))) => ("Wash by", at)
    (:drying, _) => ("Dry at", piece.until)
    (_, some(:chill_by(at))) => ("Chill by", at)
    (:chilling, _) => ("Cold at", piece.until)
    (:ready, _) => ("Pickup", piece.next?.at)
    else => ("", none)
  }
}

// One of the seven days that the grid has a column for.
pub data Day { field: Text, label: Text, from: Moment, until: Moment, closures: List<Closure> }

// How far through the day a moment is, from 0 to 100.
pub fn Day.percent_at(self, at: Moment) -> Int {
  ((at - @from) * 100 / (@until - @from)).clamp(0, 100)
}

pub fn week_from(today: time.Date, closures: [Closure]) -> List<Day> {
  var week = List<Day>()
  for i in 0..7 {
    date = today.plus_days(i) else break
    next = date.plus_days(1) else break
    label = locale.weekday_name(date.weekday(), short: true)
    (from, until) = (times.start_of(date), times.start_of(next))
    week.push(Day {
      field: "day{i}",
      label,
      from,
      until,
      closures: closures.filter(it => it.from < until and from < it.until),
    })
  }

  week
}

// Tags are in a monospace font, whose characters are just under 8 pixels wide.
fn tag_width(pieces: [DeskPiece]) -> Width {
  longest = pieces.map(piece => piece.seen.tag.size).max() else 0
  max(64, 8 * longest + 20)
}

pub fn columns_for(pieces: [DeskPiece], week: [Day]) -> List<Column> {
  facts: List<Column> = [
    data_table.column("tag", "Tag", width: tag_width(pieces)),
    data_table.column("model", "Item", width: 108),
    data_table.column("condition", "State", width: 80),
    data_table.column("when", "Next", width: 172),
    data_table.column("pantry", "With, or for"),
  ]

  facts + week.map(
    day => data_table.column(day.field, day.label, width: 48, cell_class: "day", has_data: false)
  )
}

pub view PieceCell(row: PieceRow, field: Str, week: List<Day>, now: Moment) {
  match field {
    "tag" => <span class="tag">{row.tag}</span>
    "model" => "{row.model}"
    "condition" => <span class="badge is-{row.condition.name}">{row.condition.title}</span>
    "when" => if row.when is some(at) {
      is_chore = row.piece.step is not none and row.condition is not :drying
      <span class.chore={is_chore and at < now + 24h}>"{row.news} {times.brief(at, now)}"</span>
    }
    "pantry" => <span class.muted={row.piece.out_on is none}>{row.pantry}</span>
    else => if week.first_where(day => day.field == field) is some(day) {
      <ClosedShades day={day}/>
      <DayBars bars={row.piece.bars} day={day}/>
    }
  }
}

pub view ClosedShades(day: Day) {
  for i, closure in day.closures key i {
    (start, end) = (day.percent_at(closure.from), day.percent_at(closure.until))
    <span class="shade" style.left="{start}%" style.width="{end - start}%"></span>
  }
}

view DayBars(bars: List<Bar>, day: Day) {
  for i, bar in bars.filter(it => it.from < day.until and day.from < it.until) key i {
    (start, end) = (day.percent_at(bar.from), day.percent_at(bar.until))
    <span
      class="bar bar-{bar.phase.name}"
      data-tip={tip_for(bar)}
      style.left="{start}%"
      style.width="{end - start}%"
    ></span>
  }
}

fn tip_for(bar: Bar) -> Text {
  until = times.full(bar.until)
  match bar.phase {
    :out => "Out from {times.full(bar.from)} to {until}"
    :overdue => "Overdue, and not counted on this week"
    :cleaning => "Washed and dry by {until}"
    :chilling => "Chilling from {times.full(bar.from)} to {until}"
  }
}
