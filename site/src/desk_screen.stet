// The staff's grid of every piece, which is worked from the keyboard.
import router
import text_search
import extra/data_table
import extra/data_table/cells { Cell }
import extra/data_table/grid
import widgets/dialog
import widgets/shortcuts
import widgets/toasts
import ../../share/moves { Move }
import ../../src/account
import ../../src/desk { DeskPiece }
import ../../src/loans { Summary }
import ./counter_dialogs { HandOverDialog, LateDialog }
import ./desk_cells { PieceCell, PieceRow }
import ./desk_choice
import ./desk_keys { Action, View }
import ./desk_moves { MoveQuestion }
import ./desk_panel { DeskPanel }
import ./desk_warnings { WarningsLink }
import ./empty_desk { EmptyDesk }
import ./layout { Shell }
import ./times

type Overlay =
  | nothing
  | help
  | palette
  | hand_over(id: Text)
  | late(id: Text)
  | question(move: Move, pieces: List<DeskPiece>)

view DeskScreen(edit show: View = :everything) at "/desk" in Shell {
  live me = await Server.account.me()
  live board = await Server.desk.show()
  live open_loans = await Server.loans.list()
  live warnings = desk_warnings.warnings(@board, @open_loans)
  var words = ""
  var overlay = Overlay.nothing
  var listener = shortcuts.Listener()
  live week = desk_cells.week_from(times.date_of(@board.now), @board.closures)
  live rows = @board.pieces.map(piece => PieceRow(piece)).filter(row => {
    @show.includes(row.condition)
      and text_search.contains("{row.tag} {row.model} {row.pantry}", @words.trim())
  })

  live columns = desk_cells.columns_for(@board.pieces, @week)
  live table = data_table.table(
    @rows,
    row => row.tag,
    @columns,
    default_sort: "tag",
    is_paged: false,
    selectable: true,
  )
  live cursor = grid.cursor(
    @table,
    can_edit: (_, _) => false,
    on.open: if (value.piece.out_on else value.piece.next) is some(link) {
      router.push("/loans/{link.id}")
    },
  )

  live choice = desk_choice.choice(@table, @cursor, @board.pieces)
  live chosen = @choice.pieces

  fn applies(wanted: Action) -> Bool {
    match wanted {
      :move(move) => not @chosen.is_empty() and @chosen.all(piece => piece.moves.has(move))
      :hand_over => @chosen.first()?.next is not none
      :running_late => @chosen.first()?.out_on is not none
      else => true
    }
  }

  fn run(wanted: Action) {
    match wanted {
      :move(move) => begin(move)
      :hand_over => match @chosen.first()?.next {
        some(loan) => @overlay = :hand_over(loan.id)
        none => toasts.show("That piece isn't planned for a booking.")
      }
      :running_late => match @chosen.first()?.out_on {
        some(loan) => @overlay = :late(loan.id)
        none => toasts.show("That piece isn't out.")
      }
      :show(view) => @show = view
      :search => Window.focus("find")
      :attention => Window.focus("attention")
      :to_grid => Window.focus(@cursor.id)
      :palette => @overlay = :palette
      :help => @overlay = :help
    }
  }

  // A key that's held down would otherwise sign off one row after another.
  fn press(key: KeyEvent) {
    if @listener.press(key, desk_keys.all_commands()) is some(id) and not key.repeat { run(id) }
  }

  fn loan_with(id: Str) -> Summary? { @open_loans.first_where(it => it.booking.id == id) }

  fn begin(move: Move) {
    if @chosen.is_empty() { return }
    if desk_moves.needs_question(move, @chosen, is_in_doubt: @choice.is_in_doubt) {
      @overlay = :question(move, @chosen)
    } else {
      apply(move, @chosen)
    }
  }

  // This can't be an action of `choice`, which after the wait would see the rows as last drawn.
  action apply(move: Move, pieces: List<DeskPiece>) {
    queue if running

    listed = @rows
    await desk_moves.make_move(move, pieces)
    @choice.follow_move(pieces, listed)
  }

  <div class="desk" on.keydown={press(event)}>
    <title>"Desk"</title>
    <h1 class="sr-only">"Desk"</h1>
    if @board.pieces.is_empty() {
      <EmptyDesk may_manage={@me.role.may(:manage)}/>
    } else {
      <WarningsLink warnings={@warnings}/>
      <div class="views">
        for view in View.all {
          <button class="plain is-{view.name}" aria-pressed={@show == view} on.click={@show = view}>
            <strong>"{@board.pieces.count(piece => view.includes(piece.condition))}"</strong>
            " {view.title}"
          </button>
        }
        <input
          id="find"
          type="search"
          aria-label="Find"
          placeholder="Find  /"
          value={edit @words}
          on.keydown.enter.prevent={run(:to_grid)}
          on.keydown.down.prevent={run(:to_grid)}
        />
        <a class="end" href="/freezer">
          "Freezer: {@board.slots_in_use} of {@board.freezer_slots} slots"
        </a>
      </div>
      <div class="with-panel">
        <div class="desk-grid">
          <div class="row commands">
            for command in desk_keys.row_commands() key command.label {
              <button
                class="small ghost"
                aria-label={command.label}
                disabled={not applies(command.id)}
                on.click={
                  // A dialog gives the focus back to whatever had it as it opened.
                  run(:to_grid)
                  await next_draw()
                  run(command.id)
                }
              >
                <shortcuts.KeyCaps keys={command.keys}/>
                {command.label}
              </button>
            }
          </div>
          <grid.Grid
            table={@table}
            cursor={@cursor}
            label="Pieces"
            empty="No piece matches."
            class="pin-first"
          >
            view cell(row, field) {
              // A click chooses a row even if the cursor has already fallen on it.
              <span on.pointerup={@choice.confirm(@chosen)}>
                <PieceCell row={row} field={field} week={@week} now={@board.now}/>
              </span>
            }
          </grid.Grid>
          <Legend has_closures={not @board.closures.is_empty()} on.help={run(:help)}/>
        </div>
        <DeskPanel
          warnings={@warnings}
          loans={@open_loans}
          now={@board.now}
          on.hand_over={@overlay = :hand_over(value)}
          on.late={@overlay = :late(value)}
        />
      </div>
    }
    match @overlay {
      :nothing => {}
      :help => <Help on.close={@overlay = :nothing}/>
      :palette => <shortcuts.Palette
        commands={desk_keys.all_commands()}
        on.run={run(value)}
        on.close={@overlay = :nothing}
      />
      :question(move, pieces) => <MoveQuestion
        move={move}
        pieces={pieces}
        on.answer={
          if value {
            @choice.confirm(pieces)
            apply(move, pieces)
          }

          @overlay = :nothing
        }
      />
      :hand_over(id) => if loan_with(id) is some(loan) {
        <HandOverDialog loan={loan} on.close={@overlay = :nothing}/>
      }
      :late(id) => if loan_with(id) is some(loan) {
        <LateDialog loan={loan} on.close={@overlay = :nothing}/>
      }
    }
  </div>

  task focus_grid {
    run while not @board.pieces.is_empty()

    Window.focus(@cursor.id)
  }

  // A key mustn't act on ticks that can no longer be seen.
  task start_from_top {
    restart on @show, @words

    @table.clear_selection()
    @cursor.go_to(Cell { line: 0, column: 0 })
  }
}

view Legend(has_closures: Bool, on.help) {
  <div class="row legend">
    <button class="link" on.click={on.help()}>"All keys (?)"</button>
    <span class="end"><i class="bar-chilling"></i>"Chilling"</span>
    <span><i class="bar-out"></i>"Out"</span>
    <span><i class="bar-cleaning"></i>"Washing and drying"</span>
    <span><i class="bar-overdue"></i>"Overdue"</span>
    if has_closures { <span><i class="shade-key"></i>"Closed"</span> }
  </div>
}

view Help(on.close) {
  <dialog.Dialog class="keys" aria-label="Keys" on.close={on.close()}>
    <div class="stack">
      <h2>"Keys"</h2>
      <p>
        "The arrows move, and with Shift they cover several rows. Space ticks a row, and Enter opens its loan."
      </p>
      <shortcuts.Sheet commands={desk_keys.all_commands()}/>
      <button on.click={on.close()}>"Close"</button>
    </div>
  </dialog.Dialog>
}
