// Which of the grid's rows a key acts on, and whether this person meant them. News from elsewhere
// can leave other rows chosen, as when a colleague signs one off and the cursor falls on the next.
import extra/data_table
import extra/data_table/grid
import ../../src/desk { DeskPiece }
import ./desk_cells { PieceRow }

// `fetched` is every piece, as the server last sent them.
pub helper choice(
  table: data_table.table<PieceRow>,
  cursor: grid.cursor<PieceRow>,
  fetched: List<DeskPiece>,
) {
  // The rows that are ticked, or else those that the cursor covers.
  pub live pieces: List<DeskPiece> = if table.selected.is_empty() {
    lines = cursor.block.map(block => cursor.lines[block.top..=block.bottom].list()) else []
    table.rows_at(lines.filter_map(line => line.position())).map(row => row.piece)
  } else {
    table.selected_rows().map(row => row.piece)
  }

  live tags = tags_of(@pieces)
  var meant: List<Text> = []
  pub live is_in_doubt = @tags != @meant

  // They've said that they mean these, by a click or by answering a question.
  pub fn confirm(confirmed: List<DeskPiece>) { @meant = tags_of(confirmed) }

  // They also mean any change of rows that didn't come with news of the pieces.
  live latest = fetched
  var known = fetched

  task follow_own_changes {
    restart on @tags, table.selected, @latest

    if @latest == @known { @meant = @tags } else { @known = @latest }
  }

  // And they mean the row that the cursor falls on once their own move has been saved, so long as
  // the other rows are as they were `listed` before it.
  pub fn follow_move(moved: List<DeskPiece>, listed: List<PieceRow>) {
    own = tags_of(moved)
    table.clear_selection()
    if @meant == own and besides(own, table.records) == besides(own, listed) { @meant = @tags }
  }
}

fn tags_of(pieces: [DeskPiece]) -> List<Text> { pieces.map(piece => piece.seen.tag) }

fn besides(tags: [Text], rows: [PieceRow]) -> List<Text> {
  rows.map(row => row.tag).filter(tag => not tags.has(tag))
}
