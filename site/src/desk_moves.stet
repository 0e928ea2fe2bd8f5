// Making a move from the page, with a question first if it can't be undone.
import widgets/dialog
import widgets/toasts
import ../../share/moves { Move }
import ../../src/desk { DeskPiece }
import ../../src/handling
import ./risks

pub fn make_move(move: Move, pieces: List<DeskPiece>) {
  await Server.handling.move(move, pieces.map(piece => piece.seen))
  news: Text = "{tags_of(pieces)} {move.done}."
  if move is :wash | :chill { return toasts.show(news, kind: :success) }
  risks.announce(news, pieces.map(piece => piece.model_id))
}

// A wash or a chill gets a question only if it's in doubt which pieces were meant. A move that
// can't be made is sent with no question, so that the server says why not.
pub fn needs_question(move: Move, pieces: [DeskPiece], is_in_doubt: Bool = false) -> Bool {
  (is_in_doubt or move is not :wash | :chill) and pieces.all(piece => piece.moves.has(move))
}

table caution(move: Move) -> Str {
  :wash or :chill => "The list has changed, so check that this is what you meant."
  :check_in       => "It comes off its loan, and waits for a wash."
  :take_out       => "It will warm up, and need its whole chill again."
  :soil           => "It can't go out until warehouse staff have signed off a wash."
  :set_aside      => "It won't be promised to anyone until it's sent for a wash."
}

// Unlike `dialog.confirm`, this starts on the button that accepts, so Enter answers yes.
pub view MoveQuestion(move: Move, pieces: List<DeskPiece>, on.answer: Bool) {
  <dialog.AlertDialog aria-label={move.label} on.close={on.answer(false)}>
    <form on.submit={on.answer(true)}>
      <hgroup><h2>"{move.label}: {tags_of(pieces)}?"</h2><p>{caution(move)}</p></hgroup>
      <footer>
        <button type="button" on.click={on.answer(false)}>"Cancel"</button>
        <button class="primary" autofocus>"Yes"</button>
      </footer>
    </form>
  </dialog.AlertDialog>
}

fn tags_of(pieces: [DeskPiece]) -> Text { pieces.map(piece => piece.seen.tag).join(", ") }
