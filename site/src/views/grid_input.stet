// What the keyboard and the clipboard do in a cell of the grid.
import browser
import extra/data_table/cells { Cell, Move }
import widgets/toasts
import ../rules/cell_text
import ../rules/cutting
import ../rules/layout_guess { guess_layout }
import ../rules/paste
import ../rules/sheet
import ../rules/team { Block, Team }
import ../store
import ./paste_dialog
import ./words

pub fn id_of(cell: Cell) -> HtmlName { "rating-{cell.line}-{cell.column}" }

fn input_at(cell: Cell) -> HTMLInputElement? {
  document.get_element_by_id(id_of(cell))?.as<HTMLInputElement>()
}

pub fn press(key: KeyEvent, cell: Cell, team: Team) {
  input = browser.event_of(key.handle)?.target?.as<HTMLInputElement>() else return
  move = move_for(key, input.value.size) else return
  last = Cell { line: team.members.size - 1, column: team.members.size - 1 }
  next = cell.after(move, last, 1)
  if next == cell { return }

  key.prevent_default()
  if input_at(next) is some(target) {
    target.focus()
    target.select()
  }
}

// Left and Right move the caret until it reaches an end of the text.
fn move_for(key: KeyEvent, text_size: Size) -> Move? {
  if key.shift or key.ctrl or key.alt or key.meta { return none }
  (start, end) = key.selection else (0, text_size)
  match key.key {
    "ArrowUp" => :up
    "ArrowDown" | "Enter" => :down
    "ArrowLeft" if start == 0 => :back
    "ArrowRight" if end == text_size => :forward
    else => none
  }
}

// A rating, or a block of them, goes in from this cell on. Anything larger than a cell that may
// have names in it needs the dialog.
pub fn paste_at(pasted: TextEvent, cell: Cell, team: Team) {
  if pasted.text.is_empty() { return }
  input = input_at(cell) else return
  rows = cutting.copied_rows(pasted.text)

  // Other text is left for her to mend, as if it were typed. It mustn't join what's in the cell.
  if rows is [[only]] and not cell_text.is_rating(only) and not cell_text.is_blank(only) {
    return input.select()
  }

  pasted.prevent_default()

  // Anything that's half typed would otherwise be entered over the paste, when the focus leaves.
  input.value = words.rating(team.grid.forms[cell.line].ratings[cell.column])

  ratings = rows.map(row => paste.read_row(row)) catch _ {
    return paste_dialog.open(team, text: pasted.text)
  }

  block = Block { top: cell.line, left: cell.column, rows: ratings }
  fits = block.fits(team.members.size)

  // A single row or column has no edge for labels to run along.
  is_grid = rows.size > 1 and rows.any(row => row.size > 1)
  if is_grid and guess_layout(cutting.grid_cells(pasted.text)) != :sure(sheet.no_names) {
    if fits { return paste_dialog.check_block(team, block, pasted.text) }
    return paste_dialog.open(team, text: pasted.text)
  }

  if not fits {
    return toasts.show("Those cells don’t fit from here, so nothing was pasted.", kind: :error)
  }

  store.rate(team, block)
}
