// Follows the settled text as the lines and cells of a spreadsheet, where tabs part the cells.

import ./characters { fold }
import ./cursor { Cursor, NeedMore }
import ./heading { Lead, UnitMatch }
import ./tables { Dictionary }

pub type Sheet { line: Line = Line {} }

// The current line so far. It `has_later_text` if any cell but its first has text.
type Line { column: Size = 0, has_later_text: Bool = false, lead: Lead = Lead {} }

pub fn Sheet.new() -> Sheet { Sheet {} }

// Returns a heading's unit and the end of its line, if that unit begins at `start`.
pub fn Sheet.heading_at(self, start: Cursor, dictionary: Dictionary) -> (UnitMatch, Cursor)?
    fails NeedMore {
  @line.lead.heading_at(start, is_in_first_cell: @line.column == 0, dictionary)
}

// Moves past text that has been settled.
pub fn Sheet.follow(edit self, text: Str) {
  for char in text.chars { @line = @line.after(fold(char)) }
}

fn Line.after(self, char: Char) -> Line {
  if char == '\n' { return Line {} }

  is_text = char is not (' ' | '\t' | '\r')
  Line {
    column: if char == '\t' { @column + 1 } else { @column },
    has_later_text: @has_later_text or (is_text and @column > 0),
    lead: @lead.after(char, is_alone: not @has_later_text),
  }
}
