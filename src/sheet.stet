// Follows the settled text as the lines and cells of a spreadsheet, where tabs part the cells, and
// keeps track of the table that they're in.

import ./amount { is_right_amount }
import ./cell { after_number_cell, before_number_cell, may_go_on }
import ./characters { fold }
import ./cursor { Cursor, NeedMore }
import ./figure { Figure, Heading }
import ./heading { Lead }
import ./labels { marks_other_unit }
import ./sign { mark_ending, may_follow_sign }
import ./stops { ends_by_stop, is_enclosed, is_enclosed_up_to }
import ./tables { Dictionary }
import ./unit { Unit, UnitMatch }
import ./unit_rules { Setting }

pub type Sheet { line: Line = Line {}, current: Table? = none }

// The current line so far. It `has_later_text` if any cell but its first has text.
type Line {
  column: Size = 0,
  has_text: Bool = false,
  has_later_text: Bool = false,
  lead: Lead = Lead {},
}

// A table `has_begun` once a line of it has ended.
type Table {
  heading: Heading,
  unit: Unit,
  has_begun: Bool = false,
  // These have a cell that marks another unit, such as 構成比 or 北米（USD）.
  marked_columns: Set<Size> = Set(),
  is_row_marked: Bool = false,
  // The current cell so far.
  cell: Text = "",
  place: Place = :settled,
  // The line so far ends in a sign that reaches far, and perhaps blanks or a word such as 約.
  ends_in_sign: Bool = false,
}

// What the current cell has so far.
type Place =
  | start       // Only spaces.
  | marks       // No digit, so after a 。 it may still turn out to be a number cell.
  | after_stop  // The same, and it ends in a 。, where it couldn't be held to find out.
  | settled     // It has had its record, or isn't a number cell.

pub spec fn Sheet.heading(self) -> Heading? { @current?.heading }

pub fn Sheet.new() -> Sheet { Sheet {} }

// Returns a heading's unit and the end of its line, if that unit begins at `start`.
pub fn Sheet.heading_at(self, start: Cursor, dictionary: Dictionary) -> (UnitMatch, Cursor)?
    fails NeedMore {
  from start, dictionary

  @line.lead.heading_at(start, is_in_first_cell: @line.column == 0, dictionary)
}

// Returns where a unit would stand, if one came next.
pub fn Sheet.setting(self) -> Setting {
  if @line.lead.stage == :colon { return :unit_colon }
  if @line.lead.opens_brackets() {
    return if @current is none { :prose_bracket } else { :table_bracket }
  }

  some(current) = @current else return :prose
  if @line.has_text and current.place != :start { return :prose }
  if @line.column == 0 { :first_cell } else { :later_cell }
}

// Moves to the end of a heading's line. The line break then counts as a blank line's.
pub fn Sheet.begin_table(
  edit self,
  take heading: Heading,
  take unit: Unit,
  dictionary: Dictionary,
) {
  is_read = dictionary.label_words.longest_size > 0
  self = Sheet { current: if is_read { Table { heading, unit } } else { none } }
}

// Returns the figure for a number cell of a table, if one's text begins at `start`.
pub fn Sheet.cell_at(self, start: Cursor, dictionary: Dictionary) -> Figure? fails NeedMore {
  claim if is_enclosed(start) and dictionary.is_unstopped() {
    succeeds and if result is some(figure) { is_enclosed_up_to(start, figure.end) }
  }

  claim if succeeds and result is some(figure) { is_right_amount(figure, start.text, dictionary) }
  claim if succeeds { result?.heading is none or result?.heading == @heading() }

  some(current) = @current else return none
  if current.place is not (:start | :after_stop) or start.char() == ' ' { return none }
  end = try after_number_cell(start, current.unit.has_scale(), dictionary)

  if current.is_row_marked or current.marked_columns.has(@line.column) {
    return Figure.flagged(start.at, end.at, :other_unit)
  }

  if current.place == :start
      and not current.ends_in_sign
      and cell.converted(start, end, current.heading, dictionary) is some(figure) {
    return figure
  }

  Figure.flagged(start.at, end.at, :unclear_cell)
}

// Returns a figure that was found at `start` as in any other text, less any number cell in it.
pub fn Sheet.fit(self, take figure: Figure, start: Cursor, dictionary: Dictionary) -> Figure
    fails NeedMore {
  claim if is_enclosed(start) and ends_by_stop(start, figure.end) and dictionary.is_unstopped() {
    succeeds and ends_by_stop(start, result.end)
  }

  claim if succeeds {
    result == figure or (result.plain is none and result.heading is none)
  }

  some(current) = @current else return figure

  // A sign takes in the tabs after it, but a number cell has a record of its own.
  if figure.outcome is :flagged(flag)
      and before_number_cell(start, figure.end, current.unit.has_scale(), dictionary) is some(end) {
    return Figure.flagged(start.at, end.at, flag)
  }

  figure
}

// Moves past text that has been settled.
pub fn Sheet.follow(edit self, text: Str, dictionary: Dictionary) {
  claim @heading() is none or @heading() == (old self).heading()

  for char in text.chars {
    folded = fold(char)
    if edit @current is some(current) {
      if current.is_ended_by(folded, @line) {
        @current = none
      } else {
        current.add(folded, @line, dictionary)
      }
    }

    @line = @line.after(folded)
  }
}

fn is_text(char: Char) -> Bool { char is not (' ' | '\t' | '\r') }

fn Line.after(self, char: Char) -> Line {
  if char == '\n' { return Line {} }

  Line {
    column: if char == '\t' { @column + 1 } else { @column },
    has_text: @has_text or is_text(char),
    has_later_text: @has_later_text or (is_text(char) and @column > 0),
    lead: @lead.after(char, is_alone: not @has_later_text),
  }
}

// `char` is folded, and comes after `line`.
fn Table.is_ended_by(self, char: Char, line: Line) -> Bool {
  match char {
    '位' => line.lead.stage == :tan
    '\n' if line.has_text => line.column == 0
    '\n' => @has_begun
    else => false
  }
}

fn Table.add(edit self, char: Char, line: Line, dictionary: Dictionary) {
  match char {
    '\n' => {
      @end_cell(line.column, dictionary)
      @has_begun = line.has_text
      @is_row_marked = false
      @place = :settled
      @ends_in_sign = false
    }
    '\t' => {
      @end_cell(line.column, dictionary)
      @place = :start
    }
    else => {
      @cell.push_char(char)
      @place = @place.after(char)
      if char == '。'
          and @place == :after_stop
          and not may_go_on(@cell, @unit.has_scale(), dictionary) {
        @place = :settled
      }

      @ends_in_sign =
        mark_ending(@cell, char)?.reach == :far or (@ends_in_sign and may_follow_sign(char))
    }
  }
}

fn Table.end_cell(edit self, column: Size, dictionary: Dictionary) {
  if marks_other_unit(@cell, @unit, dictionary) {
    @marked_columns.add(column)
    @is_row_marked = true
  }

  @cell.clear()
}

fn Place.after(self, char: Char) -> Place {
  if self == :settled or char.is_digit() { return :settled }
  match char {
    ' ' => self
    '。' => :after_stop
    else => :marks
  }
}
