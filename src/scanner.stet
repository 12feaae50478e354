// Goes through the text that has arrived, and finds the figures whose endings are clear.

import ./amount { is_right_amount }
import ./cursor { Cursor, NeedMore }
import ./date { is_right_date }
import ./exemptions
import ./figure { Figure, Heading, is_written_in }
import ./prose { Kind, piece_at }
import ./sheet { Sheet }
import ./stops { ends_by_stop, is_enclosed }
import ./tables { Dictionary }
import ./trail { LooseWord, Trail }
import ./unit_rules

// The text before `end` is settled. If there's any after it, `need` says what that's waiting for.
pub data Scan {
  figures: List<Figure> = [],
  end: Size,
  trail: Trail,
  sheet: Sheet,
  need: NeedMore = :character,
  clear_row_end: Size = 0,
}

// Returns true if `figure` keeps the rules, in the text that `start` is in.
pub spec fn is_fair(figure: Figure, start: Cursor, dictionary: Dictionary) -> Bool {
  (is_right_amount(figure, start.text, dictionary) or is_right_date(figure, start.text, dictionary))
    and exemptions.spares(figure, dictionary.exempt_words, start.text, start.is_complete)
}

// Returns true if `heading` is one that was `known` already, or is in the text that begins at
// `base`.
pub spec fn is_found(heading: Heading?, known: Heading?, text: Str, base: Int) -> Bool {
  heading == known or is_written_in(heading, text, base)
}

// `trail` and `sheet` say how the text before `start` ends. The byte 0 of its text is at `base` in
// the stream.
pub fn scan(
  start: Cursor,
  trail: Trail,
  dictionary: Dictionary,
  take sheet: Sheet = Sheet(),
  base: Size = 0,
  clear_row_end: Size = 0,
) -> Scan {
  claim if dictionary.is_unstopped() { not ends_by_stop(start, result.end) }
  claim if start.is_complete { result.end >= start.text.size }
  claim every figure in result.figures { is_fair(figure, start, dictionary) }

  spec known = (old sheet).heading()
  claim is_found(result.sheet.heading(), known, start.text, base)
  claim every figure in result.figures { is_found(figure.heading, known, start.text, base) }

  var found = Scan { end: start.at, trail, sheet, clear_row_end }
  while found.end < start.text.size {
    found.step(Cursor { ..start, at: found.end }, base, dictionary) catch need {
      if start.is_complete { panic("a reader asked for more of a complete text") }
      found.need = need
      break
    }
  }

  found
}

// Moves past the next piece of the text. If it fails, nothing more is settled.
fn Scan.step(edit self, cursor: Cursor, base: Size, dictionary: Dictionary) fails NeedMore {
  claim if is_enclosed(cursor) and dictionary.is_unstopped() { succeeds }
  claim every figure in @figures {
    (old @figures).has(figure) or is_fair(figure, cursor, dictionary)
  }

  spec known = (old @sheet).heading()
  claim is_found(@sheet.heading(), known, cursor.text, base)
  claim every figure in @figures {
    (old @figures).has(figure) or figure.heading is none or figure.heading == known
  }

  if @sheet.heading_at(cursor, dictionary) is some((found, line_end)) {
    if unit_rules.stated(cursor, found) is some(unit) { @keep(unit, cursor, dictionary) }

    heading = Heading { unit: cursor.text_to(found.end), offset: base + cursor.at }
    @sheet.begin_table(heading, found.unit, dictionary)
    @end = line_end.at
    @trail = Trail {}
    return
  }

  if @sheet.cell_at(cursor, dictionary) is some(cell) {
    @keep(cell, cursor, dictionary)
    @end = cell.end
    @trail = @trail.after_cell(cursor.text[cursor.at..cell.end], dictionary)
  } else {
    @step_in_prose(cursor, dictionary)
  }

  @sheet.follow(cursor.text[cursor.at..@end], dictionary)
}

// Adds a figure that begins at `start`, unless it's exempt.
fn Scan.keep(edit self, figure: Figure, start: Cursor, dictionary: Dictionary) fails NeedMore {
  if exemptions.apply(figure, start, dictionary.exempt_words) is some(kept) { @figures.push(kept) }
}

// Moves past a figure, a numeral that isn't in one, or a character.
fn Scan.step_in_prose(edit self, cursor: Cursor, dictionary: Dictionary) fails NeedMore {
  claim if is_enclosed(cursor) and dictionary.is_unstopped() { succeeds }
  claim every figure in @figures {
    (old @figures).has(figure) or is_fair(figure, cursor, dictionary)
  }

  claim every figure in @figures { (old @figures).has(figure) or figure.heading is none }

  match take piece_at(cursor, @trail, @sheet.setting(), edit @clear_row_end, dictionary) {
    :figure(kind, figure) => @pass_figure(kind, figure, cursor, dictionary)
    :plain(numeral_end) => {
      @trail = @trail.after_plain(cursor, numeral_end, dictionary)
      @end = (numeral_end else cursor.next()).at
    }
  }
}

// Moves past a figure that was found at `start` in prose, and adds it unless it's exempt.
fn Scan.pass_figure(
  edit self,
  kind: Kind,
  take found: Figure,
  start: Cursor,
  dictionary: Dictionary,
) fails NeedMore {
  figure = @sheet.fit(found, start, dictionary)
  kept = exemptions.apply(figure, start, dictionary.exempt_words)
  text = start.text[start.at..figure.end]
  @trail = match kind {
    :date => Trail.after_date()
    :unit | :amount if kept is not none => Trail.after_money(text)
    :unit | :amount | :suffix => Trail.after_word(text)
  }

  @trail.loose_word = figure.spare_word.map(row => LooseWord { row })
  @end = figure.end
  if kept is some(recorded) { @figures.push(recorded) }
}
