// Remembers how the settled text ends, for the amount that comes next.
//
// Any number of blanks and line breaks may part an amount from its beginning, as in 1,234 and
// 百万円 on two lines. That beginning has been returned by then, so only the rest can be flagged.

import ./characters { fold, is_everyday_unit, is_katakana, is_numeral }
import ./cursor { Cursor, NeedMore, read_whole }
import ./flag { Flag }
import ./number { scales }
import ./numeral { after_numeral }
import ./sign { Preceding, mark_ending, mark_of, may_be_punctuation, may_follow_sign }
import ./stops { is_enclosed }
import ./tables { Dictionary }
import ./words { splits_latin_word }

pub data Trail {
  last_figure: Preceding = :nothing,
  loose_end: LooseEnd? = none,
  loose_word: LooseWord? = none,
}

// A currency's word that has no number of its own, with at most spaces and a sign after it. The
// scanner has yet to pass its last `unread` bytes, in which no shorter word counts.
pub data LooseWord { row: Size, unread: Size = 0 }

// Something that an amount may be the rest of, with only blanks and line breaks after it.
pub type LooseEnd =
  | number            // A unit may go on from it, as from 1,234.
  | unfinished        // Any numeral may, as from 12億 or 3〜.
  | short_group(Int)  // So may the digits that its last group lacks, as 34 may from 1,2.
  | set_apart         // Only a scale such as 百万 may, as from (1,234), ○○ or a table's cell.
  | sign              // It's on an earlier line than the amount.
  | cell_sign         // It ends a number cell, and a word such as 約 may follow it too.

// Returns the trail after an amount or a unit.
pub fn Trail.after_money(text: Str) -> Trail {
  Trail { last_figure: :money, loose_end: loose_end_of(text) }
}

pub fn Trail.after_date() -> Trail { Trail { last_figure: :date } }

// Returns the trail after a suffix with no number, or after money that's within an exempt word. The
// tables may have a word such as 円(年), and a hyphen after that is doubted as it is after a date.
pub fn Trail.after_word(text: Str) -> Trail {
  if text.contains("年") { Trail.after_date() } else { Trail {} }
}

fn loose_end_of(text: Str) -> LooseEnd? {
  var rest = text
  if not is_numeral(fold(try rest.next_back())) { return none }

  // The last digits can't end a number if a unit is before them, or they're too few for a comma.
  rest = text
  var digits = 0
  while rest.next_back().map(fold) is some(char) {
    if char == ',' {
      if digits < 3 { return :short_group(3 - digits) }
    } else if char.is_digit() {
      digits += 1
    } else {
      return if is_everyday_unit(char) { :unfinished } else { :number }
    }
  }

  :number
}

// Returns the trail after a table's number cell. Anywhere else, a sign or a thousands comma at its
// end would be in one flagged figure with the amount after it.
pub fn Trail.after_cell(self, cell: Str, dictionary: Dictionary) -> Trail {
  if cell.char_list().map(fold) is [.., '0'..='9', ','] {
    return Trail { loose_end: :short_group(3) }
  }

  read_whole(cell, start => {
    var trail = self, cursor = start
    while cursor.at < cell.size {
      numeral_end = after_numeral(cursor)
      trail = trail.after_plain(cursor, numeral_end, dictionary)
      if trail.loose_end == :sign or mark_of(cursor.char())?.reach == :far_from_cell {
        trail.loose_end = :cell_sign
      }

      cursor = numeral_end else cursor.next()
    }

    trail
  })
}

// Returns the trail after a numeral that isn't in a figure, or else the character at `start`.
pub fn Trail.after_plain(self, start: Cursor, numeral_end: Cursor?, dictionary: Dictionary) -> Trail
    fails NeedMore {
  end = numeral_end else return @after_char(start, dictionary)
  Trail { loose_end: loose_end_of(start.text_to(end)) }
}

// Returns the trail after the character at `start`, which is in no numeral or figure.
fn Trail.after_char(self, start: Cursor, dictionary: Dictionary) -> Trail fails NeedMore {
  claim if is_enclosed(start) and dictionary.is_unstopped() { succeeds }

  (char, end) = (start.char(), start.next())
  loose_end: LooseEnd? = match char {
    _ if @loose_end == :cell_sign and may_follow_sign(char) => :cell_sign
    '\r' | '\n' if @loose_end == :cell_sign => :sign
    ' ' | '\r' | '\n' => @loose_end
    '\t' if @loose_end == :sign => :sign
    _ if mark_ending(end.text[..end.at], char)?.reach == :far => :sign
    '○' | '◯' | '●' | '□' | '■' | '×' | 'X' | 'x' | '*' | '_' => :set_apart
    _ if @loose_end is none | some(:sign | :cell_sign) => none
    '\t' | ')' | ']' | '】' | '〕' => :set_apart
    '~' | '〜' | '∼' if @loose_end != :set_apart => :unfinished
    else => none
  }

  loose_word: LooseWord? = if @loose_word is some(word) and word.unread > 0 {
    LooseWord { ..word, unread: word.unread - (end.at - start.at) }
  } else if dictionary.currency_words.longest_at(start) is some(found) {
    // Any suffix after a number is in a figure by now, but the セント of 50セント isn't.
    has_number = dictionary.currencies[found.row].position == :hundredths
      and @loose_end is not (none | some(:sign | :cell_sign))
    if has_number or ends_longer_word(start) {
      none
    } else {
      LooseWord { row: found.row, unread: found.end.at - end.at }
    }
  } else if char == ' ' or may_be_punctuation(char) {
    @loose_word
  } else {
    none
  }

  Trail { loose_end, loose_word }
}

// The ドル of ハンドル is no currency.
fn ends_longer_word(start: Cursor) -> Bool fails NeedMore {
  splits_latin_word(start) or (is_katakana(start.previous_char()) and is_katakana(start.char()))
}

// Returns a flag if an amount with no sign of its own may be the rest of something earlier.
pub fn Trail.doubt(self, numeral: Str, has_prefix: Bool) -> Flag? {
  may_go_on = match try @loose_end {
    :sign | :cell_sign => return :unclear_sign
    :number => begins_with_unit(numeral)
    :short_group(lacking) => begins_with_unit(numeral) or leading_digits(numeral) == lacking
    :unfinished => true
    :set_apart => scales.has(numeral)
  }

  if may_go_on and not has_prefix { :unclear_edge } else { none }
}

fn begins_with_unit(numeral: Str) -> Bool {
  numeral.chars.first() is some(first) and is_everyday_unit(first)
}

fn leading_digits(numeral: Str) -> Int {
  chars = numeral.char_list()
  chars.find_where(char => not fold(char).is_digit()) else chars.size
}
