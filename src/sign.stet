// Says what counts as a sign, and reads that of a negative amount. Japanese accounts write it as a
// triangle.

import ./amount_meaning { is_minus }
import ./characters { ends_number, is_dash, is_katakana, is_latin }
import ./cursor { Cursor, NeedMore }
import ./folded { folding_makes_no_tab, is_spaces }
import ./stops { is_enclosed }

// Each way to write a sign. `single_sign_at` says what it means straight before an amount, and the
// columns say where else it counts:
// - `negates_cell`: A number cell such as △58 is converted. One with any other mark is flagged.
// - `may_trail`: It may be the sign of the amount before it, as in 100万円▲.
// - `in_range`: A range goes on past it, as in 3〜△5万円.
//
// Only the marks that accounts use for a loss are trusted to negate, and only their four triangles
// to trail. After an amount, a dash usually begins a range.
pub table Mark  | negates_cell: Bool | may_trail: Bool | in_range: Bool | reach: Reach {
  up_triangle   | true               | true            | true           | :far
  down_triangle | false              | true            | true           | :far
  look_alike    | false              | false           | false          | :far
  word          | false              | false           | true           | :far
  narrow_word   | false              | false           | false          | :far
  minus         | true               | false           | true           | :near
  hyphen        | true               | false           | true           | :near
  dash          | false              | false           | false          | :near
  long_vowel    | false              | false           | false          | :near
  plus          | false              | false           | true           | :near
  plus_minus    | false              | false           | false          | :far_from_cell
}

// Whether a mark that has no amount may be the sign of one in a later cell or line.
pub type Reach =
  | near           // It may not, since a dash by itself usually means nil.
  | far_from_cell  // It may only if it ends a number cell, as in 5±.
  | far

// Returns the mark that a folded character is by itself.
pub table mark_of(char: Char) -> Mark? {
  '△' or '▲'                      => :up_triangle
  '▽' or '▼'                      => :down_triangle
  '▵' or '▴' or '▿' or '▾'        => :look_alike
  'Δ' or '∆' or '∇' or '⊿' or '◢' => :look_alike
  '−'                             => :minus
  '-'                             => :hyphen
  'ー' or 'ｰ'                     => :long_vowel
  '+'                             => :plus
  '±' or '∓'                      => :plus_minus
  else                            => if is_dash(char) { :dash } else { none }
}

pub const minus_word = "マイナス"
pub const narrow_minus_word = "ﾏｲﾅｽ"

// Returns the mark that a folded character is, or may begin.
fn mark_begun_by(char: Char) -> Mark? {
  match char {
    'マ' => :word
    'ﾏ' => :narrow_word
    else => mark_of(char)
  }
}

// Returns the mark that `text` ends in. `last` is its last character, folded.
pub fn mark_ending(text: Str, last: Char) -> Mark? {
  match last {
    'ス' if text.ends_with(minus_word) => :word
    'ｽ' if text.ends_with(narrow_minus_word) => :narrow_word
    else => mark_of(last)
  }
}

// Returns where the mark that's begun at `start` ends, if all of it is there.
fn Mark.end(self, start: Cursor) -> Cursor? fails NeedMore {
  match self {
    :word => start.after(minus_word)
    :narrow_word => start.after(narrow_minus_word)
    else => start.next()
  }
}

// Steps over any one mark.
pub fn after_any_mark(start: Cursor) -> Cursor? fails NeedMore {
  (try mark_begun_by(start.char())).end(start)
}

// Steps over a mark that the end of a range may have.
pub fn after_mark_in_range(start: Cursor) -> Cursor? fails NeedMore {
  mark = try mark_begun_by(start.char())
  if mark.in_range { mark.end(start) } else { none }
}

// Returns true if `char` is a mark that may only join the words beside it, as in CNY - ¥5.
pub fn may_be_punctuation(char: Char) -> Bool {
  mark_of(char) is some(:minus | :hyphen | :dash | :plus)
}

// A sign that isn't `is_clear` may or may not be a minus.
pub data Sign { end: Cursor, is_clear: Bool }

pub spec fn Sign.begins_at(self, start: Cursor) -> Bool {
  start.leads_to(@end) and if @is_clear { is_minus(start.chars_to(@end)) }
}

// The figure that ends where a sign may begin. `money` is an amount, its numeral or a unit.
pub type Preceding = nothing | money | date

// Returns the sign that begins at `start`.
pub fn sign_at(start: Cursor, preceding: Preceding) -> Sign? fails NeedMore {
  claim if is_enclosed(start) { succeeds and is_enclosed(result?.end) }
  claim if succeeds and result is some(sign) { sign.begins_at(start) }

  sign = try single_sign_at(start, preceding)
  if single_sign_at(sign.end, :nothing) is some(second) {
    return Sign { ..second, is_clear: false }
  }

  rest = after_filler(sign.end) else return sign
  Sign { end: single_sign_at(rest, :nothing)?.end else rest, is_clear: false }
}

// Returns the minus that begins a number cell at `start`, with any spaces after it.
pub fn cell_minus_at(start: Cursor) -> Sign? fails NeedMore {
  claim if succeeds and result is some(sign) { sign.is_clear and sign.begins_at(start) }

  if not (try mark_of(start.char())).negates_cell { return none }
  Sign { end: start.next().skip_spaces(), is_clear: true }
}

const filler_words: List<Text> = ["約", "およそ", "おおよそ", "金"]

// The plain form has no place for the "about" in △約100万円, or the bracket in △(100万円).
fn after_filler(sign_end: Cursor) -> Cursor? fails NeedMore {
  claim if is_enclosed(sign_end) { succeeds and is_enclosed(result) }
  claim if succeeds and result is some(end) { sign_end.leads_to(end) }

  bracket_end = sign_end.after("(")
  end = try ((bracket_end else sign_end).after_any(filler_words) else bracket_end)
  end.skip_blanks()
}

// Returns true if `char` may be part of what stands between a sign and its amount.
pub fn may_follow_sign(char: Char) -> Bool {
  char is ' ' | '\t' | '(' or filler_words.any(word => word.chars.has(char))
}

// Straight after a number, a dash marks a range. So a minus can't be written there either.
pub fn is_after_number(start: Cursor, preceding: Preceding) -> Bool {
  preceding == :money or ends_number(start.previous_char())
}

fn single_sign_at(start: Cursor, preceding: Preceding) -> Sign? fails NeedMore {
  claim if is_enclosed(start) { succeeds and is_enclosed(result?.end) }
  claim if succeeds and result is some(sign) { sign.begins_at(start) }

  mark = try mark_begun_by(start.char())
  end = try mark.end(start)
  before = start.previous_char()
  follows_number = is_after_number(start, preceding)
  match mark {
    :plus => none
    :up_triangle => with_blanks(end, is_clear: not follows_number)
    :minus => Sign {
      end: end.skip_spaces(),
      is_clear: not follows_number and not follows_plus(start),
    }
    // Where a triangle points down for a fall, one that points up may mean a rise. Δ may be any
    // change.
    :down_triangle | :look_alike | :narrow_word | :plus_minus => with_blanks(end, is_clear: false)
    :word => {
      // After katakana, it's part of a word such as プラスマイナス.
      is_in_word = is_katakana(before) or follows_plus(start)
      with_blanks(end, is_clear: not follows_number and not is_in_word)
    }
    :hyphen | :dash | :long_vowel if follows_number => none
    // After a product's code or a date, a hyphen may only be a separator.
    :hyphen => Sign {
      end,
      is_clear: not (is_latin(before) or follows_date(start, preceding) or follows_plus(start)),
    }
    :long_vowel if follows_katakana(start) => none  // As in コーヒー500円.
    :dash | :long_vowel => Sign { end, is_clear: false }
  }
}

// A date ends in its marker, or in the bracket of a year such as 2023年（令和5年）.
fn follows_date(start: Cursor, preceding: Preceding) -> Bool {
  before = start.previous_char()
  before is '年' | '月' | '日' or (before == ')' and preceding == :date)
}

// A kana's voicing mark may be a character of its own, which hiragana share.
fn follows_katakana(start: Cursor) -> Bool {
  kana_end = if start.previous_char() is '\u{3099}'..='゜' { start.previous() } else { start }
  is_katakana(kana_end.previous_char())
}

// A minus may be half of +/- or プラス・マイナス.
fn follows_plus(start: Cursor) -> Bool {
  if start.previous_char() is not ('/' | '・') { return start.previous_char() == '+' }
  start.previous().previous_char() == '+' or start.text[..start.previous().at].ends_with("プラス")
}

// Takes in the blanks after a sign. Before a tab, it may be a table's cell of its own.
fn with_blanks(sign_end: Cursor, is_clear: Bool) -> Sign fails NeedMore {
  claim if succeeds {
    sign_end.leads_to(result.end)
      and if result.is_clear { is_clear and is_spaces(sign_end.chars_to(result.end)) }
  }

  end = sign_end.skip_blanks()
  blanks = sign_end.text_to(end)
  proof folding_makes_no_tab(blanks)
  Sign { end, is_clear: is_clear and not blanks.has('\t') }
}
