// Reads a table's heading, such as （単位：百万円）.
//
// What leads up to its unit is followed a character at a time, so that no bracket or 金 in a
// sentence has to be held.

import ./cursor { Cursor, NeedMore }
import ./stops { is_enclosed }
import ./tables { Dictionary }
import ./unit { UnitMatch, unit_at }

// How much of （金額単位： the text ends in. Each case names the last part that has been seen, and
// spaces may follow any.
pub type Stage = nothing | bracket | kin | kingaku | tan | tani | colon

table next_stage(stage: Stage, char: Char) -> Stage? {
  _                    | ' '  => stage
  :bracket             | '金' => :kin
  :kin                 | '額' => :kingaku
  :bracket or :kingaku | '単' => :tan
  :tan                 | '位' => :tani
  :tani                | ':'  => :colon
  _                    | _    => none
}

table closing_bracket(char: Char) -> Char? {
  '('  => ')'
  '['  => ']'
  '<'  => '>'
  '【' => '】'
  '〔' => '〕'
  '〈' => '〉'
  '《' => '》'
  else => none
}

// What may be the start of a heading. It `is_alone` if no cell but its line's first has text before
// it.
pub data Lead { stage: Stage = :nothing, closer: Char? = none, is_alone: Bool = false }
  where closer is not some('\n' | '。')

// Returns true if the text ends in a round opening bracket, and perhaps spaces.
pub fn Lead.opens_brackets(self) -> Bool { @stage == :bracket and @closer == ')' }

// Returns the lead after a folded character. `is_alone` is for a lead that begins with it.
pub fn Lead.after(self, char: Char, is_alone: Bool) -> Lead {
  if next_stage(@stage, char) is some(stage) { return Lead { ..self, stage } }

  closer = closing_bracket(char)
  stage: Stage = match char {
    '金' => :kin
    '単' => :tan
    _ if closer is not none => :bracket
    else => :nothing
  }

  Lead { stage, closer, is_alone }
}

// Returns a heading's unit and the end of its line, if that unit begins at `start`.
pub fn Lead.heading_at(
  self,
  start: Cursor,
  is_in_first_cell: Bool,
  dictionary: Dictionary,
) -> (UnitMatch, Cursor)? fails NeedMore {
  claim if is_enclosed(start) and dictionary.is_unstopped() {
    succeeds and if result is some((found, _)) { is_enclosed(found.end) }
  }

  claim if succeeds and result is some((found, line_end)) {
    start.leads_to(found.end) and found.end.leads_to(line_end)
  }

  if @stage != :colon or not @is_alone { return none }
  found = try unit_at(start, dictionary)

  // A bracket that isn't closed is other text, which the first cell may have.
  var end = found.end.skip_spaces()
  if @closer is some(closer) {
    if end.char() == closer { end = end.next() } else if not is_in_first_cell { return none }
  }

  line_end = end.skip_blanks()
  if line_end.is_at_line_end() { (found, line_end) } else { none }
}
