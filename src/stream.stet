// Holds the end of a stream of text until it's clear what the figures in it mean.

part proofs/stream

import ./amount
import ./amount_meaning { is_amount, with_unit }
import ./cell
import ./cell_meaning { is_scaled_date }
import ./cursor { Cursor, NeedMore, bytes_between }
import ./date_meaning { is_date }
import ./exemptions { is_clear_after, is_clear_of }
import ./figure { Figure, is_written_in }
import ./folded { folded, folded_join, folded_slice, index_at }
import ./numeral
import ./output { Offsets, Output, Record, is_faithful, rewrite }
import ./scanner
import ./sheet { Sheet }
import ./stops { ends_by_stop, has_stop, last_stop }
import ./tables { Dictionary }
import ./trail { Trail }
import ./utf8 { begins_utf8, is_first_bad_byte }

// The input isn't UTF-8. `offset` is that of the first bad byte, from the start of the stream.
pub data NotUtf8 { offset: Size }

NotUtf8 is Shown {
  fn text(self) -> Text { "the text isn't valid UTF-8 at byte {@offset}" }
}

pub type Stream {
  // The input that came before the buffer.
  forgotten: ProofOnly<List<u8>> = proof_only([]),
  // The first `settled` bytes have been returned, and are kept as context for the rest.
  buffer: Text = "",
  settled: Size = 0,
  trail: Trail = Trail {},
  sheet: Sheet = Sheet(),
  // This many of the unsettled bytes are the rest of a row that was found clear.
  clear_row_rest: Size = 0,
  // The first bytes of a character that a chunk ended in.
  partial_char: List<u8> = [],
  // Where the unsettled text begins.
  offsets: Offsets = Offsets {},
  need: NeedMore = :character,
} where settled <= buffer.size
  claim @buffer.is_boundary(@settled)
  claim is_utf8(@forgotten) and @offsets.input == @forgotten.size + @settled
  claim @partial_char.is_empty() or not is_utf8(@partial_char)
  claim is_written_in(@sheet.heading(), @forgotten + @buffer.bytes, 0)

// Returns all the whole characters that have been pushed since the stream began.
pub spec fn Stream.text(self) -> [u8] { @forgotten + @buffer.bytes }

pub spec fn Stream.pushed(self) -> [u8] { @text() + @partial_char }

// Returns the input that has been pushed, and not yet returned.
pub spec fn Stream.held(self) -> [u8] { @buffer.bytes[@settled..] + @partial_char }

pub spec fn Stream.is_new(self) -> Bool { @pushed().size == 0 and @offsets == Offsets {} }

// Returns true if each byte that `before` held, or that's in `chunk`, is either accounted for in
// `output` or still held.
pub spec fn Stream.follows(self, before: Stream, chunk: [u8], output: Output) -> Bool {
  input = before.held() + chunk
  returned = @offsets.input - before.offsets.input

  @pushed() == before.pushed() + chunk
    and 0 <= returned <= input.size
    and @held() == input[returned..]
    and is_faithful(output, input[..returned], before.offsets)
    and @offsets.output == before.offsets.output + output.text.size
}

// Returns true if `output` accounts for all that's held.
pub spec fn Stream.ends_with(self, output: Output) -> Bool {
  is_faithful(output, @held(), @offsets)
}

// Returns true if `problem` names the first bad byte of what's held, with `chunk` after it.
pub spec fn Stream.is_refused_by(self, chunk: [u8], problem: NotUtf8) -> Bool {
  is_first_bad_byte(@held() + chunk, problem.offset - @offsets.input)
}

// Returns true if `record` is flagged, or its original and its replacement both say what it does.
pub spec fn is_true_to_its_text(record: Record, dictionary: Dictionary) -> Bool {
  original = folded(record.original)
  match record.outcome {
    :amount(amount) =>
      is_amount(with_unit(original, record.heading), record.replacement, amount, dictionary)
    :date(date) => is_date(original, record.replacement, date, dictionary)
    :flagged(_) => true
  }
}

pub spec fn makes_money_of_date(record: Record) -> Bool {
  record.outcome is :amount(_) and is_scaled_date(folded(record.original), record.heading)
}

// Returns true if `record` changes no part of an exempt word in all that has been pushed.
pub spec fn Stream.is_spared_by(
  self,
  record: Record,
  dictionary: Dictionary,
  is_complete: Bool,
) -> Bool {
  start = record.offsets.input
  end = start + record.original.size
  record.outcome is :flagged(_)
    or is_clear_of(dictionary.exempt_words, @text(), start, end, is_complete)
}

// Returns true if any heading that `record` gives is in the input, at the offset that it gives.
pub spec fn Stream.has_heading_of(self, record: Record) -> Bool {
  is_written_in(record.heading, @text(), 0)
}

pub spec fn Stream.allows(self, record: Record, dictionary: Dictionary, is_complete: Bool) -> Bool {
  is_true_to_its_text(record, dictionary)
    and not makes_money_of_date(record)
    and @is_spared_by(record, dictionary, is_complete)
}

// Returns true if the buffer goes back far enough for the readers.
pub spec fn Stream.has_context(self, dictionary: Dictionary) -> Bool {
  @forgotten.is_empty()
    or index_at(@buffer, @settled) >= max(context_chars, dictionary.exempt_words.longest_size)
}

// Returns true if the text that's held doesn't reach the end of a sentence or a line.
pub spec fn Stream.holds_no_stop(self) -> Bool { not has_stop(folded(@buffer.bytes[@settled..])) }

pub fn Stream.new() -> Stream { Stream {} }

pub fn Stream.push(edit self, chunk: [u8], dictionary: Dictionary) -> Output fails NotUtf8 {
  proved require @has_context(dictionary)
  claim @has_context(dictionary)
  claim if succeeds {
    every record in result.records { @allows(record, dictionary, is_complete: false) }
  }

  claim if succeeds {
    every record in result.records { @has_heading_of(record) }
  }

  claim if (old self).holds_no_stop() and dictionary.is_unstopped() { @holds_no_stop() }
  claim succeeds == begins_utf8((old self).held() + chunk)
  claim if succeeds { @follows(old self, chunk, result) }
  claim if fails problem { identical(self, old self) and @is_refused_by(chunk, problem) }

  if not @need.is_within(@buffer.size) { panic("a reader stopped outside the text") }

  var bytes = copy @partial_char
  bytes.extend(chunk)
  proof utf8.after_whole_chars(@buffer.bytes[@settled..], bytes)
  text = utf8.whole_chars(bytes) else fail @not_utf8(bytes)
  @buffer.add(text)
  @partial_char = copy bytes[text.size..]
  prove index_at(@buffer, @settled) == index_at(old @buffer, @settled)

  if @still_needs(@need, dictionary) is some(need) {
    proof if (old self).holds_no_stop() and dictionary.is_unstopped() {
      no_stop_has_arrived(old @buffer, text, @settled)
    }

    @need = need
    return Output {}
  }

  output = @settle(dictionary, is_complete: false)
  @forget_old_text(max(context_chars, dictionary.exempt_words.longest_size))
  output
}

pub fn Stream.finish(edit self, dictionary: Dictionary) -> Output fails NotUtf8 {
  proved require @has_context(dictionary)
  claim @has_context(dictionary)
  claim if succeeds {
    every record in result.records { (old self).allows(record, dictionary, is_complete: true) }
  }

  claim if succeeds {
    every record in result.records { (old self).has_heading_of(record) }
  }

  claim succeeds == is_utf8((old self).held())
  claim if succeeds { (old self).ends_with(result) and @is_new() }
  claim if fails problem { identical(self, old self) and @is_refused_by([], problem) }

  proof utf8.after_whole_chars(@buffer.bytes[@settled..], @partial_char)
  if not @partial_char.is_empty() { fail @not_utf8(@partial_char) }

  output = @settle(dictionary, is_complete: true)
  self = Stream()
  output
}

// `bytes` are those that follow the buffer.
fn Stream.not_utf8(self, bytes: [u8]) -> NotUtf8 {
  at = bytes.find_invalid_utf8() else panic("valid text was refused")
  NotUtf8 { offset: @offsets.input + (@buffer.size - @settled) + at }
}

fn Stream.cursor(self, at: Size, is_complete: Bool = false) -> Cursor {
  Cursor { text: @buffer, at, is_complete }
}

// Returns what's needed next if the new text only lengthens what `need` was waiting on. This saves
// scanning a long figure again for each small chunk, which would take quadratic time.
fn Stream.still_needs(self, need: NeedMore, dictionary: Dictionary) -> NeedMore? {
  // It never waits for what's past a stop.
  claim every end: Size {
    if need.is_within(end) and ends_by_stop(@cursor(0), end) and dictionary.is_unstopped() {
      result is none
    }
  }

  proof stops_are_ahead(@buffer)
  _ = match need {
    :character => return none
    :rest_of_spaces(at) => @cursor(at).skip_spaces()
    :rest_of_blanks(at) => @cursor(at).skip_blanks()
    :rest_of_numeral(at) => numeral.rest_of_numeral(@cursor(at))
    :rest_of_cell(at) => cell.rest_of_cell(@cursor(at), dictionary)
    :rest_of_row(at, inner) => {
      if @still_needs(inner, dictionary) is some(next) { return NeedMore.rest_of_row(at, next) }
      amount.rest_of_row(@cursor(at), dictionary)
    }
  } catch next {
    return next
  }

  none
}

// Rewrites as much of the buffer as further text couldn't change.
fn Stream.settle(edit self, dictionary: Dictionary, is_complete: Bool) -> Output {
  proved require @has_context(dictionary)
  claim @has_context(dictionary) and @text() == (old self).text()
  claim every record in result.records { @allows(record, dictionary, is_complete) }
  claim every record in result.records { @has_heading_of(record) }
  claim if dictionary.is_unstopped() { @holds_no_stop() }
  claim @follows(old self, [], result)
  claim if is_complete { @held() == old @partial_char }

  base = @offsets.input - @settled
  sheet = replace(edit @sheet, Sheet())
  start = @cursor(@settled, is_complete)
  scan = scanner.scan(start, @trail, dictionary, sheet, base, @settled + @clear_row_rest)
  output = rewrite(@buffer[..scan.end], @settled, scan.figures, @offsets)
  prove every record in output.records { @allows(record, dictionary, is_complete) } by {
    record_is_allowed(self, record, scan.figures, scan.end, dictionary, is_complete)
  }

  proof folded_slice(@buffer, @settled, scan.end)
  proof if dictionary.is_unstopped() { no_stop_is_left(@buffer, scan.end) }
  @offsets.input += scan.end - @settled
  @offsets.output += output.text.size
  @settled = scan.end
  @trail = scan.trail
  @need = scan.need
  @clear_row_rest = max(scan.clear_row_end - scan.end, 0)
  @sheet = take scan.sheet
  output
}

// Apart from the search for exempt words, no reader looks back more than this many characters.
const context_chars = 5

fn Stream.forget_old_text(edit self, kept_chars: Size) {
  claim @held() == (old self).held() and @offsets == old @offsets
  claim @text() == (old self).text() and @partial_char == old @partial_char
  claim @buffer.bytes[@settled..] == (old @buffer).bytes[old @settled..]
  claim identical(self, old self) or index_at(@buffer, @settled) >= kept_chars

  kept = @cursor(@settled).back(kept_chars)
  cut = kept.at
  if cut == 0 { return }

  prove cut <= @settled by { bytes_between(kept, @cursor(@settled)) }
  @forgotten = proof_only(@forgotten + @buffer.bytes[..cut])
  @settled -= cut
  @buffer.replace_range(0, cut, "")
  @need = :character  // The position that it named has moved.
}
