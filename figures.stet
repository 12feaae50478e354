// Finds amounts and dates in streaming Japanese text, and rewrites them in one plain form.

import ./src/flag { Flag }
import ./src/output { Output }
import ./src/stream { NotUtf8, Stream, is_true_to_its_text, makes_money_of_date }
import ./src/tables { BadTable, Dictionary, Tables }
import ./src/utf8 { begins_utf8 }

// Normalizes one stream of text at a time.
pub type Normalizer { dictionary: Dictionary, stream: Stream }
  claim @stream.has_context(@dictionary)
  // Nothing is held past the end of a sentence or a line, unless a word in the tables has a 。.
  claim if @dictionary.is_unstopped() { @stream.holds_no_stop() }
  claim every method { identical(@dictionary, old @dictionary) }

export fn Normalizer.new(tables: Tables) -> Normalizer fails BadTable {
  claim if succeeds {
    result.stream.is_new() and result.dictionary.is_made_from(tables)
  }

  Normalizer { dictionary: Dictionary(tables), stream: Stream() }
}

// Takes the stream's next bytes, which may end anywhere, and returns the text that's now settled.
// If it fails, the whole chunk is refused.
export fn Normalizer.push(edit self, chunk: [u8]) -> Output fails NotUtf8 {
  // Only bytes that can't be UTF-8 are refused, and that changes nothing.
  claim succeeds == begins_utf8((old @stream).held() + chunk)
  claim if fails problem {
    identical(self, old self) and @stream.is_refused_by(chunk, problem)
  }

  // Nothing is lost, and nothing changes without a record.
  claim if succeeds { @stream.follows(old @stream, chunk, result) }

  // Only an amount or a date is rewritten. Its text, its record and its plain form all agree. A
  // table's cell is read with its heading's unit after it.
  claim if succeeds {
    every record in result.records { is_true_to_its_text(record, @dictionary) }
  }

  // A table's cell that may be a date never becomes an amount.
  claim if succeeds {
    every record in result.records { not makes_money_of_date(record) }
  }

  // The unit that a cell's record gives is in the input, where the record says.
  claim if succeeds {
    every record in result.records { @stream.has_heading_of(record) }
  }

  // No rewrite touches an exempt word, whatever is pushed later.
  claim if succeeds {
    every record in result.records {
      @stream.is_spared_by(record, @dictionary, is_complete: false)
    }
  }

  @stream.push(chunk, @dictionary)
}

// Ends the stream, and returns whatever was held. The next push begins a new stream.
export fn Normalizer.finish(edit self) -> Output fails NotUtf8 {
  claim succeeds == is_utf8((old @stream).held())
  claim if fails problem {
    identical(self, old self) and @stream.is_refused_by([], problem)
  }

  claim if succeeds { (old @stream).ends_with(result) and @stream.is_new() }
  claim if succeeds {
    every record in result.records { is_true_to_its_text(record, @dictionary) }
  }

  claim if succeeds {
    every record in result.records { not makes_money_of_date(record) }
  }

  claim if succeeds {
    every record in result.records {
      (old @stream).is_spared_by(record, @dictionary, is_complete: true)
    }
  }

  claim if succeeds {
    every record in result.records { (old @stream).has_heading_of(record) }
  }

  @stream.finish(@dictionary)
}

// Returns a flag's name, such as "malformed_number".
export fn flag_name(flag: Flag) -> Str { flag.name }

// Returns a message that says what's wrong with a table.
export fn table_message(problem: BadTable) -> Text { "{problem}" }
