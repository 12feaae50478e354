// Finds amounts and dates in streaming Japanese text, and rewrites them in one plain form.

import ./src/flag { Flag }
import ./src/output { Output }
import ./src/stream { NotUtf8, Stream }
import ./src/tables { BadTable, Dictionary, Tables }

// Normalizes one stream of text at a time.
pub type Normalizer { dictionary: Dictionary, stream: Stream }

export fn Normalizer.new(tables: Tables) -> Normalizer fails BadTable {
  claim if succeeds { result.stream.is_new() }

  Normalizer { dictionary: Dictionary(tables), stream: Stream() }
}

// Takes the stream's next bytes, which may end anywhere, and returns the text that's now settled.
// If it fails, the whole chunk is refused.
export fn Normalizer.push(edit self, chunk: [u8]) -> Output fails NotUtf8 {
  claim if succeeds { @stream.follows(old @stream, chunk, result) }
  claim if fails { identical(self, old self) }

  @stream.push(chunk, @dictionary)
}

// Ends the stream, and returns whatever was held. The next push begins a new stream.
export fn Normalizer.finish(edit self) -> Output fails NotUtf8 {
  claim if succeeds { (old @stream).ends_with(result) and @stream.is_new() }
  claim if fails { identical(self, old self) }

  @stream.finish(@dictionary)
}

// Returns a flag's name, such as "malformed_number".
export fn flag_name(flag: Flag) -> Str { flag.name }

// Returns a message that says what's wrong with a table.
export fn table_message(problem: BadTable) -> Text { "{problem}" }
