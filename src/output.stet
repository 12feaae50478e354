// Puts figures' plain forms into the text, and keeps a record of each.

import ./figure { Figure, Heading, Outcome }

// Byte counts from the start of the whole input, and of the whole output.
pub data Offsets { input: Size = 0, output: Size = 0 }

// A figure that was rewritten or flagged. A table's cell that was converted has its `heading`.
pub data Record {
  offsets: Offsets,
  original: Text,
  replacement: Text,
  outcome: Outcome,
  heading: Heading?,
}

// The next stretch of normalized text, and the records for it, in order.
pub data Output { text: Text = "", records: List<Record> = [] }

// Returns true if `output` is `input` with just the changes that `records` list, each at the
// offsets that it gives. The two texts begin at `start`.
pub spec fn accounts_for(records: [Record], input: [u8], output: [u8], start: Offsets) -> Bool {
  last = records.last() else return input == output
  in_at = last.offsets.input - start.input
  out_at = last.offsets.output - start.output
  in_end = in_at + last.original.size
  out_end = out_at + last.replacement.size

  0 <= in_at
    and in_end <= input.size
    and 0 <= out_at
    and out_end <= output.size
    and input[in_at..in_end] == last.original.bytes
    and output[out_at..out_end] == last.replacement.bytes
    and input[in_end..] == output[out_end..]
    and accounts_for(records[..records.size - 1], input[..in_at], output[..out_at], start)
}

// Returns true if `output` hides no change to `input`, and the only records that change nothing are
// the flagged ones.
pub spec fn is_faithful(output: Output, input: [u8], start: Offsets) -> Bool {
  accounts_for(output.records, input, output.text.bytes, start) and every record in output.records {
    (record.outcome is :flagged(_)) == (record.replacement == record.original)
  }
}

// Returns true if `record` is for `figure`. The byte 0 of `text` is at `base` in the stream.
pub spec fn Record.is_for(self, figure: Figure, text: Str, base: Int) -> Bool {
  @offsets.input == base + figure.start
    and text.slice(figure.start, figure.end) is some(original)
    and @original == original
    and @replacement == (figure.plain else original)
    and @outcome == figure.outcome
    and @heading == figure.heading
}

// Rewrites `figures`, which are in order, in the part of `text` from the byte `from` on. That part
// begins at `start` in the stream.
pub fn rewrite(text: Str, from: Size, figures: [Figure], start: Offsets) -> Output {
  require text.is_boundary(from)
  require figures.all(figure => text.slice(figure.start, figure.end) is not none)
  claim is_faithful(result, text.bytes[from..], start)

  // Each record is for one of the figures, and only one that's already plain has none.
  spec base = start.input - from
  claim every record in result.records {
    any figure in figures { figure.start >= from and record.is_for(figure, text, base) }
  }

  claim every figure in figures {
    figure.plain == text[figure.start..figure.end]
      or any record in result.records { record.is_for(figure, text, base) }
  }

  var output = Output {}, copied = from
  for figure in figures {
    invariant is_faithful(output, text.bytes[from..copied], start)

    original = text[figure.start..figure.end]
    if figure.plain == original { continue }

    output.text.add(text[copied..figure.start])
    offsets = Offsets {
      input: start.input + figure.start - from,
      output: start.output + output.text.size,
    }

    replacement: Text = figure.plain else original
    output.text.add(replacement)
    output.records.push(Record {
      offsets,
      original,
      replacement,
      outcome: figure.outcome,
      heading: figure.heading,
    })

    copied = figure.end
  }

  output.text.add(text[copied..])
  output
}
