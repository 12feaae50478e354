// Carries what's known of a scan's figures over to the whole stream.

part of stream

// `figures` were found in the stream's unsettled text, before the byte `end`.
proof fn record_is_allowed(
  stream: Stream,
  record: Record,
  figures: [Figure],
  end: Int,
  dictionary: Dictionary,
  is_complete: Bool,
) {
  spec start = Cursor { text: stream.buffer, at: stream.settled, is_complete }
  spec text = stream.buffer[..end]
  spec base = stream.forgotten.size

  require stream.has_context(dictionary), stream.buffer.is_boundary(end)
  require every figure in figures { scanner.is_fair(figure, start, dictionary) }
  require any figure in figures {
    figure.start >= start.at and record.is_for(figure, text, base)
  }

  claim stream.allows(record, dictionary, is_complete)

  prove every figure in figures {
    if figure.start >= stream.settled
        and record.is_for(figure, text, base)
        and figure.outcome is not :flagged(_) {
      stream.allows(record, dictionary, is_complete)
    }
  } by {
    prove start.text.is_boundary(figure.start) and start.text.is_boundary(figure.end)
    prove start.text[figure.start..figure.end] == record.original
    folded_slice(start.text, start.at, figure.start)
    words = dictionary.exempt_words
    is_clear_after(stream.forgotten, words, start.text, figure.start, figure.end, is_complete)
  }
}

proof fn stops_are_ahead(text: Str) {
  claim every end: Size {
    every at in 0..end + 1 {
      if text.is_boundary(at) and text.is_boundary(end) {
        index_at(text, at) <= index_at(text, end)
      }
    }
  } by {
    folded_slice(text, at, end)
  }
}

proof fn no_stop_is_left(text: Str, end: Int) {
  require text.is_boundary(end), index_at(text, end) > last_stop(folded(text))
  claim not has_stop(folded(text.bytes[end..]))

  folded_slice(text, end, text.size)
  index_bounds(text, text.size)
  held = folded(text.bytes[end..])
  prove every index in 0..held.size {
    if is_stop(held, index) { is_stop(folded(text), index_at(text, end) + index) }
  }
}

// A stop that's held has to be in the text that was added.
proof fn no_stop_has_arrived(before: Str, added: Str, settled: Int) {
  spec text = before.bytes + added.bytes

  require before.is_boundary(settled), not has_stop(folded(before.bytes[settled..]))
  require index_at(text, before.size) > last_stop(folded(text))

  claim not has_stop(folded(text[settled..]))

  utf8_part(before, 0, settled)
  utf8_part(before, settled, before.size)
  folded_join(before.bytes[settled..], added)
  folded_join(before.bytes[..settled], text[settled..])
  folded_join(before.bytes[..settled], before.bytes[settled..])
  prove text[settled..] == before.bytes[settled..] + added.bytes
    and before.bytes[..settled] + text[settled..] == text
  prove before.bytes[..settled] + before.bytes[settled..] == before.bytes
    and text[..before.size] == before.bytes
  prove index_at(text, before.size) == folded(before).size
  earlier = folded(before.bytes[settled..])
  held = folded(text[settled..])
  shift = folded(before.bytes[..settled]).size
  prove every index in 0..earlier.size {
    if is_stop(held, index) { is_stop(earlier, index) }
  }

  prove every index in earlier.size..held.size {
    if is_stop(held, index) { is_stop(folded(text), shift + index) }
  }
}
