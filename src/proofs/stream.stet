// Carries what's known of a scan's figures over to the whole stream.

part of stream

// `figures` were found in the stream's unsettled text, before the byte `end`.
proof fn record_is_allowed(
  stream: Stream,
  record: Record,
  figures: [Figure],
  end: Int,
  dictionary: Dictionary,
  is_complete: Bool,
) {
  spec start = Cursor { text: stream.buffer, at: stream.settled, is_complete }
  spec text = stream.buffer[..end]
  spec base = stream.forgotten.size

  require stream.has_context(dictionary), stream.buffer.is_boundary(end)
  require every figure in figures { scanner.is_fair(figure, start, dictionary) }
  require any figure in figures {
    figure.start >= start.at and record.is_for(figure, text, base)
  }

  claim stream.allows(record, dictionary, is_complete)

  prove every figure in figures {
    if figure.start >= stream.settled
        and record.is_for(figure, text, base)
        and figure.outcome is not :flagged(_) {
      stream.allows(record, dictionary, is_complete)
    }
  } by {
    folded_slice(start.text, start.at, figure.start)
    words = dictionary.exempt_words
    is_clear_after(stream.forgotten, words, start.text, figure.start, figure.end, is_complete)
  }
}

proof fn stops_are_ahead(text: Str) {
  claim every end: Size {
    every at in 0..end + 1 {
      if text.is_boundary(at) and text.is_boundary(end) {
        index_at(text, at) <= index_at(text, end)
      }
    }
  } by {
    folded_slice(text, at, end)
  }
}

proof fn no_stop_is_left(text: Str, end: Int) {
  require text.is_boundary(end), index_at(text, end) > last_stop(folded(text))
  claim not has_stop(folded(text.bytes[end..]))

  folded_slice(text, end, text.size)
}

// A stop that's held has to be in the text that was added.
proof fn no_stop_has_arrived(before: Str, added: Str, settled: Int) {
  spec text = before.bytes + added.bytes

  require before.is_boundary(settled), not has_stop(folded(before.bytes[settled..]))
  require index_at(text, before.size) > last_stop(folded(text))

  claim not has_stop(folded(text[settled..]))

  folded_join(before.bytes[settled..], added)
  folded_join(before.bytes[..settled], text[settled..])
}
