// Carries what's known of a scan's figures over to the whole stream.

part of stream

// `figures` were found in the stream's unsettled text, before the byte `end`.
proof fn record_is_allowed(
  stream: Stream,
  record: Record,
  figures: [Figure],
  end: Int,
  dictionary: Dictionary,
  is_complete: Bool,
) {
  spec start = Cursor { text: stream.buffer, at: stream.settled, is_complete }
  spec text = stream.buffer[..end]
  spec base = stream.forgotten.size

  require stream.has_context(dictionary), stream.buffer.is_boundary(end)
  require every figure in figures { scanner.is_fair(figure, start, dictionary) }
  require any figure in figures {
    figure.start >= start.at and record.is_for(figure, text, base)
  }

  claim stream.allows(record, dictionary, is_complete)

  prove every figure in figures {
    if figure.start >= stream.settled
        and record.is_for(figure, text, base)
        and figure.outcome is not :flagged(_) {
      stream.allows(record, dictionary, is_complete)
    }
  } by {
    prove start.text.is_boundary(figure.start) and start.text.is_boundary(figure.end)
    prove start.text[figure.start..figure.end] == record.original
    folded_slice(start.text, start.at, figure.start)
    words = dictionary.exempt_words
    is_clear_after(stream.forgotten, words, start.text, figure.start, figure.end, is_complete)
  }
}
