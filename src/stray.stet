// A stray word may part a number from its suffix, as in 100万余円 or 1.5 million USD. That's an
// amount, though it can't be converted.

part of amount

// Returns the flagged figure, if such a word and a suffix follow the numeral of `parts`.
fn stray_word_figure(parts: Parts, dictionary: Dictionary) -> Figure? fails NeedMore {
  claim if is_enclosed(parts.numeral_end) and dictionary.is_unstopped() {
    succeeds and if result is some(figure) { ends_by_stop(parts.numeral_end, figure.end) }
  }

  claim if succeeds and result is some(figure) { figure.plain is none }

  if is_vague_mark(parts.numeral_end.char()) {
    end = try after_spare_suffix(parts.numeral_end.next(), dictionary)
    return Figure.flagged(parts.start.at, end.at, :vague_number)
  }

  end = try after_scale_and_suffix(parts.numeral_end.skip_spaces(), dictionary)
  Figure.flagged(parts.start.at, end.at, :unclear_edge)
}

const english_scales: List<Text> = doubts.scale_words + doubts.short_scales

fn after_scale_and_suffix(start: Cursor, dictionary: Dictionary) -> Cursor? fails NeedMore {
  claim if is_enclosed(start) and dictionary.is_unstopped() { succeeds and is_enclosed(result) }
  claim if succeeds and result is some(end) { start.leads_to(end) }

  // Most words differ at once, so that's tested without a call.
  first = start.char().lower_ascii()
  for word in english_scales {
    if word.chars.first() == first and after_word_and_suffix(start, word, dictionary) is some(end) {
      return end
    }
  }

  none
}

fn after_word_and_suffix(start: Cursor, word: Str, dictionary: Dictionary) -> Cursor?
    fails NeedMore {
  claim if is_enclosed(start)
      and dictionary.is_unstopped()
      and is_unstopped(word.chars.remaining()) {
    succeeds and is_enclosed(result)
  }

  claim if succeeds and result is some(end) { start.leads_to(end) }

  word_end = try start.after_in_any_case(word)
  after_spare_suffix(word_end.after("s") else word_end, dictionary)
}

// Returns the end of a suffix that doesn't begin the next amount, as USD does in 10 M USD 1,500.
fn after_spare_suffix(word_end: Cursor, dictionary: Dictionary) -> Cursor? fails NeedMore {
  claim if is_enclosed(word_end) and dictionary.is_unstopped() { succeeds and is_enclosed(result) }
  claim if succeeds and result is some(end) { word_end.leads_to(end) }

  suffix = try suffix_at(word_end.skip_spaces(), dictionary)
  if find_numeral(suffix.start, :nothing, dictionary) is none { suffix.end } else { none }
}
