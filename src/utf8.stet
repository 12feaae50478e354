// Finds the whole characters in bytes that may end inside one, as a chunk may.

// Returns true if `bytes` are UTF-8, or would be once their last character was finished.
pub spec fn begins_utf8(bytes: [u8]) -> Bool {
  any rest: List<u8> { is_utf8(bytes + rest) }
}

// Returns true if `bytes` are UTF-8 up to `at`, and have no whole character there.
pub spec fn is_first_bad_byte(bytes: [u8], at: Int) -> Bool {
  0 <= at < bytes.size and is_utf8(bytes[..at]) and not utf8_whole(bytes, at)
}

// Returns the whole characters in `bytes`, or none if no further bytes could make them UTF-8.
pub fn whole_chars(bytes: [u8]) -> Str? {
  claim (result is not none) == begins_utf8(bytes)
  claim if result is some(text) {
    text.bytes.is_prefix_of(bytes) and (text.size == bytes.size or not is_utf8(bytes[text.size..]))
  }

  text = try bytes.trim_partial_char().utf8()

  // What was trimmed is the start of a real character, so a stream can't be stuck on it.
  prove text.size == bytes.size or is_cut_short(bytes[text.size..])
  proof if text.size < bytes.size { can_be_finished(bytes, text.size) }
  text
}

// Whole characters before some bytes make them no better and no worse.
pub proof fn after_whole_chars(whole: [u8], bytes: [u8]) {
  require is_utf8(whole)
  claim is_utf8(whole + bytes) == is_utf8(bytes)
  claim begins_utf8(whole + bytes) == begins_utf8(bytes)
  claim every at in 0..bytes.size {
    if is_first_bad_byte(bytes, at) { is_first_bad_byte(whole + bytes, whole.size + at) }
  }

  prove every rest: List<u8> { is_utf8(whole + bytes + rest) == is_utf8(bytes + rest) } by {
    valid_after(whole, bytes + rest)
  }

  prove every at in 0..bytes.size {
    is_utf8((whole + bytes)[..whole.size + at]) == is_utf8(bytes[..at])
  } by {
    valid_after(whole, bytes[..at])
  }
}

proof fn valid_after(whole: [u8], bytes: [u8]) {
  require is_utf8(whole)
  claim is_utf8(whole + bytes) == is_utf8(bytes)

  if whole.size > 0 { valid_after(whole[utf8_width(whole[0])..], bytes) }
}

// Returns true if `start` is the beginning of a character, and not the whole of it.
spec fn is_cut_short(start: [u8]) -> Bool {
  start.size > 0
    and 0xc2 <= start[0] <= 0xf4
    and start.size < utf8_width(start[0])
    and (start.size == 1 or utf8_whole(start + [0x80, 0x80], 0))
}

proof fn can_be_finished(bytes: [u8], cut: Int) {
  require 0 <= cut < bytes.size, is_utf8(bytes[..cut]), is_cut_short(bytes[cut..])
  claim begins_utf8(bytes)

  // The first character that begins with `lead` has the bytes that are missing.
  lead = bytes[cut]
  first: [u8] = [
    lead,
    if lead == 0xe0 { 0xa0 } else if lead == 0xf0 { 0x90 } else { 0x80 },
    0x80,
    0x80,
  ]
  rest = first[bytes.size - cut..utf8_width(lead)]
  utf8_join(bytes[..cut], bytes[cut..] + rest)
}
