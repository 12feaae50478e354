// Compares a stream with a plain model, which keeps all of its input and scans it afresh for each
// chunk. So the model takes no shortcut, and forgets no old text.

import random
import /figures { Normalizer }
import /src/cursor { Cursor }
import /src/output { Offsets, Output }
import /src/samples { append, sample_tables }
import /src/scanner
import /src/tables { Currency, Dictionary, Era, Position, Tables }
import /src/trail { Trail }
import ./jumbles { any_jumbles, dual_years, jumbles }
import ./sheets { any_sheets }

fn settled_part(input: [u8], is_complete: Bool, dictionary: Dictionary) -> Output {
  text = input.trim_partial_char().utf8() else panic("the tests write UTF-8")
  found = scanner.scan(Cursor { text, at: 0, is_complete }, Trail {}, dictionary)
  output.rewrite(text[..found.end], 0, found.figures, Offsets {})
}

// After each chunk, the stream has returned all that the model has settled, and no more.
fn check_cuts(text: Str, tables: Tables, chunk_size: Int) {
  dictionary = Dictionary(tables)
  var normalizer = Normalizer(tables), all = Output {}, end = 0
  for chunk in text.bytes.chunks(chunk_size) {
    end += chunk.size
    append(edit all, normalizer.push(chunk))
    expect (text, all) == (text, settled_part(text.bytes[..end], false, dictionary))
  }

  append(edit all, normalizer.finish())
  expect (text, all) == (text, settled_part(text, true, dictionary))
}

const rows = "1_USD_ 2USD 3_USD △ - _ USD 4 USD5 _USD_6 c 及び 年 4月"

const others =
  "1 2 ５万 1,234 1 2 _ _ _ USD USD USD US $ 円 c △ - − 及び 、 年 月 R . 𥝱 é 百万 未満 →"

// Returns a few characters from somewhere in `text`.
fn excerpt(edit rng: random.Rng, text: Str, max_size: Int) -> Text {
  chars = text.char_list()
  Text.from_chars(chars[rng.below(chars.size)..].first_items(rng.below(max_size) + 1))
}

// Takes the words from the text itself, so that they overlap its figures and each other. One that
// ends in 社 never matches, but keeps a reader waiting.
fn odd_tables(edit rng: random.Rng, text: Str) -> Tables {
  var tables = Tables {
    eras: [Era { name: "R", first_day: "2019-05-01" }],
    currencies: [Position.prefix, :suffix].map(position => Currency {
      word: "USD",
      code: "USD",
      position,
    }),
    label_words: ["率"],
  }

  for _ in 0..rng.below(6) {
    var next = copy tables
    word = excerpt(edit rng, text, if rng.below(2) == 0 { 3 } else { 24 })
    position = Position.all[rng.below(3)]
    match rng.below(8) {
      0 => next.eras.push(Era { name: word, first_day: "1989-01-08" })
      1 => next.exempt_words.push(word)
      2 => next.exempt_words.push(word + "社")
      3 => next.currencies.push(Currency { word: word + "社", code: "USD", position })
      4 => next.label_words.push(word)
      else => next.currencies.push(Currency { word, code: "USD", position })
    }

    if Dictionary(next) succeeds { tables = next }
  }

  tables
}

test "each chunk returns what a fresh scan would settle" (seed: u64) {
  var rng = random.new(seed)
  for text in any_jumbles(seed) { check_cuts(text, sample_tables(), rng.below(8) + 1) }
}

test "with any eras and words, each chunk returns what a fresh scan would settle" (seed: u64) {
  var rng = random.new(seed)
  for text in jumbles(seed, rows) + jumbles(seed, others) + jumbles(seed, dual_years) {
    check_cuts(text, odd_tables(edit rng, text), rng.below(4) + 1)
  }
}

test "in a table, each chunk returns what a fresh scan would settle" (seed: u64) {
  var rng = random.new(seed)
  for text in any_sheets(seed) {
    tables = if rng.below(2) == 0 { sample_tables() } else { odd_tables(edit rng, text) }
    check_cuts(text, tables, rng.below(8) + 1)
  }
}

test "an exempt word is still seen when only its last character is held" {
  word = each("𠮷", "株", "A").repeat(each(1, 3, 4, 5, 30)) + "千"
  tables = Tables { ..sample_tables(), exempt_words: [word] }
  check_cuts("{"。".repeat(40)}{word}円です", tables, 1)
}

test "a reader that looks back over several wide characters still sees them" {
  currencies = ["円", "円１２３"].map(word => Currency { word, code: "JPY", position: :suffix })
  tables = Tables { eras: sample_tables().eras, currencies }
  check_cuts(each("5円１２３4 567円", "計𥝱.令和5年"), tables, 1)
}

test "the digit that ends a line is still seen after a point, a CRLF and a comma" {
  tables = Tables { ..sample_tables(), exempt_words: [] }
  check_cuts("売上高は１．\r\n，５億円", tables, 1)
}

test "a row that was found clear isn't judged again from its middle" {
  (text, words) = each(
    ("2USD2USD1 USD 1 USD 4月USD1 USD 3 USD", "D1|USD 4月USD1"),
    ("4 USD 6USD53 USD  4USD5USD5", "USD5USD5社|USD53 USD  4"),
  )

  currencies = Position.all.map(position => Currency { word: "USD", code: "USD", position })
    + words.split('|').map(word => Currency { word, code: "USD", position: :suffix })
  check_cuts(text, Tables { currencies }, each(1, 2))
}
