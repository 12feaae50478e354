import ./src/samples { append, normalize, sample_tables }

fn pushed_in_chunks(edit normalizer: Normalizer, chunks: [List<u8>]) -> Output {
  var all = Output {}
  for chunk in chunks { append(edit all, normalizer.push(chunk)) }
  append(edit all, normalizer.finish())
  all
}

const report = "令和 元年五月一日、株式会社むかしむかしの十円と百円ショップの売上は１億２，３４５万円、利益は約３〜５万ドル（US$ 1.5億）。2023 100万円、𥝱、5円-1万円、△ 3億円、¥ 千"

test "a figure is held until its ending is clear, and no longer" {
  var normalizer = Normalizer(sample_tables())
  expect normalizer.push("売上は1億").text == "売上は"
  expect normalizer.push("2,000万").text == ""
  expect normalizer.push("円で、¥5").text == "120000000円で、"
  expect normalizer.push("万").text == ""
  expect normalizer.push("です。三").text == "¥50000です。"
  expect normalizer.push("菱").text == "三菱"
  expect normalizer.push("¥三").text == ""
  expect normalizer.finish().text == "¥3"
}

test "chunks of any size give the same text and records" {
  var normalizer = Normalizer(sample_tables())
  chunks = report.bytes.chunks(each(1..40)).map(chunk => copy chunk)
  expect pushed_in_chunks(edit normalizer, chunks) == normalize(report)
}

test "a new stream owes nothing to the last one" {
  var normalizer = Normalizer(sample_tables())
  _ = pushed_in_chunks(edit normalizer, [copy "1万円 AMAT".bytes])
  expect pushed_in_chunks(edit normalizer, [copy "EUR５".bytes]) == normalize("EUR５")
}

test "a chunk that isn't UTF-8 is refused whole" {
  var normalizer = Normalizer(sample_tables())
  expect normalizer.push("計1万").text == "計"
  expect normalizer.push([u8('5'), 0x89, 0x7e]) fails NotUtf8 { offset: 8 }  // 5円 in Shift JIS.
  expect normalizer.push("円。").text == "10000円。"
}

test "a stream can't end inside a character" {
  var normalizer = Normalizer(sample_tables())
  expect normalizer.push("1万円".bytes[..6]).text == ""
  expect normalizer.finish() fails NotUtf8 { offset: 4 }
  expect pushed_in_chunks(edit normalizer, [copy "1万円".bytes[6..]]).text == "10000円"
}

test "a character of any width may be cut anywhere" {
  text = each("\u{80}", "\u{7ff}", "\u{800}", "\u{d7ff}", "\u{e000}", "\u{10000}", "\u{10ffff}")
  var normalizer = Normalizer(sample_tables())
  expect pushed_in_chunks(edit normalizer, text.bytes.chunks(1).map(byte => copy byte)).text == text
}

// If these were held, every later chunk would be refused.
test "bytes that can't begin a character are refused at once" {
  starts: List<List<u8>> = [[0xc0], [0xf5], [0x80], [0xe0, 0x9f], [0xed, 0xa0], [0xf4, 0x90]]
  var normalizer = Normalizer(sample_tables())
  expect normalizer.push(concat(["計", each(starts)])) fails NotUtf8 { offset: 3 }
  expect normalizer.push("計").text == "計"
}

test "a table's cell is held until it ends, and no heading outlasts its stream" {
  var normalizer = Normalizer(sample_tables())
  expect normalizer.push("（金額単位：千円）").text == "（金額単位："
  expect normalizer.push("\n甲\t1 ").text == "千円）\n甲\t"
  expect normalizer.push("\t2\n").text == "1000円 \t2000円\n"
  expect normalizer.finish() == Output {}
  expect pushed_in_chunks(edit normalizer, [copy "乙\t2".bytes]) == Output { text: "乙\t2" }
}
