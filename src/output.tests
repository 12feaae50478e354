import ./figure { Amount }

fn yen(start: Size, end: Size, value: Str) -> Figure {
  Figure { start, end, outcome: :amount(Amount { value, currency: "JPY" }), plain: "{value}円" }
}

test "changed and flagged figures get records, and plain ones don't" {
  figures = [yen(1, 10, "10000"), yen(11, 15, "5"), Figure.flagged(16, 23, :malformed_number)]
  output = rewrite("#一万円 5円 1,23円.", 1, figures, Offsets { input: 100, output: 200 })
  expect output.text == "10000円 5円 1,23円."
  expect output.records.map(record => record.original) == ["一万円", "1,23円"]
  expect output.records.map(record => record.replacement) == ["10000円", "1,23円"]
  expect output.records[1].offsets == Offsets { input: 115, output: 214 }
}
