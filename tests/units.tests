// Writes a table's unit in each way, in any surroundings, and expects it to be taken for a unit and
// never for an amount.

import random
import /src/figure { Outcome }
import /src/output { Record }
import /src/samples { normalize, sample_tables }
import /src/tables { Tables }
import ./jumbles { any_jumbles }
import ./writing { pick }

const scales = "千 万 百万 千万 億 十億 兆"
const prefixes = "¥ ￥ $ US$ € USD ＪＰＹ CNY"

fn any_unit(edit rng: random.Rng) -> Text {
  scale = pick(edit rng, scales)
  scale + any_spaces(edit rng) + pick(edit rng, "円 圓 ドル 米ドル ユーロ 元 USD ＪＰＹ")
}

fn any_prefixed_unit(edit rng: random.Rng) -> Text {
  (scale, gap, prefix) = (pick(edit rng, scales), any_spaces(edit rng), pick(edit rng, prefixes))
  if rng.below(2) == 0 { scale + gap + prefix } else { prefix + gap + scale }
}

fn any_spaces(edit rng: random.Rng) -> Text { pick(edit rng, "_ \u{3000}").repeat(rng.below(3)) }

// Returns the records that have any part of `unit`, where it stands between the other two.
fn records_of(
  before: Str,
  unit: Str,
  after: Str,
  tables: Tables = sample_tables(),
) -> List<(Text, Outcome)> {
  normalize(before + unit + after, tables).records
    .filter(record => record.overlaps(before.size, before.size + unit.size))
    .map(record => (record.original, record.outcome))
}

fn Record.overlaps(self, start: Int, end: Int) -> Bool {
  @offsets.input < end and start < @offsets.input + @original.size
}

test "a unit with a scale is flagged after 単位 and a colon, whatever is around it" (seed: u64) {
  var rng = random.new(seed)
  tables = each(sample_tables(), Tables { ..sample_tables(), label_words: [] })
  texts = any_jumbles(seed)
  for _ in 0..40 {
    colon = any_spaces(edit rng) + pick(edit rng, ": ：") + any_spaces(edit rng)
    before = "{texts[rng.below(texts.size)]}単位{colon}"
    unit = any_unit(edit rng)

    // USD is no currency if another Latin letter follows at once.
    gap = if unit.ends_with("USD") or unit.ends_with("ＪＰＹ") { " " } else { "" }
    after = gap + texts[rng.below(texts.size)]
    expect (before, after, records_of(before, unit, after, tables))
      == (before, after, [(unit, :flagged(:unit_heading))])
  }
}

test "a prefix with a scale is flagged after 単位, or alone in round brackets or a cell" (
  seed: u64,
) {
  var rng = random.new(seed)
  (open, close) = each(
    ("単位：", each("、", "）", " ", "\n")),
    each(("北米（", "）"), ("北米(", ")")),
    (each("\n単位：円\n", "\n単位：千円\n甲\t"), "\t"),
    ("\n単位：円\n\t", each("\n", "\r\n")),
  )

  texts = any_jumbles(seed)
  for _ in 0..10 {
    before = texts[rng.below(texts.size)] + open + any_spaces(edit rng)
    unit = any_prefixed_unit(edit rng)
    after = any_spaces(edit rng) + close + texts[rng.below(texts.size)]
    expect (before, after, records_of(before, unit, after))
      == (before, after, [(unit, :flagged(:unit_heading))])
  }
}

test "a prefix and a scale are never all of an amount, wherever they are" (seed: u64) {
  var rng = random.new(seed)
  texts = any_jumbles(seed)
  for before in texts {
    (unit, after) = (any_prefixed_unit(edit rng), texts[rng.below(texts.size)])
    amounts = records_of(before, unit, after).filter(((original, outcome)) => {
      // USD is a suffix too, and 千USD is read as 千ドル is.
      original == unit
        and outcome is :amount(_)
        and prefixes.words().any(word => unit.starts_with(word))
    })

    expect (before, after, amounts) == (before, after, [])
  }
}
