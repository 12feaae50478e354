// Writes a table's unit after 単位 and a colon, in any surroundings, and expects it to be taken for
// a unit and never for an amount.

import random
import /src/output { Record }
import /src/samples { normalize, sample_tables }
import /src/tables { Tables }
import ./jumbles { any_jumbles }
import ./sheets { pick }

fn any_unit(edit rng: random.Rng) -> Text {
  scale = pick(edit rng, "千 万 百万 千万 億 十億 兆")
  scale + any_spaces(edit rng) + pick(edit rng, "円 圓 ドル 米ドル ユーロ 元 USD ＪＰＹ")
}

fn any_spaces(edit rng: random.Rng) -> Text { pick(edit rng, "_ \u{3000}").repeat(rng.below(3)) }

fn Record.overlaps(self, start: Int, end: Int) -> Bool {
  @offsets.input < end and start < @offsets.input + @original.size
}

test "a unit with a scale is flagged after 単位 and a colon, whatever is around it" (seed: u64) {
  var rng = random.new(seed)
  tables = each(sample_tables(), Tables { ..sample_tables(), label_words: [] })
  texts = any_jumbles(seed)
  for _ in 0..40 {
    colon = any_spaces(edit rng) + pick(edit rng, ": ：") + any_spaces(edit rng)
    before = "{texts[rng.below(texts.size)]}単位{colon}"
    unit = any_unit(edit rng)

    // USD is no currency if another Latin letter follows at once.
    gap = if unit.ends_with("USD") or unit.ends_with("ＪＰＹ") { " " } else { "" }
    text = before + unit + gap + texts[rng.below(texts.size)]
    found = normalize(text, tables).records
      .filter(record => record.overlaps(before.size, before.size + unit.size))
      .map(record => (record.original, record.outcome))
    expect (text, found) == (text, [(unit, :flagged(:unit_heading))])
  }
}
