// Tries the rules on jumbles of everything that the readers know, in orders that nobody would
// write.

import random
import /figures { Normalizer }
import /src/output { Output }
import /src/samples { append, figures_in, normalize, sample_tables }
import /src/tables { Dictionary }
import ./writing { pick }

const numerals =
  "1 2 5 0 12 100 ２０２３ ３ 1,234 1.5 一 二 五 〇 十 百 千 万 万 億 京 正 参 廿 𥝱 数 ○"

const marks = "_ _ → ⏎ , . ． ・ 、 / 〜 - － ー △ ▲ ▼ マイナス 約 から と 及び は A % 葉 度 代 間 同 金 ショップ 均 関東 市"

const contexts =
  "円 円 円 ドル 元 銭 ¥ ¥ $ USD 年 年 月 月 日 令和 平成 R ㋿ 令和5年 4月1日 R5.4.1 3万円"

// Returns texts that are each a few of the `pieces`, which are written as `pick` takes them.
pub fn jumbles(seed: u64, pieces: Str) -> List<Text> {
  var rng = random.new(seed), texts = List<Text>()
  for _ in 0..40 {
    var text = ""
    for _ in 0..rng.below(12) + 1 { text.add(pick(edit rng, pieces)) }
    texts.push(text)
  }

  texts
}

// A rule that takes several pieces in the right order is seldom met among all of them.
const rows = "1 1,234 ５万 _ _ _ USD USD _JPY_ _EUR_2 $ 円 セント △ △→ - 4月 四日市"
const notes = "1 ２ _ _ _千 _百万 円 円未満 ドル単位 円単 位 △"
const scales = "$5万 5万USD 5万円 _ _ _M _b m il lion n T 2 ( ) - → 百万 5 余 USD 円"

const breaks =
  "1 1,2 1,234 3億 百万円の 千円 5万円 ¥5 _ _ ⏎ ⏎ → ( ) ' ○ 〜 △ Δ マイナス プラス ・ およそ"

const pairs = "$5 ¥3万 R5.4.1 令和5年 及び 及び _もしくは_ 及び2 _ 2 億 ドル 円 年 4月 _USD_ △"
const periods = "令和5年 6年 4月 度 年度 元 目 標 上期 第 1 四半期 (土) , _ より 〜 5円2銭 3 銭"
const currencies = "CNY CNY 人民元 米 ドル ハン セント US $ ¥ ¥5 ¥1,000 5 _ _ △ + - ( ) ⏎"
const wraps = "1 ２ 5千 1億 東京 . , ⏎ ⏎ _ 円 USD CNY ¥5 5万円"
const headings = "単位: (単位: (単位:千万円) 単位:円 金額 単_ 位: 千 万 円 USD US$ ( ) _ → ⏎ ␍ 。"

pub const dual_years =
  "令和5(2023)年 2023年（R5年） 2023( 令和5年( 5( 2023 R5 令和元 年 ( ) 年) )年 _ 4月 〜 -5円 USD"

const cells =
  "→ → → 1 2 1,234 , . _ ⏎ ␍ 。 △ Δ ー マイナス マイ ( ) 約 ¥ US$ 円 USD 3万円 千万円 率 %"

pub fn any_jumbles(seed: u64) -> List<Text> {
  jumbles(seed, "{numerals} {marks} {contexts}")
    + [
      rows,
      notes,
      scales,
      breaks,
      pairs,
      periods,
      currencies,
      wraps,
      headings,
      dual_years,
    ].flat_map(pieces => jumbles(seed, pieces))
    + jumbles(seed, cells).map(text => "単位:千円\n\t{text}")
}

test "a stream that's cut anywhere gives what the whole text gives" (seed: u64) {
  var normalizer = Normalizer(sample_tables()), rng = random.new(seed)
  text = any_jumbles(seed).join("")
  var all = Output {}, at = 0
  while at < text.size {
    end = min(at + rng.below(8), text.size)
    append(edit all, normalizer.push(text.bytes[at..end]))
    at = end
  }

  append(edit all, normalizer.finish())
  expect all == normalize(text)
}

test "nothing is held past the end of a line or a sentence" (seed: u64) {
  var normalizer = Normalizer(sample_tables())
  ending = each("\n", "。")
  for text in any_jumbles(seed) {
    // A numeral may be wrapped onto the next line, which then settles it.
    may_wrap =
      ending == "\n" and text.trim_suffix("\r").char_list().last() is some(',' | '万' | '億')
    chunk = if may_wrap { "{text}\n\n" } else { text + ending }
    expect normalizer.push(chunk).text.ends_with(ending)
  }
}

test "numerals with no currency or date are left alone" (seed: u64) {
  text = jumbles(seed, "{numerals} {marks}").join("")
  expect normalize(text) == Output { text }
}

test "no rewrite touches an exempt word" (seed: u64) {
  exempt_words = sample_tables().exempt_words
  text = jumbles(seed, "{numerals} {contexts} {exempt_words.join(" ")}").join("")
  changes = normalize(text).records.filter(record => record.outcome is not :flagged(_))
  for word in exempt_words {
    var from = 0
    while text.bytes[from..].find_bytes(word) is some(found) {
      start = from + found
      expect changes.all(change => {
        change.offsets.input >= start + word.size
          or change.offsets.input + change.original.size <= start
      })

      from = start + 1
    }
  }
}

// A plain form could run into its neighbors, as 2023年 would after a 3.
test "a rewritten figure is never read back as something else" (seed: u64) {
  dictionary = Dictionary(sample_tables())
  for text in any_jumbles(seed) {
    output = normalize(text)
    figures = figures_in(output.text, dictionary)
    for record in output.records {
      if record.outcome is :flagged(_) { continue }  // It wasn't rewritten.
      start = record.offsets.output
      end = start + record.replacement.size
      for figure in figures {
        if figure.start < end and start < figure.end and figure.outcome is not :flagged(_) {
          expect "{text}: {figure.outcome}" == "{text}: {record.outcome}"
        }
      }
    }
  }
}

const edges = "△ ▲ ▼ マイナス 約 _ | 1 ２ 五 千 万 , . 1万円 ¥5 ¥ 円 USD 銭"

// An amount's text, and what stands on each side of it.
data Setting { before: Text, amount: Text, after: Text }

// The claims judge a figure by its own text, so they can't see one that stops short.
fn amount_settings(seed: u64) -> List<Setting> {
  dictionary = Dictionary(sample_tables())
  (any_jumbles(seed) + jumbles(seed, edges)).flat_map(text => {
    amounts = figures_in(text, dictionary).filter(figure => figure.outcome is :amount(_))
    amounts.map(figure => Setting {
      before: text[..figure.start],
      amount: text[figure.start..figure.end],
      after: text[figure.end..],
    })
  })
}

fn Setting.has_lost_sign(self) -> Bool {
  mark = @before.trim_end_chars(ascii_set(" \t")).trim_suffix("約").trim_end_chars(ascii_set(" \t"))
  "△ ▲ ▽ ▼ マイナス".words().any(sign => mark.ends_with(sign))
}

fn meet_in_a_number(left: Str, right: Str) -> Bool {
  [left.char_list().last(), right.char_list().first()].all(char => {
    char is some('0'..='9' | '０'..='９' | '一' | '二' | '五' | '十' | '百' | '千' | '万' | '億')
  })
}

fn Setting.has_lost_digits(self) -> Bool {
  meet_in_a_number(@before, @amount) or meet_in_a_number(@amount, @after)
}

test "no amount is parted from a triangle before it" (seed: u64) {
  expect amount_settings(seed).filter(setting => setting.has_lost_sign()) == []
}

test "no amount has a triangle straight after it" (seed: u64) {
  triangles = "△ ▲ ▽ ▼".words().list()
  expect amount_settings(seed).filter(setting => {
    triangles.any(triangle => setting.after.starts_with(triangle))
  }) == []
}

test "no amount is only part of a number" (seed: u64) {
  expect amount_settings(seed).filter(setting => setting.has_lost_digits()) == []
}
