# Japanese Figure Normalizer
A library for Go programs. It finds amounts and dates in streaming Japanese business text, and rewrites them in one plain form. You push chunks of UTF-8, and get back the normalized text and a record of each change, with its original wording.

| Written | Becomes |
|-|-|
| １２億３，４５６万７千円 | 1234567000円 |
| △１，２３４百万円 | -1234000000円 |
| US$1.5億 | US$150000000 |
| USD 1,000 JPY △145,000 | USD1000 -JPY145000 |
| 百二十三円四十五銭 | 123.45円 |
| 平成元年二月二十八日, R6.4.30 | 1989年2月28日, 2024年4月30日 |
| 令和5（2023）年4月1日, 2023年（令和5年）4月1日 | 2023年4月1日 for each |
| △1,234 in a table's cell, under （単位：百万円） | -1234000000円 |
| 三菱, 五十嵐, 三千五百人 | The same, as they have no currency or date |
| 1,23円, ３〜５億円, 数千万円, 令和5年2月29日 | The same, and each is flagged |

## Build it and try it
You need Stet, Go 1.21 or later, and a C compiler.

```sh
stet release --lib c figures.stet -o hosts/go/lib
cd hosts/go/cmd/normalize
go run . testdata/tables.json < testdata/report.txt
```

That prints a sample report in plain form, and its records as JSON on standard error. Its last four tables show cells that are converted and flagged, a count of shops that becomes money, and two tables that aren't read. test/hosts.sh runs the Go tests.

## Call it from Go
The Go module is hosts/go. Add it to your go.mod with `require figures v0.0.0` and `replace figures => PATH/hosts/go`.

```go
package main

import (
	"figures"
	"fmt"
	"log"
)

func main() {
	normalizer, err := figures.New(figures.Tables{
		Eras:        []figures.Era{{Name: "令和", FirstDay: "2019-05-01"}},
		Currencies:  []figures.Currency{{Word: "円", Code: "JPY", Position: figures.Suffix}},
		ExemptWords: []string{"百円ショップ"},
	})
	if err != nil {
		log.Fatal(err)
	}
	defer normalizer.Close()

	show := func(output figures.Output, err error) {
		if err != nil {
			log.Fatal(err)
		}
		fmt.Println(output.Text)
		for _, record := range output.Records {
			fmt.Println("  was", record.Original, record.Flag)
		}
	}

	show(normalizer.Push([]byte("百円ショップは△１億")))  // 百円ショップは
	show(normalizer.Push([]byte("５千万円、令和五年四月"))) // -150000000円、
	show(normalizer.Finish())                    // 2023年4月
}
```

- A chunk may end anywhere, even inside a character. Call `Finish` at the end of each file. If it succeeds, the next `Push` begins a new one.
- A chunk that isn't UTF-8 is refused whole, with the offset where its first bad character begins. Convert Shift JIS first.
- A record has its byte offsets in the input and in the output, and either an exact amount with its currency's code, a date, or a flag. A converted cell's also has a `Heading`, with its unit's wording and input offset. A figure that was already plain gets no record.
- Nothing is built in: only the eras and currencies in your tables count. [tables.json](hosts/go/cmd/normalize/testdata/tables.json) is a set to start from.

| Flag | Examples |
|-|-|
| `malformed_number` | 1,23円, 1'234円, 3万2億円, 007円 |
| `range` | 3〜5万円, 二、三万円, 令和3年〜5年, 令和5年度及び6年度, 令和3（2021）年〜5（2023）年, 145円20銭〜30銭 |
| `vague_number` | 数百万円, 100万余円, 二三万円, 〇〇円 |
| `unclear_edge` | 1 234円, 北陸十万円, $5M, US$1,500 Million, 10 USD 1,500, USD 3ヶ月物, ¥7,500　万博会場, the 百万円 of (1,234)百万円の, the rest of a wrapped amount |
| `unclear_sign` | ▼5万円, Δ5万円, the ー5万円 of 利益はー5万円, ±5万円, △▲5万円, 5万円▲, △ and 5万円 with a tab between |
| `unit_heading` | (単位：百万円), 単位：億円, （単位：千万円、％）, （千US$）, USD百万 |
| `two_currencies` | $5円, CNY ¥1,000, ¥1,000 (CNY) |
| `no_such_date` | 2023年2月29日, 令和5（2024）年 |
| `outside_era` | 令和元年4月, 昭和65年, 平成35（2023）年 |
| `missing_era` | 23年4月, 同25年, 4年度, 2566年4月1日 |
| `span_of_years` | 昭和50年代, 昭和50年台, 平成30年間 |
| `lunar_calendar` | 明治5年12月2日 |
| `overlaps_exempt_word` | 均一百円, if 均一 is exempt |
| `other_unit` | A number cell to the right of or below 構成比, 従業員数 or 北米（USD） |
| `unclear_cell` | A number cell such as (120), 1,23, ※1 650, Δ58, 2023 or 2023.3, or $1,500 under a scale |

[NOTES.md](NOTES.md) has the finer rules. There's no limit on a figure's size. On text that's dense with figures, it handles about 10 MB a second on one core, and holds only the current chunk and any unfinished figure, or row of amounts such as USD 1 USD 2. In a table it also keeps the heading's unit, the current cell, and which columns are marked. Each converted cell's record has a copy of that unit, with any spaces in it.

## A year that's written both ways
令和5（2023）年, 2023（令和5）年, 令和5年（2023年） and 2023年（令和5年） each become 2023年. Any month and day after one are part of the same date, whose one record has all of its wording. The Western year has four digits. The brackets are round, in either width, and may have spaces beside them.

**If the two years differ, the date stays as written,** and is flagged `no_such_date`. It's also flagged wherever its era's date would be, as 平成31（2019）年5月1日 is.

Brackets that hold more than the year, or that follow 年度, a month or a day, aren't part of a date. So 2023年度（令和5年度） becomes 2023年度（2023年度）.

## Tables from a spreadsheet
Where tabs part the cells, a bare number is read by its table's heading. That's only done if your tables have `LabelWords`, which mark a count or a rate, as 率 and 員数 do. Here → stands for a tab:

```text
損益計算書（単位：百万円）       損益計算書（単位：百万円）
科目→金額→構成比                 科目→金額→構成比
売上高→12,345→100.0              売上高→12345000000円→100.0
営業損益→△ 58→0.5                営業損益→-58000000円→0.5
```

- **A heading** is 単位 or 金額単位, a colon and a unit, perhaps with spaces and in brackets. A unit is a currency's suffix, perhaps after 千, 万, 百万, 千万, 億, 十億 or 兆. The heading stays as written. A unit with one of those scales is flagged `unit_heading` wherever it follows 単位 and a colon, even if its table isn't read.
- **A prefix and one of those scales,** as in US$百万 or 千US$, are a unit too. It stays as written, and is flagged `unit_heading` after 単位 and a colon, alone in round brackets or in a table's cell, and wherever else it would be an amount with no sign or suffix. Alone in a cell or in round brackets, it marks its line and column if its currency or scale isn't the heading's. **But a heading still needs a suffix for its table to be read.**
- **A heading's table** begins on the next line that isn't blank. It ends at a blank line, a line with no tab, any 単位, or the stream's end.
- **A number cell** is any but its line's first that has an Arabic digit, and no letter, kanji, kana, % or currency. Δ, ー, ｰ, マイナス and ﾏｲﾅｽ don't count as letters or kana, so Δ58 is one, and is flagged. Other cells are never scaled.
- It's flagged `other_unit` if a cell to its left or above it has a label word or names another unit, and `unclear_cell` if it isn't one plain number, may be a date, or follows a triangle. Otherwise it's converted.
- **Under a heading with a scale, it may have one prefix** of any currency before its first digit, as $1,500 and △US$ 20 do. The text can't show whether the scale applies, so such a cell is always flagged. In a line's first cell, under a heading with no scale, or in a table that isn't read, $1,500 is 1500 dollars.
- **It may be a date** if it's just a year from 1900 to 2199, alone or as in 2023.3, 2023.03, 202303 or 20230301. The day may be any from 01 to 31. So an amount of 202303 with no sign or comma is flagged too.
- **A label may be spaced out.** 数　量 counts as 数量 does, and 単　位 as 単位. A currency or an exempt word that's spaced out isn't found.

**A count or a rate with no label word becomes money, with no flag.** The text can't always show what a number counts, so 14 under 店舗 in a table of 千円 becomes 14000円. So does a number under a unit that your tables lack, such as （千株） or （バーツ）, or under one that isn't alone in its cell or in round brackets. List the words that your reports use.

**A label word or another unit marks only its own line and column.** It doesn't reach the other columns or lines that a merged cell covered, or the lines under a subheading such as 米国子会社（千米ドル）. Those cells become money in the heading's unit, with no flag.

**Any other date that looks like a number becomes money, with no flag.** So 23.3 and 230401 in a table of 千円 become 23300円 and 230401000円.

**These tables aren't read,** and their bare numbers get no record:
- One that's set out with spaces, commas or ruled lines.
- One whose heading has more than a unit, as （単位：千円、％） does, or has no 単位 and colon, or a currency that your tables lack, as （単位：千バーツ） does.
- One whose heading's unit has no suffix, as （単位：US$百万） and （単位：千US$） don't.
- One whose heading has text after it on its line, or before it in any cell but the first, as 科目→金額（単位：千円） does.
- One that a line with no tab, such as a date, parts from its heading. Nor is the rest of a table after such a line, a blank line or a 単位.

## What can get through with no flag
**Wraps.** Join wrapped lines before you push them, if you can. An amount is flagged if its digits begin a line after one that ends in a digit, so some good amounts are too. So is a suffix on the line after 1,234百万, and an amount after a line that ends in 12億 or △. These wraps are still missed, where ⏎ is a line break:

| Wrap | Example | What's recorded |
|-|-|-|
| After a prefix and some digits | ¥1,234⏎,567, US$1,500⏎million, US$1,500⏎百万 | The first line's amount |
| With a space beside the break, or a blank line | 12 ⏎34万円, 12⏎⏎34万円 | 34万円 |
| After a kanji digit | 三⏎五万円 | 五万円 |
| Between an amount and its minus or its closing triangle | −⏎5万円, 5万円⏎▲ | A positive amount |
| Inside a prefix, or after another currency's word | HK⏎$1,000, CNY⏎¥1,000 | US dollars, or yen |
| Before hundredths | 1,234円⏎50銭 | 1,234円 |
| Between digits and their suffix, after a prefix, or inside a suffix | 1,234⏎円, 百二十五⏎円, $⏎1,000, 5万ド⏎ル | Nothing |
| Between a unit and an indented suffix | 1,234百万⏎　円 | Nothing |
| Inside a date | 2023年1⏎２月1日, 令和⏎5年 | 2月1日, or nothing |

**Currencies.** A word that your tables lack casts no doubt, so 豪$1,000 and $1,000 CAD are US dollars, and RMB ¥1,000 is yen. List each kind of dollar or yen that your reports use. A listed word is missed too if a tab or a colon parts it from the amount, as in CNY：¥1,000.

**Signs.** An amount is recorded as positive after − and a tab, before a word as in 100万円減, and before any mark but △, ▲, ▽ or ▼, as in 100万円Δ. So it is if a space or a bracket comes before the triangle, as in 100万円（▲）. After katakana, ー and ｰ are taken for a long vowel, so コストー500万円 is positive too.

**Scales.** T isn't one, so USD 1.5 T is 1.5 dollars. Nor is M or B after a suffix in kanji or kana, as in 1,500ドル M.

**A word that begins with 万, 億 or 兆.** An amount with no suffix is flagged if it ends in a space and just one of those, and a kanji comes straight after, as in ¥7,500　万博会場 or even ¥500 万以上. With no space, or before kana, the character is still read as a unit. So ¥7,500万博会場 is 75000000 yen, and ¥500 兆しがある is 500 trillion. List such words as exempt, as the sample does 万が一.

**Units.** One with any other scale than a heading's seven may be read as an amount, so （単位：10億円） becomes （単位：1000000000円）, and （単位：十万円） becomes （単位：100000円）. So may a second unit, as the 千万円 of （単位：円、千万円） is.

**Footnotes.** The text can't always tell a footnote's number from an amount. One or two digits, spaces, and 千, 百万 or 十億 with a currency are flagged `unclear_edge` if 未満 or 単位 follows at once, as in （注）２　百万円未満, even where an amount was meant. With any other wording, such as （注）２　百万円で表示, or with no space, the footnote's number is read as part of an amount, and isn't flagged.

**Dates.**
- Any year from 1000 to 2199 with no era is taken for a Western one, as in ヒジュラ暦１４４５年 and ２０００年の歴史.
- A short year that no link joins to an era's year loses that era before a plain 年 or before 年度目. So 令和3年 4年 becomes 2021年 4年, and 4年度目的 isn't flagged, though 4年度目標 is.
- A year with brackets before its 年 is passed by unless it has one of the forms above. So 令和5（23）年, 令和5［2023］年 and 2023（同5）年 are, and a month and a day after one are recorded with no year.
- A file's name or a URL is rewritten if it has an era's date, so R5.4.1.pdf becomes 2023年4月1日.pdf.

## What's proved
These hold for any tables and any text, however it's cut into chunks, in each call that returns. The claims are in [figures.stet](figures.stet).
- **Nothing is lost, and nothing changes without a record.** Each byte that you push is accounted for in the output of that call or a later one, once `Finish` has succeeded. The output differs from the input only where a record says so, and each record's offsets and wording are right. A flagged figure is unchanged.
- **A recorded amount is exactly what its original wording says,** at any size. That covers its digits, the power of each unit, its decimals, any 銭, its sign and its currency. The wording has nothing else in it but spaces.
- **A converted cell is worth exactly its number in the unit that its record gives,** and that unit is in the input, at the record's offset for it.
- **A cell isn't converted if its wording may be a date,** as 2023, 2023.3 and 20230301 may. [Tables from a spreadsheet](#tables-from-a-spreadsheet) lists the forms.
- **A recorded date is the one that its original wording gives.** An era's year becomes the right Western year, and only if that date existed in that era. If the year is written both ways, the two agree. A year with no era is recorded only if it's from 1000 to 2199.
- **A record and its replacement say the same thing.** An amount's replacement is the record's own sign and digits, with its currency spelled as in your tables. A date's is the record's year, month and day.
- **Nothing is rewritten unless it has 年, 月, or a currency or an era from your tables.** A cell's currency is in its unit.
- **No rewrite touches an exempt word,** even one that begins in an earlier chunk or ends in a later one. Its digits may be in either width. That its Latin letters and signs may be too is only tested. Its katakana have to be as you listed them, so 百円ショップ doesn't protect 百円ｼｮｯﾌﾟ.
- **Text isn't held back past a 。 or the end of a line.** There are two exceptions: a line that ends in 万, 億, 兆 or a comma, where a numeral may be wrapped, and tables that have a word with a 。 in it.
- **A chunk is refused exactly when the stream can't be UTF-8 with it added.** The error has the offset of the first bad character, and the stream is as it was.
- **`Finish` fails only if the file ends inside a character.** The stream then stays open, so what's held isn't returned, and the next file's text is refused. Use a new Normalizer.

Those proofs stop short in four ways. The tests below try each, but [REVIEWS.md](REVIEWS.md) has wrong records that they missed.
- They judge a record by its own wording. They don't show that it took in the whole figure or cell, such as a sign before it or a "million" after it. Nor do they show that the writer meant a figure, and not a name or a unit.
- They don't show that a cell's unit is the heading of the cell's own table.
- They'd allow flagging a good figure, or passing any figure by with no flag. The calendar check alone is proved to accept every real date of an era from 1873 on.
- They'd allow reading a malformed numeral at face value, such as 1,23 as 123.

## What's only tested
- Which text is a figure, where it begins and ends, and which figures are flagged. That includes that a name gets no flag.
- That each amount takes in its own currency, scale and sign, and that half of a pair isn't converted alone. Generated rows, footnotes, signs, scales, pairs, broken and wrapped numbers, short years, and names and other currencies beside figures are checked against what their writer meant, and generated text is searched for a triangle or digits that an amount left behind.
- That a year which is written both ways is found, and is converted or flagged whole. Generated dates in each form are checked against a model of the eras.
- Which text is a heading, a table or a number cell, that each number cell gets one record by its own table's heading, and which cells are flagged. Generated tables are compared with a slow model of the rules, and their output is pushed again to check that nothing is scaled twice. They're also read with their label words and 単位 spaced out.
- That a unit with a scale is flagged after 単位 and a colon, and one with a prefix in brackets and cells too, which is tried in generated surroundings. That a cell with a prefix is flagged under a scale, and that a cell gets a record with any sign that's known in prose.
- That the result doesn't depend on where chunks are cut, and that a figure isn't held longer than it needs to be within its line. After each chunk, the stream is compared with a fresh scan of all its input, with the usual tables and with generated ones.
- That a plain form doesn't run into its neighbors and come to mean something else.
- Which tables are refused, reading an era's days from its row, and that each of your currencies and eras is found.
- The Go package, figures and tables of a million characters, and that no call panics or hangs. The library checks its own positions in the text as it runs. If a call did panic, Go would get an error and that Normalizer would be closed.

The tests' text was written for them or generated. No real subsidiary's report has been tried.
