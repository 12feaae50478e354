# Japanese Figure Normalizer
Japanese business reports write their figures in many ways. They mix full-width digits, kanji numerals, units such as 万 and 億, era years, and triangles for negative amounts. This library lets a Go program rewrite those amounts and dates in one plain form as the text streams in. It returns the normalized text, and a record of each change with its original wording. A figure that's malformed or ambiguous stays as it was, and is flagged.

| Written | Becomes |
|-|-|
| １２億３，４５６万７千円 | 1234567000円 |
| △１，２３４百万円 | -1234000000円 |
| US$1.5億 | US$150000000 |
| USD 1,000 JPY △145,000 | USD1000 -JPY145000 |
| 百二十三円四十五銭 | 123.45円 |
| 平成元年二月二十八日, R6.4.30 | 1989年2月28日, 2024年4月30日 |
| 令和5（2023）年4月1日, 2023年（令和5年）4月1日 | 2023年4月1日 for each |
| △1,234 in a table's cell, under （単位：百万円） | -1234000000円 |
| 三菱, 五十嵐, 三千五百人 | The same, as they have no currency or date |
| 1,23円, ３〜５億円, 数千万円, 令和5年2月29日 | The same, and each is flagged |

The library can still misread some text without flagging it, so read its [limits](#limits) before you rely on it. [NOTES.md](NOTES.md) has the finer rules.

## Build it and try it
The library is written in Stet. You need Stet, Go 1.21 or later, and a C compiler. Run these commands from this folder:

```sh
stet release --lib c figures.stet -o hosts/go/lib
(cd hosts/go/cmd/normalize && go run . testdata/tables.json < testdata/report.txt)
```

The second one prints a sample report in plain form, and writes its records to standard error as JSON. To check a change to the library, run `stet prove` and then `stet test --scripts`, which runs the Go tests too.

## Call it from Go
Once the library is built, make a Go module that uses the one in hosts/go. This makes one beside this folder:

```sh
library=$PWD/hosts/go
mkdir ../example && cd ../example
go mod init example
go mod edit -require figures@v0.0.0 -replace "figures=$library"
```

Save this there as main.go:

```go
package main

import (
	"figures"
	"fmt"
	"log"
)

func main() {
	normalizer, err := figures.New(figures.Tables{
		Eras:        []figures.Era{{Name: "令和", FirstDay: "2019-05-01"}},
		Currencies:  []figures.Currency{{Word: "円", Code: "JPY", Position: figures.Suffix}},
		ExemptWords: []string{"百円ショップ"},
	})
	if err != nil {
		log.Fatal(err)
	}
	defer normalizer.Close()

	show(normalizer.Push([]byte("百円ショップは△１億")))
	show(normalizer.Push([]byte("５千万円、令和五年四月")))
	show(normalizer.Finish())
}

func show(output figures.Output, err error) {
	if err != nil {
		log.Fatal(err)
	}
	fmt.Println(output.Text)
	for _, record := range output.Records {
		fmt.Println("  was", record.Original)
	}
}
```

Then `go run .` prints this. Each figure is held back until its ending is clear.

```text
百円ショップは
-150000000円、
  was △１億５千万円
2023年4月
  was 令和五年四月
```

- **You supply the tables.** No era or currency is built in. [tables.json](hosts/go/cmd/normalize/testdata/tables.json) is a set to start from, and the examples on this page use it.
- **A chunk may end anywhere,** even inside a character. Call `Finish` at the end of each file. If it succeeds, the next `Push` begins a new one.
- **The text has to be UTF-8,** so convert Shift JIS first. Any other chunk is refused whole, with the offset where its first bad character begins.
- **A record has an exact amount with its currency's code, a date, or a flag.** It also has its byte offsets in the input and in the output. A figure that was already plain gets no record.

There's no limit on a figure's size. On text that's dense with figures, the library handles about 10 MB a second on one core. It holds only the current chunk and any unfinished figure or row of amounts. In a table it also keeps the heading's unit, the current cell, and which columns are marked.

### Flags
A flag says why a figure was left as it was.

| Flag | Examples |
|-|-|
| `malformed_number` | 1,23円, 1'234円, 3万2億円, 007円 |
| `range` | 3〜5万円, 二、三万円, 令和3年〜5年, 令和5年度及び6年度, 令和3（2021）年〜5（2023）年, 145円20銭〜30銭 |
| `vague_number` | 数百万円, 100万余円, 二三万円, 〇〇円 |
| `unclear_edge` | 1 234円, 北陸十万円, $5M, US$1,500 Million, 10 USD 1,500, USD 3ヶ月物, ¥7,500　万博会場, the 百万円 of (1,234)百万円の, the rest of a wrapped amount |
| `unclear_sign` | ▼5万円, Δ5万円, the ー5万円 of 利益はー5万円, ±5万円, △▲5万円, 5万円▲, △ and 5万円 with a tab between |
| `unit_heading` | (単位：百万円), 単位：億円, （単位：千万円、％）, （千US$）, USD百万 |
| `two_currencies` | $5円, CNY ¥1,000, ¥1,000 (CNY) |
| `no_such_date` | 2023年2月29日, 令和5（2024）年 |
| `outside_era` | 令和元年4月, 昭和65年, 平成35（2023）年 |
| `missing_era` | 23年4月, 同25年, 4年度, 2566年4月1日 |
| `span_of_years` | 昭和50年代, 昭和50年台, 平成30年間 |
| `lunar_calendar` | 明治5年12月2日 |
| `overlaps_exempt_word` | 均一百円, if 均一 is exempt |
| `other_unit` | A number cell to the right of or below 構成比, 従業員数 or 北米（USD） |
| `unclear_cell` | A number cell such as (120), 1,23, ※1 650, Δ58, 2023 or 2023.3, or $1,500 under a scale |

### Tables from a spreadsheet
Where tabs part the cells of a report's table, a bare number is read in the unit of that table's heading. Here → stands for a tab:

```text
損益計算書（単位：百万円）       損益計算書（単位：百万円）
科目→金額→構成比                 科目→金額→構成比
売上高→12,345→100.0              売上高→12345000000円→100.0
営業損益→△ 58→0.5                営業損益→-58000000円→0.5
```

That's only done if your tables have `LabelWords`, which mark a count or a rate, as 比 and 員数 do. A number to the right of such a word or below it is flagged, as 100.0 and 0.5 are here. A converted cell's record has a `Heading`, with a copy of the unit's wording and its offset in the input.

## Limits
In each case below, the library gets a figure wrong or misses it, and doesn't flag it. In the examples, → stands for a tab and ⏎ for a line break.

### Signs
- An amount is recorded as positive if a word parts it from its sign, as in ▲税込5万円, △米$1,000 and △USD $1,000. So it is after most brackets, as in △【500万円】, △約（500万円） and (-)US$1,000.
- It's positive after a hyphen and a space, as in － 500万円, after − and a tab, and after a sign that has an invisible variation selector.
- It's positive if the loss is shown around it or after it, as in (1,234円), 100万円減, 100万円Δ and 100万円（▲）. After katakana, ー is a long vowel, so コストー500万円 is positive too.
- The top of a range is recorded as negative if a word or a bracket comes before its dash, as in 500万円以上－1,000万円未満.

### Scales and ranges
- A scale is dropped if it comes before a prefix, as in 千US$1,500. So is one in brackets that aren't round or that hold more than it, as in USD 1,500［千］, USD 1,500（ 百万 ） and US$1,500（百万ドル）.
- A letter isn't taken for a scale in USD 1.5 T, USD 1,500 (M) or 1,500ドル M.
- The ends of a range don't share a scale if each has a currency, so the first end of $3〜$5万 stays 3 dollars.
- Half of a range is converted if its link isn't known, as in 100─200億円 (with U+2500), 3、または5億円 and 3〜およそ5億円.
- A stated unit may be read as an amount if its scale is unusual, as in （単位：10億円） and （単位：十万円）, or if it comes second, as in （単位：円、千万円）.

### Currencies
- A word that your tables lack casts no doubt, so 豪$1,000, HK $1,000 and $1,000 CAD are US dollars, and RMB ¥1,000 is yen. List each kind of dollar or yen that your reports use.
- A listed word is missed if a tab, a colon or a bracket comes between it and the amount after it, as in CNY：¥1,000 and （CNY）¥1,000.
- A prefix takes whatever number follows it. So 1,500€ 12台 has 12 euros, and the Windows path C:¥資料¥２０２３ has 2023 yen.
- Your tables may leave a currency's code empty, and all such words then count as one currency.

### Names and other words beside a figure
Listing such a word as exempt protects it, as the sample tables do for 万が一 and 四日市.
- A name that looks like a figure is rewritten, as in 九州一円, 明治 3年連続増益 and ファームウェアR2.1.3. That includes a file's name or a URL, such as R5.4.1.pdf.
- A letter after a space, & or / is taken for an era, as in Model S 8年保証, M&S 10年契約 and B/S 5年推移.
- The start of the next word may be taken for a unit, as in ¥7,500万博会場, ¥500 兆しがある and US$100京セラ. It may be taken for a currency, as in 1,200　ユーロ圏 and 500万円　2 銭高組, or for a day, as in 平成10年4月　廿日市支店 and 令和5年4月 3日間.
- The number of a column, a section or a footnote may become part of an amount, as in FY2023 百万円, １　ドルの動向 and （注）２　百万円で表示.
- Katakana match only in the width that you listed. So 百円ショップ doesn't protect 百円ｼｮｯﾌﾟ, and ドル isn't found in 北米（千ﾄﾞﾙ）.

### Damaged or withheld numerals
- Part of a numeral is recorded as all of it if it has a stray space, as in 1 ,234万円, 1 . 5億円 and 令和５年１ ２月１日. So it is if the rest is a look-alike from a PDF, as the radicals ⼆ and ⼗ are in ⼆⼗五万円.
- Some vague or withheld amounts are recorded as exact ones, as in 数１０億円, ○千億円 and ¥1,234,●●●.

### Wrapped lines
Join wrapped lines before you push them, if you can. Many wraps are flagged, but these aren't:

| Wrap | Example | What's recorded |
|-|-|-|
| After a prefix and some digits | ¥1,234⏎,567, US$1,500⏎million, US$1,500⏎百万 | The first line's amount |
| With a space or a form feed beside the break, or a blank line | 12 ⏎34万円, 12⏎⏎34万円 | 34万円 |
| After a kanji digit | 三⏎五万円 | 五万円 |
| Between an amount and its minus or its closing triangle | −⏎5万円, 5万円⏎▲ | A positive amount |
| Inside a prefix, or after another currency's word | HK⏎$1,000, CNY⏎¥1,000 | US dollars, or yen |
| Before hundredths | 1,234円⏎50銭 | 1,234円 |
| Between digits and their suffix, after a prefix, or inside a suffix | 1,234⏎円, 百二十五⏎円, $⏎1,000, 5万ド⏎ル | Nothing |
| Between a unit and an indented suffix | 1,234百万⏎　円 | Nothing |
| Inside a date | 2023年1⏎２月1日, 令和⏎5年 | 2月1日, or nothing |

A form feed at the start of a line also hides a unit or a triangle that ends the line before.

### Dates
- Any year from 1000 to 2199 with no era is taken for a Western one, as in ヒジュラ暦１４４５年 and ２０００年の歴史.
- A short year that no link joins to an era's year loses that era before a plain 年 or before 年度目. So 令和3年 4年 becomes 2021年 4年, and 4年度目的 isn't flagged.
- A range across two eras is half converted if its years share a 年, so 平成30〜令和2年度 becomes 平成30〜2020年度.
- A year with unusual brackets before its 年 is passed by, as in 令和5（23）年, 令和5［2023］年 and 2023（同5）年. A month and a day after one are recorded with no year.
- A short date that ends in 日 gets a second one, so R5.4.1日現在 becomes 2023年4月1日日現在. Its record is right.

### Cells that wrongly become money in the heading's unit
- A count or a rate does if it has no label word, so 14 under 店舗 in a table of 千円 becomes 14000円. List the words that your reports use.
- A date may if it looks like any other number. So 23.3 and 230401 do, though 2023.3 is flagged.
- A number does if its own unit is one that your tables lack, such as （千株） or （バーツ）, or one that no heading could have, such as （10億円） or （円/ドル）. So it does if that unit isn't alone in its cell or in round brackets.
- A label word or another unit marks only the rest of its own line and column. It doesn't reach the cell to its left, as in 12.5→％, the other cells that a merged cell covered, or the lines under a subheading such as 米国子会社（千米ドル）. A label with a line break in it marks the wrong column.
- If two headings share a line, the table on the left takes the unit of the one on the right.

### Tables that aren't read
A table's bare numbers get no record in these cases:
- It's set out with spaces, commas or ruled lines.
- Its heading has no 単位 and colon, or has more than a unit, as （単位：千円、％） does.
- Its heading's unit has no suffix from your tables, as in （単位：千バーツ） and （単位：US$百万）.
- Its heading has text after it on its line, or before it in any cell but the first, as in 科目→金額（単位：千円）.
- A line with no tab, such as a date, parts it from its heading. The rest of a table isn't read after such a line, a blank line or a 単位 either.

In such a table, and in the first cell of any table's line, $1,500 is recorded as 1500 dollars whatever the heading's scale is.

## What's proved
These hold for any tables and any text, however it's cut into chunks, in each call that returns. The claims are in [figures.stet](figures.stet).
- **Nothing is lost, and nothing changes without a record.** Each byte that you push is accounted for in the output of that call or a later one, once `Finish` has succeeded. The output differs from the input only where a record says so, and each record's offsets and wording are right. A flagged figure is unchanged.
- **A recorded amount is exactly what its original wording says,** at any size. That covers its digits, the power of each unit, its decimals, any 銭, its sign and its currency. The wording has nothing else in it but spaces.
- **A converted cell is worth exactly its number in the unit that its record gives,** and that unit is in the input, at the record's offset for it.
- **A cell isn't converted if its wording may be a date,** as 2023, 2023.3 and 20230301 may. [NOTES.md](NOTES.md#number-cells) lists the forms.
- **A recorded date is the one that its original wording gives.** An era's year becomes the right Western year, and only if that date existed in that era. If the year is written both ways, the two agree. A year with no era is recorded only if it's from 1000 to 2199.
- **A record and its replacement say the same thing.** An amount's replacement is the record's own sign and digits, with its currency spelled as in your tables. A date's is the record's year, month and day.
- **Nothing is rewritten unless it has 年, 月, or a currency or an era from your tables.** A cell's currency is in its unit.
- **No rewrite touches an exempt word,** even one that begins in an earlier chunk or ends in a later one. Its digits may be in either width. That its Latin letters and signs may be too is only tested.
- **Text isn't held back past a 。 or the end of a line.** There are two exceptions: a line that ends in 万, 億, 兆 or a comma, where a numeral may be wrapped, and tables that have a word with a 。 in it.
- **A chunk is refused exactly when the stream can't be UTF-8 with it added.** The error has the offset of the first bad character, and the stream is as it was.
- **`Finish` fails only if the file ends inside a character.** The stream then stays open, so what's held isn't returned, and the next file's text is refused. Use a new Normalizer.

Those proofs stop short in four ways. The tests below try each, but they don't rule out the [limits](#limits) above.
- They judge a record by its own wording. They don't show that it took in the whole figure or cell, such as a sign before it or a "million" after it. Nor do they show that the writer meant a figure, and not a name or a unit.
- They don't show that a cell's unit is the heading of the cell's own table.
- They'd allow flagging a good figure, or passing any figure by with no flag. The calendar check alone is proved to accept every real date of an era from 1873 on.
- They'd allow reading a malformed numeral at face value, such as 1,23 as 123.

## What's only tested
- **Finding and flagging figures is only tested.** That covers which text is a figure, where it begins and ends, which flag it gets, and that a name gets none.
- **That an amount takes in its own currency, scale and sign is only tested,** as is that half of a pair isn't converted alone. Generated rows, footnotes, signs, scales, pairs, wrapped numbers, short years and names are checked against what their writer meant. Generated text is also searched for a triangle or digits that an amount left behind, and for a plain form that runs into its neighbors.
- **Finding a year that's written both ways is only tested.** Generated dates in each form are checked against a model of the eras, and have to be converted or flagged whole.
- **Finding headings, units, tables and number cells is only tested,** as is that each number cell gets one record by its own table's heading. Generated tables are compared with a slow model of the rules, and their output is pushed again to check that nothing is scaled twice.
- **That the result doesn't depend on where chunks are cut is only tested,** as is that a figure isn't held longer than it needs to be within its line. After each chunk, the stream is compared with a fresh scan of all its input, with the usual tables and with generated ones.
- **Checking your tables is only tested.** That covers which tables are refused, reading an era's days from its row, and that each of your currencies and eras is found.
- **The Go package is only tested,** as is that no call panics or hangs, even on figures and tables of a million characters. The library checks its own positions in the text as it runs. If a call did panic, Go would get an error and that Normalizer would be closed.

The tests' text was written for them or generated. No real subsidiary's report has been tried.
