# Reviews
Each review describes the commit that it names. These findings have since been fixed, within the limits that README.md gives:
- From the first, bugs 1 and 3, and the cell with a currency sign.
- From the second, bug 1, and the label that's spaced out.

## 2027-01-07, at 39efaf1
Each example is a whole stream, pushed from Go to a release build with the sample tables. → stands for a tab, and ⏎ for a line break.

### What I tried
- About 500 texts by hand: dual years, signs, scales, rows, names beside figures, tables, and the gaps that README.md and NOTES.md name.
- 50,000 dual years built from a known answer, in each form and kind of numeral. All were converted or flagged rightly.
- 600,000 random texts, each pushed whole, a byte at a time and in random chunks. The cuts never mattered, and nothing panicked.
- 427 long runs of one piece, such as 100,000 brackets or amounts, and shorter ones a byte at a time. None was slow. 51 MB of the sample report took 6 s.
- A file cut short, a bad chunk, empty tables, eight goroutines at once, and 500,000 files through one Normalizer, whose memory didn't grow.

### Bugs, worst first
**1. A loss is recorded as a profit if its minus is typed as ー after a particle.**
- Input: `営業利益はー500万円でした`. It's the same after が or で, and with ｰ.
- Right: a flag of `unclear_sign`, as `営業利益ー500万円` gets. A Japanese keyboard's minus key gives ー, and a particle is what usually comes before an amount in a sentence. Rule 1 in NOTES.md says that an amount has its own sign, and "what only looks like a sign" is flagged. README.md's gaps for signs don't have this one.
- Got: `営業利益はー5000000円でした`, with a record of +5000000 JPY and no flag.

**2. Of two tables side by side, the left one takes the right one's unit.**
- Input: `（単位：千ドル）→→（単位：百万円）⏎米国売上→1,500→本社売上→12,345`
- Right: 1,500 is flagged or left alone, since it's under 千ドル. Rule 1 says that a cell's currency and scale are those of its own table's heading. NOTES.md does let a heading's first cell have other text, but here that text is a heading too.
- Got: `米国売上→1500000000円`, recorded as yen with no flag on the cell. 1.5 million dollars became 1.5 billion yen.

**3. A unit that's written with a prefix, as USD千 or 千US$ is, isn't seen as a unit.**
- Input: `（単位：百万円）⏎科目→本社→北米（千US$）⏎売上高→12,345→1,500`, and the same with `北米（USD千）`.
- Right: 1,500 is flagged `other_unit`, as it is under `北米（千USD）` and `北米（US$）`. The currency is in the tables and the unit is alone in round brackets, so neither of README.md's exceptions applies.
- Got: 1500000000円 with no flag. The label `北米（USD千）` also became `北米（USD1000）`.
- Input: `（単位：USD千）` and `（単位：US$百万）`.
- Right: they stay as written, since nobody wrote an amount. README.md warns only of scales other than the seven, and these are two of the seven.
- Got: `（単位：USD1000）` and `（単位：US$1000000）`, each with a record of that many dollars.

**4. A product's letter is read as an era if a space comes before it.**
- Input: `Model S 8年保証`, `シビック Type R 5年ローン`, `プラン S 3年契約` and `M&S 10年契約`.
- Right: each stays as written. NOTES.md says that an era's letter and a year are flagged if the letter may end a name, as `プランS 3年契約` is, and rule 5 says that names are safe.
- Got: `Model 1933年保証`, `シビック Type 2023年ローン`, `プラン 1928年契約` and `M&1935年契約`, each recorded as a date with no flag.

### For the owner to decide
Each of these could hurt a user, but may be what you want.

**Gaps that README.md didn't name,** or only implied:
- **A cell with a currency sign ignores its heading's scale.** `（単位：千ドル）⏎売上高→$1,500⏎原価→1,000` records 1,500 dollars of sales and 1,000,000 of costs, with no flag on either. Statements often put the sign on just their first and last lines. Should such a cell be flagged?
- **A file that ends inside a character blocks the next one.** Push `売上は3億円` less its last byte. `Finish` fails, `3億` is never returned, and the next file's valid text is refused with the old offset. Nothing drops the stream but a new Normalizer. README.md now says so.
- **A place's name or a length of time after a month becomes its day.** `平成10年4月　廿日市支店を開設` gives `1998年4月20日市支店を開設`, and `令和5年4月 3日間の休業` is recorded as 3 April. Only exempt words prevent it, and the sample has 四日市 and 八日市 but not 廿日市 or 十日町. `九州一円` likewise gives `九州1円`.
- **A column's label before its unit becomes an amount.** `FY2023 百万円` gives `FY2023000000円`, and `Q1 千円` gives `Q1000円`.
- **A unit in the cell to the right doesn't count.** Under 百万円, `12.5→％` gives 12500000円, and `12,345→千ドル` gives yen.
- **A label with a line break in it marks the wrong column.** Spreadsheets export one as `科目→金額→"前年⏎同期比"→備考`, and the 105.2 below it becomes 105200000円.
- **A word between a triangle and its amount drops the sign.** `▲税込5万円`, `△ 計5万円` and `△米$1,000` are recorded as positive.

**Gaps that README.md or NOTES.md names,** each of which I saw give a wrong record with no flag:
- Signs: `(1,234円)`, `営業利益は－ 500万円`, `100万円減` and `100万円（▲）` are positive.
- Currencies: `豪$1,000` and `HK $1,000` are US dollars, and `RMB ¥1,000` is yen.
- Wraps: `US$1,500⏎million` is 1500 dollars, `12 ⏎34万円` is 340000円, and `−⏎5万円` is positive.
- Tables: 14 under 店舗 and the date 23.3 become money, and so do the lines under `米国子会社（千米ドル）`, in yen.
- Half-width katakana: `百円ｼｮｯﾌﾟ` is rewritten though 百円ショップ is exempt, and a column under `北米（千ﾄﾞﾙ）` becomes yen.
- Others: `USD 1.5 T` is 1.5 dollars, `（注）２　百万円で表示` is 2000000円, and `R5.4.1.pdf` becomes `2023年4月1日.pdf`.

## 2027-01-07, second review, at 9bbc21b
This looks where the review above didn't, and repeats none of its findings. The examples were run and are written in the same way.

### What I tried
- About 700 texts by hand: words that begin with a unit, ranges, each kind of bracket, damage from PDFs and OCR, spaced labels, other line endings, and tables with ten more currencies.
- About 250 more in a later session, which also ran the examples below again, whole and a byte at a time: words that begin with a currency, vague and withheld digits, Windows paths, and ranges across two eras.
- 200,000 amounts of up to 52 digits in five styles, built from a known answer. Each was exact, apart from 289 that were flagged, such as those with the exempt 万一 in them.
- Every day of each sample era's years, up to 2059, in kanji and in the short form. All 385,698 were converted or flagged rightly.
- 1,500,000 random texts, with their output pushed again. It changed for 26, where a figure that was first left as written was then converted. Nothing was scaled twice.
- 200,000 exempt words with 5,000 currencies and label words, and a table of 16,000 columns. Neither was slow.

### Bugs, worst first
**1. A price is multiplied by 10,000 if the next word begins with 万.**
- Input: `入場料 ¥7,500　万博会場で支払う`. It's the same in `保険料 ¥3,000 万が一に備える` and `¥3,000　万代支店`.
- Right: 7500 yen, or a flag of `unclear_edge`, as `¥3,000　千葉支店` gets. Rule 1 in NOTES.md says that an amount has its own scale, and rule 5 that names are safe.
- Got: `入場料 ¥75000000博会場で支払う`, with a record of 75000000 JPY and no flag. The word has lost its first character.
- Other units do it before kana: `US$100京セラ` gives `US$1000000000000000000セラ`.

**2. The top of a range is recorded as negative if a word or a bracket comes before the dash.**
- Input: `500万円以上－1,000万円未満`, `月額30万円（税込）－50万円（税込）` and `1,000円／個－1,200円／個`.
- Right: both ends are positive, as in `30万円－50万円`, or the second is flagged, as in `1,000円／kg－1,200円／kg`. Nobody wrote a negative, and rule 4 flags what can be read in two ways.
- Got: `5000000円以上-10000000円未満`, with a record of -10000000 JPY and no flag. The others record -500000 and -1200.

**3. A loss is recorded as a profit if any bracket but a round one follows its triangle.**
- Input: `営業損益は△【500万円】`, `△［500万円］` and `△「500万円」`. So is `△約（500万円）`, though its bracket is round.
- Right: a flag of `unclear_sign`, as `△（5万円）` gets. NOTES.md says that a sign is flagged if 約 "or an opening bracket parts" it from its amount, and says "round" wherever it means only those.
- Got: `営業損益は△【5000000円】`, with a record of +5000000 JPY and no flag.

**4. A scale in brackets after an amount is dropped if it names its currency.**
- Input: `US$1,500（百万ドル）` and `¥1,500（千円）`. So is that of `USD 1,500［千］`.
- Right: the amount is flagged, as in `US$1,500（百万）`. NOTES.md says "An amount is flagged before a scale in brackets", and itself calls 百万円 a scale.
- Got: a record of 1500 USD for 1.5 billion dollars. The 百万ドル has a separate `unit_heading` flag, as any table's unit has, but the amount has none.
- `USD 1,500 (M)` and `USD 1,500（ 百万 ）` record 1500 dollars too, with no flag at all.

**5. A count becomes money if a space and a word that begins like a currency follow it.**
- Input: `販売台数は米国 1,200　ユーロ圏 3,400`, `社員数 1,200　ドルトムント支店` and `来場者 3万　円山公園`.
- Right: each stays as written, as `販売台数は米国 200　ユーロ圏 3,400` does, with a flag of `unclear_edge`. Nobody wrote an amount, and rule 5 says that names are safe.
- Got: `販売台数は米国 1200ユーロ圏 3,400`, with a record of 1200 EUR and no flag. The others record 1200 USD and 30000 JPY.
- Input: the numbered list `1 大林組 500万円　2 銭高組 300万円`.
- Right: the first amount is 5000000 yen, or is flagged, and the name 銭高組 stays.
- Got: `1 大林組 5000000.02円高組 3000000円`, with no flag. `100万ドル　2 セントラル硝子` in such a list gives `1000000.02ドルラル硝子`.

**6. Part of a numeral is recorded as all of it, if the rest is a look-alike from a PDF.** Text that's copied from a PDF often has the radicals ⼆ (U+2F06), ⼋ (U+2F0B) and ⼗ (U+2F17) in place of 二, 八 and 十.
- Input: `⼆⼗五万円`, `金⼋千万円` and `令和五年⼗二月一日`.
- Right: 250000 yen, 80000000 yen and 1 December 2023, or a flag for each. Rules 1, 2 and 4 allow nothing else, and README.md's gaps don't have this one.
- Got: records of 50000 yen, 10000000 yen, and 2023 and then 1 February, with no flag.

**7. Half of a range is converted if its dash is ─ (U+2500),** which looks like ― and is often typed for it.
- Input: `純利益は100─200億円` and `US$1,000─2,000万`.
- Right: each stays as written and is flagged `range`, as `100―200億円` is. NOTES.md says so of numbers joined by a dash "or the like".
- Got: `純利益は100─20000000000円`, and a record of 1000 USD where 10 million was meant, with no flag. `3、または5億円` and `3〜およそ5億円` lose their shared 億 too.

**8. A vague or withheld amount is recorded as an exact one.**
- Input: `損失は数１０億円に上る`, `何100万円` and `1億数1000万円`.
- Right: a flag of `vague_number`, as `数十億円` and `1億数千万円` get. They mean the same, and rule 1 says that a recorded amount is one that the writer wrote.
- Got: `損失は数1000000000円に上る`, with a record of exactly 1000000000 JPY and no flag. The last records 10000000 yen for more than 100 million.
- Input: `契約額は○千億円です`, and the same with `○百億円` or `○十万円`.
- Right: a flag, as `○千万円` and `○十億円` get.
- Got: `契約額は○100000000000円です`, with a record of that many yen and no flag. `¥1,234,●●●` likewise records 1234 yen, and `1●0万円` records 0.

**9. An era's letter is found after a slash.** This is close to the first review's bug 4, but has no space before the letter.
- Input: `A/R 1年超の残高` and `B/S 5年推移`, which are about receivables and a balance sheet.
- Right: each stays as written, as `Type-H 10年保証` does.
- Got: `A/2019年超の残高` and `B/1930年推移`, each recorded as a date with no flag.

**10. A short date that ends in 日 gets a second one.**
- Input: `R5.4.1日現在`.
- Right: `2023年4月1日現在`, or a flag.
- Got: `2023年4月1日日現在`. The record's date is right.

### For the owner to decide
README.md names none of these, or only implies it. Each gives a wrong or partial record with no flag on it.
- **A label that's spaced out isn't seen,** though statements often space theirs. Under 千円, the 100 below `数　量` becomes 100000円, and so does one beside `従　業　員　数`. A second heading such as `（単　位：百万円）→` doesn't end the table either, so its cells are read in the first one's 千円.
- **A column's own unit is missed unless a heading could have it.** Under 百万円, 12 below `中計（10億円）` becomes 12000000円, and 145.2 below `為替（円/ドル）` becomes 145200000円. So are `（1,000ドル）` and `円　銭` missed.
- **A stray space in a numeral leaves part of it recorded.** `1 ,234万円` records 2340000 yen, `1 . 5億円` 500000000, `1 0 0 万円` 0, and `¥1,234 ,567` 1234. `令和５年１ ２月１日` records 1 February. The first could be flagged, as `1, 234万円` is, but the others may be two numbers.
- **A page break hides a wrap.** With a form feed at the start of the second line, as PDF tools write, `1億⏎5000万円` records 50000000 yen, and `△⏎5万円` is positive. Both are flagged without it.
- **A scale before a prefix is dropped.** `千US$1,500` records 1500 dollars, though `千USD 1,500` is flagged.
- **A sign or a currency in brackets before an amount is dropped.** `(-)US$1,000` is positive, and `（CNY）¥1,000` is yen.
- **A company named like an era gives a date.** `明治 3年連続増益` becomes `1870年連続増益`.
- **A section's number becomes an amount.** `１　ドルの動向` becomes `1ドルの動向`, recorded as one dollar.
- **A currency with no code is accepted.** Its records have an empty currency, and two such words count as the same one, so `$5万円` is converted.
- **A Windows path's ¥ is read as yen.** `C:¥資料¥２０２３０４０１¥報告.xlsx` records 20230401 yen, and `C:¥営業¥一ノ瀬¥見積.xlsx` becomes `C:¥営業¥1ノ瀬¥見積.xlsx`.
- **A prefix that's written after its number takes the next number.** `1,500€ 12台` records 12 euros.
- **An invisible variation selector hides a sign.** `▲500万円` with U+FE0E after its triangle is positive, and so is `➖500万円` with the U+FE0F that an emoji may have.
- **A version becomes a date.** `ファームウェアR2.1.3` becomes `ファームウェア2020年1月3日`.
- **A range across two eras is half converted** if its years share a 年. `平成30〜令和2年度` becomes `平成30〜2020年度`, and its first year has no record.
