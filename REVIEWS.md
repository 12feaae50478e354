# Reviews

## 2027-01-07, at 39efaf1
Each example is a whole stream, pushed from Go to a release build with the sample tables. → stands for a tab, and ⏎ for a line break.

### What I tried
- About 500 texts by hand: dual years, signs, scales, rows, names beside figures, tables, and the gaps that README.md and NOTES.md name.
- 50,000 dual years built from a known answer, in each form and kind of numeral. All were converted or flagged rightly.
- 600,000 random texts, each pushed whole, a byte at a time and in random chunks. The cuts never mattered, and nothing panicked.
- 427 long runs of one piece, such as 100,000 brackets or amounts, and shorter ones a byte at a time. None was slow. 51 MB of the sample report took 6 s.
- A file cut short, a bad chunk, empty tables, eight goroutines at once, and 500,000 files through one Normalizer, whose memory didn't grow.

### Bugs, worst first
**1. A loss is recorded as a profit if its minus is typed as ー after a particle.**
- Input: `営業利益はー500万円でした`. It's the same after が or で, and with ｰ.
- Right: a flag of `unclear_sign`, as `営業利益ー500万円` gets. A Japanese keyboard's minus key gives ー, and a particle is what usually comes before an amount in a sentence. Rule 1 in NOTES.md says that an amount has its own sign, and "what only looks like a sign" is flagged. README.md's gaps for signs don't have this one.
- Got: `営業利益はー5000000円でした`, with a record of +5000000 JPY and no flag.

**2. Of two tables side by side, the left one takes the right one's unit.**
- Input: `（単位：千ドル）→→（単位：百万円）⏎米国売上→1,500→本社売上→12,345`
- Right: 1,500 is flagged or left alone, since it's under 千ドル. Rule 1 says that a cell's currency and scale are those of its own table's heading. NOTES.md does let a heading's first cell have other text, but here that text is a heading too.
- Got: `米国売上→1500000000円`, recorded as yen with no flag on the cell. 1.5 million dollars became 1.5 billion yen.

**3. A unit that's written with a prefix, as USD千 or 千US$ is, isn't seen as a unit.**
- Input: `（単位：百万円）⏎科目→本社→北米（千US$）⏎売上高→12,345→1,500`, and the same with `北米（USD千）`.
- Right: 1,500 is flagged `other_unit`, as it is under `北米（千USD）` and `北米（US$）`. The currency is in the tables and the unit is alone in round brackets, so neither of README.md's exceptions applies.
- Got: 1500000000円 with no flag. The label `北米（USD千）` also became `北米（USD1000）`.
- Input: `（単位：USD千）` and `（単位：US$百万）`.
- Right: they stay as written, since nobody wrote an amount. README.md warns only of scales other than the seven, and these are two of the seven.
- Got: `（単位：USD1000）` and `（単位：US$1000000）`, each with a record of that many dollars.

**4. A product's letter is read as an era if a space comes before it.**
- Input: `Model S 8年保証`, `シビック Type R 5年ローン`, `プラン S 3年契約` and `M&S 10年契約`.
- Right: each stays as written. NOTES.md says that an era's letter and a year are flagged if the letter may end a name, as `プランS 3年契約` is, and rule 5 says that names are safe.
- Got: `Model 1933年保証`, `シビック Type 2023年ローン`, `プラン 1928年契約` and `M&1935年契約`, each recorded as a date with no flag.

### For the owner to decide
Each of these could hurt a user, but may be what you want.

**Gaps that README.md didn't name,** or only implied:
- **A cell with a currency sign ignores its heading's scale.** `（単位：千ドル）⏎売上高→$1,500⏎原価→1,000` records 1,500 dollars of sales and 1,000,000 of costs, with no flag on either. Statements often put the sign on just their first and last lines. Should such a cell be flagged?
- **A file that ends inside a character blocks the next one.** Push `売上は3億円` less its last byte. `Finish` fails, `3億` is never returned, and the next file's valid text is refused with the old offset. Nothing drops the stream but a new Normalizer. README.md now says so.
- **A place's name or a length of time after a month becomes its day.** `平成10年4月　廿日市支店を開設` gives `1998年4月20日市支店を開設`, and `令和5年4月 3日間の休業` is recorded as 3 April. Only exempt words prevent it, and the sample has 四日市 and 八日市 but not 廿日市 or 十日町. `九州一円` likewise gives `九州1円`.
- **A column's label before its unit becomes an amount.** `FY2023 百万円` gives `FY2023000000円`, and `Q1 千円` gives `Q1000円`.
- **A unit in the cell to the right doesn't count.** Under 百万円, `12.5→％` gives 12500000円, and `12,345→千ドル` gives yen.
- **A label with a line break in it marks the wrong column.** Spreadsheets export one as `科目→金額→"前年⏎同期比"→備考`, and the 105.2 below it becomes 105200000円.
- **A word between a triangle and its amount drops the sign.** `▲税込5万円`, `△ 計5万円` and `△米$1,000` are recorded as positive.

**Gaps that README.md or NOTES.md names,** each of which I saw give a wrong record with no flag:
- Signs: `(1,234円)`, `営業利益は－ 500万円`, `100万円減` and `100万円（▲）` are positive.
- Currencies: `豪$1,000` and `HK $1,000` are US dollars, and `RMB ¥1,000` is yen.
- Wraps: `US$1,500⏎million` is 1500 dollars, `12 ⏎34万円` is 340000円, and `−⏎5万円` is positive.
- Tables: 14 under 店舗 and the date 23.3 become money, and so do the lines under `米国子会社（千米ドル）`, in yen.
- Half-width katakana: `百円ｼｮｯﾌﾟ` is rewritten though 百円ショップ is exempt, and a column under `北米（千ﾄﾞﾙ）` becomes yen.
- Others: `USD 1.5 T` is 1.5 dollars, `（注）２　百万円で表示` is 2000000円, and `R5.4.1.pdf` becomes `2023年4月1日.pdf`.
