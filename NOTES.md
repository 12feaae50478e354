# Notes

## Rules that must always hold
README.md's limits are the known cases where the library falls short of these.
1. **A recorded amount is one that the writer wrote,** to the last digit and with its own currency, scale and sign, however large it is. A number cell's currency and scale are those of its own table's heading.
2. **A converted date is the date that was written,** and is one that existed in its era.
3. **Nothing is lost, and nothing changes without a record.** Putting each record's original wording back gives the input, byte for byte.
4. **A figure that's malformed, or can be read in two ways, stays as it was,** and is flagged. No part of it is rewritten.
5. **Names are safe.** Numerals with no currency or date beside them are left alone, unless they're a table's number cell. An exempt word is never rewritten.
6. **It doesn't matter where the stream is cut.** Any chunks give the same text and the same records, and a figure is held only until its ending is clear. No sentence or line is held back, however long a table is.
7. **Every number cell of a table gets one record, unless it's exempt.** That's a flag, or exactly its number times its table's unit. No heading reaches beyond its table.
8. **Nothing is scaled twice,** even if the output is pushed again.
9. **A cell that may be a date is never recorded as an amount.** Number cells, below, says which may be.
10. **Under a heading with a scale, a number cell that's just a prefix and a number is never recorded as an amount.** That reaches neither a line's first cell nor a table that isn't read.

## Other rules
A *scale* is 千, 万, 百万, 千万, 億, 十億 or 兆. Spaces of any width, or of none, count alike, and inside a figure they're dropped. The plain form keeps a currency's word on its own side of the number, spelled as its table first spells it.

### Numerals
- Units go up to 極 (10^48), and any number of digits may come before one. Those above it, such as 無量大数, are flagged as vague.
- Decimal places that no unit uses up are kept, so 1.50ドル keeps its zero.
- A point is always a decimal point, and a comma always separates thousands. ・ is a point only between kanji digits.
- 廿 and 卅 are twenty and thirty, and are flagged straight after a digit, as in 三廿円.
- Two kanji digits in counting order, as in 二三万円, may be a guess, and are flagged. In a date they're just digits.
- A numeral with spaces is flagged unless they stand wherever digits meet a unit, as in 1 億 2,000 万円.
- A word for hundredths counts only after an amount whose suffix is in the same currency.

### Ranges and lists
- Numbers that a link joins are one figure, and are flagged whole if they share a currency, even if they're hundredths. 1万円〜2万円 is two amounts.
- A *link* is a dash (-, −, U+2010 to U+2015, ﹣, ➖, ー or ｰ), one of 〜 ~ ∼ / 、 ､ ・ ･ · ‧ ∙ → ⇒, a conjunction, or から, ないし, 乃至, または, 又は, 分の, か, と or や.
- The *conjunctions* 及び, および, 並びに, ならびに, もしくは, 若しくは and あるいは leave two complete figures apart, as in US$1.5億および2,500万ユーロ. They're one flagged figure if the first may share the second's unit in the same currency, as in $3及び5億ドル, or its 年 or 月.

### Signs
- △, ▲, -, − and マイナス mean negative, even though some newspapers use △ for a rise. △0百万円 becomes -0円, as it stands for a small loss.
- ▽, ▼ and what only looks like a sign or goes both ways are flagged with their amount, as Δ, ⊿, ﾏｲﾅｽ, ± and +/- are. So are ー and ｰ, unless they follow katakana.
- A sign is flagged with its amount if a second sign parts them. So it is if they're parted by a round opening bracket, by 約, およそ, おおよそ or 金, or by the bracket and then the word, with or without a second sign, as in △約▲5万円.
- An amount is flagged if tabs or a line break part it from a triangle or マイナス before it. Across tabs, with or without spaces, the record has the sign too.
- An amount is flagged if △, ▲, ▽ or ▼ comes straight after it, whatever follows. No other mark counts there, nor does one after a space.
- Straight after a number, an amount or a flagged unit, any dash but − is punctuation. After a Latin letter or a date, a hyphen is flagged with its amount. So it is after a wrapped or exempt currency that ends as a date may, such as 円(年).

### Where an amount begins and ends
- An amount is flagged if thousand, million, billion, trillion, lakh or crore in any capitals, or mn or bn, follows its number or its suffix, even after a tab, a hyphen or a round opening bracket. So it is if K, M, MM, MN, B, BN, mil, bil, mln, bln, tn, trn, Mio or Mrd follows as a whole word in any capitals, with no letter or digit after it, unless its suffix is in kanji or kana, as in 500万円 B社.
- An amount is flagged before round brackets that hold just a scale, with no space or currency, such as （百万）.
- A number is flagged with its suffix if an English scale or a vague word parts them, as in 1.5 million USD and 100万余円.
- An amount with no suffix is flagged straight before a common counter, as in USD 2件, or if its numeral may go on after spaces, as in $5　　百万. So it is if it ends in a space and just 万, 億 or 兆, and a kanji comes straight after that, as in ¥7,500　万博会場 or even ¥500 万以上.
- One or two digits, spaces, and 千, 百万 or 十億 with a currency are flagged `unclear_edge` if 未満 or 単位 follows at once, since the digits may be a footnote's number.
- A line break ends a numeral, except after 万, 億, 兆 or a thousands comma, where one that goes on is flagged.
- An amount with no sign or prefix is flagged if it may be the rest of an earlier number:
  - Across spaces or line breaks, that's one that begins with a unit after any number, any amount after an unfinished number such as 12億 or 3〜, and one that fills a short group, as 34万円 does after 1,2.
  - Where a line ends in an Arabic digit, or in one and a point, it's one whose Arabic digits begin the very next line with no indent, or follow a comma that begins it.
  - After a number in brackets or in the cell before, or a withheld one such as ○○ or XX, it's a scale such as 百万円.
- Where a line ends in a number with a unit, such as 45,678千 or 12億3,456, a suffix that begins the next line is flagged, unless it's the prefix of a number there. The record has just the suffix.

### Currencies and rows
- An amount is flagged if a word that the tables give only to other currencies stands before its prefix, with at most spaces and a sign between, or alone in round brackets after it, with at most spaces between. A word for hundredths counts too. One that has a number of its own doesn't, nor does the end of a longer katakana or Latin word, and a prefix that the tables list whole wins. The end of a kanji word does count, so 金銭 $5,000 is flagged.
- A suffix that contradicts or repeats its number's prefix isn't surely that number's own. So both amounts of CNY ¥1,000 CNY ¥2,000 are flagged.
- A *row* is two or more numbers that are joined by words which the tables allow on either side, such as USD, with at most spaces and a sign between. A date and a numeral within an exempt word aren't numbers of a row.
- A word that has only one side, such as 円, $ or 銭, can only begin or end a row. So in 1万円 10 USD 1,500, the 1万円 is converted and the rest is flagged.
- If a row begins with a currency and ends with a number, each word belongs to the number after it. If it begins with a number and ends with a currency, each belongs to the number before it. Any other row is flagged whole, and so is one where a sign parts a word from its number, as in 1 △USD 2 USD.

### Dates
- With no era, a date is a year of four digits, a year and a month, a month and a day, or a month in Arabic digits. So 三年, 五月 and 5日 are left alone, as is 2023/4/1, which may be a code, an address or part of a URL.
- A year of 2200 or more with no era is flagged, even if it's already plain, as in 3000年の歴史. So is an era's year of 1000 or more, as 令和2023年 is a slip.
- 平成35年, which old contracts use, is flagged if the table gives 平成 a last day, and otherwise converted.
- A date ends before 度, or before a range of months or days. So 令和5年度 becomes 2023年度, and 令和5年4〜6月 becomes 2023年4〜6月. Each record has just the year.
- 元 or a number below 100 with no era is flagged before 年度, unless 第 comes before it, with at most one space, or 目 straight after that doesn't begin 目標. A range or a list that ends in one, such as 4・5年度, is flagged whole.
- An era's short form needs three parts with points or slashes, as in R5.4.1. It's flagged if its day may end in the next word, as in R5.4.2十勝支店.
- An era's letter and a year with no month are flagged straight after katakana, or after a Latin letter and - or _, as in プランS 3年契約 and Type-H 10年保証.
- An era's year that's a multiple of ten is flagged before 年台, as any is before 年代. Others are converted, as in 令和5年台風7号.
- An era's date is flagged with a short year that's joined to it by a link, より or a comma. A word such as 度, 上期, 第1四半期, 末 or （土） may stand before the link. But after a month, より or a comma and a year alone are a term, as in 令和5年4月1日より1年.

### Years that are written both ways
- 令和5（2023）年, 2023（令和5）年, 令和5年（2023年） and 2023年（令和5年） are each one date with any month and day after them, and have one record, even after a currency's prefix. The Western year has four digits, and may be written as 二千二十三 is. The brackets are round, in either width, with any spaces beside them.
- Such a date is flagged whole if its two years differ, and wherever its era's date would be, as in 昭和50年（1975年）代. So it is with a linked short year, even one with brackets of its own, and if its Western year ends a longer numeral, as in 2021〜2023（令和5）年.
- Brackets that hold more than the year, or that follow 年度, a month, a day or a range of an era's years, aren't part of a date. What's in them is read by itself, so 2023年度（令和5年度） becomes 2023年度（2023年度）.

### Units that aren't amounts
Each of these is flagged `unit_heading`.
- A scale and a suffix are a unit wherever they follow 単位 and a colon, with at most spaces between, even if their line is no heading or there are no label words. The record has just the unit, and a number after it doesn't share its currency, so the 1,500 of 単位：千USD 1,500 is left alone.
- A prefix and a scale, in either order and with any spaces between, are a unit there too, and alone in round brackets or in a table's cell. Elsewhere they are if they would be an amount and have no sign or suffix. So in prose, US$百万 is flagged, 千US$ is left alone, and △US$百万 and $百万ドル are amounts. With a sign that only a bracket or a tab parts them from, as in △（US$百万）, the flag is `unclear_sign`.
- 千円, 百万円 and 十億円 with no digit are units unless they have a sign, a prefix as well, or hiragana beside them.
- 千万円 is a unit where it's a table's cell, or is alone in round brackets in one. If it were rewritten, a second push would scale the cells that it marks. Unlike 千万US$, it's one on the line with no tab that ends a table too.

### Headings and tables
- A *heading* is 単位 or 金額単位, a colon, perhaps a scale, and a currency's suffix, with any spaces between. It may be in a matching pair of (), [], <>, 【】, 〔〕, 〈〉 or 《》, and it stays as written.
- Its table begins on the next line that isn't blank. It ends at a blank line, a line with no tab, the stream's end, or any 単位, even in an exempt word. The cells before that 単位 on its line are still the table's.

### Number cells
- A *number cell* is any but its line's first that has an Arabic digit, and no letter of any script, kanji, kana, % or currency from the tables. Δ, ー, ｰ, マイナス and ﾏｲﾅｽ don't count as letters or kana. Other cells are read as any other text is, and are never scaled.
- Under a heading with a scale, it may also have one prefix of any currency before its first digit. So $1,500, △US$ 20 and $(30) are number cells there, and $1.5百万 and 約$2,000 aren't.
- No sentence is held back, so a cell is judged at its first 。 after a digit, and 1。 is flagged even if a word follows. A record begins after any earlier 。. A currency with no letter, such as $, may be overlooked before such a 。, so the 5 of $。5 is flagged under any heading.
- A number cell is flagged `other_unit` if a cell to its left or above it has a label word, or is or has alone in round brackets a unit or a prefix whose currency or scale isn't the heading's. A prefix by itself has no scale, so （¥） differs from 千円. A label word doesn't count within an exempt word, and % doesn't straight after an Arabic digit.
- Otherwise it's converted if it's one well-formed number, perhaps after △, ▲, - or − and spaces, and flagged `unclear_cell` if it isn't. It's flagged so too if it may be a date, or if a triangle or マイナス ends the text before it on its line, even with a round opening bracket or a word such as 約 between.
- It may be a date if it's just four digits from 1900 to 2199, in either width. They may be alone, or before a point and a month from 1 to 12 with or without a leading zero, or before a month from 01 to 12 and perhaps a day from 01 to 31, whether or not that month has the day.
- A flagged figure that would run on into a number cell ends before it, so ¥△ and 40 with a tab between get a flag each. And an amount is flagged if it may go on from a number cell's closing triangle, マイナス, ±, ∓ or comma, as from 5▲.

### The caller's tables
- The longest word wins, and full and half width match each other, apart from katakana. A currency or an era in Latin letters isn't found inside a longer Latin word.
- Spaces between the characters of a label word, 単位 or 金額単位 make no difference, but a tab or a line break parts them. That goes for a label word as the tables list it, and for the 単位 of a footnote. A currency or an exempt word has to be written as it's listed.
- A figure that lies within an exempt word gets no record, and one that only overlaps it is flagged.
- Tables are refused if a word is empty, has a space at either end or a control character, or has two meanings, or if a currency's word begins with a numeral.
