# Notes

## Rules that must always hold
1. **A recorded amount is one that the writer wrote,** to the last digit and with its own currency, scale and sign, however large it is. A number cell's currency and scale are those of its own table's heading.
2. **A converted date is the date that was written,** and is one that existed in its era.
3. **Nothing is lost, and nothing changes without a record.** Putting each record's original wording back gives the input, byte for byte.
4. **A figure that's malformed, or can be read in two ways, stays as it was,** and is flagged. No part of it is rewritten.
5. **Names are safe.** Numerals with no currency or date beside them are left alone, unless they're a table's number cell. An exempt word is never rewritten.
6. **It doesn't matter where the stream is cut.** Any chunks give the same text and the same records, and a figure is held only until its ending is clear. No sentence or line is held back, however long a table is.
7. **Every number cell of a table gets one record, unless it's exempt.** That's a flag, or exactly its number times its table's unit. No heading reaches beyond its table.
8. **Nothing is scaled twice,** even if the output is pushed again.
9. **A cell that may be a date is never recorded as an amount.** Headings and cells, below, says which may be.
10. **Under a heading with a scale, a number cell that's just a prefix and a number is never recorded as an amount.** That reaches neither a line's first cell nor a table that isn't read.

## Other rules
**The plain form** has half-width digits with no commas, `-` for a negative, and dates as 2023年4月1日. The currency's word stays on its side of the number, so ¥1200 and 1200円 both occur, and the record gives the code.

**Amounts**
- △ and ▲ mean negative, even though some newspapers use △ for a rise. ▽ and ▼ are flagged, and parentheses aren't a sign.
- What only looks like a sign or goes both ways is flagged with its amount, as Δ, ⊿, ﾏｲﾅｽ, ± and +/- are. So is a sign that's parted from its amount by a round opening bracket, by 約, およそ, おおよそ or 金, or by the bracket and then the word.
- ー and ｰ look like a sign after hiragana, as they do after a kanji. After katakana they're a long vowel.
- An amount is flagged if it begins a line, and the line before ends in a triangle or マイナス.
- An amount is flagged if △, ▲, ▽ or ▼ comes straight after it, whatever follows. With a space or a bracket between it's converted, as it is before any other mark or word, such as the 減 of 100万円減.
- Two signs together are flagged with their amount, even with 約 between them, as in △約▲5万円.
- A triangle or マイナス that's parted from an amount by tabs, with or without spaces, is flagged with it, since it may be a cell of its own.
- − before a tab or a line break isn't a sign, since a dash in a cell of its own usually means nil.
- Units go up to 極 (10^48), and any number of digits may come before one. Those above it, such as 無量大数, are flagged as vague.
- Decimal places that no unit uses up are kept, so 1.50ドル keeps its zero. △0百万円 becomes -0円, as it stands for a small loss.
- A point is always a decimal point, and a comma always separates thousands. ・ is a point only between kanji digits. Another mark for thousands, as in 1'234円, is flagged as malformed.
- 廿 and 卅 are twenty and thirty, and are flagged straight after a digit, as in 三廿円.
- Two kanji digits in counting order, as in 二三万円, may be a guess, and are flagged. In a date they're just digits.
- Numbers joined by a dash (-, −, U+2010 to U+2015, ﹣, ➖, ー or ｰ), by one of 〜 ~ ∼ / 、 ､ ・ ･ · ‧ ∙ → ⇒, or by から, ないし, 乃至, または, 又は, 分の, か, と, や or a word of the next rule are one figure, and are flagged if they share a currency. 1万円〜2万円 is two amounts.
- 及び, および, 並びに, ならびに, もしくは, 若しくは and あるいは leave two complete figures apart, as in US$1.5億および2,500万ユーロ. They're one flagged figure if the first may share the second's unit in the same currency, as in $3及び5億ドル, or its 年 or 月.
- 千円, 百万円 and 十億円 with no digit are amounts only if they have a sign, a prefix as well, or hiragana beside them.
- One or two digits, spaces, and 千, 百万 or 十億 with a currency are flagged if 未満 or 単位 follows at once, since the digits may be a footnote's number.
- An amount is flagged if thousand, million, billion, trillion, lakh, crore, mn or bn follows it, in any capitals, even after a tab, a hyphen or an opening bracket. So it is if K, M, MM, B, mil, bil, mln, bln, tn, trn, Mio or Mrd follows as a whole word, with no letter or digit after it. T isn't a scale, since it also means tons.
- Those scales count after a suffix too, as in 1,500 USD million. But the short ones don't after a suffix in kanji or kana, so 500万円 B社 is converted.
- An amount is flagged before round brackets that hold just one of a heading's scales, with no space or currency, such as （百万）. One with no suffix is flagged if its numeral may go on after spaces, as in $5　　百万.
- An amount with no suffix is flagged straight before a common counter, as in USD 3ヶ月物 or USD 2件.
- An amount with no suffix is flagged if it ends in a space and then just 万, 億 or 兆, and a kanji comes straight after that, as in ¥7,500　万博会場 and ¥500 万以上.
- A number is flagged with its suffix if an English scale or a vague word parts them, as in 1.5 million USD and 100万余円.
- A hyphen straight after a number or an amount, or with a space after it, is punctuation. After a Latin letter or a date, it's flagged.
- Spaces of any width, or of none, count alike. Inside a figure they're dropped. Within a numeral they must stand wherever digits meet a unit, as in 1 億 2,000 万円, or it's flagged.
- A line break ends a numeral, except after 万, 億, 兆 or a thousands comma, where one that goes on is flagged.
- Where a line ends in an Arabic digit, or in one and a point, an amount is flagged if its Arabic digits begin the next line, or follow a comma that begins it. A blank line, an indent, a sign or a prefix begins afresh.
- Where a line ends in a number with a unit, such as 45,678千 or 12億3,456, a suffix that begins the next line is flagged, unless it's the prefix of a number there. The record has just the suffix.
- No line is held back to see whether an amount goes on. So US$1,500 with million or 百万 on the next line gives 1500 dollars.
- An amount is flagged if it may be the rest of a number that spaces or line breaks part it from. That's one that begins with a unit, after any number, any amount after an unfinished number such as 12億 or 3〜, and one that fills a short group, as 34万円 does after 1,2. An amount with a sign or a prefix begins afresh.
- A scale such as 百万円 is flagged after a number in brackets or in the cell before it, and after a withheld one such as ○○ or XX.
- An amount is flagged if a word that the tables give only to other currencies stands before its prefix, with at most spaces and a sign between, or alone in round brackets after it, with at most spaces between. A word for hundredths counts too. One that has a number of its own doesn't, nor does the end of a longer katakana or Latin word, and a prefix that the tables list whole wins. The end of a kanji word does count, so 金銭 $5,000 is flagged.
- A suffix that contradicts or repeats its number's prefix isn't surely that number's own. So both amounts of CNY ¥1,000 CNY ¥2,000 are flagged.
- A word that the tables lack casts no doubt, so 豪$1,000 and $1,000 CAD are US dollars.
- A word for hundredths counts only after an amount whose suffix is in the same currency. A range of them, as in 145円20銭〜30銭, is flagged whole.

**Rows**
- A row is two or more numbers that are joined by words which the tables allow on either side, such as USD, with at most spaces and a sign between. Any currency may begin or end it, and a word for hundredths may end it. It's held until its end is clear.
- If a row begins with a currency and ends with a number, each word belongs to the number after it. If it begins with a number and ends with a currency, each belongs to the number before it. Any other row is flagged whole, and so is one where a sign parts a word from its number, as in 1 △USD 2 USD.
- A word that has only one side, such as 円 or $, can only begin or end a row. So in 1万円 10 USD 1,500, the 1万円 is converted and the rest is flagged.
- A date and a numeral within an exempt word aren't numbers of a row.

**Dates**
- With no era, a date is a year of four digits, a year and a month, a month and a day, or a month in Arabic digits. So 三年, 五月 and 5日 are left alone.
- A date with no era and a year of 2200 or more is flagged, even if it's already plain, as 2566年4月1日 and 3000年の歴史 are. Any year from 1000 to 2199 is taken for a Western one.
- 2023/4/1 has no era and no 年 or 月, and is left alone, since it may be a code, an address or part of a URL.
- A date with an era is rewritten even in a file's name or a URL.
- A year that's written both ways, as 令和5（2023）年, 2023（令和5）年, 令和5年（2023年） or 2023年（令和5年）, is one date with any month and day after it, and has one record. The Western year has four digits, and may be written as 二千二十三 is. The brackets are round, in either width, with any spaces beside them. A 度 after it stays.
- Such a date is flagged whole if its two years differ, and wherever its era's date would be, as in 昭和50年（1975年）代. So it is with a linked short year, even one with brackets of its own, as in 令和3（2021）年〜5（2023）年, and if its Western year ends a longer numeral, as in 2021〜2023（令和5）年.
- A currency's prefix before such a date doesn't make it an amount, even if it has no month.
- Brackets that hold more than the year, or that follow 年度, a month, a day or a range of an era's years, aren't part of a date. What's in them is read by itself.
- 平成35年, which old contracts use, is flagged if the table gives 平成 a last day, and otherwise converted.
- 令和5年度 becomes 2023年度, and its record has just the year.
- 元 or a number below 100 with no era is flagged before 年度, unless 第 comes before it, with at most one space, or 目 straight after that doesn't begin 目標. A range or a list that ends in one, such as 4・5年度, is flagged whole.
- An era doesn't stay for a short year that no link joins to it, as in a table's next cell. Before a plain 年, that year is left alone, since it may be a length of time.
- An era's short form needs three parts with points or slashes, as in R5.4.1. It's flagged if its day may end in the next word, as in R5.4.2十勝支店.
- An era's letter and a year with no month are flagged if the letter may end a name, as in プランS 3年契約 and Type-H 10年保証.
- An era's year that's a multiple of ten is flagged before 年台, as any is before 年代. Others are converted, as in 令和5年台風7号.
- An era's year of 1000 or more is flagged, as 令和2023年 is a slip.
- An era's date is flagged with a short year that's linked to it, as numbers are, or by より or a comma. A word such as 度, 上期, 第1四半期, 末 or （土） may stand before the link. But after a month, より or a comma and a year alone are a term, as in 令和5年4月1日より1年.
- A date ends before a range of months or days, so 令和5年4〜6月 becomes 2023年4〜6月.

**Headings and cells**
- A heading is 単位 or 金額単位, a colon and a unit. It has to be its line's last text, and only the line's first cell may have other text.
- Spaces of any width between the characters of a label word, 単位 or 金額単位 make no difference, but a tab or a line break parts them. That goes for the spaces in a label word as the tables list it, and for the 単位 of a footnote. A currency or an exempt word has to be written as it's listed.
- A unit with a scale is flagged `unit_heading` wherever it follows 単位 and a colon, with at most spaces between, even if its line is no heading or there are no label words. The record has just the unit, and a number after it doesn't share its currency, so the 1,500 of 単位：千USD 1,500 is left alone.
- A prefix and just one of a heading's seven scales, in either order and with any spaces between, is a unit too, though it makes no heading. It's flagged `unit_heading` after 単位 and a colon, and alone in round brackets or in a table's cell. Elsewhere it's flagged so if it would be an amount and has no sign or suffix. So in prose, US$百万 is flagged, 千US$ is left alone, and △US$百万 and $百万ドル are amounts.
- Such a unit is flagged `unclear_sign` with a sign that only its bracket or a tab parts it from, as in △（US$百万）.
- Only a heading's seven scales are flagged in that way. Any other unit, as in （単位：10億円）, and a second one, as in （単位：円、千万円）, are read as any other text is.
- A heading's brackets are a matching pair of (), [], <>, 【】, 〔〕, 〈〉 or 《》. Spaces may stand between its parts, and between a scale and its currency.
- A table begins on the next line that isn't blank. It ends at a blank line, a line with no tab, or any 単位, even in an exempt word. The cells before that 単位 on its line are still the table's.
- A number cell is any but its line's first that has an Arabic digit, and no letter of any script, kanji, kana, % or currency from the tables. Δ, ー, ｰ, マイナス and ﾏｲﾅｽ don't count as letters or kana, wherever they are in it, but a cell with one is never converted.
- Under a heading with a scale, one prefix of any currency before a cell's first digit doesn't keep it from being a number cell, but it's never converted. So $1,500, △US$ 20 and $(30) are flagged, and $1.5百万 and 約$2,000 are read as any other text is.
- No sentence is held back, so a cell is judged at its first 。 after a digit, and 1。 is flagged even if a word follows. A record begins after any earlier 。.
- A number cell is flagged `other_unit` if a cell to its left or above it has a label word, or is or has alone in round brackets a unit or a prefix that differs from the heading's. A prefix by itself has no scale, so （¥） differs from 千円.
- A label word doesn't count within an exempt word, and % doesn't straight after an Arabic digit.
- Otherwise it's flagged `unclear_cell` unless it's one well-formed number, perhaps after △, ▲, - or − and spaces. So it is if it may be a date, or if a triangle or マイナス ends the text before it on its line, even with 約, an opening bracket or the like between.
- A number cell may be a date if it's just four digits from 1900 to 2199, in either width. They may be alone, or before a point and a month from 1 to 12 with or without a leading zero, or before a month from 01 to 12 and perhaps a day from 01 to 31, whether or not that month has the day.
- A flagged figure that would run on into a number cell ends before it, so ¥△ and 40 with a tab between get a flag each. And an amount is still flagged if it may go on from a number cell's closing triangle or comma, as from 5▲.
- 千万円 is flagged `unit_heading` where it's a table's cell, or is alone in round brackets in one. If it were rewritten, a second push would scale the cells that it marks.

**The caller's tables**
- The longest word wins, and full and half width match each other, apart from katakana. A currency is written as its table first spells it.
- A currency or an era in Latin letters isn't found inside a longer Latin word.
- A figure that lies within an exempt word gets no record, and one that only overlaps it is flagged.
- Tables are refused if a word is empty, has a space at either end or a control character, or has two meanings, or if a currency's word begins with a numeral.
