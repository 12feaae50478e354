// Why a figure was left as it was.
pub type Flag =
  // Its digits, commas or units don't make a number, as in 1,23円 or 3万2億円.
  | malformed_number
  // Several numbers share one unit, currency or era, as in 3〜5万円 or 令和3年〜5年.
  | range
  // It gives no exact number, as in 数百万円, 二三万円 or 〇〇円.
  | vague_number
  // It could begin or end somewhere else, as in 1 234円, 北陸十万円 or $5M.
  | unclear_edge
  // It names two currencies, as in $5円, CNY ¥5 or ¥5（CNY）.
  | two_currencies
  // It may or may not be negative, as in ▼5万円, △▲5万円 or 5万円▲.
  | unclear_sign
  // It may be the scale of a table, as in (単位：百万円) or US$百万.
  | unit_heading
  // The calendar has no such day, as in 2023年2月29日.
  | no_such_date
  // It's before its era began or after it ended, as in 令和元年4月 or 昭和65年.
  | outside_era
  // It has a month, and is from before Japan took up the Gregorian calendar in 1873.
  | lunar_calendar
  // Its year is short or far off, and has no era that the table knows, as in 4年度 or 2566年.
  | missing_era
  // It counts an era's years, and names no one year, as in 昭和50年代, 昭和50年台 or 平成30年間.
  | span_of_years
  // Part of it may belong to an exempt word, as the 一 of 均一百円 does.
  | overlaps_exempt_word
  // It's a table's cell that may not be in the heading's unit, as one under 構成比 or （USD）
  // isn't.
  | other_unit
  // It's a table's cell that isn't one plain number, or may be a date, as in (120), $5 or
  // 2023.3.
  | unclear_cell
