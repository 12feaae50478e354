// Says what a converted date has to mean, for claims to compare the code with. Its characters are
// folded.

import time
import ./calendar { Date }
import ./folded { is_spaces }
import ./tables { Dictionary }
import ./worth { is_worth }

// A date such as 令和 5 年 4 月, cut into its pieces. Any of them may be empty.
pub spec data Wording { era: [Char], year: Piece, month: Piece, day: Piece }

// `marker` is what follows the numeral, with any spaces before it.
pub spec data Piece { gap: [Char] = [], numeral: [Char] = [], marker: [Char] = [] }

// A date whose year is written both ways, such as 2023 年（令和 5 年）4 月. `opening` is all that's
// between the two years, and `closing` is the rest of the year.
pub spec data DualWording {
  era: [Char],
  era_year: Piece,
  western_year: [Char],
  is_era_first: Bool,
  opening: [Char],
  closing: [Char],
  month: Piece,
  day: Piece,
}

// Returns true if `original` is a way to write `date`, and `replacement` is its plain form.
pub spec fn is_date(
  original: [Char],
  replacement: [u8],
  date: Date,
  dictionary: Dictionary,
) -> Bool {
  opaque

  has_one_year = any wording: Wording {
    wording.chars() == original and wording.means(date, dictionary)
  }

  has_dual_year = any wording: DualWording {
    wording.chars() == original and wording.means(date, dictionary)
  }

  replacement == plain_date(date) and (has_one_year or has_dual_year)
}

pub spec fn plain_date(date: Date) -> [u8] {
  plain_piece(date.year, "年") + plain_piece(date.month, "月") + plain_piece(date.day, "日")
}

pub spec fn plain_piece(count: Int?, marker: [u8]) -> [u8] {
  if count is some(number) { signed_decimal(number) + marker } else { [] }
}

pub spec fn Wording.chars(self) -> [Char] { @era + @year.chars() + @month.chars() + @day.chars() }

pub spec fn Piece.chars(self) -> [Char] { @gap + @numeral + @marker }

pub spec fn Wording.means(self, date: Date, dictionary: Dictionary) -> Bool {
  (@has_markers() or @is_short_form())
    and @month.is_count(date.month)
    and @day.is_count(date.day)
    and if @era.size == 0 {
      @year.is_count(date.year) and is_western(date) and any real: time.Date { date.covers(real) }
    } else {
      dictionary.era(@era) is some(era)
        and date.year is some(year)
        and @year.is_era_year(year - era.first_day.year + 1)
        and any real: time.Date { era.has(real) and date.covers(real) }
    }
}

// Any other year that's written with no era is counted in some other way, as Thailand's are.
pub spec fn is_western(date: Date) -> Bool {
  if date.year is some(year) { 1000 <= year < 2200 } else { true }
}

// It has 年, 月 or both, and a day only after a month.
pub spec fn Wording.has_markers(self) -> Bool {
  @year.is_marked('年')
    and @month.is_marked('月')
    and @day.is_marked('日')
    and (@month.marker.size > 0 or (@year.marker.size > 0 and @day.marker.size == 0))
}

// It's written as R5.4.1 is.
pub spec fn Wording.is_short_form(self) -> Bool {
  @era.size > 0
    and @year.marker is ['.' | '/']
    and @month.marker is ['.' | '/']
    and @day.marker.size == 0
}

pub spec fn Piece.is_marked(self, marker: Char) -> Bool {
  @chars().size == 0 or (@marker.last() == marker and is_spaces(@marker[..@marker.size - 1]))
}

pub spec fn Piece.is_count(self, count: Int?) -> Bool {
  number = count else return @chars().size == 0
  is_spaces(@gap) and @numeral.size > 0 and is_worth(@numeral, number)
}

pub spec fn Piece.is_era_year(self, count: Int) -> Bool {
  @is_count(count) or (is_spaces(@gap) and @numeral is ['元'] and count == 1)
}

pub spec fn DualWording.chars(self) -> [Char] { @year_chars() + @month.chars() + @day.chars() }

pub spec fn DualWording.year_chars(self) -> [Char] {
  in_era = @era + @era_year.gap + @era_year.numeral
  if @is_era_first {
    in_era + @opening + @western_year + @closing
  } else {
    @western_year + @opening + in_era + @closing
  }
}

// Each of the two years is the date's, and the date existed in the era.
pub spec fn DualWording.means(self, date: Date, dictionary: Dictionary) -> Bool {
  @has_form()
    and date.year is some(year)
    and is_worth(@western_year, year)
    and dictionary.era(@era) is some(era)
    and @era_year.is_era_year(year - era.first_day.year + 1)
    and @month.is_count(date.month)
    and @day.is_count(date.day)
    and any real: time.Date { era.has(real) and date.covers(real) }
}

pub spec fn DualWording.has_form(self) -> Bool {
  @era.size > 0
    and @western_year.size > 0
    and are_brackets(@opening, @closing)
    and @month.is_marked('月')
    and @day.is_marked('日')
    and (@month.marker.size > 0 or @day.marker.size == 0)
}

// Either each year has its own 年, or one follows the brackets. There's nothing else but spaces.
pub spec fn are_brackets(opening: [Char], closing: [Char]) -> Bool {
  (is_opening(opening, true) and is_closing(closing, true))
    or (is_opening(opening, false) and is_closing(closing, false))
}

pub spec fn is_opening(chars: [Char], has_two_markers: Bool) -> Bool {
  if has_two_markers { unspaced(chars) == ['年', '('] } else { unspaced(chars) == ['('] }
}

pub spec fn is_closing(chars: [Char], has_two_markers: Bool) -> Bool {
  if has_two_markers { unspaced(chars) == ['年', ')'] } else { unspaced(chars) == [')', '年'] }
}

pub spec fn unspaced(chars: [Char]) -> [Char] { chars.filter(char => char != ' ') }

pub proof fn wording_is_date(wording: Wording, date: Date, dictionary: Dictionary) {
  require wording.means(date, dictionary)
  claim is_date(wording.chars(), plain_date(date), date, dictionary)
}

pub proof fn dual_wording_is_date(wording: DualWording, date: Date, dictionary: Dictionary) {
  require wording.means(date, dictionary)
  claim is_date(wording.chars(), plain_date(date), date, dictionary)
}
