// Says what a converted date has to mean, for claims to compare the code with. Its characters are
// folded.

import time
import ./calendar { Date }
import ./folded { is_spaces }
import ./tables { Dictionary }
import ./worth { is_worth }

// A date such as 令和 5 年 4 月, cut into its pieces. Any of them may be empty.
pub spec data Wording { era: [Char], year: Piece, month: Piece, day: Piece }

// `marker` is what follows the numeral, with any spaces before it.
pub spec data Piece { gap: [Char] = [], numeral: [Char] = [], marker: [Char] = [] }

// Returns true if `original` is a way to write `date`, and `replacement` is its plain form.
pub spec fn is_date(
  original: [Char],
  replacement: [u8],
  date: Date,
  dictionary: Dictionary,
) -> Bool {
  opaque

  replacement == plain_date(date) and any wording: Wording {
    wording.chars() == original and wording.means(date, dictionary)
  }
}

pub spec fn plain_date(date: Date) -> [u8] {
  plain_piece(date.year, "年") + plain_piece(date.month, "月") + plain_piece(date.day, "日")
}

pub spec fn plain_piece(count: Int?, marker: [u8]) -> [u8] {
  if count is some(number) { signed_decimal(number) + marker } else { [] }
}

pub spec fn Wording.chars(self) -> [Char] { @era + @year.chars() + @month.chars() + @day.chars() }

pub spec fn Piece.chars(self) -> [Char] { @gap + @numeral + @marker }

pub spec fn Wording.means(self, date: Date, dictionary: Dictionary) -> Bool {
  (@has_markers() or @is_short_form())
    and @month.is_count(date.month)
    and @day.is_count(date.day)
    and if @era.size == 0 {
      @year.is_count(date.year) and is_western(date) and any real: time.Date { date.covers(real) }
    } else {
      dictionary.era(@era) is some(era)
        and date.year is some(year)
        and @year.is_era_year(year - era.first_day.year + 1)
        and any real: time.Date { era.has(real) and date.covers(real) }
    }
}

// Any other year that's written with no era is counted in some other way, as Thailand's are.
pub spec fn is_western(date: Date) -> Bool {
  if date.year is some(year) { 1000 <= year < 2200 } else { true }
}

// It has 年, 月 or both, and a day only after a month.
pub spec fn Wording.has_markers(self) -> Bool {
  @year.is_marked('年')
    and @month.is_marked('月')
    and @day.is_marked('日')
    and (@month.marker.size > 0 or (@year.marker.size > 0 and @day.marker.size == 0))
}

// It's written as R5.4.1 is.
pub spec fn Wording.is_short_form(self) -> Bool {
  @era.size > 0
    and @year.marker is ['.' | '/']
    and @month.marker is ['.' | '/']
    and @day.marker.size == 0
}

pub spec fn Piece.is_marked(self, marker: Char) -> Bool {
  @chars().size == 0 or (@marker.last() == marker and is_spaces(@marker[..@marker.size - 1]))
}

pub spec fn Piece.is_count(self, count: Int?) -> Bool {
  number = count else return @chars().size == 0
  is_spaces(@gap) and @numeral.size > 0 and is_worth(@numeral, number)
}

pub spec fn Piece.is_era_year(self, count: Int) -> Bool {
  @is_count(count) or (is_spaces(@gap) and @numeral is ['元'] and count == 1)
}

pub proof fn wording_is_date(wording: Wording, date: Date, dictionary: Dictionary) {
  require wording.means(date, dictionary)
  claim is_date(wording.chars(), plain_date(date), date, dictionary)
}
