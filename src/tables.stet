// The caller's tables of eras, currencies, exempt words and label words, checked and made quick to
// search.

import time
import ./calendar { Span }
import ./characters { fold, is_numeral }
import ./folded { folded, folded_chars }
import ./words { Words }

// One way to write an era, such as 平成 or H. The days are written as 1989-01-08, and `last_day` is
// empty if the era's years may be counted on without end.
pub data Era { name: Text, first_day: Text, last_day: Text = "" }

// Where a currency's word stands.
pub type Position =
  | prefix      // As in ¥100.
  | suffix      // As in 100円.
  | hundredths  // As 銭 is in 123円45銭.

// One way to write a currency. `code` is what records call it, such as JPY.
pub data Currency { word: Text, code: Text, position: Position }

pub data Tables {
  eras: List<Era> = [],
  currencies: List<Currency> = [],
  exempt_words: List<Text> = [],
  // These mark a count or a rate in a report's table. While there are none, no table is read.
  label_words: List<Text> = [],
}

// A row that can't be used. Each case holds the row's word.
pub type BadTable = unusable_word(Text) | conflicting_rows(Text) | bad_days(Text)

BadTable is Shown {
  fn text(self) -> Text {
    match self {
      :unusable_word(word) => "\"{word}\" can't be used as a word in its table"
      :conflicting_rows(word) => "\"{word}\" is given two different meanings"
      :bad_days(name) => "the days of \"{name}\" must be written as 1989-01-08, and be in order"
    }
  }
}

// A match in one of the Words gives a row of the list above it.
pub type Dictionary {
  pub readonly eras: List<Span> = [],
  pub readonly era_names: Words = Words(),
  pub readonly currencies: List<Currency>,
  pub readonly prefixes: Words = Words(),
  pub readonly suffixes: Words = Words(),
  // These are kept by code, since dollars and euros both have セント.
  pub readonly hundredths: Map<Text, Words> = Map(),
  // These are the words of all three positions.
  pub readonly currency_words: Words = Words(),
  pub readonly exempt_words: Words = Words(),
  // These are kept without their spaces, which make no difference to them.
  pub readonly label_words: Words = Words(),
}

// Returns true if any row gives `code` the word that's in `row`. セント has several codes.
pub fn Dictionary.can_mean(self, row: Size, code: Str) -> Bool {
  word = @currencies[row].word.chars.map(char => fold(char))
  @currencies.any(other => other.code == code and other.word.chars.map(char => fold(char)) == word)
}

// These look up a word that's given as folded characters.
pub spec fn Dictionary.prefix(self, word: [Char]) -> Currency? {
  @currencies.get(try @prefixes.row_of(word))
}

pub spec fn Dictionary.suffix(self, word: [Char]) -> Currency? {
  @currencies.get(try @suffixes.row_of(word))
}

pub spec fn Dictionary.is_hundredths(self, word: [Char], code: Str) -> Bool {
  @hundredths.get(code) is some(words) and words.row_of(word) is not none
}

pub spec fn Dictionary.era(self, name: [Char]) -> Span? { @eras.get(try @era_names.row_of(name)) }

// Returns true if no word has a 。 or a line break, which a search could follow past a stop.
pub spec fn Dictionary.is_unstopped(self) -> Bool {
  @era_names.are_unstopped()
    and @prefixes.are_unstopped()
    and @suffixes.are_unstopped()
    and @currency_words.are_unstopped()
    and @exempt_words.are_unstopped()
    and every code: Text {
      if @hundredths.get(code) is some(words) { words.are_unstopped() }
    }
}

pub spec fn Tables.has_full_stop(self) -> Bool {
  @eras.any(era => folded(era.name).has('。'))
    or @currencies.any(currency => folded(currency.word).has('。'))
    or @exempt_words.any(word => folded(word).has('。'))
}

// Returns true if it has each of the exempt and label words, and no currency or era but those in
// `tables`.
pub spec fn Dictionary.is_made_from(self, tables: Tables) -> Bool {
  @currencies == tables.currencies
    and @has_own_currencies()
    and @has_only_eras(tables.eras)
    and (@is_unstopped() or tables.has_full_stop())
    and every word in tables.exempt_words { @exempt_words.has(folded(word)) }
    and every word in tables.label_words {
      @label_words.has(folded(word).filter(char => char != ' '))
    }
}

// Returns true if each word leads to a row that has that spelling and position.
spec fn Dictionary.has_own_currencies(self) -> Bool {
  every word: List<Char> {
    (if @prefix(word) is some(row) { row.is_written(word, :prefix) })
      and (if @suffix(word) is some(row) { row.is_written(word, :suffix) })
      and every code: Text {
        if @hundredths.get(code) is some(words) and words.row_of(word) is some(at) {
          @currencies.get(at) is some(row)
            and row.is_written(word, :hundredths)
            and row.code == code
        }
      }
  }
}

spec fn Currency.is_written(self, word: [Char], position: Position) -> Bool {
  folded(@word) == word and @position == position
}

spec fn Dictionary.has_only_eras(self, eras: [Era]) -> Bool {
  every name: List<Char> {
    if @era_names.row_of(name) is some(row) {
      row < eras.size and folded(eras[row].name) == name and @era(name) == eras[row].span()
    }
  }
}

pub fn Dictionary.new(tables: Tables) -> Dictionary fails BadTable {
  claim if succeeds { result.is_made_from(tables) }

  var dictionary = Dictionary { currencies: tables.currencies }
  for _row, era in tables.eras {
    invariant dictionary.eras.size == _row and dictionary.has_only_eras(tables.eras[.._row])
    invariant dictionary.is_unstopped() or tables.has_full_stop()

    dictionary.add_era(era)
  }

  for row, currency in tables.currencies {
    invariant dictionary.has_own_currencies()
    invariant dictionary.is_unstopped() or tables.has_full_stop()

    dictionary.add_currency(row, currency)
  }

  dictionary.exempt_words = checked_words(tables.exempt_words)
  if tables.label_words.first_where(word => not is_word(word)) is some(word) {
    fail :unusable_word(word)
  }

  dictionary.label_words = checked_words(tables.label_words.map(word => unspaced(word)))
  dictionary
}

// Returns a word folded, and with no spaces.
fn unspaced(word: Str) -> Text {
  claim folded(result) == folded(word).filter(char => char != ' ')

  chars = word.char_list().map(char => fold(char)).filter(char => char != ' ')
  text = Text.from_chars(chars)
  proof folded_chars(word)
  proof folded_chars(text)

  // Text.from_chars only claims that the code points are the same.
  prove every at in 0..chars.size { text.char_list()[at] == chars[at] } by {
    prove text.char_list().map(char => Int(u32(char)))[at] == chars.map(char => Int(u32(char)))[at]
  }

  prove chars.map(char => fold(char)) == chars
  text
}

fn checked_words(list: [Text]) -> Words fails BadTable {
  claim if succeeds {
    every word in list { result.has(folded(word)) }
  }

  claim if succeeds {
    result.are_unstopped() or list.any(word => folded(word).has('。'))
  }

  var words = Words()
  for row, word in list {
    if not is_word(word) { fail :unusable_word(word) }
    proof utf8_rest(word)
    _ = words.add(word, row)
  }

  words
}

fn Dictionary.add_era(edit self, era: Era) fails BadTable {
  if not is_word(era.name) { fail :unusable_word(era.name) }
  span = era.span() else fail :bad_days(era.name)
  kept = @era_names.add(era.name, @eras.size)
  @eras.push(span)
  if @eras[kept] != span { fail :conflicting_rows(era.name) }
}

fn Era.span(self) -> Span? {
  first_day = try time.Date.parse(@first_day)
  if @last_day.is_empty() { return Span { first_day, last_day: none } }
  last_day = try time.Date.parse(@last_day)
  if last_day < first_day { none } else { Span { first_day, last_day } }
}

fn Dictionary.add_currency(edit self, row: Size, currency: Currency) fails BadTable {
  // A numeral would swallow the start of a word such as 千円, which could then never match.
  word = currency.word
  if not is_word(word) or is_numeral(fold(word.char_list()[0])) { fail :unusable_word(word) }

  _ = @currency_words.add(word, row)
  kept = match currency.position {
    :prefix => @prefixes.add(word, row)
    :suffix => @suffixes.add(word, row)
    :hundredths => @hundredths.get_or_insert(currency.code, Words()).add(word, row)
  }

  if @currencies[kept].code != currency.code { fail :conflicting_rows(word) }
}

// A space at either end is most likely left over from reading a file, and would stop any match.
fn is_word(word: Str) -> Bool {
  claim if result { not folded(word).has('\n') } by { folded_chars(word) }

  chars = word.char_list().map(char => fold(char))
  not chars.is_empty()
    and chars.first() != ' '
    and chars.last() != ' '
    and chars.all(char => char >= ' ')
}
