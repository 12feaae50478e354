// The caller's tables of currencies, checked and made quick to search.

import ./characters { fold, is_numeral }
import ./words { Words }

// Where a currency's word stands.
pub type Position =
  | prefix  // As in ¥100.
  | suffix  // As in 100円.

// One way to write a currency. `code` is what records call it, such as JPY.
pub data Currency { word: Text, code: Text, position: Position }

pub data Tables { currencies: List<Currency> }

// A row that can't be used. Each case holds the row's word.
pub type BadTable = unusable_word(Text) | conflicting_rows(Text)

BadTable is Shown {
  fn text(self) -> Text {
    match self {
      :unusable_word(word) => "\"{word}\" can't be used as a word in its table"
      :conflicting_rows(word) => "\"{word}\" is given two different meanings"
    }
  }
}

pub type Dictionary {
  pub readonly currencies: List<Currency>,
  pub readonly prefixes: Words = Words(),
  pub readonly suffixes: Words = Words(),
}

pub fn Dictionary.new(tables: Tables) -> Dictionary fails BadTable {
  var dictionary = Dictionary { currencies: tables.currencies }
  for row, currency in tables.currencies { dictionary.add_currency(row, currency) }
  dictionary
}

fn Dictionary.add_currency(edit self, row: Size, currency: Currency) fails BadTable {
  // A numeral would swallow the start of a word such as 千円, which could then never match.
  word = currency.word
  if not is_word(word) or is_numeral(fold(word.char_list()[0])) { fail :unusable_word(word) }

  kept = match currency.position {
    :prefix => @prefixes.add(word, row)
    :suffix => @suffixes.add(word, row)
  }

  if @currencies[kept].code != currency.code { fail :conflicting_rows(word) }
}

// A space at either end is most likely left over from reading a file, and would stop any match.
fn is_word(word: Str) -> Bool {
  chars = word.char_list().map(char => fold(char))
  not chars.is_empty()
    and chars.first() != ' '
    and chars.last() != ' '
    and chars.all(char => char >= ' ')
}
