// A trie of words, which are matched without regard to full or half width.

import ./characters { fold, is_latin }
import ./cursor { Cursor, NeedMore }

// `longest_size` counts characters.
pub type Words { nodes: List<Node> = [Node {}], pub readonly longest_size: Size = 0 }

type Node { children: Map<Char, Size> = Map(), row: Size? = none }

// `row` is the word's position in the table that it came from.
pub data Match { end: Cursor, row: Size }

pub fn Words.new() -> Words { Words {} }

// Adds a word, and returns its row. If the word is already here, it keeps the row that it had.
pub fn Words.add(edit self, word: Str, row: Size) -> Size {
  var node: Size = 0
  for char in word.chars {
    new_node = @nodes.size
    node = @nodes[node].children.get_or_insert(fold(char), new_node)
    if node == new_node { @nodes.push(Node {}) }
  }

  @longest_size = max(@longest_size, word.char_count())
  kept = @nodes[node].row else row
  @nodes[node].row = kept
  kept
}

// Returns the longest word that begins at `start`.
pub fn Words.longest_at(self, start: Cursor) -> Match? fails NeedMore {
  var node: Size = 0, cursor = start, longest: Match? = none
  while not @nodes[node].children.is_empty() {
    node = @nodes[node].children.get(cursor.char()) else break
    cursor = cursor.next()
    if @nodes[node].row is some(row) { longest = Match { end: cursor, row } }
  }

  longest
}

// A word in Latin letters has to stand alone, so that EUR isn't found in AMATEUR or EUROPE.
pub fn splits_latin_word(edge: Cursor) -> Bool fails NeedMore {
  is_latin(edge.previous_char()) and is_latin(edge.char())
}
