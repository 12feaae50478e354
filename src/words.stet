// A trie of words, which are matched without regard to full or half width.

part proofs/words

import ./characters { fold, is_latin }
import ./cursor { Cursor, NeedMore }
import ./folded { folded, folded_chars }
import ./stops { is_enclosed, is_unstopped }

// `longest_size` counts characters.
pub type Words { nodes: List<Node> = [Node {}], pub readonly longest_size: Size = 0 }
  claim is_tree(@nodes)
  claim every word: List<Char> {
    if @row_of(word) is not none { word.size <= @longest_size }
  }

type Node { children: Map<Char, Size> = Map(), row: Size? = none }

// `row` is the word's position in the table that it came from.
pub data Match { end: Cursor, row: Size }

// Returns the row of a word that's given as folded characters, or none if it isn't here.
pub spec fn Words.row_of(self, word: [Char]) -> Size? { row_in(@nodes, word) }

pub spec fn Words.has(self, word: [Char]) -> Bool { word.size > 0 and @row_of(word) is not none }

pub spec fn Words.are_unstopped(self) -> Bool { has_no_stop(@nodes) }

// Returns true if `word` is in `chars` at `index`, or would be if the right characters followed.
pub spec fn may_be_at(word: [Char], chars: [Char], index: Int, is_complete: Bool) -> Bool {
  every at in 0..word.size {
    if chars.get(index + at) is some(char) { char == word[at] } else { not is_complete }
  }
}

pub fn Words.new() -> Words {
  claim result.are_unstopped()
  claim every word: List<Char> { result.row_of(word) is none }

  Words {}
}

// Adds a word, and returns its row. If the word is already here, it keeps the row that it had.
pub fn Words.add(edit self, word: Str, row: Size) -> Size {
  claim if (old self).are_unstopped() and is_unstopped(folded(word)) { @are_unstopped() }
  claim result == ((old self).row_of(folded(word)) else row) and @row_of(folded(word)) == result
  claim every other: List<Char> {
    other == folded(word) or @row_of(other) == (old self).row_of(other)
  }

  chars = word.char_list().map(char => fold(char))
  proof folded_chars(word)
  var node: Size = 0
  for _at, char in chars {
    invariant if (old self).are_unstopped() and is_unstopped(chars) { has_no_stop(@nodes) }
    invariant is_tree(@nodes) and node_of(@nodes, chars[.._at]) == node
    invariant every other: List<Char> { row_in(@nodes, other) == (old self).row_of(other) }

    node = child_of(edit @nodes, node, char, proof_only(chars[.._at]))
  }

  @longest_size = max(@longest_size, chars.size)
  kept = @nodes[node].row else row
  spec before = @nodes
  @nodes[node].row = kept
  proof row_was_set(before, @nodes, chars, node)
  kept
}

// Returns the node that `char` leads to from `node`, which it adds if there's none.
fn child_of(edit nodes: List<Node>, node: Size, char: Char, path: ProofOnly<List<Char>>) -> Size {
  proved require is_tree(nodes) and node_of(nodes, path) == node
  claim if has_no_stop(old nodes) and is_unstopped([char]) { has_no_stop(nodes) }
  claim is_tree(nodes) and node_of(nodes, path + [char]) == result
  claim every word: List<Char> { row_in(nodes, word) == row_in(old nodes, word) }

  if nodes[node].children.get(char) is some(child) { return child }

  child = nodes.size
  nodes[node].children[char] = child
  nodes.push(Node {})
  proof leaf_was_added(old nodes, nodes, path, node, char)
  child
}

// Returns the longest word that begins at `start`.
pub fn Words.longest_at(self, start: Cursor) -> Match? fails NeedMore {
  claim if is_enclosed(start) and @are_unstopped() { succeeds and is_enclosed(result?.end) }
  claim if succeeds and result is some(found) {
    start.leads_to(found.end)
      and start.index() < found.end.index()
      and @row_of(start.chars_to(found.end)) == found.row
  }

  // No longer word is missed, not even one that's still to be finished.
  claim every word: List<Char> {
    if succeeds
        and @has(word)
        and may_be_at(word, start.chars(), start.index(), start.is_complete) {
      result is some(found) and found.end.index() >= start.index() + word.size
    }
  }

  var node: Size = 0, cursor = start, longest: Match? = none
  while not @nodes[node].children.is_empty() {
    invariant if is_enclosed(start) and @are_unstopped() {
      is_enclosed(cursor) and is_enclosed(longest?.end)
    }

    invariant start.leads_to(cursor) and node_of(@nodes, start.chars_to(cursor)) == node
    invariant if longest is some(found) {
      start.leads_to(found.end)
        and start.index() < found.end.index()
        and @row_of(start.chars_to(found.end)) == found.row
    }

    invariant every end in start.index() + 1..cursor.index() + 1 {
      if @row_of(start.chars()[start.index()..end]) is not none {
        longest is some(found) and found.end.index() >= end
      }
    }

    node = @nodes[node].children.get(cursor.char()) else break
    cursor = cursor.next()
    if @nodes[node].row is some(row) { longest = Match { end: cursor, row } }
  }

  prove every word: List<Char> {
    if @row_of(word) is not none
        and may_be_at(word, start.chars(), start.index(), start.is_complete) {
      start.index() + word.size <= cursor.index()
        and word == start.chars()[start.index()..start.index() + word.size]
    }
  } by {
    search_is_over(@nodes, start, cursor, node, word)
  }

  longest
}

// Does the same for words that have no spaces, but may be written with any between their
// characters.
pub fn Words.longest_spaced_at(self, start: Cursor) -> Match? fails NeedMore {
  var node: Size = 0, cursor = start, longest: Match? = none
  while @nodes[node].children.get(cursor.char()) is some(child) {
    node = child
    end = cursor.next()
    if @nodes[node].row is some(row) { longest = Match { end, row } }
    cursor = end.skip_spaces()
  }

  longest
}

// A word in Latin letters has to stand alone, so that EUR isn't found in AMATEUR or EUROPE.
pub fn splits_latin_word(edge: Cursor) -> Bool fails NeedMore {
  is_latin(edge.previous_char()) and is_latin(edge.char())
}
