// Shows that the trie holds just the words that were added to it.

part of words

// Returns the node that a word leads to from the root.
spec fn node_of(nodes: [Node], word: [Char]) -> Int? {
  last = word.last() else return 0
  child = try (try nodes.get(try node_of(nodes, word[..word.size - 1]))).children.get(last)
  Int(child)
}

spec fn row_in(nodes: [Node], word: [Char]) -> Size? {
  (try nodes.get(try node_of(nodes, word))).row
}

spec fn has_no_stop(nodes: [Node]) -> Bool {
  every node in nodes { not node.children.has('。') and not node.children.has('\n') }
}

spec data Path { chars: [Char] }

// Returns true if each child is a node, and no two words lead to the same one.
spec fn is_tree(nodes: [Node]) -> Bool {
  opaque

  nodes.size > 0 and has_no_loose_child(nodes) and every one: Path {
    every other: Path {
      if node_of(nodes, one.chars) is some(node) and node_of(nodes, other.chars) == node {
        one.chars == other.chars
      }
    }
  }
}

spec fn has_no_loose_child(nodes: [Node]) -> Bool {
  every node in nodes {
    every char: Char { (node.children.get(char) else 0) < nodes.size }
  }
}

// Returns true if `after` is `before` with a new child of `parent`.
spec fn has_new_leaf(before: [Node], after: [Node], parent: Int, char: Char) -> Bool {
  after.size == before.size + 1
    and after[before.size].row is none
    and after[before.size].children.is_empty()
    and every at, node in before {
      after[at].row == node.row and every key: Char {
        if at == parent and key == char {
          node.children.get(key) is none
            and after[at].children.get(key) is some(child)
            and child == before.size
        } else {
          after[at].children.get(key) == node.children.get(key)
        }
      }
    }
}

proof fn leaf_was_added(before: [Node], after: [Node], path: [Char], parent: Int, char: Char) {
  require is_tree(before),
    node_of(before, path) == parent,
    has_new_leaf(before, after, parent, char)
  claim is_tree(after) and node_of(after, path + [char]) == before.size
  claim every word: List<Char> { row_in(after, word) == row_in(before, word) } by {
    only_the_leaf_is_new(before, after, path, parent, char, word)
  }

  prove every one: Path {
    every other: Path {
      if node_of(after, one.chars) is some(node) and node_of(after, other.chars) == node {
        one.chars == other.chars
      }
    }
  } by {
    only_the_leaf_is_new(before, after, path, parent, char, one.chars)
    only_the_leaf_is_new(before, after, path, parent, char, other.chars)
  }
}

proof fn only_the_leaf_is_new(
  before: [Node],
  after: [Node],
  path: [Char],
  parent: Int,
  char: Char,
  word: [Char],
) {
  require is_tree(before),
    node_of(before, path) == parent,
    has_new_leaf(before, after, parent, char)
  decreases word.size
  claim if word == path + [char] {
    node_of(after, word) == before.size and node_of(before, word) is none
  } else {
    node_of(after, word) == node_of(before, word)
  }

  claim row_in(after, word) == row_in(before, word)

  if word.size > 0 {
    front = word[..word.size - 1]
    only_the_leaf_is_new(before, after, path, parent, char, front)
  }
}

spec fn has_same_children(before: [Node], after: [Node]) -> Bool {
  after.size == before.size
    and every at, node in before { identical(after[at].children, node.children) }
}

proof fn row_was_set(before: [Node], after: [Node], word: [Char], node: Int) {
  require is_tree(before), node_of(before, word) == node, has_same_children(before, after)
  require every at in 0..before.size { at == node or after[at].row == before[at].row }
  claim is_tree(after) and node_of(after, word) == node
  claim every other: List<Char> {
    other == word or row_in(after, other) == row_in(before, other)
  } by {
    rows_move_no_node(before, after, other)
  }
}

proof fn rows_move_no_node(before: [Node], after: [Node], word: [Char]) {
  require has_same_children(before, after)
  claim node_of(after, word) == node_of(before, word)
}

proof fn prefix_has_node(nodes: [Node], word: [Char], size: Int) {
  require node_of(nodes, word) is not none, 0 <= size <= word.size
  claim node_of(nodes, word[..size]) is not none

  if size < word.size { prefix_has_node(nodes, word[..word.size - 1], size) }
}

// A search that can't go on from `end` has passed the end of each word that may be at `start`.
proof fn search_is_over(nodes: [Node], start: Cursor, end: Cursor, node: Int, word: [Char]) {
  require start.leads_to(end), 0 <= node < nodes.size, node_of(nodes, start.chars_to(end)) == node
  require nodes[node].children.is_empty()
    or if end.chars().get(end.index()) is some(char) {
      not nodes[node].children.has(char)
    } else {
      end.is_complete
    }

  claim if row_in(nodes, word) is not none
      and may_be_at(word, start.chars(), start.index(), start.is_complete) {
    start.index() + word.size <= end.index()
      and word == start.chars()[start.index()..start.index() + word.size]
  }

  passed = end.index() - start.index()
  if row_in(nodes, word) is not none
      and may_be_at(word, start.chars(), start.index(), start.is_complete)
      and word.size > passed {
    prefix_has_node(nodes, word, passed + 1)
  }
}
