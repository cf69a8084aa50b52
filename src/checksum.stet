// The checksum that ties stored keys to the trees that made them. Users keep it for years, so what
// goes into it, and how, can never change.
import xxh { Xxh64 }
import ./classification { Classification }

// The XXH64, with seed 0, of each classification's name and then each of its nodes' code and count
// of children. The nodes are in breadth-first order, so the counts say whose child each one is and
// where the tree ends, and a text follows its size. So different trees never give the same bytes.
internal fn checksum_of(trees: [Classification]) -> u64 {
  var hash = Xxh64()
  for tree in trees {
    add_text(edit hash, tree.name)
    for node in tree.nodes {
      add_text(edit hash, node.code)
      add_count(edit hash, node.child_count)
    }
  }

  hash.digest()
}

fn add_text(edit hash: Xxh64, text: Str) {
  add_count(edit hash, text.size)
  hash.add(text)
}

fn add_count(edit hash: Xxh64, count: Size) { hash.add(u64(count).le_bytes()) }
