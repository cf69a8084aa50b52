import random
import ./samples {
  Shape, any_codes, any_trees, any_trees_of, chain, grain_at, layout_of, small_layout, strs,
}

test "a key has a digit for each level, and 0 where a record isn't coded" {
  layout = small_layout()
  expect layout.bits == 8
  expect layout.key(["N2", "Books"]).bits() == 0b01_10_10_01
  expect layout.key(["S", "Tea"]).bits() == 0b10_00_01_10
  expect layout.key(["Capital", ""]).bits() == 0b11_00_00_00
  expect layout.key(["", ""]) == Key.blank()
}

test "masking a key gives the key of its ancestors" {
  layout = small_layout()
  key = layout.key(["N2", "Books"])
  by_sector = layout.grain([("industry", "sector"), ("place", "district")])
  expect key.coarsened(by_sector) == layout.key(["N2", "Shop"])
  expect key.coarsened(layout.grain([("place", "province")])) == layout.key(["N", ""])
  expect key.coarsened(layout.grain([])) == Key.blank()
  expect key.coarsened(layout.finest()) == key
}

test "a code that was looked up replaces only its own classification's" {
  layout = small_layout()
  key = layout.key(["N2", "Books"])
  expect key.coded(layout.code("place", "S")) == layout.key(["S", "Books"])
  expect key.coded(layout.code("industry", "")) == layout.key(["N2", ""])
}

test "in any trees, codes that were looked up make the same key as their text" (seed: u32) {
  var rng = random.new(seed), key = Key.blank()
  trees = any_trees(edit rng, each(Shape.all))
  layout = layout_of(trees)
  for _ in 0..10 {
    codes = any_codes(edit rng, trees)
    for at, tree in trees { key = key.coded(layout.code(tree.name, codes[at])) }
    expect key == layout.key(strs(codes))
  }
}

test "a key takes a code from each of any number of classifications" {
  layout = Layout(["a", "b", "c", "d", "e"].map(name => chain(name, 2)))
  expect layout.key(["1", "", "2", "1", "2"]).bits() == 0b10_00_11_10_11
  expect layout.key(["1", "", "2", "3", "4"]) fails :unknown_code("d", "3")
}

test "all 64 bits can be used" {
  layout = Layout([chain("none", 0), chain("a", 40), chain("b", 24)])
  expect layout.key(["", "40", "24"]).bits() == u64.max_value()
  expect layout.key(["", "1", ""]).bits() == u64(1) << 63
  expect layout.finest().mask == u64.max_value()
  expect Layout([chain("a", 64)]).key(["64"]).bits() == u64.max_value()
}

test "more than 64 bits are refused with the bits required" {
  expect Layout([chain("a", 40), chain("b", 25)]) fails TooWide { bits_required: 65 }
  expect Layout([chain("a", 100), chain("b", 70)]) fails TooWide { bits_required: 170 }
  expect "{TooWide { bits_required: 65 }}" == "the classifications need 65 bits, and a key has 64"
}

test "uneven trees are accepted up to 64 bits, and refused beyond that" (seed: u32) {
  var rng = random.new(seed)
  bits = each(63, 64, 65, 90)
  trees = any_trees_of(edit rng, bits)
  if bits <= 64 {
    expect layout_of(trees).bits == bits
  } else {
    expect layout_of(trees) fails TooWide { bits_required: bits }
  }
}

test "names and codes that the layout doesn't have are refused" {
  layout = small_layout()
  expect layout.key(["N3", "Tea"]) fails :unknown_code("place", "N3")
  expect layout.key(["N1", "N1"]) fails :unknown_code("industry", "N1")
  expect layout.key(["N1"]) fails :wrong_code_count(1)
  expect layout.code("age", "") fails :unknown_classification("age")
  expect layout.grain([("place", "trade")]) fails :unknown_level("place", "trade")
  expect layout.grain([("place", "province"), ("place", "district")]) fails :named_twice("place")
  expect Layout([chain("a", 1), chain("a", 2)]) fails RepeatedClassification { name: "a" }
}

test "every combination of levels is listed once" {
  expect small_layout().grains().map(grain => grain.mask)
    == [0x00, 0x0c, 0x0f, 0xc0, 0xcc, 0xcf, 0xf0, 0xfc, 0xff]

  unused_level = Classification("place", ["province", "district"], [("Capital", "")])
  expect Layout([unused_level]).grains().size == 2
  expect Layout([]).grains().size == 1
}

test "in any trees, the grains are those that can be asked for by name" (seed: u32) {
  var rng = random.new(seed)
  trees = any_trees(edit rng, each(Shape.small, :large_family, :wide_tree))
  layout = layout_of(trees)
  var choices: List<List<Int>> = [[]]
  for tree in trees {
    choices = choices.flat_map(depths => List.filled_by(tree.depth + 1, depth => depths + [depth]))
  }

  expect layout.grains().map(grain => grain.mask)
    == Set.of(choices.map(depths => grain_at(layout, depths).mask)).keys().sorted()
}

test "a word is a key only if some codes pack into it" {
  layout = small_layout()
  var keys = 0
  for word in 0..1024 {
    if layout.key_from_bits(u64(word), layout.checksum) is some(key) {
      expect layout.key(layout.codes(key)).bits() == word
      keys += 1
    } else {
      expect layout.codes(Key { word: u64(word) }) fails ForeignKey { .. }
    }
  }

  // Each classification's categories, and its blank code.
  expect keys == (6 + 1) * (5 + 1)
}

test "following a key's digits down the tree finds what the fast lookup does" (seed: u32) {
  var rng = random.new(seed)
  for axis in layout_of(any_trees(edit rng, each(Shape.all))).axes {
    for at, word in axis.digits {
      expect axis.follow_digits(Key { word }) == at and axis.position_of(Key { word }) == at
    }
  }
}

test "in any trees, a key gives back its codes, and a masked one their ancestors" (seed: u32) {
  var rng = random.new(seed)
  trees = any_trees(edit rng, each(Shape.all))
  layout = layout_of(trees)
  for _ in 0..20 {
    codes = any_codes(edit rng, trees)
    key = layout.key(strs(codes))
    expect layout.codes(key) == strs(codes)

    depths = trees.map(tree => rng.below(tree.depth + 1))
    ancestors = List.filled_by(trees.size, at => trees[at].ancestor(codes[at], depths[at]))
    expect key.coarsened(grain_at(layout, depths)) == layout.key(strs(ancestors))
  }
}
