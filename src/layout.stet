// Gives each level of each classification a field in one word, and turns codes into keys.
part patterns, proofs/digits, proofs/layout, proofs/patterns, proofs/stored_keys

import ./bits {
  above_is_apart, are_increasing, fields_join, is_above, is_within, mask_is_squeezed, mask_twice,
  pairs_order,
}
import ./checksum { checksum_of }
import ./classification { Classification, Node, digit_width }
import ./code_index { CodeIndex, short_code_is_listed }
import ./keys { Code, Grain, Key }
import ./word_map { Entry, WordMap }

const word_bits = 64

type BitCount = Int where 0 <= it <= word_bits

// A classification and its place in the word.
internal type Axis {
  internal readonly tree: Classification,
  // Level i's field runs from bit `edges[i + 1]` up to just below `edges[i]`.
  edges: List<BitCount>,
  // The digits of each of the tree's nodes, in place.
  digits: List<u64>,
  sorted_digits: List<u64>,
  by_code: CodeIndex,
  // Each node's position, by the complement of its digits, since the root's are 0.
  by_digits: WordMap,
  // For each depth, the mask that keeps that many levels.
  internal readonly depth_masks: List<u64>,
  // The mask of all its fields.
  internal readonly span: u64,
}
  claim are_edges(@edges, @tree.most_children), are_digits(@digits, @tree.nodes, @edges)
  claim @depth_masks.size == @edges.size, @span == @depth_masks[@edges.size - 1]
  claim every depth, edge in @edges { @depth_masks[depth] == bits_between(edge, @edges[0]) }
  claim is_permutation(@sorted_digits, @digits), @by_code.is_for(@tree.nodes, @digits)
  claim every entry in @by_digits.entries() {
    entry.value < @digits.size and @digits[entry.value] == ~entry.word
  }

// Each level's field has room for its largest family.
spec fn are_edges(edges: [BitCount], counts: [Size]) -> Bool {
  edges.size == counts.size + 1
    and (every j in 0..edges.size {
      every i in 0..j { edges[j] <= edges[i] }
    })
    and every level, count in counts { count < 1 << (edges[level] - edges[level + 1]) }
}

// A node has its parent's digits, and then its place among its siblings.
spec fn are_digits(digits: [u64], nodes: [Node], edges: [BitCount]) -> Bool {
  digits.size == nodes.size
    and digits.first() == 0
    and every at in 1..nodes.size { has_its_digits(digits, nodes, edges, at) }
}

internal spec fn Axis.digits_at(self, at: Int) -> u64 { @digits.get(at) else 0 }

// The word's digits in this classification are those of a category, or of the root.
internal spec fn Axis.names(self, word: u64) -> Bool { @digits.has(word & @span) }

// The first classification has the highest bits, and the last one ends at bit 0.
pub type Layout {
  internal readonly axes: List<Axis>,
  pub readonly bits: BitCount,
  // Store this once beside the layout's keys. It depends on just the classifications' names and
  // order, and on each parent's children, by code and in order.
  pub readonly checksum: u64,
}
  claim are_side_by_side(@axes), span_of(@axes) == bits_below(@bits)

spec fn are_side_by_side(axes: [Axis]) -> Bool {
  every j in 0..axes.size {
    every i in 0..j {
      is_above(axes[i].span, axes[j].span) and axes[i].tree.name != axes[j].tree.name
    }
  }
}

spec fn span_of(axes: [Axis]) -> u64 {
  last = axes.last() else return 0
  span_of(axes[..axes.size - 1]) | last.span
}

// Some codes pack into this word.
internal spec fn Layout.names(self, word: u64) -> Bool {
  is_within(word, @finest().mask) and every axis in @axes { axis.names(word) }
}

// The word has each code's digits in its own classification's fields, and nothing else.
internal spec fn packs(axes: [Axis], codes: [Str], word: u64) -> Bool {
  codes.size == axes.size
    and is_within(word, span_of(axes))
    and every at, axis in axes { axis.has_digits(codes[at], word & axis.span) }
}

internal spec fn Axis.has_digits(self, code: Str, digits: u64) -> Bool {
  @tree.positions.get(code) is some(at) and digits == @digits_at(at)
}

// The mask keeps just the levels that these pairs ask for.
internal spec fn Layout.keeps(self, levels: [(Str, Str)], mask: u64) -> Bool {
  is_within(mask, @finest().mask) and every axis in @axes {
    mask & axis.span == axis.depth_masks[depth_in(levels, axis.tree)]
  }
}

// How many of a classification's levels are kept by these pairs of a name and a level.
internal spec fn depth_in(levels: [(Str, Str)], tree: Classification) -> Int {
  claim 0 <= result <= tree.levels.size

  (name, level) = levels.last() else return 0
  if name != tree.name { return depth_in(levels[..levels.size - 1], tree) }
  (tree.levels.find_where(each => each == level) else -1) + 1
}

pub data TooWide { bits_required: Int }

TooWide is Shown {
  fn text(self) -> Text {
    "the classifications need {@bits_required} bits, and a key has {word_bits}"
  }
}

pub data RepeatedClassification { name: Text }

RepeatedClassification is Shown {
  fn text(self) -> Text { "two classifications are named {@name}" }
}

// A key that this layout can't have made, so it came from another.
pub data ForeignKey { key: Key }

ForeignKey is Shown {
  fn text(self) -> Text { "the key {@key.word.hex(16)} was made by another layout" }
}

// A stored checksum that isn't the layout's, so the words beside it may name other categories.
pub data OtherClassifications { stored: u64, expected: u64 }

OtherClassifications is Shown {
  fn text(self) -> Text {
    "the key was stored under other classifications, "
      + "with the checksum {@stored.hex(16)} and not {@expected.hex(16)}"
  }
}

pub type LookupError =
  | unknown_classification(Text)
  | unknown_level(Text, Text)
  | unknown_code(Text, Text)
  | wrong_code_count(Int)
  | named_twice(Text)

LookupError is Shown {
  fn text(self) -> Text {
    match self {
      :unknown_classification(name) => "no classification is named {name}"
      :unknown_level(name, level) => "{name} has no level named {level}"
      :unknown_code(name, code) => "{name} has no code {code}"
      :wrong_code_count(count) => "a key takes one code for each classification, and not {count}"
      :named_twice(name) => "a table can only have one level of {name}"
    }
  }
}

pub fn Layout.new(trees: [Classification]) -> Layout fails TooWide | RepeatedClassification {
  spec required = trees.sum(tree => tree.bits_required())
  spec is_name_repeated = any i in 0..trees.size {
    any j in 0..i { trees[i].name == trees[j].name }
  }

  claim if succeeds { result.bits == required }
  claim if succeeds {
    result.axes.size == trees.size
      and every at, axis in result.axes { identical(axis.tree, trees[at]) }
  }

  claim if succeeds {
    result.is_laid_out_from(trees) and result.checksum == checksum_of(trees)
  }

  claim fails == (is_name_repeated or required > 64)
  claim if not is_name_repeated and required > 64 { fails TooWide { bits_required: required } }

  for at, tree in trees {
    if trees[..at].any(other => other.name == tree.name) {
      fail RepeatedClassification { name: tree.name }
    }
  }

  bits = Int.of(trees.sum(tree => i128(tree.bits()))) else panic("the levels fit in memory")
  if bits > word_bits { fail TooWide { bits_required: bits } }

  var axes = List<Axis>(), top = bits
  for at, tree in trees {
    invariant top == trees[at..].sum(each => each.bits_required()), 0 <= top <= bits
    invariant axes.size == at, every done, axis in axes { identical(axis.tree, trees[done]) }
    invariant every done, axis in axes {
      axis.starts_at(trees[done..].sum(each => each.bits_required()))
    }

    invariant are_side_by_side(axes), span_of(axes) == bits_between(top, bits)

    spec above = axes
    axes.push(Axis(tree, top))
    proof fields_meet(top - tree.bits_required(), top, bits)
    proof span_is_above(above, axes[at].span)
    top -= tree.bits()
  }

  Layout { axes, bits, checksum: checksum_of(trees) }
}

// Lays the tree's fields out downward from just below bit `top`.
fn Axis.new(tree: Classification, top: BitCount) -> Axis {
  proved require tree.bits_required() <= top
  claim identical(result.tree, tree), 0 <= tree.bits_required()
  claim result.span == bits_between(top - tree.bits_required(), top), result.starts_at(top)

  var edges: List<BitCount> = [top]
  for level, count in tree.most_children {
    invariant edges[level] == top - tree.most_children[..level].sum(each => digit_width(each))

    edges.push(edges[level] - digit_width(count))
  }

  var digits: List<u64> = [0]
  for at in 1..tree.nodes.size {
    invariant digits.size == at, digits[0] == 0
    invariant every done in 1..at { has_its_digits(digits, tree.nodes, edges, done) }

    node = tree.nodes[at]
    digit = u64(at - tree.nodes[node.parent].first_child + 1)
    digits.push(digits[node.parent] | (digit << edges[node.depth]))
  }

  entries = List.filled_by(digits.size, at => Entry { word: ~digits[at], value: u64(at) })
  Axis {
    tree,
    sorted_digits: digits.sorted(),
    by_code: CodeIndex(tree.nodes, digits),
    by_digits: WordMap(entries),
    depth_masks: edges.map(edge => bits_between(edge, top)),
    span: bits_between(edges[edges.size - 1], top),
    edges,
    digits,
  }
}

fn bits_between(bottom: BitCount, top: BitCount) -> u64 { bits_below(top) & ~bits_below(bottom) }

fn bits_below(edge: BitCount) -> u64 {
  if edge == word_bits { u64.max_value() } else { (u64(1) << edge) - 1 }
}

// From the coarsest to the finest. A level with no categories has no mask of its own.
fn Axis.masks(self) -> List<u64> {
  var masks = copy @depth_masks
  masks.dedup()
  masks
}

inline fn Axis.digits_of(self, code: Str) -> u64 fails LookupError {
  claim if succeeds { is_within(result, @span) } by {
    if @tree.positions.get(code) is some(at) { digits_fit(self, at, @edges.size - 1) }
  }

  claim succeeds == @tree.positions.has(code)
  claim if succeeds { result == @digits[@tree.positions[code]] }

  @by_code.find(@tree.nodes, @digits, code) else @digits_in_tree(code)
}

fn Axis.digits_in_tree(self, code: Str) -> u64 fails LookupError {
  @digits[@tree.positions.get(code) else fail :unknown_code(@tree.name, code)]
}

// The node that a key's digits name, if they name one.
internal inline fn Axis.position_of(self, key: Key) -> Size? {
  claim if result is some(at) { @digits.get(at) == key.word & @span } else { not @names(key.word) }

  if @by_digits.get(~(key.word & @span)) is some(at) { Int(at) } else { @follow_digits(key) }
}

fn Axis.follow_digits(self, key: Key) -> Size? {
  claim if result is some(at) { @digits.get(at) == key.word & @span } else { not @names(key.word) }

  var at: Size = 0, rest = key.word & @span
  while rest != 0 {
    invariant @leads_to(at, key.word & @span), rest == key.word & @span & ~@mask_of(at)

    proof if @digits.find(key.word & @span) is some(end) { next_digit_is_child(self, at, end) }
    node = @tree.nodes[at]
    if node.child_count == 0 { return none }
    edge = @edges[node.depth + 1]
    digit = rest >> edge
    if not 1 <= digit <= node.child_count { return none }
    proof child_leads_on(self, at, key.word & @span)
    at = node.first_child + Int(digit) - 1
    rest &= bits_below(edge)
  }

  at
}

// The node that a key of this layout names.
internal inline fn Axis.node_of(self, key: Key) -> read Node {
  @tree.nodes[@position_of(key) else panic("the layout has the key")]
}

// Whether a grain tells the node's children apart.
internal fn Axis.divides(self, node: Node, grain: Grain) -> Bool {
  require node.child_count == 0 or node.depth + 1 < @depth_masks.size

  node.child_count > 0 and grain.covers(Grain { mask: @depth_masks[node.depth + 1] })
}

// The finer grain keeps this level of the classification, and the coarser one stops just above it.
internal spec fn Axis.adds_level(self, coarse: Grain, fine: Grain, level: Int) -> Bool {
  0 <= level < @depth_masks.size - 1
    and coarse.mask & @span == @depth_masks[level]
    and fine.mask == coarse.mask | @depth_masks[level + 1]
}

// The grain that keeps one more level of this classification, if there is one.
internal fn Axis.one_finer(self, grain: Grain) -> Grain? {
  claim (result is none) == is_within(@span, grain.mask)
  claim if result is some(finer) { finer.covers(grain) }
  claim if result is some(finer) and @depth_masks.has(grain.mask & @span) {
    any level in 0..@depth_masks.size { @adds_level(grain, finer, level) }
  }

  prove every depth, mask in @depth_masks { is_within(mask, @span) and @depth_masks[0] == 0 } by {
    masks_grow(self, 0, depth)
  }

  next = try @depth_masks.find_where(mask => not grain.covers(Grain { mask }))
  finer = Grain { mask: grain.mask | @depth_masks[next] }
  proof if @depth_masks.find(grain.mask & @span) is some(kept) {
    if next <= kept { masks_grow(self, next, kept) } else { masks_grow(self, kept, next - 1) }
    prove kept < next,
      is_within(@depth_masks[next - 1], grain.mask),
      is_within(@depth_masks[next - 1], @span)
    mask_is_squeezed(@depth_masks[next - 1], grain.mask, @span)
  }

  finer
}

internal fn Axis.code_at(self, position: Size) -> Code {
  require position < @tree.nodes.size

  proof digits_fit(self, position, @edges.size - 1)
  Code { digits: @digits[position], span: @span }
}

internal fn Layout.axis_position(self, name: Str) -> Size fails LookupError {
  @axes.find_where(axis => axis.tree.name == name) else fail :unknown_classification(name)
}

// Packs a record's codes, one for each classification and in the layout's order. A code may be at
// any level, or "" if the record isn't coded at all in that classification.
pub inline fn Layout.key(self, codes: [Str]) -> Key fails LookupError {
  claim succeeds
    == (codes.size == @axes.size and every at, axis in @axes { axis.tree.positions.has(codes[at]) })
  claim if succeeds { packs(@axes, codes, result.word) }

  if codes.size != @axes.size { fail :wrong_code_count(codes.size) }
  @short_key(codes) else @any_key(codes)
}

// The usual case, which is small enough to go in the caller's loop.
inline fn Layout.short_key(self, codes: [Str]) -> Key? {
  proved require codes.size == @axes.size
  claim never allocates
  claim if result is some(key) { packs(@axes, codes, key.word) }

  var word: u64 = 0

  // The first few are written out, as the compiler doesn't unroll the loop.
  if codes.size > 0 { word = try @with_short_code(word, codes, 0) }
  if codes.size > 1 { word = try @with_short_code(word, codes, 1) }
  if codes.size > 2 { word = try @with_short_code(word, codes, 2) }
  for at in 3..codes.size {
    invariant packs(@axes[..min(at, codes.size)], codes[..min(at, codes.size)], word)

    word = try @with_short_code(word, codes, at)
  }

  Key { word }
}

inline fn Layout.with_short_code(self, word: u64, codes: [Str], at: Int) -> u64? {
  proved require 0 <= at < codes.size,
    codes.size == @axes.size,
    packs(@axes[..at], codes[..at], word)
  claim if result is some(next) { packs(@axes[..at + 1], codes[..at + 1], next) }

  digits = try @axes[at].by_code.find_short(codes[at])
  proof short_code_is_listed(@axes[at].by_code, @axes[at].tree.nodes, @axes[at].digits, codes[at])
  proof packs_next(self, codes, at, word, digits)
  word | digits
}

fn Layout.any_key(self, codes: [Str]) -> Key fails LookupError {
  proved require codes.size == @axes.size
  claim succeeds == every at, axis in @axes { axis.tree.positions.has(codes[at]) }
  claim if succeeds { packs(@axes, codes, result.word) }

  var word: u64 = 0
  for at, axis in @axes {
    digits = axis.digits_of(codes[at])
    proof packs_next(self, codes, at, word, digits)
    word |= digits
  }

  Key { word }
}

// Looks a code up once, for `Key.coded` to use on any number of records.
pub fn Layout.code(self, classification: Str, code: Str) -> Code fails LookupError {
  claim if succeeds {
    any axis in @axes {
      axis.tree.name == classification
        and result.span == axis.span
        and axis.has_digits(code, result.digits)
    }
  }

  axis = @axes[@axis_position(classification)]
  Code { digits: axis.digits_of(code), span: axis.span }
}

// Undoes `Key.bits`, given the checksum that was stored with the word. Fails if that isn't this
// layout's, whatever the word, and otherwise returns none if no codes pack into the word.
pub fn Layout.key_from_bits(self, word: u64, checksum: u64) -> Key? fails OtherClassifications {
  claim fails == (checksum != @checksum)
  claim if succeeds {
    result == if @names(word) { Key { word } } else { none }
  }

  if checksum != @checksum {
    fail OtherClassifications { stored: checksum, expected: @checksum }
  }

  key = Key { word }
  if @has(key) { key } else { none }
}

internal inline fn Layout.has(self, key: Key) -> Bool {
  claim never allocates
  claim result == @names(key.word)

  key.coarsened(@finest()) == key and @axes.all(axis => axis.position_of(key) is not none)
}

// Undoes `key`, giving a code for each classification.
pub fn Layout.codes(self, key: Key) -> List<Str> fails ForeignKey {
  claim succeeds == @names(key.word)
  claim if succeeds { packs(@axes, result, key.word) }

  if not @has(key) { fail ForeignKey { key } }
  var codes = List<Str>()
  for at, axis in @axes {
    invariant codes.size == at,
      every done, code in codes { @axes[done].has_digits(code, key.word & @axes[done].span) }

    codes.push(axis.node_of(key).code)
  }

  codes
}

// Takes pairs of a classification and one of its levels. One that's left out is totalled over, so
// `[]` is the grain of the grand total.
pub fn Layout.grain(self, levels: [(Str, Str)]) -> Grain fails LookupError {
  claim if succeeds { @keeps(levels, result.mask) }

  var mask: u64 = 0
  prove every axis in @axes { axis.depth_masks[0] == 0 }
  for at, (name, level) in levels {
    invariant @keeps(levels[..at], mask)

    if levels[..at].any(((other, _)) => other == name) { fail :named_twice(name) }
    position = @axis_position(name)
    axis = @axes[position]
    index = axis.tree.levels.find_where(each => each == level) else fail :unknown_level(name, level)
    proof keeps_next(self, levels[..at + 1], mask, position)
    mask |= axis.depth_masks[index + 1]
  }

  Grain { mask }
}

// The grain that keeps every level.
pub fn Layout.finest(self) -> Grain { Grain { mask: bits_below(@bits) } }

// Whether a grain keeps whole levels, from the top of each classification down.
internal fn Layout.has_grain(self, grain: Grain) -> Bool {
  @finest().covers(grain) and @axes.all(axis => axis.depth_masks.has(grain.mask & axis.span))
}

// Every combination of levels, from the grand total to the finest.
pub fn Layout.grains(self) -> List<Grain> { @grains_up_to(@finest()) }

// Every combination of the levels that this grain keeps.
internal fn Layout.grains_up_to(self, finest: Grain) -> List<Grain> {
  var grains: List<Grain> = [Grain { mask: 0 }]
  for axis in @axes {
    masks = axis.masks().filter(mask => finest.covers(Grain { mask }))
    grains = grains.flat_map(grain => masks.map(mask => Grain { mask: grain.mask | mask }))
  }

  grains
}
