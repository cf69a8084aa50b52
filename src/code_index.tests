import random
import ./classification { Classification }
import ./layout { Layout }

fn nodes_of(codes: [Text]) -> List<Node> { codes.map(code => Node { code, depth: 1 }) }

// Codes of every size that differ in few bytes, or only in how many zero bytes they end with.
fn any_code(edit rng: random.Rng) -> Text {
  List.filled_by(rng.below(20), _ => ["\0", "\0", "a", "é"][rng.below(4)]).join("")
}

test "it finds what a search of the codes does" (seed: u32) {
  var rng = random.new(seed)

  // Every tree starts with its root.
  var codes: List<Text> = [""]
  for _ in 0..rng.below(100) { codes.push_unique(any_code(edit rng)) }
  nodes = nodes_of(codes)
  digits = List.filled_by(nodes.size, _ => rng.next())
  index = CodeIndex(nodes, digits)
  for code in codes + List.filled_by(100, _ => any_code(edit rng)) {
    expect index.find(nodes, digits, code) == codes.find(code).map(at => digits[at])
  }
}

test "long codes with the same word aren't taken for each other" {
  (first, second) = ("district00000001", "KtLRzhulxncx1OVj")
  expect long_word(first) == long_word(second)

  one = nodes_of([first])
  index = CodeIndex(one, [7])
  expect index.find(one, [7], first) == 7
  expect index.find(one, [7], second) is none

  layout = Layout([Classification("a", ["level"], [(first, ""), (second, "")])])
  expect layout.key([first]).bits() == 1 and layout.key([second]).bits() == 2
}
