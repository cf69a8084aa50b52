// Classifications that several modules' tests share.
import ./classification { Classification }
import ./layout { Layout }

// Place is uneven, as Capital has no districts. The fields are 2 + 2 bits, and then 2 + 2.
pub fn small_layout() -> Layout {
  places = [("N", ""), ("N1", "N"), ("N2", "N"), ("S", ""), ("S1", "S"), ("Capital", "")]
  trades = [("Farm", ""), ("Rice", "Farm"), ("Tea", "Farm"), ("Shop", ""), ("Books", "Shop")]
  Layout([
    Classification("place", ["province", "district"], places),
    Classification("industry", ["sector", "trade"], trades),
  ])
}

// One category at each level, so one bit for each. The codes are "1", "2" and so on.
pub fn chain(name: Str, depth: Size) -> Classification {
  codes = List.filled_by(depth + 1, at => if at == 0 { "" } else { "{at}" })
  rows = List.filled_by(depth, at => (codes[at + 1][..], codes[at][..]))
  Classification(name, rows.map(((code, _)) => code), rows)
}
