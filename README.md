# nested

This Stet package is for a statistics office that publishes totals by place, industry, age or other classifications. You give it each classification's tree and your records. It adds them up at every level, and gives you a table with its subtotals in which the figures of small groups are hidden. Trees may be uneven, records may be partly coded, and there may be tens of millions of them.

Add it to a program with `stet add DIR office/nested`, where DIR is this folder. The first time on a machine, that takes a few minutes, as it proves the package's indexes and sums.

## From records to a table that you can publish
Save this as your program's src/main.stet, and run it with `stet run src/main.stet`.

```stet
import office/nested { Classification, Cube, Layout, Tally }

fn main() {
  // Each row is a code and its parent. Capital has no districts.
  places = [("North", ""), ("A", "North"), ("B", "North"), ("C", "North"), ("Capital", "")]
  layout = Layout([Classification("place", ["province", "district"], places)])

  // Each record is a business, with its place and an amount, which is always 10 here.
  var tally = Tally(layout)
  for (place, records) in [("A", 1), ("B", 9), ("C", 5), ("Capital", 4)] {
    for _ in 0..records { tally.add(layout.key([place]), 10) }
  }

  // Release the districts, and hide any line with fewer than 3 records.
  var cube = Cube(tally.finish())
  release = cube.release(layout.grain([("place", "district")]), 3)
  for line in release.lines {
    figures = line.total.map(total => "{total.amount} from {total.records} records") else "hidden"
    Console.print("{release.labels(line)} {figures}")
  }
}
```
```text
[all] 190 from 19 records
[North] 150 from 15 records
[A] hidden
[B] 90 from 9 records
[C] hidden
[Capital] 40 from 4 records
```

The program takes four steps.
1. A `Classification` describes one tree, and a `Layout` puts any number of them together.
2. A `Tally` adds up the records. Each has an amount, and a *key* that's made from one code for each classification. A code may be at any level, or `""` if it isn't known. A record that isn't coded to the last level is counted in an *unspecified share*.
3. A `Cube` builds coarser tables from the tally's. You ask for one by its *grain*, which is a choice of one level from each classification.
4. `cube.release` lists the table for publication. It has a line for each cell that has records, at its grain and at every coarser one.

A line with fewer records than the threshold is *small*. It's hidden, along with enough others that it can't be worked out by adding and subtracting those that are shown. Above, A is small, and C is hidden because A would otherwise be North less B and C.

### What a release doesn't protect
Read this before you publish.
- A reader may still find bounds on a hidden figure, which can pin down a count. If a shown subtotal has three records and three hidden parts, each part has one. Bounds can pin down amounts too: if every amount under a shown total is the largest or the smallest 64-bit integer, that total gives them all away.
- A reader may find the sum of several hidden lines. Above, A and C come to 60.
- Someone may know their own record. Above, A's one business can work out C.
- Someone may compare two different releases of the same records, such as at other grains or thresholds, or with other headlines. Another version of this package may also hide other lines, so don't release the same records again after you update it.

### Reading a release
- Lines are in the order of the trees, with the first classification outermost. A subtotal comes before its parts, and an unspecified share before its siblings. Cells with the same labels are one line, so Capital is listed once.
- A line has a `key`, the coarsest `grain` that gives it its labels, and a `total`, which is none if it's hidden. The release holds nothing else about a hidden line, so it can be handed on whole.
- A threshold below 1 fails with `ThresholdTooLow`, and a grain is refused as `cube.table` refuses it.

A label prints as `all` for a total, as `unspecified` or `North unspecified` for an unspecified share, and as its code for a category. So that no two print alike, the code goes between double quotes if it's `all` or `unspecified`, ends in a space and `unspecified`, or begins with a double quote. Nothing is escaped, and the code that a `Label` holds has no quotes added.

## Keeping a headline shown
A release may hide a subtotal to cover a small line. To keep some figures shown, such as each district's total, give it a second grain, the *headline*. Every line of the table at that grain and of each coarser table is then shown, and the cover is found among the others.

```stet
import office/nested { Classification, Cube, Layout, Tally }

fn main() {
  layout = Layout([
    Classification("place", ["district"], [("A", ""), ("B", "")]),
    Classification("industry", ["sector"], [("W", ""), ("X", "")]),
  ])

  var tally = Tally(layout)
  for (place, sector, records) in [("A", "W", 1), ("A", "X", 5), ("B", "W", 6)] {
    for _ in 0..records { tally.add(layout.key([place, sector]), 10) }
  }

  var cube = Cube(tally.finish())
  districts = layout.grain([("place", "district")])
  release = cube.release_with_headline(layout.finest(), 3, districts)
  for line in release.lines {
    figure = line.total.map(total => "{total.amount}") else "hidden"
    Console.print("{release.labels(line)} {figure}")
  }
}
```
```text
[all, all] 120
[all, W] hidden
[all, X] hidden
[A, all] 60
[A, W] hidden
[A, X] hidden
[B, all] 60
[B, W] 60
```

- The lines, their labels and their order are the same as with no headline, and so are the preferences among the other lines. A branch that ends early and an unspecified share count as they do in the headline's table.
- The threshold is checked first, then the grain, then the headline's grain, and last its lines. The headline's grain fails with `HeadlineError.too_fine` if it keeps a level that the release doesn't, and with `HeadlineError.foreign` if it can't belong to the layout. A `GrainError` is always about the release's own grain.
- **A headline that has a small line is refused,** with `SmallHeadline { key }`, since a small line is never shown. `cube.table(headline).labels(key)` names its first small cell. Choose a coarser headline, or none. Any other headline can be kept.

## Tables for use inside the office
Tables and breakdowns give every figure, so they aren't for publishing. This program prints one table of two classifications, in which some records are only partly coded.

```stet
import office/nested { Classification, Cube, Layout, Tally }

fn main() {
  // Each row is a code and its parent. Capital has no districts.
  places = [("North", ""), ("Highfell", "North"), ("Lakeside", "North"), ("Capital", "")]
  trades = [("Farming", ""), ("Tea", "Farming"), ("Rice", "Farming")]
  layout = Layout([
    Classification("place", ["province", "district"], places),
    Classification("industry", ["sector", "trade"], trades),
  ])

  var tally = Tally(layout)
  tally.add(layout.key(["Highfell", "Tea"]), 120)
  tally.add(layout.key(["North", "Rice"]), 15)  // The district isn't known.
  tally.add(layout.key(["Capital", ""]), 40)  // The industry isn't known.

  var cube = Cube(tally.finish())
  totals = cube.table(layout.grain([("place", "district"), ("industry", "sector")]))
  for cell in totals.cells { Console.print("{totals.labels(cell.key)} {cell.amount}") }
}
```
```text
[North unspecified, Farming] 15
[Highfell, Farming] 120
[Capital, unspecified] 40
```

demo/main.stet goes further, and prints every level of a tree. Build it with `stet build demo/main.stet -o tmp/demo`.

## Keys and calls
The package packs a record's codes into one 64-bit key, with a field for each level. Every level of subtotal is reached by masking off digits, and each table is built from the smallest finer one already computed.

A digit numbers a category among its siblings from 1, and 0 means "unspecified". Each field is just wide enough for its level's largest family. A grain is held as a mask. These are from the last example.

| | province | district | sector | trade |
|-|-|-|-|-|
| Highfell, Tea | `01` | `01` | `1` | `01` |
| North, Rice | `01` | `00` | `1` | `10` |
| The mask for district by sector | `11` | `11` | `1` | `00` |

| Call | What it does |
|-|-|
| `Classification(name, levels, rows)` | This reads a tree from `(code, parent)` rows in any order. |
| `Layout(classifications)` | This lays out the word, or fails with `TooWide { bits_required }`. |
| `layout.key(codes)`, `layout.codes(key)` | These pack and unpack a record's codes. A code may be at any level, or `""`. |
| `layout.code(name, code)`, `key.coded(code)` | These look each code up once, and then make keys from `Key.blank()` with no text at all. |
| `key.bits()`, `layout.checksum`, `layout.key_from_bits(word, checksum)` | These store a key as a u64, and read it back with its layout's checksum. |
| `layout.grain(levels)`, `finest()`, `grains()` | These give one grain, the finest, or every combination. A classification that's left out is totalled over. |
| `key.coarsened(grain)`, `table.coarsened(grain)` | These mask a key, or a whole table. |
| `tally.add(key, amount)`, `tally.finish()` | These total a stream of records into the finest table. |
| `cube.table(grain)`, `cube.tables(grains)` | These build tables and keep them. Asking for several at once builds the finer ones first. |
| `table.cells`, `table.total(key)`, `table.labels(key)` | These read the cells that have records, find one, or name one. Each has a count of `records` and an `amount`. In a table of districts, a province's key finds only its unspecified share. |
| `cube.breakdown(grain, key, name)` | This splits a cell into its children in one classification and its unspecified share. |
| `cube.release(grain, threshold)`, `release.lines`, `release.labels(line)` | These list a table and all its subtotals for publication, with the small lines hidden. |
| `cube.release_with_headline(grain, threshold, headline)` | This does the same, but keeps a coarser table and its subtotals shown. |

In memory, use a key, a code or a grain only with the layout that made it, or one made from the same rows in the same order. One that can't belong to the layout is refused when it's tallied, looked up, named, broken down or made into a table, but one that happens to fit is read as whatever has those bits. A tally may not refuse a key until `finish`.

## Storing keys
A word only has a meaning in the trees that made it. So store the layout's `checksum` once beside its keys, and give it back with each word. To carry keys over to revised trees, read their codes with the old layout, and make keys with the new.

```stet
import office/nested { Classification, Layout }

fn places(rows: [(Str, Str)]) -> Layout {
  Layout([Classification("place", ["province", "district"], rows)])
}

fn main() {
  layout = places([("North", ""), ("Highfell", "North"), ("Lakeside", "North")])

  // Store these, which are all u64s.
  checksum = layout.checksum
  words = [layout.key(["Highfell"]).bits(), layout.key(["Lakeside"]).bits()]

  // Later, a district is added.
  revised =
    places([("North", ""), ("Eastmoor", "North"), ("Highfell", "North"), ("Lakeside", "North")])
  _ = revised.key_from_bits(words[0], checksum) catch e { Console.print("{e}") }

  for word in words {
    key = layout.key_from_bits(word, checksum) else panic("the stored word is damaged")
    codes = layout.codes(key)

    // Store the new word, with revised.checksum.
    Console.print("{codes[0]}: {word} becomes {revised.key(codes).bits()}")
  }
}
```
```text
the key was stored under other classifications, with the checksum 235118715acd094f and not 70fc68c1a1714f09
Highfell: 5 becomes 6
Lakeside: 6 becomes 7
```

- If the checksum isn't the layout's, `key_from_bits` fails with `OtherClassifications`, whatever the word. Otherwise it returns none for a word that names no category.
- The checksum depends on the classifications' names and their order, and on each parent's children, by code and in order, with the first level among them. It doesn't depend on how different parents' rows are interleaved, on the levels' names, or on a level with no categories. It's the same on every run and machine, and in later versions.
- Layouts that differ in any of the things that it depends on have different checksums, but for the accident that 64 bits allow: about one pair in 2^64. It doesn't resist a forger, and it doesn't cover the words themselves.
- Keep the old rows, with siblings in their order, as the checksum can't give them back. Carrying over fails with `unknown_code` for a code that the new trees lack. `codes` and `key` each go by their own layout's order, so if classifications were added, dropped or moved, rearrange the codes to match.
- For a key that was stored with no checksum, give the layout's own. Then nothing checks that the trees are the same.

## What's proved, and what's tested
In short, it's proved that the figures are right, and that no hidden line can be found by adding and subtracting those that are shown. That a small line is never shown is checked on every call. That a release hides little, and that it's quick, are only tested.

The proofs are about the code that runs, fast paths included, for any layout and any records. They cover the calls that return, so they don't rule out the panics listed below, or a call that takes very long. src/figures.stet says what a table of some records is, src/rules.stet has the rules that compare calls, and the other claims are on their functions and types.

### Proved
- **A breakdown adds up.** Its children and its unspecified share come exactly to its parent, in records and in amount. It goes one level down the classification that was asked for. The parent's total, and each child's, is that of the cube's records under its key, and a child has its key's code. Which children are listed, and in which order, is only tested.
- **A table is the same whichever finer table it came from,** by any number of steps.
- **Each record is counted once.** In a tally's table, and in any that comes from it, a key's total is the count and the sum of the records that fall in its cell. Cells are in order, and each has records.
- **Different codes never share a key,** and a key gives back its codes.
- **A key that's stored with its layout's checksum is read back as its own codes, or is refused,** unless two different sets of trees have the same checksum. That they don't is only tested. Any checksum but the layout's is refused, whatever the word.
- **A layout that's made again from the same classifications accepts every key that was stored.** That it still does with other levels, with the families' rows interleaved differently, or in a later version, is only tested.
- **Masking a key gives the key of its codes' ancestors,** at the levels that were given to `layout.grain`.
- **Classifications with different names are refused exactly when their fields come to more than 64 bits,** and the refusal gives that sum. A field has the fewest bits that hold "unspecified" and the most rows that give any one parent at the level above. A tree that's accepted is the one in its rows, with its levels in order.
- **`cube.table` builds a table only if the cube hasn't already, and then from the finer table with the fewest cells.** A cube keeps every table that it builds. That `cube.tables` builds the finer ones first is only tested.
- **A release only lists lines that have records, and each figure that it shows is the true one.** That it lists every such line, once and in order, is only tested. It leaves the cube's tables as they were.
- **A release is refused exactly when** its threshold is below 1, or `cube.table` would refuse its grain, or its headline can't be kept. A headline can't be kept if it can't belong to the layout, has a level that the release doesn't, or has a small cell in its table. The failures come in that order, and the grain is never blamed for the headline's fault. Which cell `SmallHeadline` names is only tested.
- **No hidden line can be worked out by adding and subtracting the lines that its release shows.** The cells could have other amounts that change every hidden line's amount and no shown one's. That those amounts would have the same lines hidden is only tested. The proof doesn't cover a reader who also uses bounds, such as that amounts aren't negative or fit in 64 bits, or that a listed line has a record. In a sparse table, that last bound can give away most small lines' counts.
- **Different labels never print alike.** Which codes are quoted is only tested.
- **Valid work is accepted.** `layout.key` takes any codes of its trees. A tally finishes exactly when every key that it took names categories of its layout. A table can be coarsened to any grain of its layout that it covers, and `cube.table` returns any such table. A cube of the finest table breaks down any of its layout's keys, by any classification that the grain doesn't yet divide fully.
- **A key or a grain that can't belong to the layout is refused** by `table.total`, `table.labels`, `table.coarsened`, `cube.table` and `cube.breakdown`. A breakdown only fails with `no_finer_level` at the bottom of a tree.
- **No index is out of range and nothing overflows,** apart from the checks below. That includes a batch's 32-bit counts and positions.

### Checked on every call
The package panics if one of these fails.
- **A release never shows a small line, and never hides a line of its headline.** The search that chooses what to hide isn't proved, so every call checks its choice, and it's proved that no release is returned if that breaks either rule. That the search always makes a choice which passes is only tested, and so is that every line of the headline's tables is listed and counted as the headline's.
- That search's own lookups are in range, and its sums don't overflow.
- A total fits its type, which it does with fewer than 2^63 records. So do a few other counts, such as those of a layout's bits and of its keys.
- A key that was accepted still names a category once it's masked, and the cells that are about to be sorted have records.

Some loops in a release's search aren't proved to end, and nor are two recursions that add up cells. No recursion is more than 64 deep, but none is proved to fit the stack.

### Only tested
- Valid rows make a classification, and valid names make a code or a grain. Bad input gets the right failure, though that's proved for `TooWide` and for a cube's foreign grains.
- A key that's made by `key.coded` is the one that `layout.key` gives.
- A checksum depends on the names and the families, and on nothing else. Tests compare every tree of up to four rows from four codes, try generated revisions of larger ones, and pin one value and the bytes that are hashed.
- **The same records, grain, headline and threshold give the same release,** and the choice ignores the amounts. The search is given only keys and counts, and uses no clock, random numbers or threads. Tests shuffle the records, change the amounts and build other tables first.
- A release hides little, and nothing if no line is small. Generated releases are also attacked by a plain reader, who solves for the small lines. A headline is refused only if that reader could get a small line from it.
- **A top total is hidden only when it has to be.** In generated releases, that reader has to get a small line from each hidden one. Other tests count the top totals and the other lines that larger releases show.
- A release takes at most twice as long with its largest classification listed later, or not grouped in provinces. A script times a few tables, so it isn't a promise for all.
- A cell or a line has the right labels, and `layout.grains()` lists every combination.
- **Totalling builds no strings.** The compiler checks that packing short codes, and the loops that add records and cells straight into their places, allocate nothing. For the rest, tests measure that totalling takes the same memory however long the codes and names are, and that a tally or a rollup into few cells takes less than a byte for each record or cell.
- **It copes with tens of millions of records.** Two scripts total 50 million, and compare the tables by fingerprints. Nothing fails if they get slower or take more memory, though a test limits what sorting takes for each record.

Generated tests also compare the package with plain versions that add up by code or in a Map. Their layouts have uneven trees, families of up to 511, classifications too wide to number whole, and keys of up to 64 bits.

## How the hidden lines are chosen
The choice tries first to keep coarser totals shown, then to hide few lines, and then to hide those with fewer records. It covers one small line at a time, by a search of limited length, so it isn't the best possible. In a sparse table, or one of many classifications, it can hide subtotals that a longer search would have kept, though top totals have a rule of their own, below.

### Top totals
A *top total* keeps the first level of one classification, and totals over the others, as a region's total or a sector's does. **One is hidden only if it's small, or if showing it would give a small line away,** along with the grand total, any headline and the top totals that are shown. Where there's a choice, the usual preferences make it, so the hidden ones may not be the fewest possible. Keeping them shown can hide more of the finer lines.

### The limit on top totals
Take the table that keeps the first level of every classification, and any headline's levels. If it has no small cell, the rule always holds. Otherwise the release may have to solve the top totals' equations, and the rule holds unless that needs multiples of more than 32 bits, or more than 20 million steps and 100 for each line. Past that, a release is just as safe, but may hide top totals that it needn't, and doesn't say so. The limit has only been reached by tables that are almost empty even at their first levels:

| First levels, with records drawn evenly | Within the limit | Past it |
|-|-|-|
| 20,000 × 20,000 | 60,000 records | |
| 200 × 200 × 200 | 700 to 20,000 records | |
| 1,000 × 1,000 × 1,000 | | 20,000 records |
| 50 × 50 × 50 × 50 | 5,000 records | 300 records |
| Seven of 10 each | | 100 records |

Two classifications never need large multiples, but can run out of steps if their cells form one long chain, as 5,000 places do that each share a sector with just the next. Using up the steps adds some 10 to 15 s.

## Speed and memory
### Tallies and tables
test/census.stet spreads 50 million records unevenly over about 4,000 districts, 800 trades and 100 ages, which fills 13 million cells. Build it with `stet build test/census.stet -o tmp/census`, and run `tmp/census 4` for four rounds. These times are from four cores of an AMD EPYC.

| Job | Time |
|-|-|
| Tallying in no order, with three codes as text for each record | 0.85 s |
| Tallying by district, with codes looked up beforehand | 0.3 s |
| All 60 tables, with 80 million cells between them | 0.4 s |
| Labelling and breaking down each cell of district by sector by age band | 0.16 s |

A cell takes 32 bytes, and a cube keeps each table that it has built. That's 98% of the run's peak of 2.5 GB. However many records it's given, a tally has been measured at 100 to 250 MB, plus up to five times the memory of its table.

### Releases
The census ends with a release of district by sector by age band, with a threshold of 3. It has 1,680,468 lines, of which 528,007 are small and 17,471 more are hidden. It takes 3 to 6 s, mostly on one core, and a run that just tallies and releases peaks at 0.9 GB, of which the finest table is 0.4 GB. With the districts' totals as its headline it takes about 4 s, and hides the same lines. Sparse tables take longer for each line: the same release of only 200,000 records takes about 30 s, and district by division by age band, of all 50 million, takes over 100 s.

The releases below were timed on a slower machine, where the census's release takes 6 to 7 s. The programs in slow/ repeat the longer ones, and test/arrangements.stet the rest.

| Release | Time |
|-|-|
| The census by province, trade and age band. It has 4,672,857 lines, of which 1,612,985 are small and 367,790 more are hidden, none a top total | 130 s |
| 100,000 records by 3,960 districts and 720 trades, with all 32 top totals shown | 100 s |
| The same with the districts as its headline | 190 s |
| A million records by 4,000 districts, 20 sectors and 20 age bands | 40 to 45 s |
| The same with the districts in 20 provinces | 30 to 40 s |
| Sex by 100,000 areas, in either order | under 1 s |

### What else affects speed
One cube isn't meant for hundreds of thousands of tables. Finding the smallest finer table looks at all those already built, so 4,000 tiny tables take 0.1 s, 59,000 take 3.5 s and 177,000 take 32 s.

The following only affect speed.
- A tally shares its work among cores by the key's top 10 to 18 bits, so list first a classification that the records are spread over.
- Codes of up to seven bytes are looked up fastest, and amounts that fit in 32 bits are tallied fastest.
- Records and cells are added straight into their places, unless the keys are very wide or fill very little of the table. Then they're sorted, which is slower.
- Breakdowns are fastest when they go through one table in order, by one classification.
