# Notes

## Open questions
None.

## Rules that must always hold
1. At every level, the children and the unspecified share add up exactly to their parent.
2. A table is the same whichever finer table it came from.
3. Every record is counted once in every table, under the categories that it was coded to, however partly.
4. Classifications that need more than 64 bits are refused with the bits required, and any that fit are accepted.
5. Different codes never share a key, and masking a key gives the key of its ancestors.
6. A requested table is built from the smallest finer table already computed.
7. Totalling builds no strings, and copes with tens of millions of records.
8. A key that is stored with its layout's checksum is read back as the codes that it was made from, or is refused.
9. A layout that is made again from the same trees accepts every key that was stored. That includes later versions of the package, so neither a checksum nor a key's bits may ever change.
10. A release never shows a small line, and no small line can be worked out by adding and subtracting the figures that it shows.
11. A release lists each cell and subtotal that has records once, and every figure that it shows is the true one.
12. The same records, grain, headline and threshold always give the same release.
13. A release shows its headline's figures, and they're the true ones. A headline that has a small line is refused.
14. Within a classification, different labels never print alike.
15. A top total is hidden only if it's small, or if showing it along with the headline and the top totals that are shown would give a small line away, within the limit that README.md gives.

## Other rules
- Amounts are whole numbers, and may be negative. Each record has one, and a total is the number of records and the sum of their amounts. Fractions have to be scaled first.
- A branch that ends early stands for itself at the levels below, so a city with no districts isn't "unspecified" in a table of districts.
- A category's level is its depth in the tree, so a branch that skips a level needs a filler category there.
- A tally may put off refusing a foreign key until it finishes, and then gives no table for the other records.
- A code is unique within its classification, across all levels, and can't be blank. Codes and names are compared byte for byte.
- A code that isn't in the tree is refused, and is never counted as unspecified.
- Rows are refused if a parent is missing, parents form a cycle, or a branch goes below the last level. A level with no categories is accepted, takes no bits, and has the same grain as the level above. So a classification with no rows is always labelled `all`.
- Cells are in the order of the trees, with the first classification outermost, siblings in the order of their rows, and an unspecified share before its siblings.
- A cell whose amounts cancel out stays in its table, since it has records.
- A breakdown lists children that have no records. A category whose branch has ended is its own only child, and an unspecified share has none. There's no breakdown below the last level that has categories.
- An amount is a 64-bit integer and a total has 128 bits, so no total overflows.
- In choosing what a release hides, a line is coarser than another if it keeps fewer levels, counted over all the classifications. A branch that ends early counts the levels that it has, and an unspecified share counts as its siblings do.
- The total of the records that aren't coded in one classification is a top total, like its siblings.
- A release only hides the grand total if that is small.
- A headline's lines are those of the table at its grain and of every coarser table. It changes which other lines are hidden, but not a release's lines, labels or order, nor the preferences for what to hide.
- A headline is refused as too fine if it keeps a level that the release doesn't.
- A release's threshold is checked first, then its grain, then its headline's grain, and last whether the headline has a small line.
