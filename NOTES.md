# Notes

## Open questions
None.

## Rules that must always hold
1. At every level, the children and the unspecified share add up exactly to their parent.
2. A table is the same whichever finer table it came from.
3. Every record is counted once in every table, under the categories that it was coded to, however partly.
4. Classifications that need more than 64 bits are refused with the bits required, and any that fit are accepted.
5. Different codes never share a key, and masking a key gives the key of its ancestors.
6. A requested table is built from the smallest finer table already computed.
7. Totalling builds no strings, and copes with tens of millions of records.
8. A key that is stored with its layout's checksum is read back as the codes that it was made from, or is refused. A layout of the same trees always accepts it, even in a later version of the package, so neither a checksum nor a key's bits may ever change.
9. A release lists each cell and subtotal that has records once, and every figure that it shows is the true one.
10. A release never shows a small line, and no small line can be worked out by adding and subtracting the figures that it shows.
11. A release shows every line of its headline, or is refused if one of them is small.
12. A top total is hidden only if it's small, or if showing it along with the headline and the top totals that are shown would give a small line away, within the limit that README.md gives.
13. The same records, grain, headline and threshold always give the same release.
14. Within a classification, different labels never print alike.

## Other rules
- A code is unique within its classification, across all levels, and can't be blank. Codes and names are compared byte for byte.
- A record's code that isn't in the tree is refused, and is never counted as unspecified.
- Rows are refused if a parent is missing, parents form a cycle, or a branch goes below the last level.
- A category's level is its depth in the tree, so a branch that skips a level needs a filler category there.
- A level with no categories is accepted, takes no bits, and has the same grain as the level above. So a classification with no rows is always labelled `all`, and there's no breakdown below the last level that has categories.
- A branch that ends early stands for itself at the levels below. So a city with no districts isn't "unspecified" in a table of districts, and is its own only child in a breakdown.
- A breakdown lists children that have no records. An unspecified share has no children.
- Each record has one amount, a 64-bit integer that may be negative, so fractions have to be scaled first. A total's amount has 128 bits, and never overflows.
- A table's cells are in the order that README.md gives for a release's lines, with siblings in the order of their rows. A cell stays in its table even if its amounts cancel out.
- A tally that refuses a foreign key as it finishes gives no table for the other records.
- In choosing what a release hides, a line is coarser than another if it keeps fewer levels, counted over all the classifications. A branch that ends early counts the levels that it has. An unspecified share counts as its siblings do, so the total of the records that aren't coded in one classification is a top total.
- A release only hides the grand total if that is small.
