# Notes

## Open questions
- **What is totalled?** The spec doesn't say. Each record has one whole amount, which may be negative, and a total is the number of records and the sum of their amounts. Fractions have to be scaled first, as floats wouldn't add up exactly.
- **Is a branch that ends early "unspecified" at the levels below it?** Taken as no. A city with no districts stands for itself in a table of districts, since its records are coded as fully as they can be.
- **May a branch skip a level?** Taken as no. A category's level is its depth in the tree, so a branch that skips one needs a filler category there.
- **Should `tally.add` check a key in full?** Taken as no, for speed. A foreign key that fits in the layout's bits is only refused by `finish`, which then gives no table for the other records. The alternative is a lookup in each classification for every record.
- **Are hundreds of thousands of tables needed from one cube?** Taken as no. Finding the smallest finer table looks at all those already built, so 4,000 tiny tables take 0.1 s, 59,000 take 3.5 s and 177,000 take 32 s. The alternative is an index of the tables.

## Rules that must always hold
1. At every level, the children and the unspecified share add up exactly to their parent.
2. A table is the same whichever finer table it came from.
3. Every record is counted once in every table, under the categories that it was coded to, however partly.
4. Classifications that need more than 64 bits are refused with the bits required, and any that fit are accepted.
5. Different codes never share a key, and masking a key gives the key of its ancestors.
6. A requested table is built from the smallest finer table already computed.
7. Totalling builds no strings, and copes with tens of millions of records.
8. A key that is stored with its layout's checksum is read back as the codes that it was made from, or is refused.
9. A layout that is made again from the same trees accepts every key that was stored. That includes later versions of the package, so neither a checksum nor a key's bits may ever change.

## Other rules
- A code is unique within its classification, across all levels, and can't be blank. Codes and names are compared byte for byte.
- A code that isn't in the tree is refused, and is never counted as unspecified.
- Rows are refused if a parent is missing, parents form a cycle, or a branch goes below the last level. A level with no categories is accepted, takes no bits, and has the same grain as the level above. So a classification with no rows is always labelled `all`.
- Cells are in the order of the trees, with the first classification outermost, siblings in the order of their rows, and an unspecified share before its siblings.
- A cell whose amounts cancel out stays in its table, since it has records.
- A breakdown lists children that have no records. A category whose branch has ended is its own only child, and an unspecified share has none. There's no breakdown below the last level that has categories.
- An amount is a 64-bit integer and a total has 128 bits, so no total overflows.
