# Reviews

## 2027-01-08, of 8c00c7a
I found no wrong figure, no panic, and no small amount that follows from one release. I found two releases that take minutes where seconds would do.

### What I tried
- 20,000 generated cubes against a model of my own, with up to five uneven trees, empty levels, odd codes, partly coded records and extreme amounts. That made 100,000 calls for a release, 70% of them with a headline, and as many tables. I checked labels, order, figures, breakdowns and refusals, and solved for every hidden line. Reversing the records and zeroing the amounts never changed what was hidden.
- 3,000 of those cubes with no headline, against the build from before headlines. The answers and the times were the same.
- Tallies of 20 to 100 million records, with 64-bit keys, 64 classifications, a family of a million, and all the records in one category. 65 bits were refused.
- Bad rows, and keys, checksums and headlines from other layouts.
- The times of releases of 1 to 8 classifications, changing their order, their grouping and the headline.

### Bugs
Both are calls of `cube.release(layout.finest(), 3)`, with every amount 10. The census's release, of 1,680,468 lines, took 8 s on the same machine.

**1. A release of 4,000 districts that aren't grouped in provinces takes over seven minutes.**
- Input: three classifications of one level each, with 4,000, 20 and 20 categories, as for district, sector and age band. There are a million records. Each code is drawn separately, and the nth category has the weight 1 / n^0.8.
- Right answer: a release in well under a minute. It has a third of the lines of the census's, which has to take under one. With the same districts put in 20 provinces of 200, the records are released in 26 s, though there are more lines.
- What it did: it took 446 s for 561,734 lines. Another draw was stopped after 400 s, with no headline, with the districts as headline, and with sector by age band. With 400 districts and 100,000 records it takes 4 s, and with 1,000 and 250,000 it takes 39 s. README.md warns that sparse tables take longer for each line, but the grouped table is just as sparse.

**2. A release by sex and area takes 25 times as long as the same one by area and sex.**
- Input: two classifications of one level each, sex with 2 categories and then area with 100,000. Going through the areas in order, the two sexes' records are 1 and 5, then 5 and 1, then 5 and 5, and so on around.
- Right answer: a release in a few seconds. With area first in the layout, it takes 3.8 s, and hides as many of its 300,003 lines.
- What it did: it took 101 s. With 25,000 areas it takes 28 s, against 1.6 s. With 600,000 records drawn at random it takes 97 s, against 2.4 s, and a headline of sex makes no difference.

### For the owner to decide
README.md or NOTES.md names each of the first six, so they aren't counted as bugs. The threshold is 3, and "A/W 1" is one record coded to A and W.

1. **In a sparse release, nearly every small line's count can be found.** I released 10,000 businesses by district (12 × 22), trade (10 × 5 × 4) and size (5), drawn as in bug 1. Knowing only that a listed line has a record, and that parts add up, I got the exact count of 31,531 of the 32,456 small lines. In a denser table of two classifications, it was 17 of 2,320.
2. **Two releases with different headlines give a single business's amount away.** In the ticket's case 1, the release with no headline shows A/X 50, and the one with the districts shows A/all 60, so A/W is 10. A release by district alone shows A/all too. So an office that has put out its district totals isn't safe with `cube.release`.
3. **One stray record can get a headline refused.** With A/W 5, A/X 5, B/W 6 and one record in W with no place, a headline of districts fails with `SmallHeadline`, though no district is small. README.md then suggests a coarser headline or none, which leads to the risk above.
4. **The total of just two businesses can be found.** With A 1, B 1 and C 9, the grand total less C is two records and their amount, so each of the two learns the other's. And if amounts can't be negative, a sum of 0 gives them all away: with A 1 and B 5 at 0 each, and C 9, the grand total equals C.
5. **A sparse release can hide very large totals.** The one in 1 hid totals by size alone, one of them of 3,833 businesses. With size as its headline, it hides 66 fewer lines in all. A release of 5,000 records by six classifications, of 2 to 10 categories each, hid 12,760 of its 14,465 lines that aren't small.
6. **A key that's held in memory is misread by a revised layout.** With README.md's two layouts of places, the old key for Highfell is tallied as Eastmoor, and nothing fails.
7. **A category whose code is `all` or `unspecified` prints just as the grand total or the uncoded share does.** A release then prints two lines with one name and different figures. The `Label` values do differ.

## 2027-01-08, of 1409016
The code is the same as in the review above, so I looked at how much a release hides, and at using the package from another program. I found one bug. I saw no wrong figure, no panic, and no small line that follows from one release.

### What I tried
- Whether a release's coarsest hidden lines had to be hidden, by a solver of my own. They did in all of 16,000 tiny cubes of one to three classifications, 4,800 of them with a headline. They didn't in 22 of 400 larger tables of two classifications, nor in some nearly full tables of four to ten.
- The census at 54 of its 60 grains, and its usual release at thresholds of 5, 10, 30 and 100, which each took under 4 s. Three grains were stopped after 100 s, as README.md warns of another.
- Thresholds at the records' count and at both ends of Int, up to 14 classifications, and a layout with none.
- The memory of 36 tallies of 40 million records, with wide keys, wide amounts, and skewed or repeating keys. It was about what README.md says.
- `stet add` and `stet release` in a new program, and README.md's four examples there. Finishing a copy of a tally and carrying on, eight tallies and releases at once, and a run on one core.

### Bugs
**1. A release by place and industry hides every sector's national total, though none has to be hidden.**
- Input: place has 12 regions, each of 15 provinces, each of 22 districts. Industry has 20 sectors, each of 4 divisions, each of 3 groups, each of 3 trades. Number the 3,960 districts and the 720 trades from 0, in the order of the trees. Start from x = 1, and let each draw set x to 48271x mod 2147483647. Each of 100,000 records takes one draw mod 3,960 as its district, and the next mod 720 as its trade. Every amount is 10. Call `cube.release(layout.finest(), 3)`.
- Right answer: the 20 sectors' totals are shown. README.md says that the choice "tries first to keep coarser totals shown, then to hide few lines". It needn't be the best possible, but README.md only warns of lost subtotals for a sparse table of three or more classifications, and this has two. With a headline of region by sector, the package itself protects the same records, shows all 20, and hides 10,145 fewer lines.
- What it did: it hid all 20, of about 5,000 records each, among 38,839 hidden lines that aren't small. It took 76 s. With 300,000 records it hid 19 of the 20.
- With the districts as headline, it still hides all 20. So an office that keeps its districts' totals loses its sectors'.
- A case that takes under a second: 4 × 5 × 10 districts, 5 × 4 × 3 × 3 trades and 3,000 records, drawn in the same way. All 5 sectors' totals are hidden, with no headline or with the districts. My solver finds no small line if they're shown along with every total by place. A headline of district by sector is refused.

### For the owner to decide
README.md says that the choice isn't the best possible, and that a sparse table of three or more classifications can lose subtotals. These show how much can be lost. The threshold is 3.

1. **A nearly full table can lose its largest totals too.** Take nine classifications of two categories each. The cell with every second category is empty, the one that differs from it in just the last classification has 1 record, and the other 510 have 100 each. The release hides both totals of one classification, one of them 25,600 of the 51,001 records. It would be enough to hide cells, and subtotals over just one classification. In a table of 12 × 2 × 6 × 5 × 4 with 20,000 records and 91% of its cells filled, it needlessly hid a total of 12,684.
2. **The census by province, trade and age band hides 15 totals by region, sector or band alone.** The largest hidden line has 2,864,129 records. With a headline of region by sector by band, all 15 are shown.
