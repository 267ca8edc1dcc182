# Reviews

## 2027-01-09, at f2396ed
**No bug found.**

### What was tried
All of it ran through a built program that imports the package, and none of it is committed.
- About 31,000 random sessions of `add`, `add_table`, `contract`, `contract_in_order`, `apportion` and `divide`, against a model with big integers that was written for this review. Every figure, size, order of entries and refusal agreed. They had up to 14 dimensions, 11 tables and 60,000 additions at a time, on 1, 3 and 4 cores. They included MIN and MAX as figures, factors and scales, keys that outgrow 64 bits, canceled tables, answers used again, and labels that were empty, long, accented or all NULs.
- The memory record, by running calls under a limit of their own record plus 64 KB. It held in half of those sessions, which is all that it was tried in, but see gap 5. It also held for 2,000 dimensions, 3,000 tables, labels of 100 KB, an outer product of 4 million cells, and 13 kinds of call on tables of up to a million cells.
- Times. 100,000 one-figure `add_table` calls, each with a new label, into a table of a million labels took under 0.6 s, with its loading. Adding a table of up to 3 million cells into its own copy, into an empty table or into an answer took at most 0.25 s. So did a factor of 2^61. A million labels in each of 19 patterns loaded in 0.3 to 0.8 s. Splitting a total among a million tied weights took 0.3 s.

### Known gaps that could hurt, for the owner to decide
README.md or NOTES.md names each of these, so none is counted as a bug.
1. **Dimensions that go together can mislead `plan` a thousandfold, and nothing caps memory.** Take 1,000 products, each in a region of its own, with 300 makers and 300 users of its own. A is by (product, region, maker) and B by (product, region, user), and C links each maker to one user, so each has 300,000 figures. Summing everything away, `plan` joins A and B first, and estimates 90,000 cells where there are 90 million. The process peaked at 1.1 GB, against 0.2 GB when `contract_in_order` joined A and C first. Both gave the right answer. That step grows with the square of the makers for each product, so a larger job could run out of memory with no warning. Should a caller be able to set a limit?
2. **A misspelled label drops out of a contraction without a sign.** Quantities of flour 3 and ore 5, times prices of "flour " 10 (with a space) and ore 100, total 500 and not 530. `divide` and `apportion` give back what they left out, but `contract` doesn't. Should it?
3. **A table with no figures can refuse one.** Give eight dimensions 256 labels each, and cancel every figure. Adding a table of one figure with new labels is then `too_wide`. A table that takes revisions for a long time could get there. This is already a rule in NOTES.md.
4. **An eleventh table can turn a plan into `too_wide`.** Of 277 random networks of ten wide tables that `plan` accepted, 2 were refused once a table with no dimensions, holding 1, was added. This is already a rule in NOTES.md.
5. **A small call can be stopped by chance, under a limit of its own record plus 64 KB.** A record leaves out about 75 KB of buffers on the stack, and the runtime charges a task for those only if it happens to sample it then. One contraction with a record of 58 KB was stopped in about one run in 1,000, and that kind of stop failed the gate. Of 1,333 random calls that were each run many times, the worst needed 96 KB over its record. The ticket's case 8 isn't affected, and ran 300 times at 100 KB under its record. Should the record count those buffers?

### Also noticed
`apportion` reads all of a total's weights, however few parts come out. 20,000 totals of 3, over 36,000 weights, took 2.7 s to make 60,000 parts.

Every test of memory still passes if `bytes_per_table`, a contraction's allowance of 400 bytes for each table, is set to 0.

## 2027-01-09, second review, at 9df9e20
**No bug found.** Gap 6 comes nearest, and README.md is wrong about gap 7.

### What was tried
This looked where the first review didn't. It all ran in a separate program that took the package by `stet add`, and none of it is committed.
- Importing. README.md's example builds with no grants and prints the figures that it says, and `stet prove deps` passes there.
- 150 contractions built from a known answer, of up to 24 tables and 3 million cells, whose figures along the way ran to over 1,000 bits and then canceled. Each matched a checksum worked out without the package, gave the same figures in the planner's order and in one set by hand, and ran within its record plus 200 KB. The 40 that were run again with `STET_CORES` at 1, 2 and 64 gave the same answers and records.
- Tables of up to 40 million cells: canceled and refilled by `add_table` and by `each`, added into themselves, divided and totaled. All came out right, and the times stayed about in proportion to the sizes.
- 24 tasks on the same tables at once, calls inside `parallel.map`, calls past a deadline, and calls after 85 others had been stopped for memory or time. Every answer was the same.
- Plans of up to 2,415 tables, and of more combinations than a float can hold. Each was made or refused as `too_wide` in under a second.
- One total split among a million rising, falling, peaked, sawtooth or near-MAX weights. The parts added up, in under 0.4 s.
- Not tried: README.md's "Many different counts", and building for another language or machine.

### More known gaps, for the owner to decide
The owner has accepted the cause of each, so none is counted as a bug. Gaps 1 to 5 are still open.

6. **Tables that have the same cells, such as quantities and their prices, can lead to a ruinous order.** This is gap 1 on everyday input, and it needs no heavy label. With every figure 1:
   - sold, price and tax (firm, product) each have firm *f* with product (*f* + 1,000*k*) mod 5,000, for 1,000,000 firms and *k* from 0 to 4.
   - content (product, industry) is full, for 5,000 products and 500 industries, and so is rate (industry).

   Contract the five, keeping firm. It rightly gives 2,500 for each firm, but takes **27 s and 8 GB**. Joining the first three, then content with rate, and then those two takes **0.5 s and 139 MB**. The first three's join is estimated at 5 cells and has 5 million. The next is estimated at 2,500 and has 500 million. So `plan`, which README.md offers as the check on a large job, shows no step over 5,000 cells.

   With random products and figures, 2 million firms were stopped at a limit of 12 GB after 157 s, where the order set by hand took 2 s. Two such tables are enough: with 200,000 firms and no tax, it took 5 s and 882 MB against 0.2 s and 24 MB. README.md's example, of one region for each product, wouldn't warn this user. Should the order be chosen again when a step turns out far larger than its estimate? If not, README.md should name this case.
7. **Some ordinary codes load over ten times slower, where README.md says "up to three times".** Loading F0000000-retail to F2999999-retail took 14 to 18 s, and the same codes ending in -sales took 1.3 to 1.5 s. Multiplying the table by itself took 5 to 7 s against under 1. With 780,000 codes like FR000000-retail or NL000000-2025Q1, loading took 2.5 s against 0.3. These were the worst of a search of numbered patterns, and all have 15 bytes. The owner accepted slower patterns with that figure of three in README.md. Is ten acceptable too? Either way, the figure needs correcting.
8. **Choosing one year can hide a heavy label.** A (year, region, maker) and B (year, region, user) have 5,000 makers or users in each of 30 years, spread over 200 regions, except that the last year's are all under one. C links each maker to 200 users, and a fourth table picks the last year. Summing everything away, a step is estimated at 152,000 cells and has 25 million. It took 0.7 s and 217 MB, against 0.02 s and 15 MB by hand. README.md names this under "Labels that are left out".

### Also noticed
Beyond gap 4, an eleventh table can make the order dearer. In the worst of 600 random networks of ten tables, by their estimates, adding one that holds just 1 took the call from 0.4 s to 2 s.

## The owner's answers
- Gaps 6 and 7 are mended. The order is chosen again after a step that's far over its estimate, and numbered codes are spread like any others.
- Gaps 1 and 8 are accepted, so a first join can still be far larger than its estimate. README.md shows how to limit a call's memory.
- Gaps 2, 3 and 4 stay as they are. README.md shows how to find the figures whose labels have no match.
- For gap 5, the record needn't count the stack. A call is tested to run, first time, with 200 KB to spare.
