# Reviews

## 2027-01-09, at f2396ed
**No bug found.**

### What was tried
All of it ran through a built program that imports the package, and none of it is committed.
- About 31,000 random sessions of `add`, `add_table`, `contract`, `contract_in_order`, `apportion` and `divide`, against a model with big integers that was written for this review. Every figure, size, order of entries and refusal agreed. They had up to 14 dimensions, 11 tables and 60,000 additions at a time, on 1, 3 and 4 cores. They included MIN and MAX as figures, factors and scales, keys that outgrow 64 bits, canceled tables, answers used again, and labels that were empty, long, accented or all NULs.
- The memory record, by running calls under a limit of their own record plus 64 KB. It held in half of those sessions, which is all that it was tried in, but see gap 5. It also held for 2,000 dimensions, 3,000 tables, labels of 100 KB, an outer product of 4 million cells, and 13 kinds of call on tables of up to a million cells.
- Times. 100,000 one-figure `add_table` calls, each with a new label, into a table of a million labels took under 0.6 s, with its loading. Adding a table of up to 3 million cells into its own copy, into an empty table or into an answer took at most 0.25 s. So did a factor of 2^61. A million labels in each of 19 patterns loaded in 0.3 to 0.8 s. Splitting a total among a million tied weights took 0.3 s.

### Known gaps that could hurt, for the owner to decide
README.md or NOTES.md names each of these, so none is counted as a bug.
1. **Dimensions that go together can mislead `plan` a thousandfold, and nothing caps memory.** Take 1,000 products, each in a region of its own, with 300 makers and 300 users of its own. A is by (product, region, maker) and B by (product, region, user), and C links each maker to one user, so each has 300,000 figures. Summing everything away, `plan` joins A and B first, and estimates 90,000 cells where there are 90 million. The process peaked at 1.1 GB, against 0.2 GB when `contract_in_order` joined A and C first. Both gave the right answer. That step grows with the square of the makers for each product, so a larger job could run out of memory with no warning. Should a caller be able to set a limit?
2. **A misspelled label drops out of a contraction without a sign.** Quantities of flour 3 and ore 5, times prices of "flour " 10 (with a space) and ore 100, total 500 and not 530. `divide` and `apportion` give back what they left out, but `contract` doesn't. Should it?
3. **A table with no figures can refuse one.** Give eight dimensions 256 labels each, and cancel every figure. Adding a table of one figure with new labels is then `too_wide`. A table that takes revisions for a long time could get there. This is already a rule in NOTES.md.
4. **An eleventh table can turn a plan into `too_wide`.** Of 277 random networks of ten wide tables that `plan` accepted, 2 were refused once a table with no dimensions, holding 1, was added. This is already a rule in NOTES.md.
5. **A small call can be stopped by chance, under a limit of its own record plus 64 KB.** A record leaves out about 75 KB of buffers on the stack, and the runtime charges a task for those only if it happens to sample it then. One contraction with a record of 58 KB was stopped in about one run in 1,000, and that kind of stop failed the gate. Of 1,333 random calls that were each run many times, the worst needed 96 KB over its record. The ticket's case 8 isn't affected, and ran 300 times at 100 KB under its record. Should the record count those buffers?

### Also noticed
`apportion` reads all of a total's weights, however few parts come out. 20,000 totals of 3, over 36,000 weights, took 2.7 s to make 60,000 parts.

Every test of memory still passes if `bytes_per_table`, a contraction's allowance of 400 bytes for each table, is set to 0.
