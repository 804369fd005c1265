# Reviews

## 2027-01-09, of e6abab4
One small bug. Examples use example/lab unless they say otherwise.

### What was tried
- 10,000 random jobs, with and without numbers on hand, against a separate check of the masses, the
  refusals and the sheets, and a full search for the fewest toys. No rule was broken. 44 of about
  12,000 plans had more toys than the fewest, by at most a quarter (5 for 4) or 5 toys (70 for 65).
- About 60 ways to write a reading or a past result, with three separators. Look-alike names, odd
  headers, and the edges of `toys_on_hand`.
- Reading the form back with awkward names, piping it into `--results`, the wrong file, a file cut
  short, a lab behind a link, and a full disk.
- The largest masses and pools, 19 analytes, and up to 10,000 products, which took 11 s. No panic.

### Bugs
**1. `--results` refuses the program's own form if a material's name has two lines and several commas.**
Save this as job.csv:

    product,material,kind,mg_per_toy,toys_on_hand,note
    Gấu,"Sơn đỏ, cam, vàng, nâu
    (đầu, thân, chân)",paint,500,,

and run:

    tmp/main example/lab job.csv --form > bench.csv
    tmp/main example/lab job.csv --results bench.csv

- Right: `Gấu: waiting`, with exit 0. The job gets a plan and a form, and the form is untouched.
- Seen: exit 1, and `bench.csv, line 2: a cell in quotes seems to run on into a later row`.

NOTES.md has a rule against such cells, but here the program wrote the cell itself. No product in the
job gets a verdict until the name is retyped on one line in the form.

### For the owner to decide
Each of these was seen. None is counted as a bug, since it's documented or could be intended.

These can give a wrong pass, with no warning:
1. **A product typed with and without accents is two products.** With a clean material under `Xe đua`
   and a failing one under `Xe dua`, the report has `Xe đua: pass` and `Xe dua: fail`. A number on hand
   covers only its own spelling, so the plan asked for 1 + 10 toys with 1 on hand. Refuse such a pair?
2. **With `--results a.csv --results b.csv`, only b.csv is read.** A material that read 140 ppm of Pb in
   a.csv and 80 in b.csv passes, with exit 0. In one file it would fail. Refuse a second `--results`?
3. **Nothing checks that a sample's rows are all there, or all its own.** If one row of a pool of two
   is deleted, the other ink is judged alone, and passes at 50 mg and 80 ppm, though it may hold 160.
   If a material's row is added under the name of a sample that failed alone, that sample becomes a
   pool, and `fail` turns into `retest`. Point out a lone sample that's far below `sample_mg`?
4. **A file that's cut short in its last number is accepted.** A last reading of `140` cut to `14` passes.

These can hold up a job, or give a plan that the lab wouldn't want:

5. **Recording a failure in history.csv can block that job's verdicts.** Take four inks in one product
   with 1 toy on hand, where M has 130 mg per toy and the others 500. They share a pool, N fails its
   retest, and `--results` says so. Add `N,Metals,Pb,160` to history.csv, and the same command exits
   with 1: `too few toys on hand for M, which needs 133.3 mg where they hold 130.0 mg`. The pools were
   worked out afresh. Lowering a number on hand has the same effect. The tickets say that past results
   play no part in verdicts, and that the numbers don't change them, but also that tables with no plan
   get none. This bears on the second open question in NOTES.md. Let `--results` ignore the numbers?
6. **A job is refused for too few toys even if testing the scarce material alone would do.** An ink
   with 110 mg on hand is refused for needing 150 mg in a pool of two, though alone it needs 100.
7. **A misspelled `toys_on_hand` is ignored.** Under `toys on hand`, 5 of Xe đua still gives a plan for 6.
8. **A pool_group of `không gộp` ("don't pool") names a group,** so two metals that have it are pooled.
9. **`collect more` is printed even if every toy on hand has been used up.**

The lab has already accepted these, which behave as README.md says: `1.200` ppm passes as 1.2; a pool
at 500 ppm passes if its retests read `ND`; `reserve` may be printed where none was kept; `nhua` and
`nhựa` are different kinds, so a product can pass without one of its tests; and a past failure under
`Sơn do` doesn't keep `Sơn đỏ` out of a pool.
