# Reviews

## 2027-01-09, of e6abab4
One small bug. Examples use example/lab unless they say otherwise.

### What was tried
- 10,000 random jobs, with and without numbers on hand, against a separate check of the masses, the
  refusals and the sheets, and a full search for the fewest toys. No rule was broken. 44 of about
  12,000 plans had more toys than the fewest, by at most a quarter (5 for 4) or 5 toys (70 for 65).
- About 60 ways to write a reading or a past result, with three separators. Look-alike names, odd
  headers, and the edges of `toys_on_hand`.
- Reading the form back with awkward names, piping it into `--results`, the wrong file, a file cut
  short, a lab behind a link, and a full disk.
- The largest masses and pools, 19 analytes, and up to 10,000 products, which took 11 s. No panic.

### Bugs
**1. `--results` refuses the program's own form if a material's name has two lines and several commas.**
Save this as job.csv:

    product,material,kind,mg_per_toy,toys_on_hand,note
    Gấu,"Sơn đỏ, cam, vàng, nâu
    (đầu, thân, chân)",paint,500,,

and run:

    tmp/main example/lab job.csv --form > bench.csv
    tmp/main example/lab job.csv --results bench.csv

- Right: `Gấu: waiting`, with exit 0. The job gets a plan and a form, and the form is untouched.
- Seen: exit 1, and `bench.csv, line 2: a cell in quotes seems to run on into a later row`.

NOTES.md has a rule against such cells, but here the program wrote the cell itself. No product in the
job gets a verdict until the name is retyped on one line in the form.

### For the owner to decide
Each of these was seen. None is counted as a bug, since it's documented or could be intended.

These can give a wrong pass, with no warning:
1. **A product typed with and without accents is two products.** With a clean material under `Xe đua`
   and a failing one under `Xe dua`, the report has `Xe đua: pass` and `Xe dua: fail`. A number on hand
   covers only its own spelling, so the plan asked for 1 + 10 toys with 1 on hand. Refuse such a pair?
2. **With `--results a.csv --results b.csv`, only b.csv is read.** A material that read 140 ppm of Pb in
   a.csv and 80 in b.csv passes, with exit 0. In one file it would fail. Refuse a second `--results`?
3. **Nothing checks that a sample's rows are all there, or all its own.** If one row of a pool of two
   is deleted, the other ink is judged alone, and passes at 50 mg and 80 ppm, though it may hold 160.
   If a material's row is added under the name of a sample that failed alone, that sample becomes a
   pool, and `fail` turns into `retest`. Point out a lone sample that's far below `sample_mg`?
4. **A file that's cut short in its last number is accepted.** A last reading of `140` cut to `14` passes.

These can hold up a job, or give a plan that the lab wouldn't want:

5. **Recording a failure in history.csv can block that job's verdicts.** Take four inks in one product
   with 1 toy on hand, where M has 130 mg per toy and the others 500. They share a pool, N fails its
   retest, and `--results` says so. Add `N,Metals,Pb,160` to history.csv, and the same command exits
   with 1: `too few toys on hand for M, which needs 133.3 mg where they hold 130.0 mg`. The pools were
   worked out afresh. Lowering a number on hand has the same effect. The tickets say that past results
   play no part in verdicts, and that the numbers don't change them, but also that tables with no plan
   get none. This bears on the second open question in NOTES.md. Let `--results` ignore the numbers?
6. **A job is refused for too few toys even if testing the scarce material alone would do.** An ink
   with 110 mg on hand is refused for needing 150 mg in a pool of two, though alone it needs 100.
7. **A misspelled `toys_on_hand` is ignored.** Under `toys on hand`, 5 of Xe đua still gives a plan for 6.
8. **A pool_group of `không gộp` ("don't pool") names a group,** so two metals that have it are pooled.
9. **`collect more` is printed even if every toy on hand has been used up.**

The lab has already accepted these, which behave as README.md says: `1.200` ppm passes as 1.2; a pool
at 500 ppm passes if its retests read `ND`; `reserve` may be printed where none was kept; `nhua` and
`nhựa` are different kinds, so a product can pass without one of its tests; and a past failure under
`Sơn do` doesn't keep `Sơn đỏ` out of a pool.

## 2027-01-09, second review, of 5327ca7
One more small bug, and none that gives a wrong plan or verdict. The code hasn't changed since the
review above, so its bug and gaps still stand. Examples use example/lab.

### What was tried
- Vietnamese words for results and groups, ditto marks, tabs and `|` as separators, unnamed columns,
  blank rows, line numbers after cells of several lines, and control characters in names.
- Slips at the bench, retests of only some analytes, and changing or sorting the tables during a job.
- About 25 command lines, odd folder names, one table behind a link, and odd values in tests.csv.
- A search through about 340,000 small jobs for the worst total of toys, which gave gap 7. Also 1,500
  jobs with past results, against a full search for the fewest samples: 24 had one sample more.
- Speed with 10 tests of 19 analytes each. A history of 500,000 rows took 1.4 s, or about 5 s if the
  tests' and analytes' names have spaces or accents. No panic.

### Bugs
**1. `<` and then one word is refused if the word has a Vietnamese letter.**
Add this row to history.csv, and ask for the plan of example/job.csv. GHĐL is Vietnamese for LOQ.

    Sơn cam,Metals,Pb,<GHĐL

- Right: a plan, as with `<LOQ` or `<GHDL`. NOTES.md says that "a past result of `<` and then one word
  counts as nothing found".
- Seen: exit 1, and `history.csv, line 9: result_ppm must have just one number or word after its <`,
  though it has just one word.

`<ngưỡng` is refused too, and so are both as a `reading_ppm` in `--results`.

### For the owner to decide
Each of these was seen. None is counted as a bug, since it follows the rules or could be intended.
A and B are inks of one product, with a Pb limit of 90.

These can give a wrong pass or an unwanted pool, with no warning:
1. **A mass that's typed too large can clear a pool's member.** A and B weigh 50.0 mg each, and their
   pool reads 60 ppm of Pb. B's retest reads `ND`, so A holds about 120. If A's mass was typed as `500`,
   A needs no retest and the product passes. Point out a sample that's far above `sample_mg`?
2. **A ditto mark is a name, when a spreadsheet saves it.** With `"` as the product of a failing
   material, the report has `": fail`, and the product in the row above passes. With `"` as the material
   in history.csv, 140 ppm of Pb is lost and A is pooled. Refuse a name with no letter or digit?
3. **More pool_groups that look like "no group" name one:** a spreadsheet's `#N/A` and `FALSE`, and
   `N.A.` and `riêng` ("separate"). Two metals with any of them are pooled.
4. **Sheets and a form from different runs may number their samples differently.** Add
   `Mực đen,Metals,Pb,60` to history.csv after printing the example's sheets. Metals 4 is then Trục thép
   on the sheet but Mực đen in the form, so a reading that's copied by its number goes to the wrong one.

These can hold up a job, or cost toys:

5. **A material can be `waiting` with no blank cell left to fill.** A's pool reads 60 ppm of both Pb and
   Cd, and its retest has a row only for Pb, which is `ND`. A is `waiting`, no analyte is named, and it's
   not among the retests. An unused sample left in the form hides a retest in the same way. Name the
   analytes that are awaited?
6. **Sorting the job can turn a plan into a refusal.** Take five inks in a product with 1 toy on hand,
   where M has 110 mg per toy and the others 500. With M last, it's tested alone and there's a plan.
   With M first, it's pooled, and the job is refused for needing 125.0 mg.
7. **A product with no toys on hand can raise the others' total.** This job gets 11 toys, 6 of P and 5
   of S, where 7 of R would do. Without Q's row it gets those 7. README.md allows more than the fewest,
   but this is 57% more.

       product,material,kind,mg_per_toy,toys_on_hand
       P,X,metal,15,10
       Q,X,metal,150,0
       R,X,metal,15,20
       R,Y,metal,15,20
       S,X,metal,2,5
       S,Y,metal,20,5

8. **A table can't be a link to a file outside the lab's folder,** as when two labs share a history.csv.
   The run exits with 1 and `access is denied`, after advice that's meant for a programmer.
