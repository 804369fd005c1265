# Notes

## Open questions
None.

## Rules that must always hold
In a plan, and in its form:

1. Every material is in exactly one sample for each test that its kind requires.
2. A pool holds only kinds that the lab allows together for that test. A kind that's marked as
   never pooled is always tested alone.
3. No failure hides in a pool. If one member is at its limit, and even if the others are clean, the
   instrument can detect it and the reading is above the printed retest reading. That retest reading
   is the highest that keeps this rule and the lab's margin.
4. No pool goes against its members' past results, whichever tests they're from. A material is tested
   alone if a result for one of the test's analytes reaches `alone_percent` of its limit there, and no
   pool is made whose members' highest results for an analyte would add up to a retest.
5. Every member of a pool has enough kept back to be retested alone.
6. The milligrams taken, reserves included, never exceed what the requested toys provide, and no
   requested toy could be left out.
7. No plan asks for more toys of a product than are on hand. A job is refused for too few toys only
   if no choice of those on hand would be enough.

In the verdicts:

8. A material passes a test only if, for every analyte, some sample shows it within its limit, even
   if all that the sample held came from it.
9. A product passes only if all its materials pass every required test.
10. No added sample cancels a failure.
11. With the plan's samples and masses, plain readings at or below the sheet's figures pass everything.
12. No verdict is given from a pool that weighs more than 1.5 full samples.

Whatever was typed:

13. Tables that get no plan get no form and no verdicts either. They get none of the three if:
    - they are incomplete or contradict themselves,
    - history.csv has a material that isn't in the job, and whose name is one in the job with all its
      accents dropped, or the other way around, or
    - the job has a product both with its accents and without them.
14. Any form that the program prints is accepted back untouched, with the same tables.

## Other rules

### Tables and numbers
- A repeated row is refused, except in history.csv. So are two columns with one name, a material with
  two kinds, a test with no analytes or kinds, a job with no materials, a job's kind that no test is
  required of, and a limit below its detection limit.
- A cell in quotes may have several lines. But it's refused if its first line has enough separators
  to finish its row, and its last has enough to start another, since two stray quotes look like that.
- A cell of the results or of `toys_on_hand` that has only spaces or invisible characters is blank.
- A mass is from 0.1 mg to a tonne, with at most one decimal place. It may end in zeros, as in `2.50`.
  But one with three digits after its point or comma is refused, since `1.000` may mean a thousand.
- A concentration is at most 1,000,000 ppm (mg/kg), with at most four decimal places.
- After `<` comes one number or one word, so `<5 / 140` and `<5 ppm` are refused. The number is read like
  any other ppm in its file. The word may be in any script, as in `<GHĐL`, but has only letters and their
  accents, so `<L.O.Q` and `<LOQ2` are refused. `ND` and any such word count as nothing found.
- `>` needs a number after it, so `>LOQ` is refused. history.csv takes no `>` at all.
- A kind is marked as never pooled if its pool_group has no letter or digit in it, such as `-`, or is
  `none`, `no`, `n/a`, `NA`, `không` or `khong`. Any other text names a group.

### Names
- One name is one material. If products share it, it's tested once, and a product whose materials all
  come from others has no toy taken apart. Batches that must be tested apart need different names.
- In a name, any run of spaces counts as one space, and invisible characters are ignored. Accents
  count, but not whether they were typed as one character or two, or which vowel of oa, oe or uy has
  the tone. So `hòa` and `hoà` are one name. Letters that look like `Đ` count as it, long dashes as
  `-`, and curly quotes as straight ones.
- Dropping a name's accents drops those of any language, as in `ü`, and turns `đ` into `d`. `Bàn` and
  `Bán` are two products, and a job may have both `Tím` and `Tim` as materials.
- A refusal for the accents in history.csv gives the first such row, whatever its result, and the first
  of the job's names that fits. One for a product's accents gives the first row that makes such a pair,
  and the first earlier product that fits.
- Every output writes a name on one line. Each run of line breaks, with any spaces around it, becomes one
  space, even at either end. The breaks are LF, CR, VT, FF, NEL and Unicode's line and paragraph
  separators, and the spaces include tabs and no-break spaces.

### The plan
- Past results don't expire, and a material with none may be pooled.
- Fewer tests come before fewer toys, so a scarce paint is pooled even when its reserve costs more
  toys. Nothing is kept back of a material that is tested alone.
- If rounding its portions leaves a pool lighter than a full sample, its detection limit is raised in
  proportion.
- Retest readings are rounded down to 0.0001 ppm, and stay below the diluted limit even with no margin.
- A weighing sheet marks each likely failure. It marks any other material "no past results" if none
  of its rows names that test, even if rows from other tests count there.
- A test that none of the job's materials need is in the summary, but has no weighing sheet.

### Toys
- `mg_per_toy` is what can really be recovered. Nothing is added for losses in scraping.
- The toys are chosen for a small total, with every product's toys counting the same. One material
  may be collected from several products.
- A product's `toys_on_hand` may be on any or all of its rows, but two different numbers are refused. With
  only blanks it has no limit. It takes only digits, so `5.0`, `1.000` and `+5` are refused, and `05` is 5.
- A product's heading shows its number on hand, unless none of its toys are taken apart.
- A refusal for too few toys names the first of the job's materials that is short, with what it needs and
  what the toys hold, and has no line. It comes after the other refusals of the tables, and before any of
  the results.

### The form and the results
- The form has the sheets' samples, a byte order mark and the job's separator. Its lines end in LF, and a
  cell has quotes only if it needs them.
- Rows may be in any order. A sample is any name within its test, and matches as other names do, so `1b`
  and `1B` are one sample, but `1` and `01` are two. It can't be blank.
- A row that has no value yet still counts: as a member of its pool, as a repeat, and as a sample that its
  material is waiting for.
- These are refused:
  - An unknown test, material or analyte, or a material that doesn't need that test.
  - A material or an analyte twice in one sample.
  - A row with both a material and an analyte, or neither, or with its value in the other's column.
  - A pool beyond `max_pool`, or of kinds that aren't allowed together.
  - A pool that's too heavy for rule 12, even before it's read. A blank mass adds nothing, and a material
    alone may have any mass.
  - A reading for a sample with no members or a blank mass.
- Such a refusal gives the line of the first row that's wrong in itself or beside the rows above it. If
  there is none, it gives the first reading whose sample has no members or a blank mass.

### The verdicts
- A sample's floor is `detection_ppm`, raised in proportion if its total mass is under `sample_mg`. Its
  level is the higher of the floor and the reading's number, if it has one. Nothing is rounded, and past
  results play no part.
- Alone, a material is cleared if the level is at most its limit. It fails on a plain number above its
  limit, or on `>N` with N at least its limit. `>N` never clears, alone or in a pool.
- In a pool, a member is cleared if level × total mass ÷ its own mass is below its limit, and at most
  that limit less the margin. It must also weigh at least `min_portion_mg`.
- A retest comes from the `reserve` if the material's only sample in that test is a pool, and otherwise
  says `collect more`.
