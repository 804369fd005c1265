# Notes

## Open questions
None.

## Rules that must always hold
In a plan, and in its form:

1. Every material is in exactly one sample for each test that its kind requires.
2. A pool holds only kinds that the lab allows together for that test. A kind that's marked as
   never pooled is always tested alone.
3. No failure hides in a pool. If one member is at its limit, and even if the others are clean, the
   instrument can detect it and the reading is above the printed retest reading. That retest reading
   is the highest that keeps this rule and the lab's margin.
4. No pool goes against its members' past results, whichever tests they're from. A material is tested
   alone if a result for one of the test's analytes reaches `alone_percent` of its limit there, and no
   pool is made whose members' highest results for an analyte would add up to a retest.
5. Every member of a pool has enough kept back to be retested alone.
6. The milligrams taken, reserves included, never exceed what the requested toys provide, and no
   requested toy could be left out.
7. No plan asks for more toys of a product than are on hand. A job is refused for too few toys only
   if no choice of those on hand would be enough.

In the verdicts:

8. A material passes a test only if, for every analyte, some sample shows it within its limit, even
   if all that the sample held came from it.
9. A product passes only if all its materials pass every required test.
10. No added sample cancels a failure.
11. With the plan's samples and masses, plain readings at or below the sheet's figures pass everything.
12. No verdict is given from a pool that weighs more than 1.5 full samples.

Whatever was typed:

13. Tables that get no plan get no form and no verdicts either. They get none of the three if:
    - they are incomplete or contradict themselves,
    - history.csv has a material that isn't in the job, and whose name is one in the job with all its
      accents dropped, or the other way around, or
    - the job has a product both with its accents and without them.
14. Any form that the program prints is accepted back untouched, with the same tables.

## Other rules
- One name is one material. If products share it, it's tested once, and a product whose materials all
  come from others has no toy taken apart. Batches that must be tested apart need different names.
- Past results don't expire, and a material with none may be pooled.
- Fewer tests come before fewer toys, so a scarce paint is pooled even when its reserve costs more
  toys. Nothing is kept back of a material that is tested alone.
- A word after `<` may be in any script, but has only letters and their accents, so `<L.O.Q` and `<LOQ2`
  are refused. A number after `<` is read like any other ppm in its file, and refused where that would
  be. With more than one number or word, as in `<5 / 140` or `<5 ppm`, the result is refused.
- In a name, any run of spaces counts as one space, and invisible characters are ignored. Accents
  count, but not whether they were typed as one character or two, or which vowel of oa, oe or uy has
  the tone. So `hòa` and `hoà` are one name. Letters that look like `Đ` count as it, long dashes as
  `-`, and curly quotes as straight ones.
- Dropping a name's accents drops those of any language, as in `ü`, and turns `đ` into `d`. A refusal
  for the accents in history.csv gives the first such row, whatever its result, and the first of the
  job's names that fits. One for a product's accents gives the first row that makes such a pair, and
  the first earlier product that fits.
- A weighing sheet marks each likely failure. It marks any other material "no past results" if none
  of its rows names that test, even if rows from other tests count there.
- Portions are rounded down to 0.1 mg. If that leaves a pool lighter than a full sample, its detection
  limit is raised in proportion.
- Retest readings are rounded down to 0.0001 ppm, and stay below the diluted limit even with no margin.
- A limit below its detection limit is refused, and so is a job's kind that no test is required of.
- A repeated row is refused, except in history.csv. So is a material with two kinds, a test with no
  analytes or kinds, and a job with no materials.
- A cell in quotes may have several lines. But it's refused if its first line has enough separators
  to finish its row, and its last has enough to start another, since two stray quotes look like that.
- A mass is from 0.1 mg to a tonne, and a concentration is at most 1,000,000 ppm.
- A mass may end in zeros, as in `2.50`. But one with three digits after its point or comma is
  refused, since `1.000` may mean a thousand.
- `mg_per_toy` is what can really be recovered. Nothing is added for losses in scraping.
- The toys are chosen for a small total, with every product's toys counting the same. One material
  may be collected from several products.
- `toys_on_hand` takes only digits, so `5.0`, `1.000` and `+5` are refused, and `05` is 5. A cell that
  has only spaces or invisible characters is blank.
- A refusal for too few toys names the first of the job's materials that is short, and has no line. It
  comes after the other refusals of the tables, and before any of the results.
- A test that none of the job's materials need is in the summary, but has no weighing sheet.
- The line breaks in a name are LF, CR, VT, FF, NEL and Unicode's line and paragraph separators, and the
  spaces around them include tabs and no-break spaces. A break at either end of a name becomes a space too.
- The form's lines end in LF, and a cell has quotes only if it needs them.
- A sample's name matches as other names do, so `1b` and `1B` are one sample, but `1` and `01` are two.
  It can't be blank. A cell of the results that has only spaces or invisible characters is blank.
- `>` needs a number after it, so `>LOQ` is refused. history.csv takes no `>` at all.
- A row of the results that has no value yet still counts: as a member of its pool, as a repeat, and as
  a sample that its material is waiting for.
- A refusal of the results gives the first row that's wrong in itself or beside the rows above it. If
  there is none, it gives the first reading whose sample has no members or a blank mass.
