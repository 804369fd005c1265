# Notes

## Open questions
The spec is a short brief. These are the choices that the lab should confirm.

- **Is a material that several products share tested just once?** Assumed so: one name is one
  material, and it may be collected from any of its products. A product whose materials all come
  from others has no toy taken apart. Batches that must be tested apart need different names.
- **What is a likely failure?** Assumed: a material with any past result at or above a share of its
  limit, which the lab sets for each test. Results don't expire. A material with no past results may be pooled.
- **Could a concentration be typed with a thousands mark?** Assumed not, since instruments report
  three decimals. So `1.200` between commas, or `1,200` between semicolons, is 1.2 ppm, and a past
  failure of 1200 that's typed so is missed. Refusing those would refuse a real `1.200` too.
- **How much is kept for retests?** Assumed: one full sample of each member of each pool, so that
  every pool could be retested at once. Nothing is kept for a material that is tested alone.
- **Fewer tests, or fewer toys?** Assumed: fewer tests. A scarce paint is pooled even when its
  reserve costs more toys.

## Rules that must always hold
1. Every material is in exactly one sample for each test that its kind requires.
2. A pool holds only kinds that the lab allows together for that test. A kind that's marked as
   never pooled is always tested alone.
3. No failure hides in a pool. If one member is at its limit, and even if the others are clean, the
   instrument can detect it and the reading is above the printed retest reading.
4. A likely failure is tested on its own. No material is pooled in a test if a past result for one
   of that test's analytes, from whichever test, reaches `alone_percent` of its limit there.
5. Every member of a pool has enough kept back to be retested alone.
6. The milligrams taken, reserves included, never exceed what the requested toys provide.
7. Input that is incomplete or contradicts itself gives no plan.
8. A pool isn't made if its members' highest past results for any analyte would add up to a retest,
   whichever tests they're from.
9. A retest reading is the highest that keeps rule 3 and the lab's margin.
10. No requested toy could be left out.
11. No plan is printed while history.csv has a material that isn't in the job, and whose name is one
    in the job with all its accents dropped, or the other way around.

## Other rules
- A past result of `<` and then one word counts as nothing found. A number after `<` is read like any
  other ppm in its file, and refused where that would be. With more than one number or word, as in
  `<5 / 140` or `<5 ppm`, the result is refused.
- In a name, any run of spaces counts as one space, and invisible characters are ignored. Accents
  count, but not whether they were typed as one character or two, or which vowel of oa, oe or uy has
  the tone. So `hòa` and `hoà` are one name. Letters that look like `Đ` count as it, long dashes as
  `-`, and curly quotes as straight ones.
- Dropping a name's accents drops those of any language, as in `ü`, and turns `đ` into `d`. A refusal
  under rule 11 gives the first such row, whatever its result, and the first of the job's names that
  fits.
- A weighing sheet marks each likely failure. It marks any other material "no past results" if none
  of its rows names that test, even if rows from other tests count there.
- Portions are rounded down to 0.1 mg. If that leaves a pool lighter than a full sample, its detection
  limit is raised in proportion.
- Retest readings are rounded down to 0.0001 ppm, and stay below the diluted limit even with no margin.
- A limit below its detection limit is refused, and so is a job's kind that no test is required of.
- A repeated row is refused, except in history.csv. So is a material with two kinds, a test with no
  analytes or kinds, and a job with no materials.
- A cell in quotes may have several lines. But it's refused if its first line has enough separators
  to finish its row, and its last has enough to start another, since two stray quotes look like that.
- A mass is from 0.1 mg to a tonne, and a concentration is at most 1,000,000 ppm.
- A mass may end in zeros, as in `2.50`. But one with three digits after its point or comma is
  refused, since `1.000` may mean a thousand.
- `mg_per_toy` is what can really be recovered. Nothing is added for losses in scraping.
- The toys are chosen for a small total, with every product's toys counting the same. One material
  may be collected from several products.
- A test that none of the job's materials need is in the summary, but has no weighing sheet.
