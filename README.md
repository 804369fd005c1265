# toypool

Groups toy paints and plastics into combined lab samples, to save tests without diluting any
material so far that a failure could hide. It prints the toys to take apart, a weighing sheet for
each test, and the readings above which a pool's members have to be retested one by one. It then
turns the masses and readings from the bench into a verdict for each product.

    stet build
    tmp/main example/lab example/job.csv

That prints [example/plan.txt](example/plan.txt). One of its samples is:

    Metals #1: pool of 4, 100.0 mg
      Material   Kind   Weigh mg  Reserve mg  Weighed mg
      Sơn đỏ     paint      25.0       100.0  __________
      Sơn trắng  paint      25.0       100.0  __________
      Mực đen    ink        25.0       100.0  __________  no past results
      Sơn cam    paint      25.0       100.0  __________  no past results
      Analyte  Retest each above ppm  Reading ppm
      Pb                          18  __________
      Cd                          15  __________

It exits with 1 and prints nothing if a table is wrong or can't be read, or if the toys on hand are too
few. It exits with 2 for a wrong command line, and with 3 if its output couldn't be written. Otherwise
it exits with 0, whatever the verdicts.

## The input
The first argument is a folder of the lab's five standing tables, and the second is the job. Copy
example/ to start. Its numbers are only illustrations, and no limit is built in.

| File | Columns | Meaning |
|-|-|-|
| tests.csv | test, sample_mg | The mass that one run takes |
| | min_portion_mg, max_pool | The smallest portion in a pool, and the most members |
| | margin_percent | How far retest readings are lowered, for error in weighing and measuring (0 to 99) |
| | alone_percent | A material with a past result at this share of its limit, or more, is tested alone (1 to 100) |
| analytes.csv | test, analyte, detection_ppm | What the test measures, and the least that it reliably reads in a full sample |
| kinds.csv | test, kind, pool_group | The test is required of this kind. Kinds in one group may be pooled. With no group, the kind never is |
| limits.csv | test, analyte, kind, limit_ppm | One row for each analyte and each kind of the test |
| history.csv | material, test, analyte, result_ppm | A number, `ND`, or a form such as `<5`. The header alone will do |
| the job | product, material, kind, mg_per_toy | One row for each material of each product |
| | toys_on_hand | Optional. How many toys of the row's product you hold (0 to 1000000) |

Save them as CSV in UTF-8. Cells may be separated by commas, with numbers such as `2.5`, or by
semicolons, with numbers such as `2,5`. Masses have at most one decimal place, and ppm (mg/kg) at
most four. Don't mark thousands: between commas, `1.200` ppm is read as 1.2. Names match whatever
their case. Other columns are ignored, but no two may have the same name. The plan, the form and the
verdicts write every name on one line: each run of line breaks, with any spaces around it, becomes one space.

A kind has no group if its pool_group is blank, has no letter or digit in it (such as `-`), or is
`none`, `no`, `n/a`, `NA`, `không` or `khong`. Any other text names a group, even `0`.

A job is refused if one product's name is another's with all its accents dropped, as with `Xe đua` and
`Xe dua`. Spell the two alike if they are one product, and rename one if they aren't. `Bàn` and `Bán`
are two products, and `Tím` and `Tim` two materials. **Other misspellings are still missed,** and so is a
name with only some of its accents, such as `Vịt tam`. Each is a product with a verdict of its own.

**Spell each kind and analyte with the same accents everywhere.** Those that differ by accents are
different, and nothing warns of it. If kinds.csv has `nhua` for one test and `nhựa` for another, a
material of either kind gets only one of the two. A past result for `Chì` doesn't count in a test
that measures `Chi`.

## How it pools
The members of a pool give equal portions of one sample. For each analyte,

    retest reading = the members' lowest limit, less the margin, divided by the number of members

so above, lead's is 90 ppm less 20%, divided by 4. A pool is only made if each retest reading is at
least the detection limit. A fifth member would bring cadmium's to 12 ppm, where the instrument
needs 14. One full sample of each member is kept back for its retest.

## Toys on hand
Put a product's `toys_on_hand` on any or all of its rows. A product with only blanks has no limit. A
number that differs from an earlier one for that product is refused, and so is any other value.

No more toys of a product are taken apart than are on hand, and its shared materials come from other
products instead. If the plan without the numbers already fits them, its toys and masses stay as they
are. A product's heading shows its number, as in `Xe đua: 5 toys (5 on hand)`, unless none of its toys
are taken apart. If no heading does, check the column's name, since a misspelled one is ignored.

The numbers don't change the pools, the weighing sheets, the form or the verdicts. So if all the toys
on hand hold too little of a material, reserves included, the job is refused:

    toypool: job.csv: too few toys on hand for Sơn vàng, which needs 166.6 mg where they hold 135.0 mg

That stops `--form` and `--results` too, so **don't lower the numbers as you take the toys apart.**

## Past results
A row of history.csv names a test and one of its analytes, but it counts in every test that measures
an analyte of that name, by that test's own limit and `alone_percent`. To keep two methods' results
apart, name their analytes differently, such as `Pb` and `Pb soluble`.

A result such as `<500` counts as 500 found if that's above the `detection_ppm` of the row's own test
and analyte. At or below that it counts as nothing found, in every test, and so do `ND` and `<LOQ`.
Any other one word after `<` counts as `<LOQ` does, whatever its accents, as in `<GHĐL` or `<ngưỡng`.

There is no plan if history.csv has a material that isn't in the job, and its name is one in the job
with all the accents dropped, or the other way around, as with `Son do` and `Sơn đỏ`. Spell the two
alike if they are one material, and rename one if they aren't. Other misspellings are still missed,
and so is a name with only some of its accents, such as `Sơn do`.

## From readings to verdicts
    tmp/main example/lab example/job.csv --form > bench.csv
    tmp/main example/lab example/job.csv --results bench.csv

The two options can't be given together, and both refuse any tables that would get no plan. `--results`
can only be given once, so put all the rows in one file. `--form` prints a table of the sheets' samples,
with a byte order mark and the job's separator. Fill in a mass for each material and a reading for each
analyte, and leave blank what isn't in yet:

    test,sample,material,weighed_mg,analyte,reading_ppm
    Metals,4,Trục thép,100.2,,
    Metals,4,,,Pb,<10
    Metals,4,,,Cd,

A reading is written like a past result, or as `>N`. Don't mark thousands here either. Rows may be in
any order, and a sample is any name within its test, so a retest is just more rows under a new name.
Past results play no part.

A sample's floor is `detection_ppm`, raised in proportion if its total mass is under `sample_mg`. Its
level is the higher of the floor and the reading's number, if it has one. Nothing is rounded.
- Alone, a material is cleared if the level is at most its limit. It fails on a plain number above its
  limit, or on `>N` with N at least its limit.
- In a pool, a member is cleared if level × total mass ÷ its own mass is below its limit, and at most
  that limit less the margin. It must also weigh at least `min_portion_mg`. A pool fails nobody.
- `>N` never clears.

For each required test, a material gets the first verdict that fits. A product gets the first that any
of its materials has, wherever that was collected.

| Verdict | When |
|-|-|
| `fail` | Any sample fails it |
| `retest` | It has samples, and some analyte is read in them all but cleared by none |
| `waiting` | Some analyte isn't cleared |
| `pass` | Otherwise |

`--results` prints the counts of products, each product's materials, and then the retests. A retest
comes from the `reserve` if the material's only sample in that test is a pool, and otherwise says
`collect more`. These are refused, with their line:
- An unknown test, material or analyte, or a material that doesn't need that test.
- A material or an analyte twice in one sample.
- A row with both a material and an analyte, or neither, or with its value in the other's column.
- A pool beyond `max_pool`, or of kinds that aren't allowed together.
- A pool whose masses add up to more than 1.5 times `sample_mg`, even before it's read. A blank mass
  adds nothing, and a material alone may have any mass.
- A reading for a sample with no members or a blank mass.

### Limits to watch for
- **A high pool isn't questioned if its members then pass alone.** One sample that clears a material is
  enough. A pool of two that reads 500 ppm, followed by two retests that read `ND`, gives two passes
  and no warning.
- **A smaller slip in a mass isn't caught.** If one of two 50.0 mg portions is typed as `90.0`, the pool
  is still within 1.5 times a 100 mg sample, and that member may be cleared when it needs a retest.
- **A reading with a thousands mark may be read as a small one.** Between commas, `1.200` is 1.2 ppm,
  and so is `1,200` between semicolons. That passes a material even if 1200 was meant.
- **`reserve` doesn't always mean that there is one.** It goes by the samples in the results. If the
  plan had a material alone but the bench pooled it, its retest says `reserve`, though none was kept back.
- **`collect more` doesn't mean that any toys are left.** The retests take no notice of the numbers on hand.
- **A spreadsheet may change the names in the form.** They're spelled as in your tables, so it may run
  `=A1` as a formula, or save `007` as `7`. A material that comes back changed is refused, unless it
  has become another of the job's names.

## What's proved
For any tables that the program accepts, a plan has these properties.

Coverage and safety:
- Every material is in exactly one sample for each test that its kind requires, and in none for
  other tests.
- A pool holds kinds of just one group, within the lab's limits on members and portions. Its portions
  are an equal share of one sample, rounded down to 0.1 mg.
- Every material, pooled or alone, has a limit for each analyte of the test, and the instrument can
  detect that limit in a full sample.
- No failure hides in a pool that's weighed as its sheet says. If one member is at or over a limit,
  the pool holds enough of that analyte to detect, whatever the others contain. Its true level is
  above the retest reading, by at least the lab's margin.
- A material on its own gets a full sample and is judged by its own limits. Each member of a pool has
  a full sample in reserve.
- There is no plan, form or verdict if one product's name is another's with all its accents dropped.

Past results:
- A material isn't pooled in a test if any of its past results reaches `alone_percent` of its limit for
  that analyte there. The result may be from any test.
- A pool wouldn't need a retest even if every member repeated its highest past results.
- In those rules, `<N` counts as N if N is above the detection limit of the row's own test and
  analyte, and otherwise as 0.
- A past result for an unknown test or analyte gives no plan.
- There is no plan, form or verdict if history.csv has a material that isn't in the job, and its name
  is one in the job with all the accents dropped, or the other way around. This check refuses nothing else.

Masses and waste:
- What is collected of a material equals its portions plus its reserves, and what is taken from a
  product never exceeds what the requested toys yield.
- No plan asks for more toys of a product than its number on hand.
- A job is refused for too few toys exactly when all those on hand hold less of some material than its
  samples and reserves use. That's with the pools that the program chose, so the toys might still be
  enough to test that material alone.
- That refusal stops the form and the verdicts too. The pools are chosen afresh on each run, so even a
  new row in history.csv can bring it on.
- No requested toy is spare. With one fewer of any product, all the toys together would hold too
  little of some material.
- No retest reading is needlessly low. One that was 0.0001 ppm higher would lose the margin or miss a
  member at its limit.

Verdicts, for any results that the program accepts:
- Each material and each product gets the verdict that the rules above give it.
- A material passes a test only if, for every analyte, some sample shows it within its limit, even if
  all that the sample held came from it.
- A product passes only if all its materials pass every required test.
- No sample that's added to the results under a new name cancels the failure of a material or a product.
- With just the plan's samples and masses, plain readings at or below the sheet's figures pass
  everything.
- Each member of a sample needs that test and is there once, and each pool is of one group and within
  `max_pool`.
- No verdict is given from a pool whose masses add up to more than 1.5 times `sample_mg`.

### Where the proofs stop
- They begin with the values that were read, and end with the plan or the verdicts before they're
  printed. They don't say that every row was read, or that each value, such as a limit or a number on
  hand, is the one that the files give for that kind or product.
- They take the results' word for what was in each sample. If one row of a pool of two is missing, the
  other member is judged as if it had been alone, and may wrongly pass.
- They take it as given which spellings are the same name, and what a name is without its accents.
  `Vịt tắm` and `Vịt tam` are two products, each with its own number on hand and its own verdict.
- They cover the plans and verdicts that are made. They don't say that good tables are accepted, or that a run
  never stops on an internal error. Overflow is checked as the program runs, and stops it with no output.

The main claims are in src/plan.stet, src/pool.stet, src/lab_files.stet and src/main.stet. Those on
verdicts are in src/promises.stet, src/verdict.stet and src/bench.stet.

## What's only tested
- Reading the tables' rows and numbers, including `ND`, the number in `<5`, the word in `<LOQ` and the
  marks for a kind that's never pooled.
- The command line, including that a second `--results` is refused.
- Which spellings match, dropping accents, which row and names a refusal gives, and refusing the other
  mistakes that NOTES.md lists. That products which differ in any other way are accepted.
- Printing. test/audit.py runs the program on random jobs, with repeated past results and retyped
  names. It checks every number, remark and heading of the sheets against the input tables.
- Gathering the rows of the results into samples, reading `>N`, and the other refusals of the results.
  That a pool is only refused for its mass if it's too heavy, and the line that's given.
- The form's rows, the samples and analytes that are listed beside a verdict, the counts, and the
  retests with their sources. test/audit_verdicts.py compares the form and every line of the verdicts
  with a plain model, on random jobs and results.
- That any form is accepted back untouched, and that every name is written on one line.
- Reading `toys_on_hand`, its refusals and its place in the headings. That the numbers leave the sheets,
  the form, the verdicts and a plan that fits them as they are, and that a column of blanks changes
  nothing. test/audit_on_hand.py compares random jobs with and without numbers.
- That tests are saved. Without past results, the number of samples matched the fewest possible on
  small generated cases. With them, it's sometimes more.
- That the total of toys is small. It matched the fewest possible on 200 small jobs, and on 200
  whose numbers on hand changed the plan, but on others it's sometimes more.
- Speed, which was measured by hand. 3,000 materials in 500 products take about a second, and 10,000
  in 2,000 about ten. A history of 500,000 rows takes about a second. The form takes as long as the
  plan. Results of 200,000 rows take about two seconds, and 700,000 about six. With numbers on
  hand, those 10,000 materials take up to half as long again, and add about eight seconds to `--results`.
