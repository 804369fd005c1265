# toypool

toypool is for a toy safety lab that has to check hundreds of paints and plastics. It groups them into
combined samples, called pools, to save tests without diluting any material so far that a failure could
hide. It tells you how many toys to take apart and what to weigh, and then turns your readings into a
verdict for each product.

## From plan to verdicts
Build the program with `stet build`. Each command takes a folder with the lab's five standing tables,
and a job that lists the materials. These commands run as shown, from the top of this project.

**1. Print the plan.**

    tmp/main example/lab example/job.csv

The plan, [example/plan.txt](example/plan.txt), lists the toys to take apart and has a weighing sheet for
each test. This is one of its samples:

    Phthalates #1: pool of 2, 50.0 mg
      Material  Kind  Weigh mg  Reserve mg  Weighed mg
      PVC vàng  PVC       25.0        50.0  __________
      PVC đen   PVC       25.0        50.0  __________  no past results
      Analyte  Retest each above ppm  Reading ppm
      DEHP                       400  __________
      DINP                       400  __________

The members give equal portions, and a full sample of each is kept back for a retest. The retest reading
is their lowest limit, less the lab's margin, divided by their number. Here that is 1000 ppm less 20%,
divided by 2. A pool is only made if the instrument can detect each retest reading.

**2. Print the form, and fill it in.**

    tmp/main example/lab example/job.csv --form > tmp/bench.csv

Give each material its mass and each analyte its reading, and leave blank what isn't in yet. A reading is
a number, `ND`, or a bound such as `<10`, `<LOQ` or `>90`. To record a retest, add rows under a new sample
name. [example/bench.csv](example/bench.csv) is this form once it's filled in, and has these rows for the
sample above:

    test,sample,material,weighed_mg,analyte,reading_ppm
    Phthalates,1,PVC vàng,25.0,,
    Phthalates,1,PVC đen,25.0,,
    Phthalates,1,,,DEHP,650
    Phthalates,1,,,DINP,ND

**3. Print the verdicts.**

    tmp/main example/lab example/job.csv --results example/bench.csv

The report, [example/verdicts.txt](example/verdicts.txt), has these lines among others:

    3 products: 1 fail, 1 retest, 0 waiting, 1 pass.

    Xe đua: fail
      Material   Test        Verdict  Samples  Analytes
      Sơn vàng   Metals      fail     3        Pb
      PVC đen    Phthalates  retest   1        DEHP

    == Retests ==

      Test        Material  Analytes  Weigh mg  Source
      Phthalates  PVC đen   DEHP          50.0  reserve
      Phthalates  PVC vàng  DEHP          50.0  reserve

A sample clears a material if it shows the material within its limit, by the masses that were really
weighed. For each test, a material gets the first of these verdicts that fits. A product gets the first
that any of its materials has, wherever that was collected.

| Verdict | When it's given |
|-|-|
| `fail` | The material was over a limit in a sample of its own. A pool fails nobody. |
| `retest` | It has samples, and some analyte was read in them all but cleared by none. |
| `waiting` | Some analyte isn't cleared yet. |
| `pass` | Every analyte is cleared. |

The program exits with 0 whatever the verdicts are. It exits with 1, says why and prints nothing else if
a table is wrong or can't be read, or if the toys on hand are too few. It exits with 2 for a wrong command
line, and with 3 if its output couldn't be written.

## Your own tables
Copy example/ to start. Its numbers are only illustrations, and no limit is built in.

| File | Columns | Meaning |
|-|-|-|
| tests.csv | test, sample_mg | This is the mass that one run takes. |
| | min_portion_mg, max_pool | These are a pool's smallest portion and its most members. |
| | margin_percent | Retest readings are lowered by this much, for error in weighing and measuring (0 to 99). |
| | alone_percent | A material with a past result at this share of its limit, or more, is tested alone (1 to 100). |
| analytes.csv | test, analyte, detection_ppm | The test measures this analyte, and reliably reads this much in a full sample. |
| kinds.csv | test, kind, pool_group | The test is required of this kind. Kinds in one group may be pooled. Leave the group blank for a kind that never is. |
| limits.csv | test, analyte, kind, limit_ppm | Each analyte needs a row for each kind of its test. |
| history.csv | material, test, analyte, result_ppm | A past result is a number, `ND`, or a bound such as `<5`. The header alone will do. |
| the job | product, material, kind, mg_per_toy | Each material of each product has a row. |
| | toys_on_hand | This optional column says how many toys of the product you hold (0 to 1000000). |

Save them as CSV in UTF-8. Cells may be separated by commas, with numbers such as `2.5`, or by
semicolons, with numbers such as `2,5`. Names match whatever their case, and other columns are ignored.

A past result counts in every test that measures an analyte of that name. To keep two methods' results
apart, name their analytes differently, such as `Pb` and `Pb soluble`.

If a product has too few toys on hand, its shared materials come from other products. If all the toys on
hand hold too little of a material, reserves included, the job is refused.

[NOTES.md](NOTES.md) has the exact rules for names, numbers, verdicts and refusals.

## Limits
**These can give a wrong pass or an unwanted pool, with no warning.**
- A misspelled name is a different name. A product or a past result that has lost all its accents, such as
  `Xe dua` beside `Xe đua`, is refused until you spell the two alike or rename one. Other slips are missed.
  `Vịt tam` beside `Vịt tắm` gets its own verdict and its own number on hand, and a past result for `Sơn do`
  doesn't count for `Sơn đỏ`.
- Kinds and analytes that differ by accents are different. If kinds.csv has `nhua` for one test and `nhựa`
  for another, a material gets only one of the two. A past result for `Chì` doesn't count for `Chi`.
- A ditto mark is taken as a name.
- A pool_group such as `không gộp`, `#N/A` or `0` names a group.
- A thousands mark makes a ppm small, in any table. `1.200` between commas is 1.2, and so is `1,200`
  between semicolons.
- Between commas, `36,9` may be read as 36 with 9 in the next column.
- A file that's cut short in its last number is accepted.
- A small slip in a mass isn't caught. A pool is refused above 1.5 full samples, but if one of two 50.0 mg
  portions is typed as `90.0`, that member may be cleared when it needs a retest.
- If one row of a pool of two is missing from the results, the other member is judged as if it had been alone.
- A high pool isn't questioned if its members then pass alone, even at 500 ppm and then `ND`.
- Changing the tables between printing the sheets and the form can renumber the samples.
- A spreadsheet may run a name in the form such as `=A1`, or save `007` as `7`. A material that comes back
  changed is refused, unless it has become another of the job's names.

**These can hold up a job, or cost toys and tests.**
- A refusal for too few toys stops the form and the verdicts too, so don't lower the numbers as you take
  the toys apart. The pools are chosen afresh on each run, so a new row in history.csv, or even sorting the
  job, can bring it on. It goes by those pools, even if the toys would do to test the material alone.
- A misspelled `toys_on_hand` column is ignored. Look for a heading such as `Xe đua: 5 toys (5 on hand)`.
- A material waits, with no blank cell to show why, if its retest lacks the row for an analyte that isn't
  cleared.
- A retest says `reserve` if the bench pooled a material that the plan had alone, though none was kept
  back. It says `collect more` even if no toys are left.
- The total of toys isn't always the fewest possible. With past results, nor is the number of samples.
- `--results` takes one file, so put all the rows in it. It can't be given with `--form`.
- A table can't be a link to a file outside the lab's folder.

**Large jobs are slow.** These runs were timed by hand on a machine with four cores, and varied by up to
a third. The jobs were random ones with five tests of 19 analytes, and the form took as long as the plan.

| Job | Plan | Verdicts |
|-|-|-|
| 3,000 materials in 500 products, with 180,000 rows of results | 1.5 s | 1 s |
| 10,000 materials in 2,000 products, with 640,000 rows of results | 25 s | 4 s |
| The same, with few toys on hand | 30 s | 20 s |

A plan for 100 materials with a history of 500,000 rows, from ten tests of 19 analytes, took 2 s. It took
2.5 s when the tests' and analytes' names had spaces and accents.

## What's proved
These hold of the plan for any tables that the program accepts.
- Every material is in exactly one sample for each test that its kind requires, and in none for other
  tests. It has a limit for each analyte, which the instrument can detect in a full sample.
- A pool holds kinds of one group, within the lab's limits on members and portions. Its portions are equal
  shares of one sample, rounded down to 0.1 mg, and each member has a full sample in reserve. A material on
  its own gets a full sample and is judged by its own limits.
- No failure hides in a pool that's weighed as its sheet says. If one member is at or over a limit, the pool
  holds enough to detect, and its true level is above the retest reading by at least the margin. A retest
  reading 0.0001 ppm higher would lose the margin or miss a member at its limit.
- A material isn't pooled if a past result from any test reaches `alone_percent` of its limit. No pool would
  need a retest if its members repeated their highest past results. Here `<N` counts as N if that's above
  the detection limit of the row's own test, and otherwise as 0.
- What is collected of a material equals its portions and reserves, and never exceeds what the requested
  toys yield. None of those toys is spare, and no more are requested than are on hand.

These hold of the verdicts for any results that the program accepts.
- Each material and each product gets the verdict that the rules here and in NOTES.md give it.
- A material passes a test only if, for every analyte, some sample shows it within its limit, even if all
  that the sample held came from it. A product passes only if all its materials pass every required test.
- No sample that's added under a new name cancels a failure.
- With just the plan's samples and masses, plain readings at or below the sheet's figures pass everything.
- Each member of a sample needs that test and is there once. Each pool is of one group, is within
  `max_pool`, and weighs at most 1.5 times `sample_mg`.

There is no plan, form or verdict in these cases.
- A past result is for an unknown test or analyte.
- One product's name is another's with all its accents dropped.
- history.csv has a material that isn't in the job, and its name is one in the job with all the accents
  dropped, or the other way around. This check refuses nothing else.
- All the toys on hand hold less of some material than its samples and reserves use. No other job is refused
  for too few toys.

The proofs begin with the values that were read, and end before anything is printed. They don't say that
every row was read, or that each value is the one that the files give. They take it as given which
spellings are one name, what a name is without its accents, and what was in each sample. They don't say
that good tables are accepted, or that a run never stops on an internal error. Overflow is checked as the
program runs, and stops it with no output.

## What's only tested
- Reading the tables and the results is only tested. That includes their numbers and bounds, the marks for
  a kind that's never pooled, which spellings match, and gathering rows into samples.
- So are the command line, the other refusals, and the line and the names that each refusal gives.
- So is all that's printed. The scripts in test/ run the program on random jobs, check every number, remark
  and heading of the plan against the tables, and compare the form and the verdicts with a plain model.
- Tests show that any form is accepted back untouched, and that every name is written on one line.
- They show that the numbers on hand change neither the weighing sheets, the form, the verdicts nor a plan
  that already fits them.
- They show that tests and toys are saved. On small generated jobs, the toys were the fewest possible, and
  without past results so were the samples.

To check all of this, run `stet prove --thorough` and then `stet test --thorough --scripts`.
