// These tests run the real main on a simulated machine that holds the example.
import server/scenarios { CommandResult, remove_file, run_command, start_command, write_file }
import ./tables { Table, example, example_files, example_plan, example_text }

fn with_example(scene: fn()) {
  scenarios.run(main, autostart: false, files: example_files, scene)
}

// Runs the scene on a simulated machine that has the program, lab/, job.csv and bench.csv.
pub fn with_tables(saved: tables.Tables, scene: fn()) {
  scenarios.run(main, autostart: false, () => {
    for table in Table.all {
      folder = if table is :job | :results { "" } else { "lab/" }
      write_file("{folder}{table.file_name}", saved.file(table).text)
    }

    scene()
  })
}

pub fn refused(message: Str) -> CommandResult {
  CommandResult { exit_code: 1, stderr: "toypool: {message}\n" }
}

test "the example gives its plan" with scenarios {
  with_example(() => {
    expect run_command("lab job.csv") == CommandResult { stdout: example_plan }
  })
}

test "a mistake in a table gives its place, and no plan" with scenarios {
  with_example(() => {
    write_file("job.csv", "product,material,kind,mg_per_toy\nXe,Đỏ,paint,5\nXe,Gỗ,gỗ,900\n")
    expect run_command("lab job.csv")
      == refused("job.csv, line 3: no test is required of the kind gỗ")

    write_file("lab/history.csv", "Đỏ,Metals,Pb,500\n")
    expect run_command("lab/ job.csv")
      == refused("lab/history.csv: the header has no column material")
  })
}

test "a file that can't be read gives no plan" with scenarios {
  with_example(() => {
    expect run_command("lab other.csv") == refused("other.csv: no such file or folder")

    write_file("job.csv", [0x53, 0xf5, 0x6e])
    expect run_command("lab job.csv")
      == refused("job.csv: isn't UTF-8, so save it as \"CSV UTF-8\"")
  })
}

test "a missing or empty table gives no plan, even if it's only the history" with scenarios {
  with_example(() => {
    for name in ["history", "limits", "kinds", "analytes", "tests"] {
      column = if name == "history" { "material" } else { "test" }
      write_file("lab/{name}.csv", "")
      expect run_command("lab job.csv")
        == refused("lab/{name}.csv: the header has no column {column}")

      remove_file("lab/{name}.csv")
      expect run_command("lab job.csv") == refused("lab/{name}.csv: no such file or folder")
      write_file("lab/{name}.csv", "")
    }
  })
}

test "a plan that couldn't be written isn't taken for a whole one" with scenarios {
  with_example(() => {
    command = start_command("lab job.csv")
    command.close_output()
    expect command.wait_for_exit(10s) == 3
    expect command.stderr().starts_with("toypool: the plan is incomplete: ")
  })
}

test "the command line" with scenarios {
  with_example(() => {
    expect run_command("lab").exit_code == 2
    expect run_command("--help").stdout.starts_with("usage: toypool [options] LAB JOB")
  })
}

// The rows of each table, below its header. Unless a test says otherwise, the lab has one test, for
// lead in paint, and the job has two paints. `materials` has each one's name and kind.
data Tables {
  tests: Text = "Lead,100,10,5,20,50",
  analytes: Text = "Lead,Pb,10",
  kinds: Text = "Lead,paint,coatings",
  limits: Text = "Lead,Pb,paint,90",
  history: Text = "",
  materials: List<Text> = ["Sơn đỏ,paint", "Sơn vàng,paint"],
  has_semicolons: Bool = false,  // whether to save them as a Vietnamese spreadsheet would
}

fn Tables.file(self, name: Str, header: Str, rows: Str) -> File {
  text = "{header}\n{rows}\n"
  File { name, text: if @has_semicolons { text.replace(",", ";").replace(".", ",") } else { text } }
}

fn Tables.lab(self) -> lab_files.Files {
  method = "sample_mg,min_portion_mg,max_pool,margin_percent,alone_percent"
  lab_files.Files {
    tests: @file("tests.csv", "test,{method}", @tests),
    analytes: @file("analytes.csv", "test,analyte,detection_ppm", @analytes),
    kinds: @file("kinds.csv", "test,kind,pool_group", @kinds),
    limits: @file("limits.csv", "test,analyte,kind,limit_ppm", @limits),
    history: @file("history.csv", "material,test,analyte,result_ppm", @history),
  }
}

const job_header = "product,material,kind,mg_per_toy"

fn Tables.printed(self, output: Output) -> Text {
  job_rows = @materials.map(material => "Xe đua,{material},200").join("\n")
  sheets_for(@lab(), @file("job.csv", job_header, job_rows), output)
}

// A line for each sample on the weighing sheets, with its members and their remarks, or the
// refusal.
fn Tables.samples(self) -> List<Text> {
  sheets = @printed(:plan) catch problem { return ["{problem}"] }
  sheets.split_text("\n\n").filter(block => block.contains("Weigh mg")).map(block => outline(block))
}

fn outline(sample: Str) -> Text {
  member_lines = sample.lines()[2..].split_where(line => line.starts_with("  Analyte ")).list()[0]
  members = member_lines.map(line => {
    name = line.trim().cut_text("  ").0
    remark = (line.cut_last('_').1 else panic("a member has a blank")).trim()
    if remark.is_empty() { Text(name) } else { "{name} ({remark})" }
  })

  "{sample.cut_text(" #").0}: {members.join(" + ")}"
}

// ## The form

fn metals() -> Tables {
  Tables {
    tests: "Metals,100,10,5,20,50",
    analytes: "Metals,Pb,10\nMetals,Cd,14",
    kinds: "Metals,paint,coatings\nMetals,ink,coatings\nMetals,PVC,plastics\nMetals,steel,",
    limits: """
      Metals,Pb,paint,90
      Metals,Cd,paint,75
      Metals,Pb,ink,100
      Metals,Cd,ink,100
      Metals,Pb,PVC,100
      Metals,Cd,PVC,100
      Metals,Pb,steel,100
      Metals,Cd,steel,100
      """,
  }
}

fn Tables.plus(self, more: Tables) -> Tables {
  Tables {
    tests: "{@tests}\n{more.tests}",
    analytes: "{@analytes}\n{more.analytes}",
    kinds: "{@kinds}\n{more.kinds}",
    limits: "{@limits}\n{more.limits}",
  }
}

fn metals_and_phthalates() -> Tables {
  metals().plus(Tables {
    tests: "Phthalates,50,10,3,20,50",
    analytes: "Phthalates,DEHP,50",
    kinds: "Phthalates,paint,coatings\nPhthalates,PVC,plastics",
    limits: "Phthalates,DEHP,paint,1000\nPhthalates,DEHP,PVC,1000",
  })
}

test "tables that get no plan get no form and no verdicts" {
  tables = each(
    Tables { limits: "" },
    Tables { history: "Sơn đỏ,Lead,Hg,5" },
    Tables { history: "Son do,Lead,Pb,500" },
    Tables { materials: ["Gỗ,wood"] },
  )
  output = each(Output.form, :verdicts(tables.file("bench.csv", bench_header, "")))
  printed = tables.printed(output) catch problem { "refused: {problem}" }
  expect printed == "refused: {tables.samples()[0]}"
}

test "a form or a report that couldn't be written isn't taken for a whole one" with scenarios {
  (option, what) = each(("--form", "form"), ("--results bench.csv", "report"))
  with_example(() => {
    write_file("bench.csv", bench_header)
    command = start_command("lab job.csv {option}")
    command.close_output()
    expect command.wait_for_exit(10s) == 3
    expect command.stderr().starts_with("toypool: the {what} is incomplete: ")
  })
}

// ## The verdicts

const bench_header = "test,sample,material,weighed_mg,analyte,reading_ppm"

// The report or the refusal, for these rows of the job and of the results.
fn Tables.verdicts(self, job: Str, bench: Str) -> Text {
  results = @file("bench.csv", "\u{feff}{bench_header}", bench)
  sheets_for(@lab(), @file("job.csv", job_header, job), :verdicts(results)) catch problem {
    "{problem}"
  }
}

test "--results needs a file that can be read, and can't be given with --form" with scenarios {
  with_example(() => {
    expect run_command("lab job.csv --results bench.csv")
      == refused("bench.csv: no such file or folder")

    write_file("bench.csv", bench_header)
    both = run_command("lab job.csv --form --results bench.csv")
    expect both.exit_code == 2 and both.stdout == ""
    expect both.stderr.contains("--form and --results can't be given together")
  })
}

const results_twice =
  "toypool: --results can only be given once, so put all the rows in one file (see --help)\n"

test "a failure in Monday's results isn't lost behind Tuesday's" with scenarios {
  with_example(() => {
    write_file("job.csv", "{job_header}\nBút,A,ink,500")
    write_file("monday.csv", "{bench_header}\nMetals,1,A,100,,\nMetals,1,,,Pb,140")
    write_file(
      "tuesday.csv",
      "{bench_header}\nMetals,2,A,100,,\nMetals,2,,,Pb,80\nMetals,2,,,Cd,ND",
    )
    expect run_command("lab job.csv --results monday.csv --results tuesday.csv")
      == CommandResult { exit_code: 2, stderr: results_twice }
  })
}

table Argument | typed: Str {
  form         | "--form"
  monday       | "--results monday.csv"
  joined       | "--results=monday.csv"
  tuesday      | "--results tuesday.csv"
  missing      | "--results missing.csv"
}

test "every file of results that's named is read, or the command line is refused" with scenarios {
  options = List.filled_by(each(1..=3), _ => each(Argument.all))
  var words = options.map(option => option.typed)
  words.insert(each(0, 1), "lab job.csv")
  with_example(() => {
    for name in ["monday.csv", "tuesday.csv"] { write_file(name, "no header") }
    ran = run_command(words.join(" "))
    match options.filter(option => option != :form) {
      [] => expect ran == run_command("lab job.csv --form")
      [_] if options.has(:form) => expect ran.exit_code == 2 and ran.stdout == ""
      [only] => {
        name = only.typed.trim_prefix("--results")[1..]
        expect ran.exit_code == 1 and ran.stderr.starts_with("toypool: {name}: ")
      }
      else => expect ran == CommandResult { exit_code: 2, stderr: results_twice }
    }
  })
}

test "a blank form leaves everything waiting, and a failure still exits with 0" with scenarios {
  with_example(() => {
    blank_form = run_command("lab job.csv --form").stdout
    write_file("bench.csv", blank_form)
    expect run_command("lab job.csv --results bench.csv").stdout
      .contains("3 products: 0 fail, 0 retest, 3 waiting, 0 pass.")

    write_file("bench.csv", "{blank_form}Metals,x,Sơn cam,100,,\nMetals,x,,,Cd,76\n")
    failing = run_command("lab job.csv --results bench.csv")
    expect failing.exit_code == 0 and failing.stdout.contains("Vịt tắm: fail")
  })
}

test "a mistake in the results gives its line, and no verdicts" with scenarios {
  with_example(() => {
    readings = "Metals,1,,,Pb,ND\nMetals,1,,,Cd,"
    first = "{bench_header}\nMetals,1,Sơn đỏ,50,,"
    write_file("bench.csv", "{first}\nMetals,1,PVC vàng,50,,\n{readings}ND\n")
    expect run_command("lab job.csv --results bench.csv")
      == refused("bench.csv, line 3: PVC vàng can't be pooled with Sơn đỏ for Metals")

    write_file("bench.csv", "{first}\nMetals,1,Sơn cam,,,\n{readings}\n")
    expect run_command("lab job.csv --results bench.csv")
      == refused("bench.csv, line 4: sample 1 has a reading but a blank weighed_mg")
  })
}

test "a product waits until every analyte of its materials is in" {
  tables = metals_and_phthalates()
  job = """
    Xe đua,Sơn đỏ,paint,120
    Xe đua,Sơn trắng,paint,30
    Xe đua,Trục thép,steel,3500
    Vịt tắm,PVC vàng,PVC,28000
    Vịt tắm,Sơn đỏ,paint,18
    Xe mini,Sơn trắng,paint,2
    Bút,Mực đen,ink,25
    """
  bench = """
    Metals,1,Sơn đỏ,50,,
    Metals,1,Sơn trắng,50,,
    Metals,1,,,Pb,36
    Metals,1,,,Cd,ND
    Metals,2,Trục thép,100,,
    Metals,2,,,Pb,100
    Metals,2,,,Cd,<LOQ
    Metals,3,PVC vàng,100.4,,
    Metals,3,,,Pb,<10
    Metals,3,,,Cd,
    Phthalates,1,Sơn đỏ,25,,
    Phthalates,1,Sơn trắng,25,,
    Phthalates,1,,,DEHP,400
    Phthalates,2,PVC vàng,,,
    Phthalates,2,,,DEHP,
    """
  expect tables.verdicts(job, bench) == """
    == Verdicts ==

    4 products: 0 fail, 0 retest, 2 waiting, 2 pass.

    Xe đua: pass
      Material   Test        Verdict  Samples  Analytes
      Sơn đỏ     Metals      pass     1
      Sơn đỏ     Phthalates  pass     1
      Sơn trắng  Metals      pass     1
      Sơn trắng  Phthalates  pass     1
      Trục thép  Metals      pass     2

    Vịt tắm: waiting
      Material  Test        Verdict  Samples  Analytes
      Sơn đỏ    Metals      pass     1
      Sơn đỏ    Phthalates  pass     1
      PVC vàng  Metals      waiting  3
      PVC vàng  Phthalates  waiting  2

    Xe mini: pass
      Material   Test        Verdict  Samples  Analytes
      Sơn trắng  Metals      pass     1
      Sơn trắng  Phthalates  pass     1

    Bút: waiting
      Material  Test    Verdict  Samples  Analytes
      Mực đen   Metals  waiting


    == Retests ==

    None.

    """
}

test "each member of a pool is judged by the mass that was really weighed" {
  tables = Tables {
    ..metals().plus(Tables {
      tests: "Screen,100,10,5,0,50",
      analytes: "Screen,Pb,10",
      kinds: "Screen,paint,coatings",
      limits: "Screen,Pb,paint,90",
    }),
    has_semicolons: true,
  }

  job = """
    Xe đua,Sơn đỏ,paint,120
    Xe đua,Sơn trắng,paint,120
    Xe đua,Sơn cam,paint,120
    Xe đua,Mực đen,ink,120
    Xe đua,Sơn lam,paint,120
    Xe đua,Sơn tím,paint,120
    """
  bench = """
    Metals,1,Sơn đỏ,25,,
    Metals,1,Sơn trắng,24.9,,
    Metals,1,Sơn cam,27.6,,
    Metals,1,Mực đen,22.5,,
    Metals,1,,,Pb,18
    Metals,1,,,Cd,ND
    Metals,2,Sơn lam,50,,
    Metals,2,Sơn tím,50,,
    Metals,2,,,Pb,500
    Metals,2,,,Cd,30.0001
    Screen,1,Sơn đỏ,50,,
    Screen,1,Sơn trắng,50.1,,
    Screen,1,,,Pb,45
    Screen,2,Sơn cam,50,,
    Screen,2,Sơn lam,50,,
    Screen,2,,,Pb,45
    Screen,3,Sơn tím,100,,
    Screen,3,,,Pb,89.5
    """
  expect tables.verdicts(job, bench) == """
    == Verdicts ==

    1 product: 0 fail, 1 retest, 0 waiting, 0 pass.

    Xe đua: retest
      Material   Test    Verdict  Samples  Analytes
      Sơn đỏ     Metals  pass     1
      Sơn đỏ     Screen  retest   1        Pb
      Sơn trắng  Metals  retest   1        Pb
      Sơn trắng  Screen  pass     1
      Sơn cam    Metals  pass     1
      Sơn cam    Screen  retest   2        Pb
      Mực đen    Metals  pass     1
      Sơn lam    Metals  retest   2        Pb, Cd
      Sơn lam    Screen  retest   2        Pb
      Sơn tím    Metals  retest   2        Pb, Cd
      Sơn tím    Screen  pass     3


    == Retests ==

      Test    Material   Analytes  Weigh mg  Source
      Metals  Sơn trắng  Pb           100.0  reserve
      Metals  Sơn lam    Pb, Cd       100.0  reserve
      Metals  Sơn tím    Pb, Cd       100.0  reserve
      Screen  Sơn đỏ     Pb           100.0  reserve
      Screen  Sơn cam    Pb           100.0  reserve
      Screen  Sơn lam    Pb           100.0  reserve

    """
}

test "retests are added rows, and a failure reaches every product that has the material" {
  tables = Tables { ..metals(), history: "Sơn trắng,Metals,Pb,140" }
  job = """
    Xe đua,Sơn đỏ,paint,120
    Xe đua,Sơn trắng,paint,30
    Vịt tắm,Sơn cam,paint,60
    Vịt tắm,Sơn trắng,paint,8.5
    Xe mini,Sơn lam,paint,40
    Xe mini,Sơn đỏ,paint,1
    Trống,Sơn trắng,paint,5
    Kèn,Sơn lam,paint,9
    """
  bench = """
    Metals,1,Sơn đỏ,25,,
    Metals,1,Sơn trắng,25,,
    Metals,1,Sơn cam,25,,
    Metals,1,Sơn lam,25,,
    Metals,1,,,Pb,40
    Metals,1,,,Cd,ND
    Metals,1b,,,Pb,12
    Metals,1a,,,Pb,90.0001
    Metals,1a,Sơn đỏ,100,,
    metals,1B,SƠN TRẮNG,99.8,,
    Metals,1c,Sơn cam,100.2,,
    Metals,again,Sơn đỏ,100,,
    Metals,again,,,Pb,70
    Metals,again,,,Cd,ND
    """
  expect tables.verdicts(job, bench) == """
    == Verdicts ==

    5 products: 2 fail, 1 retest, 1 waiting, 1 pass.

    Xe đua: fail
      Material   Test    Verdict  Samples       Analytes
      Sơn đỏ     Metals  fail     1, 1a, again  Pb
      Sơn trắng  Metals  pass     1, 1b

    Vịt tắm: waiting
      Material   Test    Verdict  Samples  Analytes
      Sơn trắng  Metals  pass     1, 1b
      Sơn cam    Metals  waiting  1, 1c

    Xe mini: fail
      Material  Test    Verdict  Samples       Analytes
      Sơn đỏ    Metals  fail     1, 1a, again  Pb
      Sơn lam   Metals  retest   1             Pb

    Trống: pass
      Material   Test    Verdict  Samples  Analytes
      Sơn trắng  Metals  pass     1, 1b

    Kèn: retest
      Material  Test    Verdict  Samples  Analytes
      Sơn lam   Metals  retest   1        Pb


    == Retests ==

      Test    Material  Analytes  Weigh mg  Source
      Metals  Sơn lam   Pb           100.0  reserve

    """
}

test "light samples, small portions and bounds only clear what they can show" {
  tables = Tables {}.plus(Tables {
    tests: "Export,100,10,5,20,50",
    analytes: "Export,Pb,10",
    kinds: "Export,PVC,plastics",
    limits: "Export,Pb,PVC,1000",
  })

  job = """
    Xe đua,A,paint,120
    Xe đua,B,paint,120
    Xe đua,C,paint,120
    Xe đua,D,paint,120
    Xe đua,E,paint,120
    Xe đua,F,paint,120
    Xe đua,G,paint,120
    Xe đua,H,paint,120
    Xe đua,I,paint,120
    Xe đua,J,paint,120
    Vịt tắm,K,PVC,9000
    Vịt tắm,L,PVC,9000
    Vịt tắm,M,PVC,9000
    """
  bench = """
    Lead,1,A,11.2,,
    Lead,1,,,Pb,ND
    Lead,2,B,11.1,,
    Lead,2,,,Pb,0
    Lead,3,C,100,,
    Lead,3,,,Pb,<500
    Lead,4,D,100,,
    Lead,4,,,Pb,>90
    Lead,5,E,100,,
    Lead,5,,,Pb,>50
    Lead,6,F,13.9,,
    Lead,6,G,13.8,,
    Lead,6,,,Pb,ND
    Lead,7,H,50,,
    Lead,7,I,50,,
    Lead,7,,,Pb,>20
    Lead,8,I,100,,
    Lead,8,,,Pb,<90.5
    Lead,9,J,100,,
    Lead,9,,,Pb,<90
    Export,1,K,80.1,,
    Export,1,L,10,,
    Export,1,M,9.9,,
    Export,1,,,Pb,ND
    """
  expect tables.verdicts(job, bench) == """
    == Verdicts ==

    2 products: 1 fail, 1 retest, 0 waiting, 0 pass.

    Xe đua: fail
      Material  Test  Verdict  Samples  Analytes
      A         Lead  pass     1
      B         Lead  retest   2        Pb
      C         Lead  retest   3        Pb
      D         Lead  fail     4        Pb
      E         Lead  retest   5        Pb
      F         Lead  pass     6
      G         Lead  retest   6        Pb
      H         Lead  retest   7        Pb
      I         Lead  retest   7, 8     Pb
      J         Lead  pass     9

    Vịt tắm: retest
      Material  Test    Verdict  Samples  Analytes
      K         Export  pass     1
      L         Export  pass     1
      M         Export  retest   1        Pb


    == Retests ==

      Test    Material  Analytes  Weigh mg  Source
      Lead    B         Pb           100.0  collect more
      Lead    C         Pb           100.0  collect more
      Lead    E         Pb           100.0  collect more
      Lead    G         Pb           100.0  reserve
      Lead    H         Pb           100.0  reserve
      Lead    I         Pb           100.0  collect more
      Export  M         Pb           100.0  reserve

    """
}

fn lead_in_coatings() -> Tables {
  Tables {
    tests: "Metals,100,10,5,20,50",
    analytes: "Metals,Pb,10",
    kinds: "Metals,paint,coatings\nMetals,ink,coatings",
    limits: "Metals,Pb,paint,90\nMetals,Pb,ink,90",
  }
}

const five_inks = "Bút,A,ink,500\nBút,B,ink,500\nBút,C,ink,500\nBút,D,ink,500\nBút,E,ink,500"

const too_heavy = "the masses in sample 1 of Metals add up to more than 1.5 times its sample_mg"

test "a mass of 50.0 that's typed as 500 doesn't clear a member of a pool" {
  bench = """
    Metals,1,A,500,,
    Metals,1,B,50,,
    Metals,1,,,Pb,60
    Metals,1b,B,100,,
    Metals,1b,,,Pb,ND
    """
  expect lead_in_coatings().verdicts("Bút,A,ink,500\nBút,B,ink,500", bench)
    == "bench.csv, line 3: {too_heavy}"
}

test "a pool is refused at the line that makes it too heavy, before it's fully weighed or read" {
  bench = """
    Metals,1,A,75,,
    Metals,1,B,,,
    Metals,1,C,75,,
    Metals,1,D,0.1,,
    Metals,1,E,20,,
    """
  expect lead_in_coatings().verdicts(five_inks, bench) == "bench.csv, line 5: {too_heavy}"
}

test "<GHĐL and <ngưỡng are readings, in a pool of just 150 mg or for 500 mg alone" {
  bench = """
    Metals,1,A,100,,
    Metals,1,B,50,,
    Metals,1,,,Pb,30
    Metals,2,C,500,,
    Metals,2,,,Pb,<GHĐL
    Metals,3,D,50,,
    Metals,3,E,50,,
    Metals,3,,,Pb,<ngu\u{31b}o\u{31b}\u{303}ng
    """
  expect lead_in_coatings().verdicts(five_inks, bench) == """
    == Verdicts ==

    1 product: 0 fail, 1 retest, 0 waiting, 0 pass.

    Bút: retest
      Material  Test    Verdict  Samples  Analytes
      A         Metals  pass     1
      B         Metals  retest   1        Pb
      C         Metals  pass     2
      D         Metals  pass     3
      E         Metals  pass     3


    == Retests ==

      Test    Material  Analytes  Weigh mg  Source
      Metals  B         Pb           100.0  reserve

    """
}
