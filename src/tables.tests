// Makes up a lab, a job and its results for a test, and runs the program on them.

import ./input { File }
import ./lab_files
import ./output { Output }

pub table Table | file_name: Str | header: Str {
  tests         | "tests.csv"    | "test,sample_mg,min_portion_mg,max_pool,margin_percent,alone_percent"
  analytes      | "analytes.csv" | "test,analyte,detection_ppm"
  kinds         | "kinds.csv"    | "test,kind,pool_group"
  limits        | "limits.csv"   | "test,analyte,kind,limit_ppm"
  history       | "history.csv"  | "material,test,analyte,result_ppm"
  job           | "job.csv"      | "product,material,kind,mg_per_toy"
  results       | "bench.csv"    | "test,sample,material,weighed_mg,analyte,reading_ppm"
}

// The rows of each table, below its header. Unless a test says otherwise, the lab has one test, for
// lead in paint, and the job has two paints.
pub data Tables {
  tests: Text = "Lead,100,10,5,20,50",
  analytes: Text = "Lead,Pb,10",
  kinds: Text = "Lead,paint,coatings",
  limits: Text = "Lead,Pb,paint,90",
  history: Text = "",
  job: Text = "Xe đua,Sơn đỏ,paint,200\nXe đua,Sơn vàng,paint,200",
  results: Text = "",
  has_semicolons: Bool = false,           // whether to save them as a Vietnamese spreadsheet would
  has_on_hand: Bool = false,              // whether the job's rows end with toys_on_hand
  whole_files: Map<Table, Text> = Map(),  // see `with_file`
}

// The rows of a job with one product. Each item has a material's name and its kind.
pub fn one_product(materials: [Text]) -> Text {
  materials.map(material => "Xe đua,{material},200").join("\n")
}

// A lab that tests four kinds for lead and cadmium.
pub const metals = Tables {
  tests: "Metals,100,10,5,20,50",
  analytes: "Metals,Pb,10\nMetals,Cd,14",
  kinds: "Metals,paint,coatings\nMetals,ink,coatings\nMetals,PVC,plastics\nMetals,steel,",
  limits: """
    Metals,Pb,paint,90
    Metals,Cd,paint,75
    Metals,Pb,ink,100
    Metals,Cd,ink,100
    Metals,Pb,PVC,100
    Metals,Cd,PVC,100
    Metals,Pb,steel,100
    Metals,Cd,steel,100
    """,
}

pub const metals_and_phthalates = metals.plus(
  tests: "Phthalates,50,10,3,20,50",
  analytes: "Phthalates,DEHP,50",
  kinds: "Phthalates,paint,coatings\nPhthalates,PVC,plastics",
  limits: "Phthalates,DEHP,paint,1000\nPhthalates,DEHP,PVC,1000",
)

// The files in example/, by their paths there.
pub const example_files: [(Str, [u8])] = embed "../example/"

pub fn example_text(path: Str) -> Text {
  (_, bytes) =
    example_files.first_where(file => file.0 == path) else panic("the example has {path}")
  bytes.utf8() else panic("the example is UTF-8")
}

fn example_rows(path: Str) -> Text { example_text(path).lines()[1..].join("\n") }

pub const example = Tables {
  tests: example_rows("lab/tests.csv"),
  analytes: example_rows("lab/analytes.csv"),
  kinds: example_rows("lab/kinds.csv"),
  limits: example_rows("lab/limits.csv"),
  history: example_rows("lab/history.csv"),
  job: example_rows("job.csv"),
}

pub const example_plan = example_text("plan.txt")

// Adds rows to the ends of the lab's tables.
pub fn Tables.plus(
  self,
  tests: Str = "",
  analytes: Str = "",
  kinds: Str = "",
  limits: Str = "",
  history: Str = "",
) -> Tables {
  Tables {
    ..self,
    tests: joined(@tests, tests),
    analytes: joined(@analytes, analytes),
    kinds: joined(@kinds, kinds),
    limits: joined(@limits, limits),
    history: joined(@history, history),
  }
}

fn joined(rows: Str, more: Str) -> Text {
  if rows.is_empty() or more.is_empty() { "{rows}{more}" } else { "{rows}\n{more}" }
}

// Saves just this text as one of the tables, in place of its header and its rows.
pub fn Tables.with_file(self, table: Table, text: Str) -> Tables {
  var changed = copy self
  changed.whole_files[table] = text
  changed
}

pub fn Tables.file(self, table: Table) -> File {
  name = table.file_name
  if @whole_files.get(table) is some(whole) { return File { name, text: whole } }

  more_columns = if table == :job and @has_on_hand { ",toys_on_hand" } else { "" }
  text = joined("{table.header}{more_columns}", @rows(table)) + "\n"
  File { name, text: if @has_semicolons { text.replace(",", ";").replace(".", ",") } else { text } }
}

fn Tables.rows(self, table: Table) -> Str {
  match table {
    :tests => @tests
    :analytes => @analytes
    :kinds => @kinds
    :limits => @limits
    :history => @history
    :job => @job
    :results => @results
  }
}

pub fn Tables.lab(self) -> lab_files.Files {
  lab_files.Files {
    tests: @file(:tests),
    analytes: @file(:analytes),
    kinds: @file(:kinds),
    limits: @file(:limits),
    history: @file(:history),
  }
}

// ## Running the program

pub type Asked = plan | form | verdicts

// Fails if the tables are refused.
pub fn Tables.printed(self, asked: Asked) -> Text {
  output: Output = match asked {
    :plan => :plan
    :form => :form
    :verdicts => :verdicts(@file(:results))
  }

  output.text(@lab(), @file(:job))
}

// What's printed, or "refused: " and the message.
pub fn Tables.outcome(self, asked: Asked) -> Text {
  @printed(asked) catch problem { "refused: {problem}" }
}

// A line for each sample on the weighing sheets, with its members and their remarks.
pub fn Tables.samples(self) -> List<Text> {
  sheets = @printed(:plan)
  sheets.split_text("\n\n").filter(block => block.contains("Weigh mg")).map(block => outline(block))
}

fn outline(sample: Str) -> Text {
  member_lines = sample.lines()[2..].split_where(line => line.starts_with("  Analyte ")).list()[0]
  members = member_lines.map(line => {
    name = line.trim().cut_text("  ").0
    remark = (line.cut_last('_').1 else panic("a member has a blank")).trim()
    if remark.is_empty() { Text(name) } else { "{name} ({remark})" }
  })

  "{sample.cut_text(" #").0}: {members.join(" + ")}"
}
