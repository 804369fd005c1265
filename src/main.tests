// These tests run the real main on a simulated machine that holds the example.
import server/scenarios { CommandResult, remove_file, run_command, start_command, write_file }

const example_plan: Str = embed "../example/plan.txt"
const example: [(Str, [u8])] = embed "../example/"

fn with_example(scene: fn()) { scenarios.run(main, autostart: false, files: example, scene) }

fn example_table(path: Str) -> Text {
  (_, bytes) = example.first_where(file => file.0 == path) else panic("the example has {path}")
  bytes.utf8() else panic("the example is UTF-8")
}

const may_be_thousands =
  "may have a thousands mark, so write it with none, and with at most 1 decimal place"

fn refused(message: Str) -> CommandResult {
  CommandResult { exit_code: 1, stderr: "toypool: {message}\n" }
}

test "the example gives its plan" with scenarios {
  with_example(() => {
    expect run_command("lab job.csv") == CommandResult { stdout: example_plan }
  })
}

test "a mistake in a table gives its place, and no plan" with scenarios {
  with_example(() => {
    write_file("job.csv", "product,material,kind,mg_per_toy\nXe,Đỏ,paint,5\nXe,Gỗ,gỗ,900\n")
    expect run_command("lab job.csv")
      == refused("job.csv, line 3: no test is required of the kind gỗ")

    write_file("lab/history.csv", "Đỏ,Metals,Pb,500\n")
    expect run_command("lab/ job.csv")
      == refused("lab/history.csv: the header has no column material")
  })
}

test "a file that can't be read gives no plan" with scenarios {
  with_example(() => {
    expect run_command("lab other.csv") == refused("other.csv: no such file or folder")

    write_file("job.csv", [0x53, 0xf5, 0x6e])
    expect run_command("lab job.csv")
      == refused("job.csv: isn't UTF-8, so save it as \"CSV UTF-8\"")
  })
}

test "a missing or empty table gives no plan, even if it's only the history" with scenarios {
  with_example(() => {
    for name in ["history", "limits", "kinds", "analytes", "tests"] {
      column = if name == "history" { "material" } else { "test" }
      write_file("lab/{name}.csv", "")
      expect run_command("lab job.csv")
        == refused("lab/{name}.csv: the header has no column {column}")

      remove_file("lab/{name}.csv")
      expect run_command("lab job.csv") == refused("lab/{name}.csv: no such file or folder")
      write_file("lab/{name}.csv", "")
    }
  })
}

test "a plan that couldn't be written isn't taken for a whole one" with scenarios {
  with_example(() => {
    command = start_command("lab job.csv")
    command.close_output()
    expect command.wait_for_exit(10s) == 3
    expect command.stderr().starts_with("toypool: the plan is incomplete: ")
  })
}

test "the command line" with scenarios {
  with_example(() => {
    expect run_command("lab").exit_code == 2
    expect run_command("--help").stdout.starts_with("usage: toypool LAB JOB")
  })
}

test "a sample of 1.000 mg, which is a gram in Vietnam, isn't weighed as one milligram"
    with scenarios {
  with_example(() => {
    write_file(
      "lab/tests.csv",
      example_table("lab/tests.csv").replace("Metals,100", "Metals,1.000"),
    )
    expect run_command("lab job.csv")
      == refused("lab/tests.csv, line 2: sample_mg {may_be_thousands}")
  })
}
