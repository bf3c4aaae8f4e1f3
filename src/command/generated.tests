// Compares all that the command prints with the model's, on generated buildings.
import server/scenarios { run_command, write_file }
import ../main { on_machine, scheduled }
import ../model_report { Offer, Tower, typed_catalog }

test "the whole report and the exit code agree with the model" (generated: Tower, lists_all: Bool)
    with scenarios {
  expect_model_output(generated, lists_all, none)
}

test "the whole schedule and the exit code agree with the model" (
  generated: Tower,
  lists_all: Bool,
  offers: List<Offer>,
) with scenarios {
  expect_model_output(generated, lists_all, offers)
}

fn expect_model_output(take tower: Tower, lists_all: Bool, offers: List<Offer>?) {
  if each(false, true) { tower.silence() }
  if each(false, true) { tower.mend() }
  expected = tower.expected(lists_all, offers)
  files = tower.files()
  on_machine(() => {
    for (name, plan) in files { write_file(name, plan) }
    var options: Text = if lists_all { "-t types.csv --all" } else { "-t types.csv" }
    if offers is some(rows) {
      write_file("catalog.csv", typed_catalog(rows))
      options.add(" {scheduled}")
    }

    outcome = run_command("{options} {files.map(file => file.0).join(" ")}")
    expect outcome.stdout.lines().map(line => line.words().list().join(" ")) == expected.lines
    expect outcome.stderr == "" and outcome.exit_code == expected.exit_code
  })
}
