// These tests run the real main on a simulated machine.
import tasks
import server/scenarios { CommandResult, run_command, start_command }
import ./helpers { draft, marsh }
import ./possession { Report }

const hillside: Str = embed "../examples/hillside.json"
const hillside_report: Str = embed "../examples/hillside.txt"

fn with_tool(scene: fn()) {
  scenarios.run(main, autostart: false, files: [("case.json", hillside)], scene)
}

test "the example's report, from a file or from standard input" with scenarios {
  with_tool(() => {
    expect run_command("case.json") == CommandResult { stdout: hillside_report }
    expect run_command("", input: hillside) == CommandResult { stdout: hillside_report }
  })
}

test "--json prints the whole report" with scenarios {
  with_tool(() => {
    printed = run_command("--json case.json").stdout
    expect json.decode<Report>(printed) == assess(CaseFile.from_json(hillside))
    expect printed.contains(`"claimant":"Keza","plot":"farm","verdict":"needs_evidence"`)
    expect printed.contains(`"outcome":{"met":{"on":"2010-09-26","since":"1978-02-01"}}`)
    expect printed.contains(`"conflicts":[],"cautions":[],"transfers":`)
    expect printed.contains(`"to":"Keza"}],"findings":[],"history":`)
    expect printed.contains(`"could_be_met_on":"2017-12-31","enough_from":"2009-01-01"}}`)
  })
}

test "--json has the day that's enough, and both kinds of caution" with scenarios {
  case = draft()
    .heard_on("2024-12-31")
    .occupied("Mugabo", "A", "1970-01-01", "1970-12-31")
    .occupied("Mugabo", "A", "1996-01-01", "1999-12-31")
    .occupied("Keza", "A", "2000-06-01", "2024-12-31", witness: "Keza")
    .away("Mugabo", "A", :voluntary, "2000-01-01", none)
    .sold("Mugabo", "Keza", "A", "2020-01-01")
    .claimed("Keza", "A")
  with_tool(() => {
    expect run_command("--json", input: json.encode(case.file)).stdout.contains(
      `"could_be_met_on":"1999-12-31","enough_from":"1994-08-02"}},`
        + `"counted_days":10806,"conflicts":[],"cautions":[`
        + `{"kind":"left_before_transfer","record":"A1","person":"Mugabo"},`
        + `{"kind":"own_witness","record":"T3","person":"Keza"}],"transfers":`
    )
  })
}

test "a mistake in the case file is named, and nothing is reported" with scenarios {
  with_tool(() => {
    expect run_command("", input: hillside.replace(`"claimant": "Keza"`, `"claimant": "Kezza"`))
      == CommandResult { exit_code: 1, stderr: "possession: C1: Kezza isn't listed in people\n" }
    expect run_command("", input: hillside.replace("2023-05-02", "2023-02-30")) == CommandResult {
      exit_code: 1,
      stderr: "possession: \"disputes[0].from\": must be a date such as 1994-04-07\n",
    }
  })
}

test "a marsh that's shared out twice without within is refused" with scenarios {
  with_tool(() => {
    expect run_command("", input: json.encode(marsh(150, 150, 150).file)) == CommandResult {
      exit_code: 1,
      stderr: "possession: V2: this makes too many parts; use within to say where each new plot lies\n",
    }
  })
}

test "a missing file or a wrong option exits with 2" with scenarios {
  with_tool(() => {
    expect run_command("x")
      == CommandResult { exit_code: 2, stderr: "possession: \"x\": no such file or folder\n" }
    expect run_command("--quick").exit_code == 2
    expect run_command("--help").stdout.contains("usage")
  })
}

test "a reader that goes away ends the tool with 141" with scenarios {
  with_tool(() => {
    process = start_command("case.json")
    process.close_output()
    expect process.wait_for_exit(1m) == 141
  })
}

// Changes one byte of the example, or cuts it short there.
test "a damaged file is refused or assessed, and never hangs or panics" (
  position: u16,
  new_byte: u8?,
) {
  var input = copy hillside.bytes
  index = Int(position) % input.size
  if new_byte is some(byte) { input[index] = byte } else { input.truncate(index) }
  _ = tasks.isolated(
    limits: tasks.Limits { cpu: :total(1s), memory: 1 << 28 },
    () => report_on(input).size catch _ { 0 },
  )
}
