// These tests run the real main on a simulated machine.
import tasks
import server/scenarios { CommandResult, run_command, start_command }
import ./helpers { draft, marsh }
import ./possession { Report }
import ./records { Piece }

const hillside: Str = embed "../examples/hillside.json"
const hillside_report: Str = embed "../examples/hillside.txt"
const district: Str = embed "../examples/district.json"

fn with_tool(scene: fn()) {
  files = [("case.json", hillside.bytes), ("district.json", district.bytes)]
  scenarios.run(main, autostart: false, files: files, scene)
}

test "the example's report, from a file or from standard input" with scenarios {
  with_tool(() => {
    expect run_command("case.json") == CommandResult { stdout: hillside_report }
    expect run_command("", input: hillside) == CommandResult { stdout: hillside_report }
  })
}

test "--json prints the whole report" with scenarios {
  with_tool(() => {
    printed = run_command("--json case.json").stdout
    expect json.decode<Report>(printed) == assess(CaseFile.from_json(hillside))
    expect printed.contains(`"claimant":"Keza","plot":"farm","verdict":"needs_evidence"`)
    expect printed.contains(`"outcome":{"met":{"on":"2010-09-26","since":"1978-02-01"}}`)
    expect printed.contains(`"conflicts":[],"cautions":[],"transfers":`)
    expect printed.contains(`"to":"Keza"}],"findings":[],"history":`)
    expect printed.contains(`"could_be_met_on":"2017-12-31","enough_from":"2009-01-01"}}`)
  })
}

test "--json has the day that's enough, and both kinds of caution" with scenarios {
  case = draft()
    .heard_on("2024-12-31")
    .occupied("Mugabo", "A", "1970-01-01", "1970-12-31")
    .occupied("Mugabo", "A", "1996-01-01", "1999-12-31")
    .occupied("Keza", "A", "2000-06-01", "2024-12-31", witness: "Keza")
    .away("Mugabo", "A", :voluntary, "2000-01-01", none)
    .sold("Mugabo", "Keza", "A", "2020-01-01")
    .claimed("Keza", "A")
  with_tool(() => {
    expect run_command("--json", input: json.encode(case.file)).stdout.contains(
      `"could_be_met_on":"1999-12-31","enough_from":"1994-08-02"}},`
        + `"counted_days":10806,"conflicts":[],"cautions":[`
        + `{"kind":"left_before_transfer","record":"A1","person":"Mugabo"},`
        + `{"kind":"own_witness","record":"T3","person":"Keza"}],"transfers":`
    )
  })
}

test "a mistake in the case file is named, and nothing is reported" with scenarios {
  with_tool(() => {
    expect run_command("", input: hillside.replace(`"claimant": "Keza"`, `"claimant": "Kezza"`))
      == CommandResult { exit_code: 1, stderr: "possession: C1: Kezza isn't listed in people\n" }
    expect run_command("", input: hillside.replace("2023-05-02", "2023-02-30")) == CommandResult {
      exit_code: 1,
      stderr: "possession: \"disputes[0].from\": must be a date such as 1994-04-07\n",
    }
  })
}

test "a merger's misspelling is named, and not that day's divisions of its plot" with scenarios {
  case = draft()
    .claimed("Keza", "A")
    .merged("A", "b", "M", "2000-01-01")
    .divided("M", "X", "Y", "2000-01-01")
    .divided("X", "P", "Q", "2000-01-01")
  with_tool(() => {
    for arguments in ["", "--claim C1"] {
      expect run_command(arguments, input: json.encode(case.file)) == CommandResult {
        exit_code: 1,
        stderr: "possession: M1: there was no plot b on 2000-01-01\n",
      }
    }
  })
}

test "a marsh that's shared out twice without within is refused" with scenarios {
  with_tool(() => {
    expect run_command("", input: json.encode(marsh(150, 150, 150).file)) == CommandResult {
      exit_code: 1,
      stderr: "possession: V2: this makes too many parts; use within to say where each new plot lies\n",
    }
  })
}

const report_on_c2 = """
  Claim C2 by Keza to plot a: MET on 1999-12-31
    Part 1 of 1: a
      The period was met on 1999-12-31, counting from 1970-01-01.
      Days counted: 20,089
      Transfers:
        2000-01-01  inheritance from Mugabo to Keza [S1]
      History:
        Under R, which requires 30 years:
          1970-01-01 to 1999-12-31 10,957 d  counts   occupied by Mugabo [T1]
          2000-01-01 to 2024-12-31  9,132 d  counts   occupied by Keza [T2]
  """

const report_on_c10 = """
  Claim C10 by Gatete to plot b: SHORT
    Part 1 of 1: b
      The period is not met.
      If occupation goes on unbroken, it will be met on 2029-12-31.
      Evidence of occupation before 2000-01-01 could add to the count.
      Days counted: 9,132
      History:
        Under R, which requires 30 years:
          2000-01-01 to 2024-12-31  9,132 d  counts   occupied by Gatete [T3]
  """

const report_on_c1 = """
  Claim C1 by Uwase to plot farm: MET on 2019-12-31
    Part 1 of 2: c > farm
      The period was met on 2009-12-31, counting from 1980-01-01.
      Days counted: 16,437
      Findings:
        2020-01-10  Uwera set aside D1 [F1]
      History:
        Under R, which requires 30 years:
          1980-01-01 to 2024-12-31 16,437 d  counts   occupied by Uwase [T4]
    Part 2 of 2: d > farm
      Caution: some counted days rest only on Uwase's own word [T5].
      The period was met on 2019-12-31, counting from 1990-01-01.
      Days counted: 12,784
      History:
        Under R, which requires 30 years:
          1990-01-01 to 2024-12-31 12,784 d  counts   occupied by Uwase [T5]
  """

fn reporting(count: Str, claims: [Str]) -> CommandResult {
  heading = "{count} as of 2024-12-31, for an officer's review"
  CommandResult { stdout: "{heading}\n\n{claims.join("\n\n")}\n" }
}

test "--claim reports the chosen claims, each once and in the file's order" with scenarios {
  with_tool(() => {
    expect run_command("--claim C2", input: district) == reporting("1 claim", [report_on_c2])
    expect run_command("--claim C1 district.json") == reporting("1 claim", [report_on_c1])
    expect run_command("--claim C1 --claim C10 --claim C1", input: district)
      == reporting("2 claims", [report_on_c10, report_on_c1])
  })
}

test "--json holds just the chosen claims" with scenarios {
  with_tool(() => {
    expect run_command("--json --claim C10", input: district) == CommandResult {
      stdout: `{"as_of":"2024-12-31","claims":[{"id":"C10","claimant":"Gatete","plot":"b",`
        + `"verdict":"short","parts":[{"route":["b"],"outcome":{"short":{"on_course_for":"2029-12-31",`
        + `"evidence_before":"2000-01-01"}},"counted_days":9132,"conflicts":[],"cautions":[],`
        + `"transfers":[],"findings":[],"history":[{"span":{"from":"2000-01-01","to":"2024-12-31"},`
        + `"rule":"R","required_years":30,"effect":"counts","reasons":[`
        + `{"kind":"occupation","record":"T3","person":"Gatete"}]}]}]}]}`
        + "\n",
    }
  })
}

test "--claim still flags a rival's claim that wasn't chosen" with scenarios {
  contested = district.replace(`"Gatete", "plot": "b"}`, `"Gatete", "plot": "a"}`)
  flagged = report_on_c2.replace(
    "MET on 1999-12-31\n  Part 1 of 1: a",
    "CONFLICT\n  Part 1 of 1: a\n    Conflict: Gatete also claims this ground [C10].",
  )
  with_tool(() => {
    expect run_command("--claim C2", input: contested) == reporting("1 claim", [flagged])
  })
}

test "--claim takes an id that looks like an option" with scenarios {
  with_tool(() => {
    expect run_command("--claim -C2", input: district.replace("C2", "-C2"))
      == reporting("1 claim", [report_on_c2.replace("C2", "-C2")])
  })
}

test "the first id that isn't a claim's is named, with exit 2" with scenarios {
  (arguments, named) =
    each(("--claim C2 --claim T1", "T1"), ("--claim c2 --claim C7", "c2"), ("--claim=", ""))
  with_tool(() => {
    expect run_command(arguments, input: district)
      == CommandResult { exit_code: 2, stderr: "possession: there is no claim \"{named}\"\n" }
  })
}

test "--claim changes nothing in how a file is refused, even with a wrong id" with scenarios {
  (right, wrong, complaint) = each(
    (`"plot": "b"}`, `"plot": "nowhere"}`, "C10: there is no plot nowhere"),
    (`"holder": "Gatete"`, `"holder": "Gatette"`, "T3: Gatette isn't listed in people"),
    ("1950-01-01", "1950-02-30", `"rules[0].from": must be a date such as 1994-04-07`),
  )
  with_tool(() => {
    for arguments in ["", "--claim C2", "--claim C7", "--claim="] {
      expect run_command(arguments, input: district.replace(right, wrong))
        == CommandResult { exit_code: 1, stderr: "possession: {complaint}\n" }
    }
  })
}

test "--claim still refuses a mistake in the division of a neighbour's ground" with scenarios {
  var case = draft()
    .claimed("Keza", "C")
    .occupied("Keza", "C", "1980-01-01")
    .merged("A", "B", "M", "2000-01-01")
    .divided("M", "X", "Y", "2010-01-01")
  case.file.plots.push("C")
  (first, within, complaint) = each(
    (Piece { plot: "X", within: ["A"] }, "A", "no new plot takes the ground of B > M"),
    (Piece { plot: "B" }, "C", "B is used twice"),
  )
  case.file.divisions[0].into = [first, Piece { plot: "Y", within: [within] }]
  with_tool(() => {
    expect run_command("--claim C1", input: json.encode(case.file))
      == CommandResult { exit_code: 1, stderr: "possession: V1: {complaint}\n" }
  })
}

test "a missing file or a wrong option exits with 2" with scenarios {
  with_tool(() => {
    expect run_command("x")
      == CommandResult { exit_code: 2, stderr: "possession: \"x\": no such file or folder\n" }
    expect run_command("--quick").exit_code == 2
    expect run_command("--help").stdout.contains("usage")
  })
}

test "a reader that goes away ends the tool with 141" with scenarios {
  with_tool(() => {
    process = start_command("case.json")
    process.close_output()
    expect process.wait_for_exit(1m) == 141
  })
}

// Changes one byte of the example, or cuts it short there.
test "a damaged file is refused or assessed, and never hangs or panics" (
  position: u16,
  new_byte: u8?,
) {
  var input = copy hillside.bytes
  index = Int(position) % input.size
  if new_byte is some(byte) { input[index] = byte } else { input.truncate(index) }
  _ = tasks.isolated(
    limits: tasks.Limits { cpu: :total(1s), memory: 1 << 28 },
    () => report_on(input).size catch _ { 0 },
  )
}
