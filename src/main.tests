// These tests run the real main on a simulated machine.
import server/scenarios { CommandResult, run_command }

const example: Str = embed "../examples/sale.json"
const expected: Str = embed "../examples/revision.txt"

fn with_tool(scene: fn()) {
  scenarios.run(main, autostart: false, files: [("sale.json", example)], scene)
}

fn refused(message: Str) -> CommandResult {
  CommandResult { exit_code: 1, stderr: "timber: {message}\n" }
}

test "the example is revised, from a file or from standard input" with scenarios {
  with_tool(() => {
    expect run_command("sale.json") == CommandResult { stdout: expected }
    expect run_command("", input: example) == CommandResult { stdout: expected }
  })
}

test "the JSON output holds the library's whole answer" with scenarios {
  with_tool(() => {
    printed = run_command("--json sale.json").stdout
    expect json.decode_strict<timber.Revision>(printed) == timber.revise(Sale.from_json(example))
  })
}

test "a clause can name the day that the risk passes" with scenarios {
  with_tool(() => {
    printed = run_command("", input: example.replace(`"at_felling"`, `{"on": "2026-05-15"}`)).stdout
    expect printed.contains("buyer, after the risk passed") and not printed.contains("seller, ")
    expect printed.contains("Substitutes: none\n")
  })
}

// These are the records in README.md.
const answers: Str = """
  "acceptances": [
    \{"date": "2026-09-01", "stand": "Ridge", "replaces": "North", "species": "spruce", "grade": "A",
     "cut_as": "A", "volume": 120, "price": 110, "cut_by": "2026-12-31"}
  ],
  "declines": [\{"replaces": "Brook", "species": "spruce", "grade": "B", "stand": "Ridge"}],
  """

test "acceptances and declines are read from the sale" with scenarios {
  with_tool(() => {
    answered = example.replace(`"surveys"`, answers + `"surveys"`)
    revision = json.decode_strict<timber.Revision>(run_command("--json", input: answered).stdout)
    expect revision.substitutes.is_empty()
      and revision.shortfalls.map(short => short.volume) == [50]
    expect (revision.price.accepted, revision.price.revised) == (13_200, 79_290)
    expect run_command("", input: answered.replace(`"stand": "Ridge"}`, `"stand": "Rigde"}`))
      == refused("decline of Rigde for Brook, spruce B: the stand isn't in the register")
  })
}

// This is the record in README.md.
const extension: Str =
  `"extensions": [{"stand": "North", "date": "2026-07-01", "cut_by": "2026-09-15"}],`

test "extensions are read from the sale" with scenarios {
  with_tool(() => {
    extended = example.replace(`"surveys"`, extension + `"surveys"`)
    printed = run_command("", input: extended).stdout
    expect printed.contains("2026-09-15  North  40.000  open\n") and not printed.contains("missed")
    expect run_command(
      "",
      input: extended.replace(`"North", "date": "2026-07-01"`, `"Ridge", "date": "2026-07-01"`),
    )
      == refused(
        "extension for Ridge on 2026-07-01 to 2026-09-15: the stand has neither contracted nor accepted wood"
      )
  })
}

test "a sale that is refused says where and why" with scenarios {
  with_tool(() => {
    expect run_command("", input: example.replace("2026-06-24", "2062-06-24"))
      == refused("survey of North on 2062-06-24: is dated after the day of the revision")
    expect run_command("", input: example.replace("400", "-400"))
      == refused(`"contract.stands[0].lots[0].volume": must be 0 to 1000000`)
    expect run_command("", input: example.replace("surveys", "survey"))
      == refused("line 28: survey isn't allowed here. Did you mean surveys?")
    expect run_command("", input: example.replace(`"status": "protected",`, ""))
      == refused(`"register[0].status": is needed`)
  })
}

test "a file that can't be read exits with 2" with scenarios {
  with_tool(() => {
    expect run_command("x")
      == CommandResult { exit_code: 2, stderr: "timber: \"x\": no such file or folder\n" }
  })
}
