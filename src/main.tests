// These run main on a simulated machine. The scripts in test/ cover what needs real processes.
import server/scenarios { CommandResult, run_command }

const sum = """
  standin recording 1
  helper "calc"
  arg    "-q"

  stdin  "1+2\\n"
  stdout "3\\n"
  exit 0

  """

fn with_tool(scene: fn()) {
  cut = sum.replace("exit 0", "")
  scenarios.run(
    main,
    autostart: false,
    files: [("tapes/sum.rec", sum), ("bad/cut.rec", cut)],
    scene,
  )
}

test "recordings are listed and shown" with scenarios {
  with_tool(() => {
    expect run_command("list tapes") == CommandResult {
      stdout: "sum.rec\n  calc [\"-q\"]\n  bytes: stdin 4, stdout 2, stderr 0; exit 0\n",
    }

    expect run_command("show tapes/sum.rec") == CommandResult { stdout: sum }
  })
}

test "a damaged or missing recording is reported" with scenarios {
  with_tool(() => {
    expect run_command("list bad") == CommandResult {
      exit_code: 125,
      stderr: "standin: bad/cut.rec, line 6: it doesn't end with `exit` or `killed`\n",
    }

    expect run_command("show x")
      == CommandResult { exit_code: 125, stderr: "standin: x: no such file or folder\n" }
  })
}
