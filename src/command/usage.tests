// The command line, bad input and the exit codes.
import server/scenarios { CommandResult, read_file, run_command, start_command, write_file }
import ../main { with_tool }

test "correct addresses, or none, exit with 0" with scenarios {
  with_tool(() => {
    write_file("one", "number,street,x,y\n101,oak street,10,8\n")
    write_file("empty", "number,street,x,y\n")
    rest = "0 explained by a reversal, 0 to correct, 0 undecided.\n"
    expect run_command("streets one") == CommandResult { stdout: "1 address: 1 correct, {rest}" }
    expect run_command("streets empty")
      == CommandResult { stdout: "0 addresses: 0 correct, {rest}" }
  })
}

test "bad input exits with 2, and prints no list" with scenarios {
  with_tool(() => {
    expect run_command("streets x")
      == CommandResult { exit_code: 2, stderr: "wrongside: x: no such file or folder\n" }
    expect run_command("addresses streets") == CommandResult {
      exit_code: 2,
      stderr: "wrongside: addresses:1: the header has no column \"block\"\n",
    }

    expect run_command("streets").exit_code == 2
  })
}

test "a reader that goes away ends the tool with 141" with scenarios {
  with_tool(() => {
    process = start_command("streets addresses")
    process.close_output()
    expect process.wait_for_exit(1m) == 141
  })
}

test "a distance that isn't a whole number of up to 18 digits is refused" with scenarios {
  with_tool(() => {
    distance =
      each("2.5", "-1", "1000000000000000000", "99999999999999999999", "1e3", "0x10", "far")
    ran = run_command("--within {distance} --repair fixed streets addresses")
    expect ran.exit_code == 2 and ran.stdout == "" and ran.stderr.contains("--within")
    expect read_file("fixed") is none
  })
}

test "the help has --within and its finding" with scenarios {
  with_tool(() => {
    help = run_command("--help").stdout
    expect help.contains("--within D") and help.contains("too far")
  })
}
