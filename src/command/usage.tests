// The command line, the input that it takes or refuses, and the exit codes.
import server/scenarios { CommandResult, read_file, run_command, start_command, write_file }
import ../main { repair, with_tool }

test "correct addresses, or none, exit with 0" with scenarios {
  with_tool(() => {
    write_file("one", "number,street,x,y\n101,oak street,10,8\n")
    write_file("empty", "number,street,x,y\n")
    rest = "0 explained by a reversal, 0 to correct, 0 undecided.\n"
    expect run_command("streets one") == CommandResult { stdout: "1 address: 1 correct, {rest}" }
    expect run_command("streets empty")
      == CommandResult { stdout: "0 addresses: 0 correct, {rest}" }
  })
}

test "bad input exits with 2, and prints no list" with scenarios {
  with_tool(() => {
    expect run_command("streets x")
      == CommandResult { exit_code: 2, stderr: "wrongside: x: no such file or folder\n" }
    expect run_command("addresses streets") == CommandResult {
      exit_code: 2,
      stderr: "wrongside: addresses:1: the header has no column \"block\"\n",
    }

    expect run_command("streets").exit_code == 2
  })
}

test "a reader that goes away ends the tool with 141" with scenarios {
  with_tool(() => {
    process = start_command("streets addresses")
    process.close_output()
    expect process.wait_for_exit(1m) == 141
  })
}

test "a distance that isn't a whole number of up to 18 digits is refused" with scenarios {
  with_tool(() => {
    distance =
      each("2.5", "-1", "1000000000000000000", "99999999999999999999", "1e3", "0x10", "far")
    ran = run_command("--within {distance} --repair fixed streets addresses")
    expect ran.exit_code == 2 and ran.stdout == "" and ran.stderr.contains("--within")
    expect read_file("fixed") is none
  })
}

test "the help has --within and its finding" with scenarios {
  with_tool(() => {
    help = run_command("--help").stdout
    expect help.contains("--within D") and help.contains("too far")
  })
}

test "the addresses may have any columns in any order, and names in any case" with scenarios {
  with_tool(() => {
    streets = """
      street,block,left_from,left_to,right_from,right_to,line
      Oak Street,O1,1,99,2,98,"0 0, 100 0"
      Oak Street,O2,101,199,0,0,"100 0, 200 0"

      """
    addresses = """
      Y,X,owner,Street,Number,id
      8,30,Ann,OAK  street,11B,P1
      8,40,Bo,oak street,11A,P2
      -8,50,,Oak Street,12 1/2,P3
      8,80,,Oak Street,103,P4
      0,60,,Oak Street,21,P5
      -8,150,,Oak Street,150,P6
      8,10,,Oak St,1,P7

      """
    stdout = """
      Oak Street
        21 (P5, line 6): no side. It stands in line with block O1 at (60, 0).
        103 (P4, line 5): wrong block. It stands left of block O1 at (80, 0). Its number belongs left of block O2.
        150 (P6, line 7): out of range. It stands right of block O2 at (150, 0). No range has its number.

      On no known street
        1 (P7, line 8): there is no street "Oak St".

      7 addresses: 3 correct, 0 explained by a reversal, 3 to correct, 1 undecided.

      """
    write_file("streets", streets)
    write_file("addresses", addresses)
    expect run_command("streets addresses") == CommandResult { exit_code: 1, stdout }
  })
}

test "a block id that's repeated under another spelling is bad input" with scenarios {
  with_tool(() => {
    blocks = [
      `Oak Street,O1,1,99,2,98,"0 0, 100 0"`,
      `OAK STREET,O1,101,199,102,198,"100 0, 200 0"`,
    ]
    expect repair(blocks, ["1,Oak Street,10,8"]) == CommandResult {
      exit_code: 2,
      stderr: "wrongside: streets:3: OAK STREET already has a block O1\n",
    }

    expect read_file("fixed") is none
  })
}
