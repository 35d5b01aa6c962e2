// These tests run the real main on a simulated machine.
import csv
import server/scenarios { CommandResult, run_command, start_command, write_file }

const sample_streets: Str = embed "../sample/streets.csv"
const sample_addresses: Str = embed "../sample/addresses.csv"

fn with_tool(scene: fn()) {
  scenarios.run(
    main,
    autostart: false,
    files: [("streets", sample_streets), ("addresses", sample_addresses)],
    scene,
  )
}

const sample_report = """
  Elm Avenue
    Reverse the line of block E1. The street's errors fall from 5 to 1.
    That explains 1, 2, 3, 4, 5.
    Once it's reversed, with left and right as they are then:
    6 (line 16): wrong side. It stands left of block E1 at (0, 200). Its number belongs right of block E1. The backward line was hiding this.

  Hairpin Road
    71 (line 19): wrong side. It stands right of block H1 at about (348.08, 10.38). Its number belongs left of block H1.

  Oak Street
    104 (line 7): wrong side. It stands left of block O1 at (40, 0). Its number belongs right of block O1.
    151 (line 5): out of order. It stands left of block O1 at (20, 0). It and 105 stand in the wrong order.
    198 (line 8): ambiguous. It stands right of block O1 at (100, 0) or right of block O2 at (100, 0). Its number belongs right of block O1.
    203 (line 9): wrong block. It stands left of block O1 at (80, 0). Its number belongs left of block O2.

  On no known street
    7 (line 20): there is no street "Ash Lane".

  19 addresses: 7 correct, 5 explained by a reversal, 6 to correct, 1 undecided.

  """

test "the sample" with scenarios {
  with_tool(() => {
    expect run_command("streets addresses") == CommandResult { exit_code: 1, stdout: sample_report }
  })
}

test "--all lists correct houses, with their sides after any reversal" with scenarios {
  with_tool(() => {
    lines = run_command("--all streets addresses").stdout.lines().map(line => "{line}")
    expect lines.count(line => line.contains(" (line ")) == 19
    expect lines.has("  50 (line 18): correct. It stands right of block H1 at (400, 0).")
    expect lines.has("  1 (line 11): correct. It stands left of block E1 at (0, 110).")
  })
}

test "--as-drawn lists what a reversal would have explained" with scenarios {
  with_tool(() => {
    output = run_command("--as-drawn streets addresses").stdout
    expect output.starts_with("Elm Avenue\n  1 (line 11): wrong side. It stands right of block E1")
    expect output.ends_with("8 correct, 0 explained by a reversal, 10 to correct, 1 undecided.\n")
  })
}

const sample_sheet = """
  street,number,id,line,finding,as_drawn,block,side,nearest,belongs,out_of_order_with
  Elm Avenue,,,,reverse line,,E1,,,,
  Elm Avenue,1,,11,correct,wrong side,E1,left,(0 110),E1 left,
  Elm Avenue,2,,14,correct,wrong side,E1,right,(0 110),E1 right,
  Elm Avenue,3,,12,correct,wrong side,E1,left,(0 150),E1 left,
  Elm Avenue,4,,15,correct,wrong side,E1,right,(0 150),E1 right,
  Elm Avenue,5,,13,correct,wrong side,E1,left,(0 190),E1 left,
  Elm Avenue,6,,16,wrong side,correct,E1,left,(0 200),E1 right,
  Hairpin Road,71,,19,wrong side,wrong side,H1,right,(4525/13 135/13),H1 left,
  Oak Street,104,,7,wrong side,wrong side,O1,left,(40 0),O1 right,
  Oak Street,151,,5,out of order,out of order,O1,left,(20 0),O1 left,105
  Oak Street,198,,8,ambiguous,ambiguous,O1,right,(100 0),O1 right,
  Oak Street,198,,8,ambiguous,ambiguous,O2,right,(100 0),O1 right,
  Oak Street,203,,9,wrong block,wrong block,O1,left,(80 0),O2 left,
  Ash Lane,7,,20,unknown street,unknown street,,,,,

  """

test "the sample as CSV" with scenarios {
  with_tool(() => {
    // Cells are compared, since the writer quotes a whole row if it has a parenthesis or a sign.
    ran = run_command("--csv streets addresses")
    expect ran.exit_code == 1 and ran.stderr == ""
    expect csv.rows(ran.stdout, ',') == csv.rows(sample_sheet, ',')
    expect run_command("--csv --all streets addresses").stdout.lines().size == 22
  })
}

test "a name can't run as a formula" with scenarios {
  with_tool(() => {
    write_file("odd", "number,street,x,y\n1,=cmd(),0,0\n")
    expect run_command("--csv streets odd").stdout.contains("'=cmd()")
  })
}

test "correct addresses, or none, exit with 0" with scenarios {
  with_tool(() => {
    write_file("one", "number,street,x,y\n101,oak street,10,8\n")
    write_file("empty", "number,street,x,y\n")
    rest = "0 explained by a reversal, 0 to correct, 0 undecided.\n"
    expect run_command("streets one") == CommandResult { stdout: "1 address: 1 correct, {rest}" }
    expect run_command("streets empty")
      == CommandResult { stdout: "0 addresses: 0 correct, {rest}" }
  })
}

test "ids are shown, without their control characters" with scenarios {
  with_tool(() => {
    write_file(
      "odd",
      "id,number,street,x,y\nP\u{1b}7,101A,Oak Street,10,0\nP8,999,Oak Street,10,8\n",
    )
    expect run_command("streets odd").stdout.lines()[1..3] == [
      "  101A (P\u{fffd}7, line 2): no side. It stands in line with block O1 at (10, 0).",
      "  999 (P8, line 3): out of range. It stands left of block O1 at (10, 0). No range has its number.",
    ]
  })
}

test "bad input exits with 2, and prints no list" with scenarios {
  with_tool(() => {
    expect run_command("streets x")
      == CommandResult { exit_code: 2, stderr: "wrongside: x: no such file or folder\n" }
    expect run_command("addresses streets") == CommandResult {
      exit_code: 2,
      stderr: "wrongside: addresses:1: the header has no column \"block\"\n",
    }

    expect run_command("streets").exit_code == 2
  })
}

test "a reader that goes away ends the tool with 141" with scenarios {
  with_tool(() => {
    process = start_command("streets addresses")
    process.close_output()
    expect process.wait_for_exit(1m) == 141
  })
}

// Runs the tool on the rows of a streets file and of an addresses file, given without their
// headers.
fn run_on(blocks: [Str], addresses: [Str], options: Str = "") -> CommandResult {
  write_file(
    "streets",
    "street,block,left_from,left_to,right_from,right_to,line\n{blocks.join("\n")}\n",
  )
  write_file("addresses", "number,street,x,y\n{addresses.join("\n")}\n")
  run_command("{options} streets addresses")
}

test "a misplaced building's units are listed, and its neighbors pass" with scenarios {
  with_tool(() => {
    ran = run_on(
      [`Oak Street,O1,1,99,2,98,"0 0, 100 0"`],
      [
        "91A,Oak Street,10,8",
        "91B,Oak Street,20,8",
        "91C,Oak Street,30,8",
        "1,Oak Street,40,8",
        "3,Oak Street,50,8",
      ],
    )
    stdout = """
      Oak Street
        91A (line 2): out of order. It stands left of block O1 at (10, 0). It and 3 stand in the wrong order.
        91B (line 3): out of order. It stands left of block O1 at (20, 0). It and 3 stand in the wrong order.
        91C (line 4): out of order. It stands left of block O1 at (30, 0). It and 3 stand in the wrong order.

      5 addresses: 2 correct, 0 explained by a reversal, 3 to correct, 0 undecided.

      """
    expect ran == CommandResult { exit_code: 1, stdout }
  })
}

test "a building and a neighbor that have swapped are both listed" with scenarios {
  with_tool(() => {
    ran = run_on(
      [`Oak Street,O1,99,1,98,2,"0 0, 100 0"`],
      [
        "90,Oak Street,10,-8",
        "40A,Oak Street,20,-8",
        "40B,Oak Street,30,-8",
        "60,Oak Street,40,-8",
        "10,Oak Street,50,-8",
      ],
    )
    stdout = """
      Oak Street
        40A (line 3): out of order. It stands right of block O1 at (20, 0). It and 60 stand in the wrong order.
        40B (line 4): out of order. It stands right of block O1 at (30, 0). It and 60 stand in the wrong order.
        60 (line 5): out of order. It stands right of block O1 at (40, 0). It and 40 stand in the wrong order.

      5 addresses: 2 correct, 0 explained by a reversal, 3 to correct, 0 undecided.

      """
    expect ran == CommandResult { exit_code: 1, stdout }
  })
}

test "a stray unit is listed without the neighbor that it passed" with scenarios {
  with_tool(() => {
    ran = run_on(
      [`Oak Street,O1,1,99,2,98,"0 0, 100 0"`],
      [
        "1,Oak Street,10,8",
        "5A,Oak Street,20,8",
        "3,Oak Street,30,8",
        "5B,Oak Street,40,8",
        "7,Oak Street,50,8",
      ],
    )
    stdout = """
      Oak Street
        5A (line 3): out of order. It stands left of block O1 at (20, 0). It and 3 stand in the wrong order.

      5 addresses: 4 correct, 0 explained by a reversal, 1 to correct, 0 undecided.

      """
    expect ran == CommandResult { exit_code: 1, stdout }
  })
}

test "two unrelated strays get no line reversed" with scenarios {
  with_tool(() => {
    blocks = [
      `Mill Road,M1,1,99,2,98,"0 0, 100 0"`,
      `Mill Road,M2,101,199,102,198,"100 0, 200 0"`,
      `Mill Road,M3,201,299,202,298,"200 0, 300 0"`,
    ]
    addresses = [
      "51,Mill Road,50,-8",
      "121,Mill Road,120,8",
      "152,Mill Road,150,-8",
      "252,Mill Road,250,8",
    ]
    stdout = """
      Mill Road
        51 (line 2): wrong side. It stands right of block M1 at (50, 0). Its number belongs left of block M1.
        252 (line 5): wrong side. It stands left of block M3 at (250, 0). Its number belongs right of block M3.

      4 addresses: 2 correct, 0 explained by a reversal, 2 to correct, 0 undecided.

      """
    expect run_on(blocks, addresses) == CommandResult { exit_code: 1, stdout }
  })
}

test "a backward road with one house to a block is reversed" with scenarios {
  with_tool(() => {
    blocks = [
      `Mill Road,M1,1,99,2,98,"100 0, 0 0"`,
      `Mill Road,M2,101,199,102,198,"200 0, 100 0"`,
      `Mill Road,M3,201,299,202,298,"300 0, 200 0"`,
    ]
    addresses = ["51,Mill Road,50,8", "152,Mill Road,150,-8", "251,Mill Road,250,8"]
    stdout = """
      Mill Road
        Reverse the lines of blocks M1, M2, M3. The street's errors fall from 3 to 0.
        That explains 51, 152, 251.

      3 addresses: 0 correct, 3 explained by a reversal, 0 to correct, 0 undecided.

      """
    expect run_on(blocks, addresses) == CommandResult { exit_code: 1, stdout }
  })
}

test "a stray isn't taken into the reversal of a block elsewhere" with scenarios {
  with_tool(() => {
    blocks = [
      `Mill Road,M1,1,99,2,98,"100 0, 0 0"`,
      `Mill Road,M2,101,199,102,198,"100 0, 200 0"`,
      `Mill Road,M3,201,299,202,298,"200 0, 300 0"`,
    ]
    addresses = [
      "21,Mill Road,20,8",
      "52,Mill Road,50,-8",
      "151,Mill Road,150,8",
      "252,Mill Road,250,8",
    ]
    stdout = """
      Mill Road
        Reverse the line of block M1. The street's errors fall from 3 to 1.
        That explains 21, 52.
        Once it's reversed, with left and right as they are then:
        252 (line 5): wrong side. It stands left of block M3 at (250, 0). Its number belongs right of block M3.

      4 addresses: 1 correct, 2 explained by a reversal, 1 to correct, 0 undecided.

      """
    expect run_on(blocks, addresses) == CommandResult { exit_code: 1, stdout }
  })
}

test "strays on blocks that nearly meet get no line reversed" with scenarios {
  with_tool(() => {
    blocks = [`Mill Road,M1,1,99,2,98,"0 0, 100 0"`, `Mill Road,M2,101,199,102,198,"101 0, 200 0"`]
    addresses = ["51,Mill Road,50,-8", "152,Mill Road,150,8"]
    stdout = """
      street,number,id,line,finding,as_drawn,block,side,nearest,belongs,out_of_order_with
      "Mill Road","51","","2","wrong side","wrong side","M1","right","(50 0)","M1 left",""
      "Mill Road","152","","3","wrong side","wrong side","M2","left","(150 0)","M2 right",""

      """
    expect run_on(blocks, addresses, "--csv") == CommandResult { exit_code: 1, stdout }
  })
}
