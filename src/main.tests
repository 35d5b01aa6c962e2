// These tests run the real main on a simulated machine.
import csv
import sim
import server/scenarios {
  CommandResult, main_host, read_file, run_command, start_command, write_file,
}

const sample_streets: Str = embed "../sample/streets.csv"
const sample_addresses: Str = embed "../sample/addresses.csv"

fn with_tool(scene: fn()) {
  scenarios.run(
    main,
    autostart: false,
    files: [("streets", sample_streets), ("addresses", sample_addresses)],
    scene,
  )
}

const sample_report = """
  Elm Avenue
    Reverse the line of block E1. The street's errors fall from 5 to 1.
    That explains 1, 2, 3, 4, 5.
    Once it's reversed, with left and right as they are then:
    6 (line 16): wrong side. It stands left of block E1 at (0, 200). Its number belongs right of block E1. The backward line was hiding this.

  Hairpin Road
    71 (line 19): wrong side. It stands right of block H1 at about (348.08, 10.38). Its number belongs left of block H1.

  Oak Street
    104 (line 7): wrong side. It stands left of block O1 at (40, 0). Its number belongs right of block O1.
    151 (line 5): out of order. It stands left of block O1 at (20, 0). It and 105 stand in the wrong order.
    198 (line 8): ambiguous. It stands right of block O1 at (100, 0) or right of block O2 at (100, 0). Its number belongs right of block O1.
    203 (line 9): wrong block. It stands left of block O1 at (80, 0). Its number belongs left of block O2.

  On no known street
    7 (line 20): there is no street "Ash Lane".

  19 addresses: 7 correct, 5 explained by a reversal, 6 to correct, 1 undecided.

  """

test "the sample" with scenarios {
  with_tool(() => {
    expect run_command("streets addresses") == CommandResult { exit_code: 1, stdout: sample_report }
  })
}

test "--all lists correct houses, with their sides after any reversal" with scenarios {
  with_tool(() => {
    lines = run_command("--all streets addresses").stdout.lines().map(line => "{line}")
    expect lines.count(line => line.contains(" (line ")) == 19
    expect lines.has("  50 (line 18): correct. It stands right of block H1 at (400, 0).")
    expect lines.has("  1 (line 11): correct. It stands left of block E1 at (0, 110).")
  })
}

test "--as-drawn lists what a reversal would have explained" with scenarios {
  with_tool(() => {
    output = run_command("--as-drawn streets addresses").stdout
    expect output.starts_with("Elm Avenue\n  1 (line 11): wrong side. It stands right of block E1")
    expect output.ends_with("8 correct, 0 explained by a reversal, 10 to correct, 1 undecided.\n")
  })
}

const sample_sheet = """
  street,number,id,line,finding,as_drawn,block,side,nearest,belongs,out_of_order_with
  Elm Avenue,,,,reverse line,,E1,,,,
  Elm Avenue,1,,11,correct,wrong side,E1,left,(0 110),E1 left,
  Elm Avenue,2,,14,correct,wrong side,E1,right,(0 110),E1 right,
  Elm Avenue,3,,12,correct,wrong side,E1,left,(0 150),E1 left,
  Elm Avenue,4,,15,correct,wrong side,E1,right,(0 150),E1 right,
  Elm Avenue,5,,13,correct,wrong side,E1,left,(0 190),E1 left,
  Elm Avenue,6,,16,wrong side,correct,E1,left,(0 200),E1 right,
  Hairpin Road,71,,19,wrong side,wrong side,H1,right,(4525/13 135/13),H1 left,
  Oak Street,104,,7,wrong side,wrong side,O1,left,(40 0),O1 right,
  Oak Street,151,,5,out of order,out of order,O1,left,(20 0),O1 left,105
  Oak Street,198,,8,ambiguous,ambiguous,O1,right,(100 0),O1 right,
  Oak Street,198,,8,ambiguous,ambiguous,O2,right,(100 0),O1 right,
  Oak Street,203,,9,wrong block,wrong block,O1,left,(80 0),O2 left,
  Ash Lane,7,,20,unknown street,unknown street,,,,,

  """

test "the sample as CSV" with scenarios {
  with_tool(() => {
    // Cells are compared, since the writer quotes a whole row if it has a parenthesis or a sign.
    ran = run_command("--csv streets addresses")
    expect ran.exit_code == 1 and ran.stderr == ""
    expect csv.rows(ran.stdout, ',') == csv.rows(sample_sheet, ',')
    expect run_command("--csv --all streets addresses").stdout.lines().size == 22
  })
}

test "a name can't run as a formula" with scenarios {
  with_tool(() => {
    write_file("odd", "number,street,x,y\n1,=cmd(),0,0\n")
    expect run_command("--csv streets odd").stdout.contains("'=cmd()")
  })
}

test "correct addresses, or none, exit with 0" with scenarios {
  with_tool(() => {
    write_file("one", "number,street,x,y\n101,oak street,10,8\n")
    write_file("empty", "number,street,x,y\n")
    rest = "0 explained by a reversal, 0 to correct, 0 undecided.\n"
    expect run_command("streets one") == CommandResult { stdout: "1 address: 1 correct, {rest}" }
    expect run_command("streets empty")
      == CommandResult { stdout: "0 addresses: 0 correct, {rest}" }
  })
}

test "ids are shown, without their control characters" with scenarios {
  with_tool(() => {
    write_file(
      "odd",
      "id,number,street,x,y\nP\u{1b}7,101A,Oak Street,10,0\nP8,999,Oak Street,10,8\n",
    )
    expect run_command("streets odd").stdout.lines()[1..3] == [
      "  101A (P\u{fffd}7, line 2): no side. It stands in line with block O1 at (10, 0).",
      "  999 (P8, line 3): out of range. It stands left of block O1 at (10, 0). No range has its number.",
    ]
  })
}

test "bad input exits with 2, and prints no list" with scenarios {
  with_tool(() => {
    expect run_command("streets x")
      == CommandResult { exit_code: 2, stderr: "wrongside: x: no such file or folder\n" }
    expect run_command("addresses streets") == CommandResult {
      exit_code: 2,
      stderr: "wrongside: addresses:1: the header has no column \"block\"\n",
    }

    expect run_command("streets").exit_code == 2
  })
}

test "a reader that goes away ends the tool with 141" with scenarios {
  with_tool(() => {
    process = start_command("streets addresses")
    process.close_output()
    expect process.wait_for_exit(1m) == 141
  })
}

// Runs the tool on the rows of a streets file and of an addresses file, given without their
// headers.
fn run_on(blocks: [Str], addresses: [Str], options: Str = "") -> CommandResult {
  write_file(
    "streets",
    "street,block,left_from,left_to,right_from,right_to,line\n{blocks.join("\n")}\n",
  )
  write_file("addresses", "number,street,x,y\n{addresses.join("\n")}\n")
  run_command("{options} streets addresses")
}

test "a misplaced building's units are listed, and its neighbors pass" with scenarios {
  with_tool(() => {
    ran = run_on(
      [`Oak Street,O1,1,99,2,98,"0 0, 100 0"`],
      [
        "91A,Oak Street,10,8",
        "91B,Oak Street,20,8",
        "91C,Oak Street,30,8",
        "1,Oak Street,40,8",
        "3,Oak Street,50,8",
      ],
    )
    stdout = """
      Oak Street
        91A (line 2): out of order. It stands left of block O1 at (10, 0). It and 3 stand in the wrong order.
        91B (line 3): out of order. It stands left of block O1 at (20, 0). It and 3 stand in the wrong order.
        91C (line 4): out of order. It stands left of block O1 at (30, 0). It and 3 stand in the wrong order.

      5 addresses: 2 correct, 0 explained by a reversal, 3 to correct, 0 undecided.

      """
    expect ran == CommandResult { exit_code: 1, stdout }
  })
}

test "a building and a neighbor that have swapped are both listed" with scenarios {
  with_tool(() => {
    ran = run_on(
      [`Oak Street,O1,99,1,98,2,"0 0, 100 0"`],
      [
        "90,Oak Street,10,-8",
        "40A,Oak Street,20,-8",
        "40B,Oak Street,30,-8",
        "60,Oak Street,40,-8",
        "10,Oak Street,50,-8",
      ],
    )
    stdout = """
      Oak Street
        40A (line 3): out of order. It stands right of block O1 at (20, 0). It and 60 stand in the wrong order.
        40B (line 4): out of order. It stands right of block O1 at (30, 0). It and 60 stand in the wrong order.
        60 (line 5): out of order. It stands right of block O1 at (40, 0). It and 40 stand in the wrong order.

      5 addresses: 2 correct, 0 explained by a reversal, 3 to correct, 0 undecided.

      """
    expect ran == CommandResult { exit_code: 1, stdout }
  })
}

test "a stray unit is listed without the neighbor that it passed" with scenarios {
  with_tool(() => {
    ran = run_on(
      [`Oak Street,O1,1,99,2,98,"0 0, 100 0"`],
      [
        "1,Oak Street,10,8",
        "5A,Oak Street,20,8",
        "3,Oak Street,30,8",
        "5B,Oak Street,40,8",
        "7,Oak Street,50,8",
      ],
    )
    stdout = """
      Oak Street
        5A (line 3): out of order. It stands left of block O1 at (20, 0). It and 3 stand in the wrong order.

      5 addresses: 4 correct, 0 explained by a reversal, 1 to correct, 0 undecided.

      """
    expect ran == CommandResult { exit_code: 1, stdout }
  })
}

test "two unrelated strays get no line reversed" with scenarios {
  with_tool(() => {
    blocks = [
      `Mill Road,M1,1,99,2,98,"0 0, 100 0"`,
      `Mill Road,M2,101,199,102,198,"100 0, 200 0"`,
      `Mill Road,M3,201,299,202,298,"200 0, 300 0"`,
    ]
    addresses = [
      "51,Mill Road,50,-8",
      "121,Mill Road,120,8",
      "152,Mill Road,150,-8",
      "252,Mill Road,250,8",
    ]
    stdout = """
      Mill Road
        51 (line 2): wrong side. It stands right of block M1 at (50, 0). Its number belongs left of block M1.
        252 (line 5): wrong side. It stands left of block M3 at (250, 0). Its number belongs right of block M3.

      4 addresses: 2 correct, 0 explained by a reversal, 2 to correct, 0 undecided.

      """
    expect run_on(blocks, addresses) == CommandResult { exit_code: 1, stdout }
  })
}

test "a backward road with one house to a block is reversed" with scenarios {
  with_tool(() => {
    blocks = [
      `Mill Road,M1,1,99,2,98,"100 0, 0 0"`,
      `Mill Road,M2,101,199,102,198,"200 0, 100 0"`,
      `Mill Road,M3,201,299,202,298,"300 0, 200 0"`,
    ]
    addresses = ["51,Mill Road,50,8", "152,Mill Road,150,-8", "251,Mill Road,250,8"]
    stdout = """
      Mill Road
        Reverse the lines of blocks M1, M2, M3. The street's errors fall from 3 to 0.
        That explains 51, 152, 251.

      3 addresses: 0 correct, 3 explained by a reversal, 0 to correct, 0 undecided.

      """
    expect run_on(blocks, addresses) == CommandResult { exit_code: 1, stdout }
  })
}

test "a stray isn't taken into the reversal of a block elsewhere" with scenarios {
  with_tool(() => {
    blocks = [
      `Mill Road,M1,1,99,2,98,"100 0, 0 0"`,
      `Mill Road,M2,101,199,102,198,"100 0, 200 0"`,
      `Mill Road,M3,201,299,202,298,"200 0, 300 0"`,
    ]
    addresses = [
      "21,Mill Road,20,8",
      "52,Mill Road,50,-8",
      "151,Mill Road,150,8",
      "252,Mill Road,250,8",
    ]
    stdout = """
      Mill Road
        Reverse the line of block M1. The street's errors fall from 3 to 1.
        That explains 21, 52.
        Once it's reversed, with left and right as they are then:
        252 (line 5): wrong side. It stands left of block M3 at (250, 0). Its number belongs right of block M3.

      4 addresses: 1 correct, 2 explained by a reversal, 1 to correct, 0 undecided.

      """
    expect run_on(blocks, addresses) == CommandResult { exit_code: 1, stdout }
  })
}

test "strays on blocks that nearly meet get no line reversed" with scenarios {
  with_tool(() => {
    blocks = [`Mill Road,M1,1,99,2,98,"0 0, 100 0"`, `Mill Road,M2,101,199,102,198,"101 0, 200 0"`]
    addresses = ["51,Mill Road,50,-8", "152,Mill Road,150,8"]
    stdout = """
      street,number,id,line,finding,as_drawn,block,side,nearest,belongs,out_of_order_with
      "Mill Road","51","","2","wrong side","wrong side","M1","right","(50 0)","M1 left",""
      "Mill Road","152","","3","wrong side","wrong side","M2","left","(150 0)","M2 right",""

      """
    expect run_on(blocks, addresses, "--csv") == CommandResult { exit_code: 1, stdout }
  })
}

fn repair(blocks: [Str], addresses: [Str], options: Str = "") -> CommandResult {
  run_on(blocks, addresses, "{options} --repair fixed")
}

const faulty_streets = """
  street,block,left_from,left_to,right_from,right_to,line,surface
  Oak Street,O1,2,98,1,99,"0 0, 100 0",paved
  Oak Street,O2,101,199,102,198,"200 0, 100 0",paved
  Oak Street,O3,201,249,202,248,"200 0, 300 0",paved

  """

const fixed_streets = """
  street,block,left_from,left_to,right_from,right_to,line,surface
  Oak Street,O1,1,99,2,98,"0 0, 100 0",paved
  Oak Street,O2,101,199,102,198,"100 0, 200 0",paved
  Oak Street,O3,201,255,202,248,"200 0, 300 0",paved

  """

const oak_addresses = """
  number,street,x,y
  1,Oak Street,10,8
  3,Oak Street,30,8
  5,Oak Street,50,8
  2,Oak Street,10,-8
  4,Oak Street,30,-8
  6,Oak Street,70,8
  101,Oak Street,110,8
  103,Oak Street,130,8
  102,Oak Street,110,-8
  201,Oak Street,210,8
  251,Oak Street,260,8
  255,Oak Street,280,8

  """

fn with_faulty_streets(scene: fn()) {
  with_tool(() => {
    write_file("streets", faulty_streets)
    write_file("addresses", oak_addresses)
    scene()
  })
}

test "--repair writes streets that leave just what the list says" with scenarios {
  with_faulty_streets(() => {
    listed = """
      Oak Street
        Swap the left and right ranges of block O1.
        Reverse the line of block O2.
        Extend the left range of block O3 to run from 201 to 255.
        The street's errors fall from 10 to 1.
        That explains 1, 2, 3, 4, 5, 101, 102, 103, 251, 255.
        Once it's repaired, with left and right as they are then:
        6 (line 7): wrong side. It stands left of block O1 at (70, 0). Its number belongs right of block O1. The faulty record was hiding this.

      12 addresses: 1 correct, 10 explained by a repair, 1 to correct, 0 undecided.

      """
    expect run_command("--repair fixed streets addresses")
      == CommandResult { exit_code: 1, stdout: listed }
    expect read_file("fixed") == fixed_streets

    remaining = """
      Oak Street
        6 (line 7): wrong side. It stands left of block O1 at (70, 0). Its number belongs right of block O1.

      12 addresses: 11 correct, 0 explained by a reversal, 1 to correct, 0 undecided.

      """
    expect run_command("--as-drawn fixed addresses")
      == CommandResult { exit_code: 1, stdout: remaining }
  })
}

test "from and to are swapped on both sides, or on one" with scenarios {
  with_tool(() => {
    blocks = [
      `Elm Avenue,E1,99,1,98,2,"0 0, 100 0"`,
      `Elm Avenue,E2,199,101,102,198,"100 0, 200 0"`,
    ]
    addresses = [
      "1,Elm Avenue,10,8",
      "3,Elm Avenue,30,8",
      "5,Elm Avenue,50,8",
      "2,Elm Avenue,10,-8",
      "101,Elm Avenue,110,8",
      "103,Elm Avenue,130,8",
      "102,Elm Avenue,110,-8",
      "104,Elm Avenue,130,-8",
    ]
    stdout = """
      Elm Avenue
        Swap from and to in block E1.
        Swap from and to on the left of block E2.
        The street's errors fall from 5 to 0.
        That explains 1, 3, 5, 101, 103.

      8 addresses: 3 correct, 5 explained by a repair, 0 to correct, 0 undecided.

      """
    expect repair(blocks, addresses) == CommandResult { exit_code: 1, stdout }
  })
}

test "a run has just one kind of repair" with scenarios {
  with_tool(() => {
    blocks = [
      `Mill Road,M1,1,99,2,98,"100 0, 0 0"`,
      `Mill Road,M2,101,199,102,198,"200 0, 100 0"`,
      `Pine Road,P1,1,99,2,98,"100 500, 0 500"`,
      `Pine Road,P2,102,198,101,199,"100 500, 200 500"`,
    ]
    addresses = [
      "51,Mill Road,50,8",
      "152,Mill Road,150,-8",
      "51,Pine Road,50,508",
      "101,Pine Road,110,508",
      "102,Pine Road,110,492",
      "104,Pine Road,130,492",
      "106,Pine Road,150,492",
    ]
    stdout = """
      Mill Road
        Reverse the line of block M1.
        Reverse the line of block M2.
        The street's errors fall from 2 to 0.
        That explains 51, 152.

      Pine Road
        Swap the left and right ranges of block P2.
        The street's errors fall from 5 to 1.
        That explains 101, 102, 104, 106.
        Once it's repaired, with left and right as they are then:
        51 (line 4): wrong side. It stands right of block P1 at (50, 500). Its number belongs left of block P1.

      7 addresses: 0 correct, 6 explained by a repair, 1 to correct, 0 undecided.

      """
    expect repair(blocks, addresses) == CommandResult { exit_code: 1, stdout }
  })
}

test "swapped ranges with one house on each side get no line reversed" with scenarios {
  with_tool(() => {
    blocks = [
      `Oak Street,O1,1,99,2,98,"0 0, 100 0"`,
      `Oak Street,O2,102,198,101,199,"100 0, 200 0"`,
      `Oak Street,O3,201,299,200,298,"200 0, 300 0"`,
    ]
    listed = """
      Oak Street
        Swap the left and right ranges of block O2.
        The street's errors fall from 2 to 0.
        That explains 105, 106.

      2 addresses: 0 correct, 2 explained by a repair, 0 to correct, 0 undecided.

      """
    expect repair(blocks, ["105,Oak Street,105,5", "106,Oak Street,105,-5"])
      == CommandResult { exit_code: 1, stdout: listed }

    remaining = """
      Oak Street
        105 (line 2): correct. It stands left of block O2 at (105, 0).
        106 (line 3): correct. It stands right of block O2 at (105, 0).

      2 addresses: 2 correct, 0 explained by a reversal, 0 to correct, 0 undecided.

      """
    expect run_command("--as-drawn --all fixed addresses") == CommandResult { stdout: remaining }

    // Without --repair, a reversal is the only advice that there is.
    expect run_command("streets addresses").stdout.contains("Reverse the line of block O2.")
  })
}

test "a tie goes to the swap only if the block's numbers follow on" with scenarios {
  with_tool(() => {
    blocks = [
      `Ash Lane,A1,2,98,1,99,"0 900, 100 900"`,
      `Bay Street,B1,1,99,2,98,"0 700, 100 700"`,
      `Bay Street,B2,202,298,201,299,"100 700, 200 700"`,
      `Bay Street,B3,101,199,102,198,"200 700, 300 700"`,
      `Mill Road,M1,298,202,299,201,"0 0, 100 0"`,
      `Mill Road,M2,198,102,199,101,"100 0, 200 0"`,
      `Pine Road,P1,1,99,2,98,"0 500, 100 500"`,
      `Pine Road,P2,101,199,102,198,"200 500, 100 500"`,
    ]
    addresses = [
      "51,Ash Lane,50,908",
      "52,Ash Lane,50,892",
      "251,Bay Street,150,708",
      "252,Bay Street,150,692",
      "251,Mill Road,50,8",
      "152,Mill Road,150,-8",
      "105,Pine Road,105,508",
      "106,Pine Road,105,492",
    ]
    stdout = """
      Ash Lane
        Reverse the line of block A1.
        The street's errors fall from 2 to 0.
        That explains 51, 52.

      Bay Street
        Reverse the line of block B2.
        The street's errors fall from 2 to 0.
        That explains 251, 252.

      Mill Road
        Swap the left and right ranges of block M1.
        Swap the left and right ranges of block M2.
        The street's errors fall from 2 to 0.
        That explains 152, 251.

      Pine Road
        Reverse the line of block P2.
        The street's errors fall from 2 to 0.
        That explains 105, 106.

      8 addresses: 0 correct, 8 explained by a repair, 0 to correct, 0 undecided.

      """
    expect repair(blocks, addresses) == CommandResult { exit_code: 1, stdout }
  })
}

test "a falling range is extended both ways, and not to a stray" with scenarios {
  with_tool(() => {
    blocks = [`Ash Lane,A1,49,21,48,20,"0 0, 100 0"`]
    addresses = [
      "55,Ash Lane,10,8", "51,Ash Lane,20,8", "41,Ash Lane,40,8", "901,Ash Lane,50,8",
      "31,Ash Lane,60,8", "11,Ash Lane,90,8", "52,Ash Lane,20,-8", "40,Ash Lane,40,-8",
      "53,Ash Lane,30,-8",
    ]
    stdout = """
      Ash Lane
        Extend the left range of block A1 to run from 55 to 11.
        The street's errors fall from 6 to 3.
        That explains 11, 51, 55.
        Once it's repaired, with left and right as they are then:
        52 (line 8): out of range. It stands right of block A1 at (20, 0). No range has its number.
        53 (line 10): wrong side. It stands right of block A1 at (30, 0). Its number belongs left of block A1.
        901 (line 5): out of range. It stands left of block A1 at (50, 0). No range has its number.

      9 addresses: 3 correct, 3 explained by a repair, 3 to correct, 0 undecided.

      """
    expect repair(blocks, addresses) == CommandResult { exit_code: 1, stdout }
  })
}

test "no range is extended over a contested number, or if it has both kinds" with scenarios {
  with_tool(() => {
    blocks = [
      `Bay Street,B1,1,49,2,48,"0 0, 100 0"`,
      `Bay Street,B2,101,199,102,198,"100 0, 200 0"`,
      `Cove Way,C1,1,10,,,"0 500, 100 500"`,
    ]
    addresses = [
      "61,Bay Street,60,8",
      "71,Bay Street,80,8",
      "69,Bay Street,110,8",
      "91,Bay Street,130,8",
      "50,Bay Street,40,-8",
      "60,Bay Street,60,-8",
      "204,Bay Street,80,-8",
      "5,Cove Way,10,508",
      "11,Cove Way,50,508",
      "12,Cove Way,70,508",
    ]
    stdout = """
      Bay Street
        Extend the right range of block B1 to run from 2 to 60.
        The street's errors fall from 7 to 5.
        That explains 50, 60.
        Once it's repaired, with left and right as they are then:
        61 (line 2): out of range. It stands left of block B1 at (60, 0). No range has its number.
        69 (line 4): out of range. It stands left of block B2 at (110, 0). No range has its number.
        71 (line 3): out of range. It stands left of block B1 at (80, 0). No range has its number.
        91 (line 5): out of range. It stands left of block B2 at (130, 0). No range has its number.
        204 (line 8): out of range. It stands right of block B1 at (80, 0). No range has its number.

      Cove Way
        11 (line 10): out of range. It stands left of block C1 at (50, 500). No range has its number.
        12 (line 11): out of range. It stands left of block C1 at (70, 500). No range has its number.

      10 addresses: 1 correct, 2 explained by a repair, 7 to correct, 0 undecided.

      """
    expect repair(blocks, addresses) == CommandResult { exit_code: 1, stdout }
  })
}

test "each repair has a row in the CSV" with scenarios {
  with_tool(() => {
    blocks = [
      `Fir Street,F1,2,48,1,49,"0 0, 100 0"`,
      `Fir Street,F2,101,199,198,102,"100 0, 200 0"`,
    ]
    addresses = [
      "1,Fir Street,10,8",
      "3,Fir Street,30,8",
      "51,Fir Street,60,8",
      "53,Fir Street,80,8",
      "102,Fir Street,110,-8",
      "104,Fir Street,130,-8",
    ]
    stdout = """
      street,number,id,line,finding,as_drawn,block,side,nearest,belongs,out_of_order_with
      Fir Street,,,,swap sides,,F1,,,,
      Fir Street,,,,extend range,,F1,left,,1 to 53,
      Fir Street,,,,swap from and to,,F2,right,,,
      "Fir Street","1","","2","correct","wrong side","F1","left","(10 0)","F1 left",""
      "Fir Street","3","","3","correct","wrong side","F1","left","(30 0)","F1 left",""
      "Fir Street","51","","4","correct","out of range","F1","left","(60 0)","F1 left",""
      "Fir Street","53","","5","correct","out of range","F1","left","(80 0)","F1 left",""
      "Fir Street","102","","6","correct","out of order","F2","right","(110 0)","F2 right",""
      "Fir Street","104","","7","correct","out of order","F2","right","(130 0)","F2 right",""

      """
    expect repair(blocks, addresses, "--csv") == CommandResult { exit_code: 1, stdout }
  })
}

test "streets that need no repair are copied, and exit with 0" with scenarios {
  with_tool(() => {
    write_file("one", "number,street,x,y\n101,oak street,10,8\n")
    stdout = "1 address: 1 correct, 0 explained by a repair, 0 to correct, 0 undecided.\n"
    expect run_command("--repair fixed streets one") == CommandResult { stdout }
    expect read_file("fixed") == sample_streets
  })
}

test "a file that exists is left alone" with scenarios {
  with_faulty_streets(() => {
    name = each("streets", "addresses", "other")
    write_file("other", "")
    before = read_file(name)
    expect run_command("--repair {name} streets {each("addresses", "missing")}")
      == CommandResult { exit_code: 2, stderr: "wrongside: {name}: it already exists\n" }
    expect read_file(name) == before
  })
}

test "bad input, or --repair with --as-drawn, writes nothing" with scenarios {
  with_faulty_streets(() => {
    rest =
      each("--as-drawn streets addresses", "streets streets", "addresses addresses", "streets x")
    ran = run_command("--repair fixed {rest}")
    expect ran.exit_code == 2 and ran.stdout == "" and ran.stderr != ""
    expect read_file("fixed") is none
  })
}

test "a file that can't be written exits with 3, and leaves nothing" with scenarios {
  with_faulty_streets(() => {
    scenarios.set_disk_fault(each(:full, :error))
    ran = run_command("--repair fixed streets addresses")
    expect ran.exit_code == 3 and ran.stdout == "" and ran.stderr.starts_with("wrongside: fixed")
    main_host().edit_disk(disk => { expect disk.files.keys() == ["streets", "addresses"] })
  })
}

test "if only the last sync fails, it exits with 3, and the whole file stays" with scenarios {
  with_faulty_streets(() => {
    scenarios.set_disk_fault(:error_after(1))
    ran = run_command("--repair fixed streets addresses")
    expect ran.exit_code == 3 and ran.stdout == "" and ran.stderr.starts_with("wrongside: fixed")
    main_host().edit_disk(disk => {
      expect disk.files.keys() == ["streets", "addresses", "fixed"]
    })

    expect read_file("fixed") == fixed_streets
  })
}

test "a kill or a power cut leaves the whole file or none" with scenarios {
  with_faulty_streets(() => {
    write_file("empty", "number,street,x,y\n")
    scenarios.check_all_or_nothing("--repair fixed streets empty")
  })
}

test "of two runs that write one file, the second is refused" with scenarios {
  with_faulty_streets(() => {
    write_file("empty", "number,street,x,y\n")
    scenarios.check_concurrent("--repair fixed streets addresses", "--repair fixed streets empty")
  })
}

// A run with --repair makes fewer file operations than this.
const operation_limit = 40

test "a run that has no room leaves the file that another has just written" with scenarios {
  with_faulty_streets(() => {
    (command, operation) = ("--repair fixed streets addresses", each(1..=operation_limit))
    (_, other) = sim.pause_at_file_operation(
      operation,
      1m,
      () => run_command(command),
      _ => {
        _ = run_command(command)
        scenarios.set_disk_fault(:full, optional: true)
      },
    )

    if operation == operation_limit { expect other is none }
    expect read_file("fixed") == fixed_streets
  })
}

test "a file that appears during a run is left alone, whatever then fails" with scenarios {
  with_faulty_streets(() => {
    (command, operation) = ("--repair fixed streets addresses", each(1..=operation_limit))
    theirs = each(fixed_streets, "")
    fault: scenarios.DiskFault = each(:ok, :full, :error, :error_after(1))
    (ran, has_appeared) = sim.pause_at_file_operation(
      operation,
      1m,
      () => run_command(command),
      _ => {
        if read_file("fixed") is not none { return false }
        write_file("fixed", theirs)
        scenarios.set_disk_fault(fault, optional: true)
        true
      },
    )

    if has_appeared == true {
      expect read_file("fixed") == theirs
      expect ran.stdout == "" and ran.exit_code == if ran.stderr.contains("exists") { 2 } else { 3 }
    }
  })
}

test "an address beyond --within is too far, whatever its number" with scenarios {
  with_tool(() => {
    blocks = [`Oak Street,O1,101,199,100,198,"0 0, 100 0"`]
    addresses = [
      "101,Oak Street,10,50",
      "103,Oak Street,20,51",
      "104,Oak Street,30,50",
      "106,Oak Street,40,51",
      "301,Oak Street,60,-900",
      "7,Ash Lane,5000,5000",
    ]
    stdout = """
      Oak Street
        103 (line 3): too far. It stands left of block O1 at (20, 0). Its number belongs left of block O1.
        104 (line 4): wrong side. It stands left of block O1 at (30, 0). Its number belongs right of block O1.
        106 (line 5): too far. It stands left of block O1 at (40, 0). Its number belongs right of block O1.
        301 (line 6): too far. It stands right of block O1 at (60, 0). No range has its number.

      On no known street
        7 (line 7): there is no street "Ash Lane".

      6 addresses: 1 correct, 0 explained by a reversal, 5 to correct, 0 undecided.

      """
    expect run_on(blocks, addresses, "--within 50") == CommandResult { exit_code: 1, stdout }
  })
}

test "without --within, an address at (0, 0) gets its neighbor listed" with scenarios {
  with_tool(() => {
    blocks = [`Oak Street,O1,101,199,100,198,"5000 -3000, 5100 -3000"`]
    addresses = ["101,Oak Street,5010,-2992", "103,Oak Street,0,0"]
    stdout = """
      Oak Street
        101 (line 2): out of order. It stands left of block O1 at (5010, -3000). It and 103 stand in the wrong order.
        103 (line 3): out of order. It stands left of block O1 at (5000, -3000). It and 101 stand in the wrong order.

      2 addresses: 0 correct, 0 explained by a reversal, 2 to correct, 0 undecided.

      """
    expect run_on(blocks, addresses) == CommandResult { exit_code: 1, stdout }
  })
}

test "with --within, an address at (0, 0) is listed alone" with scenarios {
  with_tool(() => {
    blocks = [`Oak Street,O1,101,199,100,198,"5000 -3000, 5100 -3000"`]
    addresses = ["101,Oak Street,5010,-2992", "103,Oak Street,0,0"]
    stdout = """
      Oak Street
        103 (line 3): too far. It stands left of block O1 at (5000, -3000). Its number belongs left of block O1.

      2 addresses: 1 correct, 0 explained by a reversal, 1 to correct, 0 undecided.

      """
    expect run_on(blocks, addresses, "--within 500 --as-drawn")
      == CommandResult { exit_code: 1, stdout }
  })
}

test "exactly the distance is near enough, beside a slanted line or past its end" with scenarios {
  with_tool(() => {
    blocks = [`Oak Street,O1,1,99,2,98,"0 0, 40 30"`]
    addresses = [
      "1,Oak Street,5,10",
      "3,Oak Street,13,16",
      "5,Oak Street,20,22",
      "97,Oak Street,40,35",
      "99,Oak Street,41,35",
    ]
    stdout = """
      street,number,id,line,finding,as_drawn,block,side,nearest,belongs,out_of_order_with
      "Oak Street","1","","2","correct","correct","O1","left","(8 6)","O1 left",""
      "Oak Street","3","","3","correct","correct","O1","left","(16 12)","O1 left",""
      "Oak Street","5","","4","too far","too far","O1","left","(584/25 438/25)","O1 left",""
      "Oak Street","97","","5","correct","correct","O1","left","(40 30)","O1 left",""
      "Oak Street","99","","6","too far","too far","O1","left","(40 30)","O1 left",""

      """
    expect run_on(blocks, addresses, "--within 5 --csv --all")
      == CommandResult { exit_code: 1, stdout }
  })
}

test "no reversal explains an address that's too far" with scenarios {
  with_tool(() => {
    blocks = [
      `Oak Street,O1,101,199,100,198,"100 0, 0 0"`,
      `Oak Street,O2,201,299,200,298,"200 0, 300 0"`,
    ]
    addresses = [
      "101,Oak Street,10,8",
      "103,Oak Street,20,8",
      "104,Oak Street,30,-8",
      "105,Oak Street,40,700",
      "201,Oak Street,220,-600",
      "203,Oak Street,210,-600",
    ]
    stdout = """
      Oak Street
        Reverse the line of block O1. The street's errors fall from 6 to 3.
        That explains 101, 103, 104.
        Once it's reversed, with left and right as they are then:
        105 (line 5): too far. It stands left of block O1 at (40, 0). Its number belongs left of block O1.
        201 (line 6): too far. It stands right of block O2 at (220, 0). Its number belongs left of block O2.
        203 (line 7): too far. It stands right of block O2 at (210, 0). Its number belongs left of block O2.

      6 addresses: 0 correct, 3 explained by a reversal, 3 to correct, 0 undecided.

      """
    expect run_on(blocks, addresses, "--within 50") == CommandResult { exit_code: 1, stdout }
  })
}

test "no range is extended for an address that's too far" with scenarios {
  with_tool(() => {
    blocks = [`Oak Street,O1,101,149,100,148,"0 0, 100 0"`]
    addresses = [
      "101,Oak Street,10,8",
      "151,Oak Street,60,8",
      "155,Oak Street,70,8",
      "991,Oak Street,90,4000",
      "150,Oak Street,60,-8",
      "154,Oak Street,70,-4000",
    ]
    stdout = """
      Oak Street
        Extend the left range of block O1 to run from 101 to 155.
        The street's errors fall from 5 to 3.
        That explains 151, 155.
        Once it's repaired, with left and right as they are then:
        150 (line 6): out of range. It stands right of block O1 at (60, 0). No range has its number.
        154 (line 7): too far. It stands right of block O1 at (70, 0). No range has its number.
        991 (line 5): too far. It stands left of block O1 at (90, 0). No range has its number.

      6 addresses: 1 correct, 2 explained by a repair, 3 to correct, 0 undecided.

      """
    expect run_on(blocks, addresses, "--within 50 --repair fixed")
      == CommandResult { exit_code: 1, stdout }
    expect read_file("fixed") == read_file("streets")?.replace("101,149", "101,155")
  })
}

test "the largest distance is exact at the largest coordinates" with scenarios {
  with_tool(() => {
    blocks = [`Oak Street,O1,1,99,2,98,"-999999999999999999 0, 999999999999999998 0"`]
    addresses = [
      "1,Oak Street,0,999999999999999999",
      "3,Oak Street,999999999999999998,999999999999999999",
      "5,Oak Street,999999999999999999,999999999999999999",
    ]
    stdout = """
      Oak Street
        5 (line 4): too far. It stands left of block O1 at (999999999999999998, 0). Its number belongs left of block O1.

      3 addresses: 2 correct, 0 explained by a reversal, 1 to correct, 0 undecided.

      """
    expect run_on(blocks, addresses, "--within 999999999999999999")
      == CommandResult { exit_code: 1, stdout }
  })
}

test "a distance that isn't a whole number of up to 18 digits is refused" with scenarios {
  with_tool(() => {
    distance =
      each("2.5", "-1", "1000000000000000000", "99999999999999999999", "1e3", "0x10", "far")
    ran = run_command("--within {distance} --repair fixed streets addresses")
    expect ran.exit_code == 2 and ran.stdout == "" and ran.stderr.contains("--within")
    expect read_file("fixed") is none
  })
}

test "--within 0 leaves just the addresses on the line near enough" with scenarios {
  with_tool(() => {
    blocks = [`Oak,O1,1,99,2,98,"0 0, 100 0"`]
    stdout = """
      Oak
        1 (line 2): no side. It stands in line with block O1 at (10, 0).
        3 (line 3): too far. It stands left of block O1 at (20, 0). Its number belongs left of block O1.
        5 (line 4): too far. It stands in line with block O1 at (100, 0). Its number belongs left of block O1.

      3 addresses: 0 correct, 0 explained by a reversal, 2 to correct, 1 undecided.

      """
    distance = each("0", "+0", "000")
    expect run_on(blocks, ["1,Oak,10,0", "3,Oak,20,1", "5,Oak,101,0"], "--within {distance}")
      == CommandResult { exit_code: 1, stdout }
  })
}

test "a far address that's equally near two blocks is ambiguous, and doesn't pass" with scenarios {
  with_tool(() => {
    blocks = [`Oak,O1,1,99,2,98,"0 0, 100 0"`, `Oak,O2,101,199,102,198,"100 0, 200 0"`]
    stdout = """
      Oak
        99 (line 2): ambiguous and too far. It stands left of block O1 at (100, 0) or left of block O2 at (100, 0). Its number belongs left of block O1.

      1 address: 0 correct, 0 explained by a reversal, 0 to correct, 1 undecided.

      """
    expect run_on(blocks, ["99,Oak,100,900"], "--within 50")
      == CommandResult { exit_code: 1, stdout }
  })
}

const corner_blocks = [
  `Oak Street,O1,1,99,2,98,"5100 5000, 5000 5000"`,
  `Oak Street,O2,101,199,100,198,"5000 5000, 5000 5100"`,
]

test "an ambiguous address beyond --within is too far as well, and undecided" with scenarios {
  with_tool(() => {
    addresses = [
      "7,Oak Street,0,0",
      "99,Oak Street,4970,4960",
      "101,Oak Street,4970,4959",
      "103,Oak Street,0,5010",
    ]
    stdout = """
      Oak Street
        7 (line 2): ambiguous and too far. It stands left of block O1 at (5000, 5000) or left of block O2 at (5000, 5000). Its number belongs left of block O1.
        99 (line 3): ambiguous. It stands left of block O1 at (5000, 5000) or left of block O2 at (5000, 5000). Its number belongs left of block O1.
        101 (line 4): ambiguous and too far. It stands left of block O1 at (5000, 5000) or left of block O2 at (5000, 5000). Its number belongs left of block O2.
        103 (line 5): too far. It stands left of block O2 at (5000, 5010). Its number belongs left of block O2.

      4 addresses: 0 correct, 0 explained by a reversal, 1 to correct, 3 undecided.

      """
    expect run_on(corner_blocks, addresses, "--within 50") == CommandResult { exit_code: 1, stdout }
  })
}

test "both of CSV's findings say that an ambiguous address is too far" with scenarios {
  with_tool(() => {
    stdout = """
      street,number,id,line,finding,as_drawn,block,side,nearest,belongs,out_of_order_with
      "Oak Street","7","","2","ambiguous and too far","ambiguous and too far","O1","left","(5000 5000)","O1 left",""
      "Oak Street","7","","2","ambiguous and too far","ambiguous and too far","O2","left","(5000 5000)","O1 left",""

      """
    expect run_on(corner_blocks, ["7,Oak Street,0,0"], "--within 50 --csv")
      == CommandResult { exit_code: 1, stdout }
  })
}

test "a house at the seam of a loop is given its place once, and told why" with scenarios {
  with_tool(() => {
    blocks = [`Loop Road,L1,1,99,2,98,"0 0, 100 0, 100 100, 0 100, 0 0"`]
    stdout = """
      Loop Road
        2 (line 2): ambiguous. It stands right of block L1 at (0, 0). The line passes there more than once. Its number belongs right of block L1.

      2 addresses: 1 correct, 0 explained by a reversal, 0 to correct, 1 undecided.

      """
    expect run_on(blocks, ["2,Loop Road,-5,-5", "4,Loop Road,20,-5"])
      == CommandResult { exit_code: 1, stdout }
  })
}

test "a house at the seam of a loop has one row in the CSV" with scenarios {
  with_tool(() => {
    blocks = [`Loop Road,L1,1,99,2,98,"5000 5000, 5100 5000, 5100 5100, 5000 5100, 5000 5000"`]
    addresses = ["2,Loop Road,4995,4995", "4,Loop Road,5020,4995", "6,Loop Road,0,0"]
    stdout = """
      street,number,id,line,finding,as_drawn,block,side,nearest,belongs,out_of_order_with
      "Loop Road","2","","2","ambiguous","ambiguous","L1","right","(5000 5000)","L1 right",""
      "Loop Road","6","","4","ambiguous and too far","ambiguous and too far","L1","right","(5000 5000)","L1 right",""

      """
    expect run_on(blocks, addresses, "--within 50 --csv") == CommandResult { exit_code: 1, stdout }
  })
}

test "the help has --within and its finding" with scenarios {
  with_tool(() => {
    help = run_command("--help").stdout
    expect help.contains("--within D") and help.contains("too far")
  })
}
