// Which addresses are too far, with --within.
import server/scenarios { CommandResult, read_file }
import ../main { run_on, with_tool }

test "an address beyond --within is too far, whatever its number" with scenarios {
  with_tool(() => {
    blocks = [`Oak Street,O1,101,199,100,198,"0 0, 100 0"`]
    addresses = [
      "101,Oak Street,10,50",
      "103,Oak Street,20,51",
      "104,Oak Street,30,50",
      "106,Oak Street,40,51",
      "301,Oak Street,60,-900",
      "7,Ash Lane,5000,5000",
    ]
    stdout = """
      Oak Street
        103 (line 3): too far. It stands left of block O1 at (20, 0). Its number belongs left of block O1.
        104 (line 4): wrong side. It stands left of block O1 at (30, 0). Its number belongs right of block O1.
        106 (line 5): too far. It stands left of block O1 at (40, 0). Its number belongs right of block O1.
        301 (line 6): too far. It stands right of block O1 at (60, 0). No range has its number.

      On no known street
        7 (line 7): there is no street "Ash Lane".

      6 addresses: 1 correct, 0 explained by a reversal, 5 to correct, 0 undecided.

      """
    expect run_on(blocks, addresses, "--within 50") == CommandResult { exit_code: 1, stdout }
  })
}

test "without --within, an address at (0, 0) gets its neighbor listed" with scenarios {
  with_tool(() => {
    blocks = [`Oak Street,O1,101,199,100,198,"5000 -3000, 5100 -3000"`]
    addresses = ["101,Oak Street,5010,-2992", "103,Oak Street,0,0"]
    stdout = """
      Oak Street
        101 (line 2): out of order. It stands left of block O1 at (5010, -3000). It and 103 stand in the wrong order.
        103 (line 3): out of order. It stands left of block O1 at (5000, -3000). It and 101 stand in the wrong order.

      2 addresses: 0 correct, 0 explained by a reversal, 2 to correct, 0 undecided.

      """
    expect run_on(blocks, addresses) == CommandResult { exit_code: 1, stdout }
  })
}

test "with --within, an address at (0, 0) is listed alone" with scenarios {
  with_tool(() => {
    blocks = [`Oak Street,O1,101,199,100,198,"5000 -3000, 5100 -3000"`]
    addresses = ["101,Oak Street,5010,-2992", "103,Oak Street,0,0"]
    stdout = """
      Oak Street
        103 (line 3): too far. It stands left of block O1 at (5000, -3000). Its number belongs left of block O1.

      2 addresses: 1 correct, 0 explained by a reversal, 1 to correct, 0 undecided.

      """
    expect run_on(blocks, addresses, "--within 500 --as-drawn")
      == CommandResult { exit_code: 1, stdout }
  })
}

test "exactly the distance is near enough, beside a slanted line or past its end" with scenarios {
  with_tool(() => {
    blocks = [`Oak Street,O1,1,99,2,98,"0 0, 40 30"`]
    addresses = [
      "1,Oak Street,5,10",
      "3,Oak Street,13,16",
      "5,Oak Street,20,22",
      "97,Oak Street,40,35",
      "99,Oak Street,41,35",
    ]
    stdout = """
      street,number,id,line,finding,as_drawn,block,side,nearest,belongs,out_of_order_with
      "Oak Street","1","","2","correct","correct","O1","left","(8 6)","O1 left",""
      "Oak Street","3","","3","correct","correct","O1","left","(16 12)","O1 left",""
      "Oak Street","5","","4","too far","too far","O1","left","(584/25 438/25)","O1 left",""
      "Oak Street","97","","5","correct","correct","O1","left","(40 30)","O1 left",""
      "Oak Street","99","","6","too far","too far","O1","left","(40 30)","O1 left",""

      """
    expect run_on(blocks, addresses, "--within 5 --csv --all")
      == CommandResult { exit_code: 1, stdout }
  })
}

test "--within 0 leaves just the addresses on the line near enough" with scenarios {
  with_tool(() => {
    blocks = [`Oak,O1,1,99,2,98,"0 0, 100 0"`]
    stdout = """
      Oak
        1 (line 2): no side. It stands in line with block O1 at (10, 0).
        3 (line 3): too far. It stands left of block O1 at (20, 0). Its number belongs left of block O1.
        5 (line 4): too far. It stands in line with block O1 at (100, 0). Its number belongs left of block O1.

      3 addresses: 0 correct, 0 explained by a reversal, 2 to correct, 1 undecided.

      """
    distance = each("0", "+0", "000")
    expect run_on(blocks, ["1,Oak,10,0", "3,Oak,20,1", "5,Oak,101,0"], "--within {distance}")
      == CommandResult { exit_code: 1, stdout }
  })
}

test "the largest distance is exact at the largest coordinates" with scenarios {
  with_tool(() => {
    blocks = [`Oak Street,O1,1,99,2,98,"-999999999999999999 0, 999999999999999998 0"`]
    addresses = [
      "1,Oak Street,0,999999999999999999",
      "3,Oak Street,999999999999999998,999999999999999999",
      "5,Oak Street,999999999999999999,999999999999999999",
    ]
    stdout = """
      Oak Street
        5 (line 4): too far. It stands left of block O1 at (999999999999999998, 0). Its number belongs left of block O1.

      3 addresses: 2 correct, 0 explained by a reversal, 1 to correct, 0 undecided.

      """
    expect run_on(blocks, addresses, "--within 999999999999999999")
      == CommandResult { exit_code: 1, stdout }
  })
}

test "a far address that's equally near two blocks is ambiguous, and doesn't pass" with scenarios {
  with_tool(() => {
    blocks = [`Oak,O1,1,99,2,98,"0 0, 100 0"`, `Oak,O2,101,199,102,198,"100 0, 200 0"`]
    stdout = """
      Oak
        99 (line 2): ambiguous and too far. It stands left of block O1 at (100, 0) or left of block O2 at (100, 0). Its number belongs left of block O1.

      1 address: 0 correct, 0 explained by a reversal, 0 to correct, 1 undecided.

      """
    expect run_on(blocks, ["99,Oak,100,900"], "--within 50")
      == CommandResult { exit_code: 1, stdout }
  })
}

const corner_blocks = [
  `Oak Street,O1,1,99,2,98,"5100 5000, 5000 5000"`,
  `Oak Street,O2,101,199,100,198,"5000 5000, 5000 5100"`,
]

test "an ambiguous address beyond --within is too far as well, and undecided" with scenarios {
  with_tool(() => {
    addresses = [
      "7,Oak Street,0,0",
      "99,Oak Street,4970,4960",
      "101,Oak Street,4970,4959",
      "103,Oak Street,0,5010",
    ]
    stdout = """
      Oak Street
        7 (line 2): ambiguous and too far. It stands left of block O1 at (5000, 5000) or left of block O2 at (5000, 5000). Its number belongs left of block O1.
        99 (line 3): ambiguous. It stands left of block O1 at (5000, 5000) or left of block O2 at (5000, 5000). Its number belongs left of block O1.
        101 (line 4): ambiguous and too far. It stands left of block O1 at (5000, 5000) or left of block O2 at (5000, 5000). Its number belongs left of block O2.
        103 (line 5): too far. It stands left of block O2 at (5000, 5010). Its number belongs left of block O2.

      4 addresses: 0 correct, 0 explained by a reversal, 1 to correct, 3 undecided.

      """
    expect run_on(corner_blocks, addresses, "--within 50") == CommandResult { exit_code: 1, stdout }
  })
}

test "both of CSV's findings say that an ambiguous address is too far" with scenarios {
  with_tool(() => {
    stdout = """
      street,number,id,line,finding,as_drawn,block,side,nearest,belongs,out_of_order_with
      "Oak Street","7","","2","ambiguous and too far","ambiguous and too far","O1","left","(5000 5000)","O1 left",""
      "Oak Street","7","","2","ambiguous and too far","ambiguous and too far","O2","left","(5000 5000)","O1 left",""

      """
    expect run_on(corner_blocks, ["7,Oak Street,0,0"], "--within 50 --csv")
      == CommandResult { exit_code: 1, stdout }
  })
}

test "no reversal explains an address that's too far" with scenarios {
  with_tool(() => {
    blocks = [
      `Oak Street,O1,101,199,100,198,"100 0, 0 0"`,
      `Oak Street,O2,201,299,200,298,"200 0, 300 0"`,
    ]
    addresses = [
      "101,Oak Street,10,8",
      "103,Oak Street,20,8",
      "104,Oak Street,30,-8",
      "105,Oak Street,40,700",
      "201,Oak Street,220,-600",
      "203,Oak Street,210,-600",
    ]
    stdout = """
      Oak Street
        Reverse the line of block O1. The street's errors fall from 6 to 3.
        That explains 101, 103, 104.
        Once it's reversed, with left and right as they are then:
        105 (line 5): too far. It stands left of block O1 at (40, 0). Its number belongs left of block O1.
        201 (line 6): too far. It stands right of block O2 at (220, 0). Its number belongs left of block O2.
        203 (line 7): too far. It stands right of block O2 at (210, 0). Its number belongs left of block O2.

      6 addresses: 0 correct, 3 explained by a reversal, 3 to correct, 0 undecided.

      """
    expect run_on(blocks, addresses, "--within 50") == CommandResult { exit_code: 1, stdout }
  })
}

test "no range is extended for an address that's too far" with scenarios {
  with_tool(() => {
    blocks = [`Oak Street,O1,101,149,100,148,"0 0, 100 0"`]
    addresses = [
      "101,Oak Street,10,8",
      "151,Oak Street,60,8",
      "155,Oak Street,70,8",
      "991,Oak Street,90,4000",
      "150,Oak Street,60,-8",
      "154,Oak Street,70,-4000",
    ]
    stdout = """
      Oak Street
        Extend the left range of block O1 to run from 101 to 155.
        The street's errors fall from 5 to 3.
        That explains 151, 155.
        Once it's repaired, with left and right as they are then:
        150 (line 6): out of range. It stands right of block O1 at (60, 0). No range has its number.
        154 (line 7): too far. It stands right of block O1 at (70, 0). No range has its number.
        991 (line 5): too far. It stands left of block O1 at (90, 0). No range has its number.

      6 addresses: 1 correct, 2 explained by a repair, 3 to correct, 0 undecided.

      """
    expect run_on(blocks, addresses, "--within 50 --repair fixed")
      == CommandResult { exit_code: 1, stdout }
    expect read_file("fixed") == read_file("streets")?.replace("101,149", "101,155")
  })
}

test "a far unit can keep a backward line from being reversed" with scenarios {
  with_tool(() => {
    blocks = [`Oak Street,O1,1,99,2,98,"5100 5000, 5000 5000"`]
    addresses = ["1,Oak Street,5010,5005", "2,Oak Street,5010,4995", "1A,Oak Street,0,0"]
    stdout = """
      Oak Street
        1 (line 2): wrong side. It stands right of block O1 at (5010, 5000). Its number belongs left of block O1.
        1A (line 4): too far. It stands left of block O1 at (5000, 5000). Its number belongs left of block O1.
        2 (line 3): wrong side. It stands left of block O1 at (5010, 5000). Its number belongs right of block O1.

      3 addresses: 0 correct, 0 explained by a reversal, 3 to correct, 0 undecided.

      """
    expect run_on(blocks, addresses, "--within 50") == CommandResult { exit_code: 1, stdout }
  })
}
