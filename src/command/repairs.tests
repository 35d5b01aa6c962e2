// Which repairs --repair makes, and how it lists them.
import server/scenarios { CommandResult, read_file, run_command }
import ../main { repair, with_tool }

test "from and to are swapped on both sides, or on one" with scenarios {
  with_tool(() => {
    blocks = [
      `Elm Avenue,E1,99,1,98,2,"0 0, 100 0"`,
      `Elm Avenue,E2,199,101,102,198,"100 0, 200 0"`,
    ]
    addresses = [
      "1,Elm Avenue,10,8",
      "3,Elm Avenue,30,8",
      "5,Elm Avenue,50,8",
      "2,Elm Avenue,10,-8",
      "101,Elm Avenue,110,8",
      "103,Elm Avenue,130,8",
      "102,Elm Avenue,110,-8",
      "104,Elm Avenue,130,-8",
    ]
    stdout = """
      Elm Avenue
        Swap from and to in block E1.
        Swap from and to on the left of block E2.
        The street's errors fall from 5 to 0.
        That explains 1, 3, 5, 101, 103.

      8 addresses: 3 correct, 5 explained by a repair, 0 to correct, 0 undecided.

      """
    expect repair(blocks, addresses) == CommandResult { exit_code: 1, stdout }
  })
}

test "swapped ranges with one house on each side get no line reversed" with scenarios {
  with_tool(() => {
    blocks = [
      `Oak Street,O1,1,99,2,98,"0 0, 100 0"`,
      `Oak Street,O2,102,198,101,199,"100 0, 200 0"`,
      `Oak Street,O3,201,299,200,298,"200 0, 300 0"`,
    ]
    listed = """
      Oak Street
        Swap the left and right ranges of block O2.
        The street's errors fall from 2 to 0.
        That explains 105, 106.

      2 addresses: 0 correct, 2 explained by a repair, 0 to correct, 0 undecided.

      """
    expect repair(blocks, ["105,Oak Street,105,5", "106,Oak Street,105,-5"])
      == CommandResult { exit_code: 1, stdout: listed }

    remaining = """
      Oak Street
        105 (line 2): correct. It stands left of block O2 at (105, 0).
        106 (line 3): correct. It stands right of block O2 at (105, 0).

      2 addresses: 2 correct, 0 explained by a reversal, 0 to correct, 0 undecided.

      """
    expect run_command("--as-drawn --all fixed addresses") == CommandResult { stdout: remaining }

    // Without --repair, a reversal is the only advice that there is.
    expect run_command("streets addresses").stdout.contains("Reverse the line of block O2.")
  })
}

test "a tie goes to the swap only if the block's numbers follow on" with scenarios {
  with_tool(() => {
    blocks = [
      `Ash Lane,A1,2,98,1,99,"0 900, 100 900"`,
      `Bay Street,B1,1,99,2,98,"0 700, 100 700"`,
      `Bay Street,B2,202,298,201,299,"100 700, 200 700"`,
      `Bay Street,B3,101,199,102,198,"200 700, 300 700"`,
      `Mill Road,M1,298,202,299,201,"0 0, 100 0"`,
      `Mill Road,M2,198,102,199,101,"100 0, 200 0"`,
      `Pine Road,P1,1,99,2,98,"0 500, 100 500"`,
      `Pine Road,P2,101,199,102,198,"200 500, 100 500"`,
    ]
    addresses = [
      "51,Ash Lane,50,908",
      "52,Ash Lane,50,892",
      "251,Bay Street,150,708",
      "252,Bay Street,150,692",
      "251,Mill Road,50,8",
      "152,Mill Road,150,-8",
      "105,Pine Road,105,508",
      "106,Pine Road,105,492",
    ]
    stdout = """
      Ash Lane
        Reverse the line of block A1.
        The street's errors fall from 2 to 0.
        That explains 51, 52.

      Bay Street
        Reverse the line of block B2.
        The street's errors fall from 2 to 0.
        That explains 251, 252.

      Mill Road
        Swap the left and right ranges of block M1.
        Swap the left and right ranges of block M2.
        The street's errors fall from 2 to 0.
        That explains 152, 251.

      Pine Road
        Reverse the line of block P2.
        The street's errors fall from 2 to 0.
        That explains 105, 106.

      8 addresses: 0 correct, 8 explained by a repair, 0 to correct, 0 undecided.

      """
    expect repair(blocks, addresses) == CommandResult { exit_code: 1, stdout }
  })
}

test "a run has just one kind of repair" with scenarios {
  with_tool(() => {
    blocks = [
      `Mill Road,M1,1,99,2,98,"100 0, 0 0"`,
      `Mill Road,M2,101,199,102,198,"200 0, 100 0"`,
      `Pine Road,P1,1,99,2,98,"100 500, 0 500"`,
      `Pine Road,P2,102,198,101,199,"100 500, 200 500"`,
    ]
    addresses = [
      "51,Mill Road,50,8",
      "152,Mill Road,150,-8",
      "51,Pine Road,50,508",
      "101,Pine Road,110,508",
      "102,Pine Road,110,492",
      "104,Pine Road,130,492",
      "106,Pine Road,150,492",
    ]
    stdout = """
      Mill Road
        Reverse the line of block M1.
        Reverse the line of block M2.
        The street's errors fall from 2 to 0.
        That explains 51, 152.

      Pine Road
        Swap the left and right ranges of block P2.
        The street's errors fall from 5 to 1.
        That explains 101, 102, 104, 106.
        Once it's repaired, with left and right as they are then:
        51 (line 4): wrong side. It stands right of block P1 at (50, 500). Its number belongs left of block P1.

      7 addresses: 0 correct, 6 explained by a repair, 1 to correct, 0 undecided.

      """
    expect repair(blocks, addresses) == CommandResult { exit_code: 1, stdout }
  })
}

test "a falling range is extended both ways, and not to a stray" with scenarios {
  with_tool(() => {
    blocks = [`Ash Lane,A1,49,21,48,20,"0 0, 100 0"`]
    addresses = [
      "55,Ash Lane,10,8", "51,Ash Lane,20,8", "41,Ash Lane,40,8", "901,Ash Lane,50,8",
      "31,Ash Lane,60,8", "11,Ash Lane,90,8", "52,Ash Lane,20,-8", "40,Ash Lane,40,-8",
      "53,Ash Lane,30,-8",
    ]
    stdout = """
      Ash Lane
        Extend the left range of block A1 to run from 55 to 11.
        The street's errors fall from 6 to 3.
        That explains 11, 51, 55.
        Once it's repaired, with left and right as they are then:
        52 (line 8): out of range. It stands right of block A1 at (20, 0). No range has its number.
        53 (line 10): wrong side. It stands right of block A1 at (30, 0). Its number belongs left of block A1.
        901 (line 5): out of range. It stands left of block A1 at (50, 0). No range has its number.

      9 addresses: 3 correct, 3 explained by a repair, 3 to correct, 0 undecided.

      """
    expect repair(blocks, addresses) == CommandResult { exit_code: 1, stdout }
  })
}

test "no range is extended over a contested number, or if it has both kinds" with scenarios {
  with_tool(() => {
    blocks = [
      `Bay Street,B1,1,49,2,48,"0 0, 100 0"`,
      `Bay Street,B2,101,199,102,198,"100 0, 200 0"`,
      `Cove Way,C1,1,10,,,"0 500, 100 500"`,
    ]
    addresses = [
      "61,Bay Street,60,8",
      "71,Bay Street,80,8",
      "69,Bay Street,110,8",
      "91,Bay Street,130,8",
      "50,Bay Street,40,-8",
      "60,Bay Street,60,-8",
      "204,Bay Street,80,-8",
      "5,Cove Way,10,508",
      "11,Cove Way,50,508",
      "12,Cove Way,70,508",
    ]
    stdout = """
      Bay Street
        Extend the right range of block B1 to run from 2 to 60.
        The street's errors fall from 7 to 5.
        That explains 50, 60.
        Once it's repaired, with left and right as they are then:
        61 (line 2): out of range. It stands left of block B1 at (60, 0). No range has its number.
        69 (line 4): out of range. It stands left of block B2 at (110, 0). No range has its number.
        71 (line 3): out of range. It stands left of block B1 at (80, 0). No range has its number.
        91 (line 5): out of range. It stands left of block B2 at (130, 0). No range has its number.
        204 (line 8): out of range. It stands right of block B1 at (80, 0). No range has its number.

      Cove Way
        11 (line 10): out of range. It stands left of block C1 at (50, 500). No range has its number.
        12 (line 11): out of range. It stands left of block C1 at (70, 500). No range has its number.

      10 addresses: 1 correct, 2 explained by a repair, 7 to correct, 0 undecided.

      """
    expect repair(blocks, addresses) == CommandResult { exit_code: 1, stdout }
  })
}

test "each repair has a row in the CSV" with scenarios {
  with_tool(() => {
    blocks = [
      `Fir Street,F1,2,48,1,49,"0 0, 100 0"`,
      `Fir Street,F2,101,199,198,102,"100 0, 200 0"`,
    ]
    addresses = [
      "1,Fir Street,10,8",
      "3,Fir Street,30,8",
      "51,Fir Street,60,8",
      "53,Fir Street,80,8",
      "102,Fir Street,110,-8",
      "104,Fir Street,130,-8",
    ]
    stdout = """
      street,number,id,line,finding,as_drawn,block,side,nearest,belongs,out_of_order_with
      Fir Street,,,,swap sides,,F1,,,,
      Fir Street,,,,extend range,,F1,left,,1 to 53,
      Fir Street,,,,swap from and to,,F2,right,,,
      "Fir Street","1","","2","correct","wrong side","F1","left","(10 0)","F1 left",""
      "Fir Street","3","","3","correct","wrong side","F1","left","(30 0)","F1 left",""
      "Fir Street","51","","4","correct","out of range","F1","left","(60 0)","F1 left",""
      "Fir Street","53","","5","correct","out of range","F1","left","(80 0)","F1 left",""
      "Fir Street","102","","6","correct","out of order","F2","right","(110 0)","F2 right",""
      "Fir Street","104","","7","correct","out of order","F2","right","(130 0)","F2 right",""

      """
    expect repair(blocks, addresses, "--csv") == CommandResult { exit_code: 1, stdout }
  })
}

test "joined blocks that gain one each by different flips get no repair" with scenarios {
  with_tool(() => {
    blocks = [`Mill Road,M1,1,99,2,98,"100 0, 0 0"`, `Mill Road,M2,102,198,101,199,"100 0, 200 0"`]
    addresses = ["51,Mill Road,50,8", "151,Mill Road,150,8"]
    stdout = """
      Mill Road
        51 (line 2): wrong side. It stands right of block M1 at (50, 0). Its number belongs left of block M1.
        151 (line 3): wrong side. It stands left of block M2 at (150, 0). Its number belongs right of block M2.

      2 addresses: 0 correct, 0 explained by a repair, 2 to correct, 0 undecided.

      """
    expect repair(blocks, addresses) == CommandResult { exit_code: 1, stdout }
    expect read_file("fixed") == read_file("streets")
  })
}
