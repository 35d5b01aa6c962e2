// Where a house is said to stand, and when that is ambiguous.
import server/scenarios { CommandResult }
import ../main { run_on, with_tool }

test "a house at the seam of a loop is given its place once, and told why" with scenarios {
  with_tool(() => {
    blocks = [`Loop Road,L1,1,99,2,98,"0 0, 100 0, 100 100, 0 100, 0 0"`]
    stdout = """
      Loop Road
        2 (line 2): ambiguous. It stands right of block L1 at (0, 0). The line passes there more than once. Its number belongs right of block L1.

      2 addresses: 1 correct, 0 explained by a reversal, 0 to correct, 1 undecided.

      """
    expect run_on(blocks, ["2,Loop Road,-5,-5", "4,Loop Road,20,-5"])
      == CommandResult { exit_code: 1, stdout }
  })
}

test "a house at the seam of a loop has one row in the CSV" with scenarios {
  with_tool(() => {
    blocks = [`Loop Road,L1,1,99,2,98,"5000 5000, 5100 5000, 5100 5100, 5000 5100, 5000 5000"`]
    addresses = ["2,Loop Road,4995,4995", "4,Loop Road,5020,4995", "6,Loop Road,0,0"]
    stdout = """
      street,number,id,line,finding,as_drawn,block,side,nearest,belongs,out_of_order_with
      "Loop Road","2","","2","ambiguous","ambiguous","L1","right","(5000 5000)","L1 right",""
      "Loop Road","6","","4","ambiguous and too far","ambiguous and too far","L1","right","(5000 5000)","L1 right",""

      """
    expect run_on(blocks, addresses, "--within 50 --csv") == CommandResult { exit_code: 1, stdout }
  })
}

test "past the tip of a hairpin, every house is on its outer side" with scenarios {
  with_tool(() => {
    blocks = [`Hairpin Road,H1,1,99,2,98,"LINESTRING (0 0, 100 0, 0 20)"`]
    addresses = [
      "2,Hairpin Road,20,-8",
      "50,Hairpin Road,105,9",
      "51,Hairpin Road,105,0",
      "71,Hairpin Road,50,20",
    ]
    stdout = """
      Hairpin Road
        2 (line 2): correct. It stands right of block H1 at (20, 0).
        50 (line 3): correct. It stands right of block H1 at (100, 0).
        51 (line 4): wrong side. It stands right of block H1 at (100, 0). Its number belongs left of block H1.
        71 (line 5): wrong side. It stands right of block H1 at about (48.08, 10.38). Its number belongs left of block H1.

      4 addresses: 2 correct, 0 explained by a reversal, 2 to correct, 0 undecided.

      """
    expect run_on(blocks, addresses, "--all") == CommandResult { exit_code: 1, stdout }
  })
}

test "a tie inside a bend is ambiguous only with a neighbor between" with scenarios {
  with_tool(() => {
    blocks = [
      `Bend Road,B1,1,99,2,98,"0 0, 100 0, 100 100"`,
      `Turn Road,T1,1,99,2,98,"0 500, 100 500, 100 600"`,
    ]
    addresses = [
      "41,Bend Road,80,20",
      "51,Bend Road,90,5",
      "41,Turn Road,80,520",
      "21,Turn Road,50,505",
    ]
    stdout = """
      Bend Road
        41 (line 2): ambiguous. It stands left of block B1 at (80, 0) or left of block B1 at (100, 20). Its number belongs left of block B1.
        51 (line 3): correct. It stands left of block B1 at (90, 0).

      Turn Road
        21 (line 5): correct. It stands left of block T1 at (50, 500).
        41 (line 4): correct. It stands left of block T1 at (80, 500).

      4 addresses: 3 correct, 0 explained by a reversal, 0 to correct, 1 undecided.

      """
    expect run_on(blocks, addresses, "--all") == CommandResult { exit_code: 1, stdout }
  })
}
