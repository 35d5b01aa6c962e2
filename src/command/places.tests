// Where a house is said to stand, and when that is ambiguous.
import server/scenarios { CommandResult }
import ../main { run_on, with_tool }

test "a house at the seam of a loop is given its place once, and told why" with scenarios {
  with_tool(() => {
    blocks = [`Loop Road,L1,1,99,2,98,"0 0, 100 0, 100 100, 0 100, 0 0"`]
    stdout = """
      Loop Road
        2 (line 2): ambiguous. It stands right of block L1 at (0, 0). The line passes there more than once. Its number belongs right of block L1.

      2 addresses: 1 correct, 0 explained by a reversal, 0 to correct, 1 undecided.

      """
    expect run_on(blocks, ["2,Loop Road,-5,-5", "4,Loop Road,20,-5"])
      == CommandResult { exit_code: 1, stdout }
  })
}

test "a house at the seam of a loop has one row in the CSV" with scenarios {
  with_tool(() => {
    blocks = [`Loop Road,L1,1,99,2,98,"5000 5000, 5100 5000, 5100 5100, 5000 5100, 5000 5000"`]
    addresses = ["2,Loop Road,4995,4995", "4,Loop Road,5020,4995", "6,Loop Road,0,0"]
    stdout = """
      street,number,id,line,finding,as_drawn,block,side,nearest,belongs,out_of_order_with
      "Loop Road","2","","2","ambiguous","ambiguous","L1","right","(5000 5000)","L1 right",""
      "Loop Road","6","","4","ambiguous and too far","ambiguous and too far","L1","right","(5000 5000)","L1 right",""

      """
    expect run_on(blocks, addresses, "--within 50 --csv") == CommandResult { exit_code: 1, stdout }
  })
}
