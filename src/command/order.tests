// Which houses are listed as out of order.
import server/scenarios { CommandResult }
import ../main { run_on, with_tool }

test "a misplaced building's units are listed, and its neighbors pass" with scenarios {
  with_tool(() => {
    ran = run_on(
      [`Oak Street,O1,1,99,2,98,"0 0, 100 0"`],
      [
        "91A,Oak Street,10,8",
        "91B,Oak Street,20,8",
        "91C,Oak Street,30,8",
        "1,Oak Street,40,8",
        "3,Oak Street,50,8",
      ],
    )
    stdout = """
      Oak Street
        91A (line 2): out of order. It stands left of block O1 at (10, 0). It and 3 stand in the wrong order.
        91B (line 3): out of order. It stands left of block O1 at (20, 0). It and 3 stand in the wrong order.
        91C (line 4): out of order. It stands left of block O1 at (30, 0). It and 3 stand in the wrong order.

      5 addresses: 2 correct, 0 explained by a reversal, 3 to correct, 0 undecided.

      """
    expect ran == CommandResult { exit_code: 1, stdout }
  })
}

test "a building and a neighbor that have swapped are both listed" with scenarios {
  with_tool(() => {
    ran = run_on(
      [`Oak Street,O1,99,1,98,2,"0 0, 100 0"`],
      [
        "90,Oak Street,10,-8",
        "40A,Oak Street,20,-8",
        "40B,Oak Street,30,-8",
        "60,Oak Street,40,-8",
        "10,Oak Street,50,-8",
      ],
    )
    stdout = """
      Oak Street
        40A (line 3): out of order. It stands right of block O1 at (20, 0). It and 60 stand in the wrong order.
        40B (line 4): out of order. It stands right of block O1 at (30, 0). It and 60 stand in the wrong order.
        60 (line 5): out of order. It stands right of block O1 at (40, 0). It and 40 stand in the wrong order.

      5 addresses: 2 correct, 0 explained by a reversal, 3 to correct, 0 undecided.

      """
    expect ran == CommandResult { exit_code: 1, stdout }
  })
}

test "a stray unit is listed without the neighbor that it passed" with scenarios {
  with_tool(() => {
    ran = run_on(
      [`Oak Street,O1,1,99,2,98,"0 0, 100 0"`],
      [
        "1,Oak Street,10,8",
        "5A,Oak Street,20,8",
        "3,Oak Street,30,8",
        "5B,Oak Street,40,8",
        "7,Oak Street,50,8",
      ],
    )
    stdout = """
      Oak Street
        5A (line 3): out of order. It stands left of block O1 at (20, 0). It and 3 stand in the wrong order.

      5 addresses: 4 correct, 0 explained by a reversal, 1 to correct, 0 undecided.

      """
    expect ran == CommandResult { exit_code: 1, stdout }
  })
}
