// What the list shows, as text and as CSV.
import csv
import server/scenarios { CommandResult, run_command, write_file }
import ../main { with_tool }

const sample_report = """
  Elm Avenue
    Reverse the line of block E1. The street's errors fall from 5 to 1.
    That explains 1, 2, 3, 4, 5.
    Once it's reversed, with left and right as they are then:
    6 (line 16): wrong side. It stands left of block E1 at (0, 200). Its number belongs right of block E1. The backward line was hiding this.

  Hairpin Road
    71 (line 19): wrong side. It stands right of block H1 at about (348.08, 10.38). Its number belongs left of block H1.

  Oak Street
    104 (line 7): wrong side. It stands left of block O1 at (40, 0). Its number belongs right of block O1.
    151 (line 5): out of order. It stands left of block O1 at (20, 0). It and 105 stand in the wrong order.
    198 (line 8): ambiguous. It stands right of block O1 at (100, 0) or right of block O2 at (100, 0). Its number belongs right of block O1.
    203 (line 9): wrong block. It stands left of block O1 at (80, 0). Its number belongs left of block O2.

  On no known street
    7 (line 20): there is no street "Ash Lane".

  19 addresses: 7 correct, 5 explained by a reversal, 6 to correct, 1 undecided.

  """

test "the sample" with scenarios {
  with_tool(() => {
    expect run_command("streets addresses") == CommandResult { exit_code: 1, stdout: sample_report }
  })
}

test "--all lists correct houses, with their sides after any reversal" with scenarios {
  with_tool(() => {
    lines = run_command("--all streets addresses").stdout.lines().map(line => "{line}")
    expect lines.count(line => line.contains(" (line ")) == 19
    expect lines.has("  50 (line 18): correct. It stands right of block H1 at (400, 0).")
    expect lines.has("  1 (line 11): correct. It stands left of block E1 at (0, 110).")
  })
}

const sample_sheet = """
  street,number,id,line,finding,as_drawn,block,side,nearest,belongs,out_of_order_with
  Elm Avenue,,,,reverse line,,E1,,,,
  Elm Avenue,1,,11,correct,wrong side,E1,left,(0 110),E1 left,
  Elm Avenue,2,,14,correct,wrong side,E1,right,(0 110),E1 right,
  Elm Avenue,3,,12,correct,wrong side,E1,left,(0 150),E1 left,
  Elm Avenue,4,,15,correct,wrong side,E1,right,(0 150),E1 right,
  Elm Avenue,5,,13,correct,wrong side,E1,left,(0 190),E1 left,
  Elm Avenue,6,,16,wrong side,correct,E1,left,(0 200),E1 right,
  Hairpin Road,71,,19,wrong side,wrong side,H1,right,(4525/13 135/13),H1 left,
  Oak Street,104,,7,wrong side,wrong side,O1,left,(40 0),O1 right,
  Oak Street,151,,5,out of order,out of order,O1,left,(20 0),O1 left,105
  Oak Street,198,,8,ambiguous,ambiguous,O1,right,(100 0),O1 right,
  Oak Street,198,,8,ambiguous,ambiguous,O2,right,(100 0),O1 right,
  Oak Street,203,,9,wrong block,wrong block,O1,left,(80 0),O2 left,
  Ash Lane,7,,20,unknown street,unknown street,,,,,

  """

test "the sample as CSV" with scenarios {
  with_tool(() => {
    // Cells are compared, since the writer quotes a whole row if it has a parenthesis or a sign.
    ran = run_command("--csv streets addresses")
    expect ran.exit_code == 1 and ran.stderr == ""
    expect csv.rows(ran.stdout, ',') == csv.rows(sample_sheet, ',')
    expect run_command("--csv --all streets addresses").stdout.lines().size == 22
  })
}

test "a name can't run as a formula" with scenarios {
  with_tool(() => {
    write_file("odd", "number,street,x,y\n1,=cmd(),0,0\n")
    expect run_command("--csv streets odd").stdout.contains("'=cmd()")
  })
}

test "ids are shown, without their control characters" with scenarios {
  with_tool(() => {
    write_file(
      "odd",
      "id,number,street,x,y\nP\u{1b}7,101A,Oak Street,10,0\nP8,999,Oak Street,10,8\n",
    )
    expect run_command("streets odd").stdout.lines()[1..3] == [
      "  101A (P\u{fffd}7, line 2): no side. It stands in line with block O1 at (10, 0).",
      "  999 (P8, line 3): out of range. It stands left of block O1 at (10, 0). No range has its number.",
    ]
  })
}

test "a number that both ranges have belongs on either side" with scenarios {
  with_tool(() => {
    streets = """
      street,block,left_from,left_to,right_from,right_to,line
      Oak Street,O1,1,100,2,98,"0 0, 100 0"
      Oak Street,O2,101,199,102,198,"100 0, 200 0"

      """
    write_file("streets", streets)
    write_file("addresses", "id,number,street,x,y\n=A1,2,Oak Street,10,8\nP2,4,Oak Street,150,8\n")
    stdout = """
      street,number,id,line,finding,as_drawn,block,side,nearest,belongs,out_of_order_with
      "Oak Street","2","'=A1","2","correct","correct","O1","left","(10 0)","O1 left or O1 right",""
      "Oak Street","4","P2","3","wrong block","wrong block","O2","left","(150 0)","O1 left or O1 right",""

      """
    expect run_command("--csv --all streets addresses") == CommandResult { exit_code: 1, stdout }
  })
}
