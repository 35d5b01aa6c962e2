// Which lines are said to be backward, without --repair.
import server/scenarios { CommandResult, run_command }
import ../main { run_on, with_tool }

test "--as-drawn lists what a reversal would have explained" with scenarios {
  with_tool(() => {
    output = run_command("--as-drawn streets addresses").stdout
    expect output.starts_with("Elm Avenue\n  1 (line 11): wrong side. It stands right of block E1")
    expect output.ends_with("8 correct, 0 explained by a reversal, 10 to correct, 1 undecided.\n")
  })
}

test "a backward road with one house to a block is reversed" with scenarios {
  with_tool(() => {
    blocks = [
      `Mill Road,M1,1,99,2,98,"100 0, 0 0"`,
      `Mill Road,M2,101,199,102,198,"200 0, 100 0"`,
      `Mill Road,M3,201,299,202,298,"300 0, 200 0"`,
    ]
    addresses = ["51,Mill Road,50,8", "152,Mill Road,150,-8", "251,Mill Road,250,8"]
    stdout = """
      Mill Road
        Reverse the lines of blocks M1, M2, M3. The street's errors fall from 3 to 0.
        That explains 51, 152, 251.

      3 addresses: 0 correct, 3 explained by a reversal, 0 to correct, 0 undecided.

      """
    expect run_on(blocks, addresses) == CommandResult { exit_code: 1, stdout }
  })
}

test "two unrelated strays get no line reversed" with scenarios {
  with_tool(() => {
    blocks = [
      `Mill Road,M1,1,99,2,98,"0 0, 100 0"`,
      `Mill Road,M2,101,199,102,198,"100 0, 200 0"`,
      `Mill Road,M3,201,299,202,298,"200 0, 300 0"`,
    ]
    addresses = [
      "51,Mill Road,50,-8",
      "121,Mill Road,120,8",
      "152,Mill Road,150,-8",
      "252,Mill Road,250,8",
    ]
    stdout = """
      Mill Road
        51 (line 2): wrong side. It stands right of block M1 at (50, 0). Its number belongs left of block M1.
        252 (line 5): wrong side. It stands left of block M3 at (250, 0). Its number belongs right of block M3.

      4 addresses: 2 correct, 0 explained by a reversal, 2 to correct, 0 undecided.

      """
    expect run_on(blocks, addresses) == CommandResult { exit_code: 1, stdout }
  })
}

test "a stray isn't taken into the reversal of a block elsewhere" with scenarios {
  with_tool(() => {
    blocks = [
      `Mill Road,M1,1,99,2,98,"100 0, 0 0"`,
      `Mill Road,M2,101,199,102,198,"100 0, 200 0"`,
      `Mill Road,M3,201,299,202,298,"200 0, 300 0"`,
    ]
    addresses = [
      "21,Mill Road,20,8",
      "52,Mill Road,50,-8",
      "151,Mill Road,150,8",
      "252,Mill Road,250,8",
    ]
    stdout = """
      Mill Road
        Reverse the line of block M1. The street's errors fall from 3 to 1.
        That explains 21, 52.
        Once it's reversed, with left and right as they are then:
        252 (line 5): wrong side. It stands left of block M3 at (250, 0). Its number belongs right of block M3.

      4 addresses: 1 correct, 2 explained by a reversal, 1 to correct, 0 undecided.

      """
    expect run_on(blocks, addresses) == CommandResult { exit_code: 1, stdout }
  })
}

test "strays on blocks that nearly meet get no line reversed" with scenarios {
  with_tool(() => {
    blocks = [`Mill Road,M1,1,99,2,98,"0 0, 100 0"`, `Mill Road,M2,101,199,102,198,"101 0, 200 0"`]
    addresses = ["51,Mill Road,50,-8", "152,Mill Road,150,8"]
    stdout = """
      street,number,id,line,finding,as_drawn,block,side,nearest,belongs,out_of_order_with
      "Mill Road","51","","2","wrong side","wrong side","M1","right","(50 0)","M1 left",""
      "Mill Road","152","","3","wrong side","wrong side","M2","left","(150 0)","M2 right",""

      """
    expect run_on(blocks, addresses, "--csv") == CommandResult { exit_code: 1, stdout }
  })
}

test "a reversal can uncover a house that only looked right" with scenarios {
  with_tool(() => {
    blocks = [`Elm Avenue,E1,1,49,2,48,"100 0, 0 0"`]
    addresses = [
      "1,Elm Avenue,10,8", "3,Elm Avenue,30,8", "2,Elm Avenue,10,-8", "4,Elm Avenue,30,-8",
      "6,Elm Avenue,50,8",
    ]
    stdout = """
      Elm Avenue
        Reverse the line of block E1. The street's errors fall from 4 to 1.
        That explains 1, 2, 3, 4.
        Once it's reversed, with left and right as they are then:
        6 (line 6): wrong side. It stands left of block E1 at (50, 0). Its number belongs right of block E1. The backward line was hiding this.

      5 addresses: 0 correct, 4 explained by a reversal, 1 to correct, 0 undecided.

      """
    expect run_on(blocks, addresses) == CommandResult { exit_code: 1, stdout }
  })
}
