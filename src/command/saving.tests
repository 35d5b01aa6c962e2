// The file that --repair writes, and the files that it has to leave alone.
import sim
import server/scenarios { CommandResult, main_host, read_file, run_command, write_file }
import ../main { sample_streets, with_tool }

const faulty_streets = """
  street,block,left_from,left_to,right_from,right_to,line,surface
  Oak Street,O1,2,98,1,99,"0 0, 100 0",paved
  Oak Street,O2,101,199,102,198,"200 0, 100 0",paved
  Oak Street,O3,201,249,202,248,"200 0, 300 0",paved

  """

const fixed_streets = """
  street,block,left_from,left_to,right_from,right_to,line,surface
  Oak Street,O1,1,99,2,98,"0 0, 100 0",paved
  Oak Street,O2,101,199,102,198,"100 0, 200 0",paved
  Oak Street,O3,201,255,202,248,"200 0, 300 0",paved

  """

const oak_addresses = """
  number,street,x,y
  1,Oak Street,10,8
  3,Oak Street,30,8
  5,Oak Street,50,8
  2,Oak Street,10,-8
  4,Oak Street,30,-8
  6,Oak Street,70,8
  101,Oak Street,110,8
  103,Oak Street,130,8
  102,Oak Street,110,-8
  201,Oak Street,210,8
  251,Oak Street,260,8
  255,Oak Street,280,8

  """

fn with_faulty_streets(scene: fn()) {
  with_tool(() => {
    write_file("streets", faulty_streets)
    write_file("addresses", oak_addresses)
    scene()
  })
}

// A run with --repair makes fewer file operations than this.
const operation_limit = 40

test "--repair writes streets that leave just what the list says" with scenarios {
  with_faulty_streets(() => {
    listed = """
      Oak Street
        Swap the left and right ranges of block O1.
        Reverse the line of block O2.
        Extend the left range of block O3 to run from 201 to 255.
        The street's errors fall from 10 to 1.
        That explains 1, 2, 3, 4, 5, 101, 102, 103, 251, 255.
        Once it's repaired, with left and right as they are then:
        6 (line 7): wrong side. It stands left of block O1 at (70, 0). Its number belongs right of block O1. The faulty record was hiding this.

      12 addresses: 1 correct, 10 explained by a repair, 1 to correct, 0 undecided.

      """
    expect run_command("--repair fixed streets addresses")
      == CommandResult { exit_code: 1, stdout: listed }
    expect read_file("fixed") == fixed_streets

    remaining = """
      Oak Street
        6 (line 7): wrong side. It stands left of block O1 at (70, 0). Its number belongs right of block O1.

      12 addresses: 11 correct, 0 explained by a reversal, 1 to correct, 0 undecided.

      """
    expect run_command("--as-drawn fixed addresses")
      == CommandResult { exit_code: 1, stdout: remaining }
  })
}

test "streets that need no repair are copied, and exit with 0" with scenarios {
  with_tool(() => {
    write_file("one", "number,street,x,y\n101,oak street,10,8\n")
    stdout = "1 address: 1 correct, 0 explained by a repair, 0 to correct, 0 undecided.\n"
    expect run_command("--repair fixed streets one") == CommandResult { stdout }
    expect read_file("fixed") == sample_streets
  })
}

test "a file that exists is left alone" with scenarios {
  with_faulty_streets(() => {
    name = each("streets", "addresses", "other")
    write_file("other", "")
    before = read_file(name)
    expect run_command("--repair {name} streets {each("addresses", "missing")}")
      == CommandResult { exit_code: 2, stderr: "wrongside: {name}: it already exists\n" }
    expect read_file(name) == before
  })
}

test "bad input, or --repair with --as-drawn, writes nothing" with scenarios {
  with_faulty_streets(() => {
    rest =
      each("--as-drawn streets addresses", "streets streets", "addresses addresses", "streets x")
    ran = run_command("--repair fixed {rest}")
    expect ran.exit_code == 2 and ran.stdout == "" and ran.stderr != ""
    expect read_file("fixed") is none
  })
}

test "a file that can't be written exits with 3, and leaves nothing" with scenarios {
  with_faulty_streets(() => {
    scenarios.set_disk_fault(each(:full, :error))
    ran = run_command("--repair fixed streets addresses")
    expect ran.exit_code == 3 and ran.stdout == "" and ran.stderr.starts_with("wrongside: fixed")
    main_host().edit_disk(disk => { expect disk.files.keys() == ["streets", "addresses"] })
  })
}

test "if only the last sync fails, it exits with 3, and the whole file stays" with scenarios {
  with_faulty_streets(() => {
    scenarios.set_disk_fault(:error_after(1))
    ran = run_command("--repair fixed streets addresses")
    expect ran.exit_code == 3 and ran.stdout == "" and ran.stderr.starts_with("wrongside: fixed")
    main_host().edit_disk(disk => {
      expect disk.files.keys() == ["streets", "addresses", "fixed"]
    })

    expect read_file("fixed") == fixed_streets
  })
}

test "a kill or a power cut leaves the whole file or none" with scenarios {
  with_faulty_streets(() => {
    write_file("empty", "number,street,x,y\n")
    scenarios.check_all_or_nothing("--repair fixed streets empty")
  })
}

test "of two runs that write one file, the second is refused" with scenarios {
  with_faulty_streets(() => {
    write_file("empty", "number,street,x,y\n")
    scenarios.check_concurrent("--repair fixed streets addresses", "--repair fixed streets empty")
  })
}

test "a run that has no room leaves the file that another has just written" with scenarios {
  with_faulty_streets(() => {
    (command, operation) = ("--repair fixed streets addresses", each(1..=operation_limit))
    (_, other) = sim.pause_at_file_operation(
      operation,
      1m,
      () => run_command(command),
      _ => {
        _ = run_command(command)
        scenarios.set_disk_fault(:full, optional: true)
      },
    )

    if operation == operation_limit { expect other is none }
    expect read_file("fixed") == fixed_streets
  })
}

test "a file that appears during a run is left alone, whatever then fails" with scenarios {
  with_faulty_streets(() => {
    (command, operation) = ("--repair fixed streets addresses", each(1..=operation_limit))
    theirs = each(fixed_streets, "")
    fault: scenarios.DiskFault = each(:ok, :full, :error, :error_after(1))
    (ran, has_appeared) = sim.pause_at_file_operation(
      operation,
      1m,
      () => run_command(command),
      _ => {
        if read_file("fixed") is not none { return false }
        write_file("fixed", theirs)
        scenarios.set_disk_fault(fault, optional: true)
        true
      },
    )

    if has_appeared == true {
      expect read_file("fixed") == theirs
      expect ran.stdout == "" and ran.exit_code == if ran.stderr.contains("exists") { 2 } else { 3 }
    }
  })
}
