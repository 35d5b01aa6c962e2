// The ways to run the real main on a simulated machine. The tests that use them are in command/,
// which has a file for each subject.
import server/scenarios { CommandResult, run_command, write_file }

pub const sample_streets: Str = embed "../sample/streets.csv"
const sample_addresses: Str = embed "../sample/addresses.csv"

// The machine starts with the sample, in the files "streets" and "addresses".
pub fn with_tool(scene: fn()) {
  scenarios.run(
    main,
    autostart: false,
    files: [("streets", sample_streets), ("addresses", sample_addresses)],
    scene,
  )
}

// Runs the tool on the rows of a streets file and of an addresses file, given without their
// headers.
pub fn run_on(blocks: [Str], addresses: [Str], options: Str = "") -> CommandResult {
  write_file(
    "streets",
    "street,block,left_from,left_to,right_from,right_to,line\n{blocks.join("\n")}\n",
  )
  write_file("addresses", "number,street,x,y\n{addresses.join("\n")}\n")
  run_command("{options} streets addresses")
}

// The same with --repair, which writes the file "fixed".
pub fn repair(blocks: [Str], addresses: [Str], options: Str = "") -> CommandResult {
  run_on(blocks, addresses, "{options} --repair fixed")
}
