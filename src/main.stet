// wrongside [OPTIONS] STREETS ADDRESSES
//
// Reads the two files, and prints the correction list. With --repair, it writes the corrected
// streets first. Only this module uses ports.
import cli
import io
import system
import ./advice { Scope }
import ./corrections
import ./geometry { Radius }
import ./input
import ./report
import ./rewriting
import ./sheet

// Finds houses that are on the wrong side of their street, out of order or on the wrong block.
// Exits with 0 if every address is correct, 1 if not, 2 for bad input and 3 if output was lost.
data Options {
  streets: cli.File,    // CSV of street, block, left_from, left_to, right_from, right_to, line
  addresses: cli.File,  // CSV of number, street, x, y, and optionally id
  csv: Bool,            // write the list as CSV
  all: Bool,            // list the correct addresses too
  as_drawn: Bool,       // judge the lines as they are, and suggest no reversals
  repair: cli.File?,    // repair the ranges too, and write the corrected streets to a new FILE
  within: Radius?,      // list an address as "too far" if it's over D units from its street
} where repair is none or not as_drawn, "--repair can't be used with --as-drawn"

Options is cli.Cli {
  streets as "STREETS", addresses as "ADDRESSES", repair as "--repair FILE", within as "--within D"
}

fn Options.scope(self) -> Scope {
  if @repair is not none { :repairs } else if @as_drawn { :nothing } else { :reversals }
}

data Failure { exit_code: u8, message: Text }

fn load<T: Owned>(file: cli.File, parse: fn(Str) -> T fails input.BadInput) -> T {
  text = io.read_text(file.path()) catch e { fail Failure { exit_code: 2, message: e.unquoted() } }
  parse(text) catch e {
    fail Failure { exit_code: 2, message: "{file.text()}:{e.line}: {e.message}" }
  }
}

fn write_failure(e: io.Error) -> Failure {
  Failure { exit_code: if e.reason == :exists { 2 } else { 3 }, message: e.unquoted() }
}

// Saving would refuse it too, but only after all the work.
fn refuse_existing(path: Path) {
  if io.exists(path) { fail io.error(path, :exists) }
}

fn run(options: Options) -> u8 {
  // No file is removed or changed, since another run may have written it. One may be created.
  claim never uses files except [io.read_text, io.exists, io.save_new]

  // Only --repair writes, and only a text that has been read back and checked.
  claim if options.repair is none { io.save_new never called }
  claim before io.save_new(_, bytes, _) {
    any rewriting.with_repairs returned text { text.bytes == bytes }
  }

  if options.repair is some(file) {
    refuse_existing(file.path()) catch e { fail write_failure(e) }
  }

  (streets_text, streets) = load(options.streets, text => (Text(text), input.read_streets(text)))
  addresses = load(options.addresses, input.read_addresses)
  list = corrections.compile(streets, addresses, options.scope(), options.within)
  if options.repair is some(file) {
    repaired = rewriting.with_repairs(streets_text, list.streets)
    io.save_new(file.path(), repaired) catch e { fail write_failure(e) }
  }

  output = if options.csv {
    sheet.text(list, options.all)
  } else {
    report.text(list, options.scope(), options.all)
  }

  io.with_stdout(print => print(output)) catch e {
    fail Failure { exit_code: 3, message: "the output is incomplete: {e.text()}" }
  }

  if list.is_clean() { 0 } else { 1 }
}

fn main() -> u8 {
  options = cli.read<Options>("wrongside") catch e { return cli.report(e) }
  run(options) catch failure {
    io.report(failure.exit_code, "wrongside: {system.unquoted_line(failure.message)}")
  }
}
