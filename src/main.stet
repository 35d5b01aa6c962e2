// wrongside [OPTIONS] STREETS ADDRESSES
//
// Reads the two files, and prints the correction list. Only this module uses ports.
import cli
import io
import system
import ./corrections
import ./input
import ./report
import ./sheet

// Finds houses that are on the wrong side of their street, out of order or on the wrong block.
// Exits with 0 if every address is correct, 1 if not, 2 for bad input and 3 if output was lost.
data Options {
  streets: cli.File,    // CSV of street, block, left_from, left_to, right_from, right_to, line
  addresses: cli.File,  // CSV of number, street, x, y, and optionally id
  csv: Bool,            // write the list as CSV
  all: Bool,            // list the correct addresses too
  as_drawn: Bool,       // judge the lines as they are, and suggest no reversals
}

Options is cli.Cli { streets as "STREETS", addresses as "ADDRESSES" }

data Failure { exit_code: u8, message: Text }

fn load<T: Owned>(file: cli.File, parse: fn(Str) -> T fails input.BadInput) -> T {
  text = io.read_text(file.path()) catch e { fail Failure { exit_code: 2, message: e.unquoted() } }
  parse(text) catch e {
    fail Failure { exit_code: 2, message: "{file.text()}:{e.line}: {e.message}" }
  }
}

fn run(options: Options) -> u8 {
  streets = load(options.streets, input.read_streets)
  addresses = load(options.addresses, input.read_addresses)
  list =
    corrections.compile(streets, addresses, if options.as_drawn { :nothing } else { :reversals })
  output = if options.csv { sheet.text(list, options.all) } else { report.text(list, options.all) }
  io.with_stdout(print => print(output)) catch e {
    fail Failure { exit_code: 3, message: "the output is incomplete: {e.text()}" }
  }

  if list.is_clean() { 0 } else { 1 }
}

fn main() -> u8 {
  options = cli.read<Options>("wrongside") catch e { return cli.report(e) }
  run(options) catch failure {
    io.report(failure.exit_code, "wrongside: {system.unquoted_line(failure.message)}")
  }
}
