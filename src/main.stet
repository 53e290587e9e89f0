// stocking [--advise] TANK SPECIES PROPOSAL
//
// Reads the three files, asks the library for a verdict, and for advice if it's wanted, and prints.
import cli
import io
import system
import ../advice { Advice }
import ../formats { FormatError }
import ../plans { ProposalError, Request }
import ../report
import ../rules { Tank }
import ../species { SpeciesTable }
import ../stocking { Verdict }

// Checks whether the proposed fish can share a tank. Exits with 0 if they can, and 1 if they can't.
data Options {
  tank: cli.File,      // the tank, as JSON
  species: cli.File,   // the species table, as CSV
  proposal: cli.File,  // the species and head counts wanted, as CSV

  // after a rejection, show the nearest plan that passes, for up to 20 species,
  // keeping the fish that the proposal's column "owned" says are in the tank
  advise: Bool,
}

Options is cli.Cli { tank as "TANK", species as "SPECIES", proposal as "PROPOSAL" }

// The ways that a run can end with no verdict. Each holds the message for the user.
type Failure = bad_input(Text) | output_lost(Text)

fn mistake_in(file: cli.File, message: Str) -> Failure { :bad_input("{file.path()}: {message}") }

fn load<T: Owned>(file: cli.File, parse: fn(Str) -> T fails FormatError) -> T {
  // An error from io already names the file.
  text = io.read_text(file.path()) catch e { fail Failure.bad_input(e.unquoted()) }
  parse(text) catch e { fail mistake_in(file, "{e}") }
}

fn load_proposal(
  file: cli.File,
  parse: fn(Str) -> List<Request> fails FormatError,
) -> List<Request> {
  proposal = load(file, parse)
  if proposal.is_empty() {
    fail mistake_in(file, "there are no fish (put each species on its own line, under the header)")
  }

  proposal
}

// Reads the proposal, and returns its verdict and any advice. Only advice reads the column `owned`.
fn answer_proposal(options: Options, tank: Tank, known: SpeciesTable) -> (Verdict, Advice?) {
  if options.advise {
    proposal = load_proposal(options.proposal, formats.read_proposal_with_owned)
    (stocking.check(tank, known, proposal), advice.advise(tank, known, proposal))
  } else {
    proposal = load_proposal(options.proposal, formats.read_proposal)
    (stocking.check(tank, known, proposal), none)
  }
}

// Returns true if the plan passes.
fn run(options: Options) -> Bool {
  // What's printed and what's returned are both the library's verdict on the three files. Nothing
  // follows it but the library's advice on the same files, if that's wanted and there is any.
  claim if succeeds {
    any stocking.check(tank, known, proposal) returned verdict {
      (formats.read_tank returned tank)
        and (last formats.read_species returned read and identical(read, known))
        and result == (verdict is :accepted(_))
        and if options.advise {
          (formats.read_proposal_with_owned returned proposal)
            and advice.advise(tank, known, proposal) returns offered
            and io.printed()
              == report.describe(tank, verdict).bytes
                + if offered is some(given) {
                  "\n".bytes + report.describe_advice(given).bytes
                } else {
                  []
                }
        } else {
          (formats.read_proposal returned proposal)
            and io.printed() == report.describe(tank, verdict).bytes
        }
    }
  }

  // A customer is never told that an empty list of fish can share the tank.
  claim before report.describe(_, verdict) {
    if verdict is :accepted(pass) { not pass.groups.is_empty() }
  }

  tank = load(options.tank, formats.read_tank)
  known = load(options.species, formats.read_species)
  (verdict, offered) = answer_proposal(options, tank, known) catch ProposalError(e) {
    fail mistake_in(options.proposal, "{e}")
  }

  var text = report.describe(tank, verdict)
  if offered is some(given) { text += "\n" + report.describe_advice(given) }
  io.with_stdout(add => add(text)) catch e {
    fail Failure.output_lost("the output is incomplete: {e}")
  }

  verdict is :accepted(_)
}

fn report_error(exit_code: u8, message: Str) -> u8 {
  io.report(exit_code, "stocking: {system.unquoted_line(message)}")
}

fn main() -> u8 {
  // Only `run` gives a verdict, and it's always asked for one on the command line's files.
  claim cli.read called
  claim after cli.read<Options>(_) returned given { run(given) called }
  claim run.calls.size <= 1
  claim never uses Console except [run, cli.read, cli.report]
  claim never uses Stdout except [run, cli.read, cli.report]
  claim every run(_) returned passed {
    result == if passed { 0 } else { 1 }
  }

  claim if run failed _ { result == 2 or result == 3 }

  options = cli.read<Options>("stocking") catch e { return cli.report(e) }
  passed = run(options) catch failure {
    return match failure {
      :bad_input(message) => report_error(2, message)
      :output_lost(message) => report_error(3, message)
    }
  }

  if passed { 0 } else { 1 }
}
