// Why a run can stop early, with the message and the exit code for each.
import cli
import io
import system
import ./hands { Count }

pub const program = "glass-dice"

pub type Failure =
  | command_line(cli.Error)  // This includes --help, which exits with 0.
  | sheet_over_set
  | unloadable_set(reason: Text)
  | taken_file(name: Text)
  | no_such_die(number: Count)
  | no_dice_left
  | too_few_faces(description: Text)
  | lost_readings(io.Error)
  | lost_sheet(io.Error)
  | lost_output(io.Error)
  | lost_set(io.Error)

const shortage: u8 = 1
pub const wrong_input: u8 = 2
const failed_write: u8 = 3

// Tells the user, and returns the exit code.
pub fn Failure.report(self) -> u8 {
  match self {
    :command_line(e) if e.reason is :repeated => misuse("{e.name} can only be given once")
    :command_line(e) => cli.report(e)
    :sheet_over_set => misuse("--svg can't name the set's own file")
    :unloadable_set(reason) => {
      print_message("couldn't load the set: {reason}")
      wrong_input
    }
    :taken_file(name) =>
      stop(wrong_input, "--save would replace {name}, so load it or remove it first")
    :no_such_die(number) => stop(wrong_input, "the set has no die {number}")
    :no_dice_left => stop(wrong_input, "no dice would be left, and none are being added")
    :too_few_faces(description) => stop(shortage, system.unquoted_line(description))
    :lost_readings(e) => stop(wrong_input, "couldn't read the readings: {e}")
    :lost_sheet(e) => stop(failed_write, "couldn't save the sheet: {e}")
    :lost_output(e) => stop(failed_write, "the output is incomplete: {e}")
    :lost_set(e) => stop(failed_write, "couldn't save the set: {e}")
  }
}

// Writes to standard error, without quoting or shortening anything.
pub fn print_message(message: Str) { io.print_error("{program}: {message}") }

fn stop(exit_code: u8, message: LogLine) -> u8 {
  io.report(exit_code, "{system.unquoted_line(program)}: {message}")
}

fn misuse(message: LogLine) -> u8 { cli.report(cli.invalid(program, message)) }
