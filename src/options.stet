// The command line. The comments on these types are the text of --help.
import cli

// Applies a district's schedule changes to its online classrooms.
pub data Options { command: Command }

pub type Command =
  | plan(export: cli.File, Preview)  // show what would change, and change nothing
  | apply(export: cli.File, Apply)   // make the changes

pub data Preview {
  report: cli.File?,   // also show who would get the marks that are saved there
  skip_unknown: Bool,  // skip rows whose student or section the service doesn't know
}

pub data Apply {
  report: cli.File,  // for saved marks and teachers' lists; use the same folder all term
  max_drops: DropLimit = usual_max_drops,  // refuse a plan with more drops than this
  skip_unknown: Bool,  // skip rows whose student or section the service doesn't know
}

pub type DropLimit = Int where it >= 0, "must be a whole number from 0 up"

// An export that was cut short looks like a great many drops.
pub const usual_max_drops = 25

pub Options is cli.Cli { command as "COMMAND" }
pub Preview is cli.Cli { report as "--report FOLDER" }
pub Apply is cli.Cli { report as "--report FOLDER", max_drops as "--max-drops N" }
