// The command line. The comments on Options are its --help.
import cli

// Edits a ship's deck plans and direction signs. The file PLAN is made if it isn't there, and is
// saved as you work.
pub data Options {
  plan: cli.File,
  export: cli.File?,  // where the key e writes the signs' wording (default: signs.txt)
  print: Bool,        // print the signs' wording, and don't open the editor
  sample: Bool,       // start the new PLAN as a small ferry
}

Options is cli.Cli { plan as "PLAN" }
