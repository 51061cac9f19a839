// What the commands print on standard error.
import io
import printf

// A message never has a key in it, since it may end up in a log that no erasure reaches. It may
// have the name of someone else's file, which mustn't be able to start a line of that log.
pub fn print(message: Str) {
  io.print_error("erasure: {printf.replace_control_chars(message)}")
}

pub fn warn(warning: Str) { print("warning: {warning}") }

// What went wrong as one command changed the store. Warnings are held until the store is closed,
// and none is printed if another of the command's warnings, or its failure, already has it.
pub type Warnings { pub readonly held: List<Text> = [], printed: List<Text> = [] }

pub fn Warnings.new() -> Warnings { Warnings {} }

pub fn Warnings.hold(edit self, warnings: [Text]) { @held.extend(warnings) }

pub fn Warnings.print_held(edit self) {
  for warning in replace(edit @held, []) {
    if @printed.any(earlier => earlier.contains(warning)) { continue }
    warn(warning)
    @printed.push(warning)
  }
}

// Prints the failure that ends the command, after the warnings that it doesn't repeat.
pub fn Warnings.print_with_failure(edit self, failure: Str) {
  @held.retain(warning => not failure.contains(warning))
  @print_held()
  print(failure)
}
