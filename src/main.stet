// The `fence` command. Only this module reads files or prints.
import cli
import io
import ./assembler
import ./layout
import ./listing
import ./verifier

// Confines a plugin's stores and jumps to its own region.
type Command =
  | assemble(source: cli.File, Output)  // turn assembly text into a plugin
  | list(plugin: cli.File)              // print a plugin's instructions
  | verify(plugin: cli.File)            // check that a plugin is fenced in

data Output {
  out: cli.File,  // where to write the plugin
}

Command is cli.Cli
Output is cli.Cli { out as "-o --out" }

// The input was read, but can't be used. The command exits with 1.
type Refused { message: Text }

fn assemble(source: cli.File, out: cli.File) {
  code = assembler.assemble(io.read_text(source.path())) catch assembler.Mistake(mistake) {
    fail Refused { message: "{source.text()}: {mistake}" }
  }

  save_plugin(code, source, out)
}

fn list(plugin: cli.File) {
  code = read_plugin(plugin)
  io.with_stdout(add => listing.write(code, add))
}

fn verify(plugin: cli.File) {
  code = read_plugin(plugin)
  verifier.verify(code) catch rejection { fail rejected(plugin, rejection) }
  Console.print("accepted: {(code.size / layout.bundle_size).with_noun("bundle", "bundles")}")
}

fn rejected(plugin: cli.File, rejection: verifier.Rejection) -> Refused {
  address = layout.code_start + rejection.offset
  Refused { message: "{plugin.text()}: rejected at {address.hex(8)}: {rejection.reason.message}" }
}

fn read_plugin(plugin: cli.File) -> List<u8> {
  io.read(
    plugin.path(),
    max_bytes: layout.max_code_size,
  ) catch io.Error { reason: :too_large, .. } {
    fail Refused { message: "{plugin.text()}: it doesn't fit in a plugin's code space" }
  }
}

fn save_plugin(code: [u8], input: cli.File, out: cli.File) {
  if io.is_same_file(input.path(), out.path()) {
    fail cli.invalid("fence", "--out would overwrite the input")
  }

  io.save(out.path(), code)
}

fn perform(command: Command) {
  match command {
    :assemble(source, output) => assemble(source, output.out)
    :list(plugin) => list(plugin)
    :verify(plugin) => verify(plugin)
  }
}

fn report(exit_code: u8, message: Str) -> u8 {
  io.print_error("fence: {message}")
  exit_code
}

fn main() -> u8 {
  perform(cli.read<Command>("fence")) catch failure {
    return match failure {
      Refused(refused) => report(1, refused.message)
      io.Error(e) => report(2, e.unquoted())
      cli.Error(e) => cli.report(e)
    }
  }

  0
}
