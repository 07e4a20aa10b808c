// The `fence` command. Only this module reads files or prints.
must be proved

import cli
import io
import core/layout
import core/verifier
import ./assembler
import ./checks { Form }
import ./diagnosis { Original }
import ./listing
import ./machine
import ./rewriter
import ./safety
import ./starts
import ./studio
import ./translation

// A plugin is only run by `run`, and only through the call that its claim is about.
claim never uses machine.Machine.step except [run]
claim never uses machine.Machine.step except [studio.run_machine]

// A file is only written by the call that the claim on `rewrite` is about.
claim never uses files except [files.read, io.save]

// `--out` may be standard output, so a command that saves a plugin writes nothing else there.
claim never uses Stdout except [list, verify, run, cli.read, cli.report]

// Confines a plugin's stores and jumps to its own region.
type Command =
  | assemble(source: cli.File, Output)  // turn assembly text into a plugin
  | list(plugin: cli.File)              // print a plugin's instructions
  // mask a plugin's stores and jumps, and pack it into bundles
  | rewrite(plugin: cli.File, RewriteOptions)
  | verify(plugin: cli.File)  // check that a plugin is fenced in
  // verify a plugin, and run it on a drawing
  | run(plugin: cli.File, drawing: cli.File, RunOptions)

data Output {
  out: cli.File,  // where to write the plugin
}

data RewriteOptions {
  out: cli.File,  // where to write the plugin
  strict: Bool,   // stop the plugin at its first stray store or jump, and don't bend it
}

data RunOptions {
  unchecked: Bool,      // skip the verifier, to see what a faulty plugin does without the fence
  max_steps: Size?,     // stop the plugin after this many instructions
  original: cli.File?,  // the plugin before rewriting, to say where in that a run stopped
  start: Address?,      // begin at this instruction, whose address is as list prints it
}

// An address as `list` prints it, or in upper case.
data Address { value: u32 }

Address is Shown {
  fn text(self) -> Text { @value.hex(8) }
}

Address is FromText {
  misfit = "must be eight hex digits"

  fn read(text: Str) -> Address? {
    if text.size != 8 { return none }
    Address { value: try u32.of(try text.parse_digits(16)) }
  }
}

Command is cli.Cli
RunOptions is cli.Cli { start as "--start ADDRESS" }
Output is cli.Cli { out as "-o --out" }
RewriteOptions is cli.Cli { out as "-o --out" }

// The input can't be used, or the plugin didn't finish cleanly. The command exits with 1.
type Refused { message: Text }

fn assemble(source: cli.File, out: cli.File) {
  code = assembler.assemble(io.read_text(source.path())) catch assembler.Mistake(mistake) {
    fail Refused { message: "{source.text()}: {mistake}" }
  }

  save_plugin(code, source, out)
}

fn list(plugin: cli.File) {
  code = read_plugin(plugin)
  io.with_stdout(add => listing.write(code, add))
}

fn rewrite(plugin: cli.File, out: cli.File, form: Form) {
  // What's saved is what the rewriter made of the plugin's file, so the verifier accepts it.
  claim before io.save(to, saved, _) {
    to == out.path() and verifier.is_fenced(saved) and any io.read(from, _) returned original {
      from == plugin.path() and translation.is_translation(saved, original, form)
    }
  }

  claim if succeeds { io.save returned _ }

  original = read_plugin(plugin)
  rewritten = rewriter.rewrite(original, form) catch refusal {
    address = listing.address_text(refusal.offset)
    fail Refused { message: "{plugin.text()}: can't rewrite {address}: {refusal.reason.message}" }
  }

  save_plugin(rewritten.code, plugin, out)
  masks = "{rewritten.masks.added.with_noun("mask", "masks")} added and {rewritten.masks.omitted.with_commas()} omitted"
  io.print_error(
    "{original.size.with_noun("byte", "bytes")} became {bundles_text(rewritten.code)}, with {masks}"
  )
}

fn verify(plugin: cli.File) {
  // It only prints or succeeds if the verifier accepts the whole of the plugin's file.
  claim before io.write_stdout(_) {
    last io.read(from, _) returned code and from == plugin.path() and verifier.is_fenced(code)
  }

  claim if succeeds {
    last io.read(from, _) returned code and from == plugin.path() and verifier.is_fenced(code)
  }

  claim never uses Stdout except [io.write_stdout]

  code = read_plugin(plugin)
  verifier.verify(code) catch rejection { fail rejected(plugin, rejection) }
  io.write_stdout("accepted: {bundles_text(code)}\n")
}

// Prints the plugin's result. The open drawing is a copy in memory, and its file is never written.
fn run(plugin: cli.File, drawing_file: cli.File, options: RunOptions) {
  claim before studio.run_machine(code, _, _, pc) {
    options.unchecked or safety.is_fenced_from(code, pc) and not starts.skips_add(code, pc)
  }

  // It begins at the instruction that was named, or at the first byte if none was.
  claim before studio.run_machine(code, _, _, pc) {
    match options.start {
      some(named) => pc == named.value and starts.is_instruction(code, pc - layout.code_start)
      none => pc == layout.code_start
    }
  }

  // With `--original`, what's run is what the rewriter makes of that file.
  claim before studio.run_machine(rewritten, _, _, _) {
    if options.original is some(file) {
      any io.read(from, _) returned original {
        from == file.path()
          and any form: Form { translation.is_translation(rewritten, original, form) }
      }
    }
  }

  (code, original) = read_with_original(plugin, options.original)
  drawing = read_at_most(drawing_file, studio.max_drawing_size)
  max_steps: Int = options.max_steps else Int.max_value()
  start = options.start?.value
  outcome = studio.run(code, drawing, max_steps, start, options.unchecked) catch failure {
    match failure {
      verifier.Rejection(rejection) => fail rejected(plugin, rejection)
      studio.BadStart(bad) => fail Refused {
        message: "{plugin.text()}: it can't start at {bad.address.hex(8)}",
      }
    }
  }

  if diagnosis.trouble(code, original, outcome, drawing) is some(message) {
    fail Refused { message: "{plugin.text()}: {message}" }
  }

  io.with_stdout(add => add(outcome.canvas()))
}

fn rejected(plugin: cli.File, rejection: verifier.Rejection) -> Refused {
  address = listing.address_text(rejection.offset)
  Refused { message: "{plugin.text()}: rejected at {address}: {rejection.reason.message}" }
}

fn bundles_text(code: [u8]) -> Text {
  (code.size / layout.bundle_size).with_noun("bundle", "bundles")
}

fn read_plugin(plugin: cli.File) -> List<u8> { read_at_most(plugin, layout.max_code_size) }

// Reads a plugin, and any file that it's meant to have been rewritten from.
fn read_with_original(plugin: cli.File, original_file: cli.File?) -> (List<u8>, Original?) {
  file = original_file else return (read_plugin(plugin), none)

  // The rewriter neither takes nor makes a plugin that's too large for the machine, so such a file
  // is refused like any other that doesn't match. Both are read first, so that a file which can't
  // be read is always reported as that.
  contents = read_if_it_fits(plugin, layout.max_code_size)
  if read_if_it_fits(file, layout.max_code_size) is some(original)
      and contents is some(rewritten)
      and rewriter.form_of(rewritten, original) is some(form) {
    return (rewritten, Original { code: original, form })
  }

  fail Refused { message: "{plugin.text()}: it wasn't rewritten from {file.text()}" }
}

fn read_at_most(file: cli.File, max_bytes: Size) -> List<u8> {
  read_if_it_fits(file, max_bytes) else fail Refused {
    message: "{file.text()}: the machine only has room for {max_bytes.with_commas()} bytes",
  }
}

fn read_if_it_fits(file: cli.File, max_bytes: Size) -> List<u8>? {
  io.read(file.path(), max_bytes: max_bytes) catch io.Error { reason: :too_large, .. } {
    return none
  }
}

fn save_plugin(code: [u8], input: cli.File, out: cli.File) {
  if io.is_same_file(input.path(), out.path()) {
    fail cli.invalid("fence", "--out would overwrite the input")
  }

  io.save(out.path(), code)
}

fn perform(command: Command) {
  match command {
    :assemble(source, output) => assemble(source, output.out)
    :list(plugin) => list(plugin)
    :rewrite(plugin, options) =>
      rewrite(plugin, options.out, if options.strict { :strict } else { :ordinary })
    :verify(plugin) => verify(plugin)
    :run(plugin, drawing, options) => run(plugin, drawing, options)
  }
}

fn report(exit_code: u8, message: Str) -> u8 {
  io.print_error("fence: {message}")
  exit_code
}

fn main() -> u8 {
  perform(cli.read<Command>("fence")) catch failure {
    return match failure {
      Refused(refused) => report(1, refused.message)
      io.Error(e) => report(2, e.unquoted())
      cli.Error(e) => cli.report(e)
    }
  }

  0
}
