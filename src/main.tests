// These tests run the real main on a simulated machine. Those of `run --original` and `run --start`
// are in main_original.tests and main_start.tests, which use the helpers at the top of this file.
import server/scenarios { CommandResult, read_file, read_file_bytes, run_command, write_file }

pub fn with_tool(scene: fn()) { scenarios.run(main, autostart: false, scene) }

// Saves the source's plugin as "plugin", without rewriting it.
pub fn save_assembled(source: Str) { write_file("plugin", assembler.assemble(source)) }

// Saves the source's plugin as "original", and a rewritten form of it as "plugin".
pub fn save_rewritten(source: Str, options: Str) {
  write_file("original", assembler.assemble(source))
  expect run_command("rewrite {options} original -o plugin").exit_code == 0
}

// Runs the file "plugin" on this drawing.
pub fn run_on(drawing: Str, options: Str = "") -> CommandResult {
  write_file("drawing", drawing)
  run_command("run plugin drawing {options}")
}

// What a command gives when it refuses the file "plugin", or its run goes wrong.
pub fn refusal(message: Str) -> CommandResult {
  CommandResult { exit_code: 1, stderr: "fence: plugin: {message}\n" }
}

// The drawing's first letter picks a fault.
pub const four_faults = """
  load8 r3, [r0]
  set r4, 42
  call paint
  set r5, 97
  bne r3, r5, not_a
  store8 [r0+1], r4
  not_a: set r5, 98
  bne r3, r5, not_b
  store8 [r2], r4
  store8 [r2-1], r4
  not_b: set r5, 99
  bne r3, r5, not_c
  call r3
  not_c: set r5, 100
  bne r3, r5, done
  load8 r4, [r3+4]
  done: halt
  paint: store32 [r13-4], r14
  add r6, r2, r1
  store8 [r2+1], r4
  store8 [r6-2], r4
  load32 r14, [r13-4]
  jump r14
  """

// The third follows a jump, and the fourth is faulty.
pub const four_effects = """
  first: store8 [r2], r1
  halt
  second: set r3, 33
  store8 [r2+1], r3
  jump done
  third: store8 [r2+2], r1
  done: halt
  fourth: jump r4
  """

test "assemble writes a plugin, or says which line is wrong" with scenarios {
  with_tool(() => {
    write_file("good.s", "move r1, r2\nhalt\n")
    expect run_command("assemble good.s -o good") == CommandResult {}
    expect read_file_bytes("good") is some(code) and code == [0x02, 0x12, 0x01]

    write_file("bad.s", "halt\nfly\n")
    expect run_command("assemble bad.s -o bad") == CommandResult {
      exit_code: 1,
      stderr: "fence: bad.s: line 2: there's no such instruction\n",
    }

    expect read_file_bytes("bad") is none
  })
}

test "assemble reads the lines after a comment that ends in CR alone" with scenarios {
  with_tool(() => {
    write_file(
      "cr.s",
      "; Two bangs.\rset r3, 33 ; a bang\rstore8 [r2+1], r3\r\nstore8 [r2+3], r3 ; another\nhalt\r",
    )
    expect run_command("assemble cr.s -o plugin") == CommandResult {}
    expect run_on("hello\n", "--unchecked") == CommandResult { stdout: "h!l!o\n" }
  })
}

test "a mistake's line number counts each kind of line ending once" with scenarios {
  with_tool(() => {
    write_file("bad.s", "; Mixed endings.\rhalt\r\n\njump nowhere\r")
    expect run_command("assemble bad.s -o bad")
      == CommandResult { exit_code: 1, stderr: "fence: bad.s: line 4: there's no such label\n" }
  })
}

test "list prints a plugin" with scenarios {
  with_tool(() => {
    write_file("plugin", [0x01])
    expect run_command("list plugin")
      == CommandResult { stdout: "halt                                ; 10000000\n" }
  })
}

test "rewrite writes a plugin that's accepted, or says why it can't" with scenarios {
  with_tool(() => {
    write_file("original", assembler.assemble("store8 [r1], r2"))
    expect run_command("rewrite original -o rewritten")
      == CommandResult { stderr: "4 bytes became 1 bundle, with 1 mask added and 0 omitted\n" }
    expect run_command("verify rewritten") == CommandResult { stdout: "accepted: 1 bundle\n" }

    message = "can't rewrite 10000000: this instruction uses r15, which is kept for masks"
    expect run_command("rewrite rewritten -o again")
      == CommandResult { exit_code: 1, stderr: "fence: rewritten: {message}\n" }
    expect read_file_bytes("again") is none
  })
}

test "verify accepts a plugin, or says where it's unsafe" with scenarios {
  with_tool(() => {
    write_file("safe", List.filled(64, 0x01))
    expect run_command("verify safe") == CommandResult { stdout: "accepted: 2 bundles\n" }

    write_file("unsafe", List.filled(32, u8(0x01)) + List.filled(32, 0x12))
    message =
      "fence: unsafe: rejected at 10000020: this store isn't masked into the plugin's data\n"
    expect run_command("verify unsafe") == CommandResult { exit_code: 1, stderr: message }
  })
}

test "run prints an accepted plugin's result, and runs no other unless it's told to"
    with scenarios {
  with_tool(() => {
    save_assembled("set r2, 0x20000000\nset r3, 65\nstore8 [r2], r3\nhalt\npad 15")
    expect run_on("ink") == CommandResult { stdout: "Ank" }

    save_assembled("store8 [r0], r1\nhalt\npad 27")
    expect run_on("ink")
      == refusal("rejected at 10000000: this store isn't masked into the plugin's data")
    expect run_on("ink", "--unchecked") == refusal("it overwrote 1 byte of the open drawing")
    expect read_file("drawing") == "ink"
  })
}

test "a plugin that paints on the drawing paints on its canvas once it's rewritten" with scenarios {
  source = """
    ; It paints on the open drawing, and fills one bundle.
    set r3, 33
    store8 [r0+1], r3
    halt
    pad 21

    """

  listed = """
    set r3, 33                          ; 10000000
    add r15, r0, 1                      ; 10000006
    and r15, r15, 0x00ffffff            ; 1000000c
    or r15, r15, 0x20000000             ; 10000012
    store8 [r15], r3                    ; 10000018
    halt                                ; 1000001c
    pad 3                               ; 1000001d

    pad 21                              ; 10000020
    pad 11                              ; 10000035

    """

  with_tool(() => {
    write_file("p.s", source)
    expect run_command("assemble p.s -o plugin") == CommandResult {}
    expect run_on("hello\n", "--unchecked") == refusal("it overwrote 1 byte of the open drawing")
    expect run_command("verify plugin")
      == refusal("rejected at 10000006: this store isn't masked into the plugin's data")

    expect run_command("rewrite plugin -o rewritten")
      == CommandResult { stderr: "32 bytes became 2 bundles, with 1 mask added and 0 omitted\n" }
    expect run_command("list rewritten") == CommandResult { stdout: listed }
    expect run_command("verify rewritten") == CommandResult { stdout: "accepted: 2 bundles\n" }
    expect run_command("run rewritten drawing") == CommandResult { stdout: "h!llo\n" }
  })
}

test "run says why a plugin stopped" with scenarios {
  (source, message) = each(
    ("pad 3", "10000003: it reached a trap"),
    ("bytes 255", "10000000: this isn't an instruction"),
    ("jump r0", "40000000: this is outside its code space"),
    ("load8 r0, [r0+3]", "10000000: it can't load from 40000003"),
    ("store8 [r13], r0", "10000000: it can't store to 21000000"),
    ("again: jump again", "10000000: it used up its 9 steps"),
  )

  with_tool(() => {
    save_assembled(source)
    expect run_on("ink", "--unchecked --max-steps 9") == refusal("stopped at {message}")
  })
}

test "rewrite --strict has the same summary and refusals" with scenarios {
  with_tool(() => {
    write_file("original", assembler.assemble("store8 [r1], r2"))
    expect run_command("rewrite --strict original -o strict")
      == CommandResult { stderr: "4 bytes became 2 bundles, with 1 mask added and 0 omitted\n" }
    expect run_command("verify strict") == CommandResult { stdout: "accepted: 2 bundles\n" }

    write_file("bad", assembler.assemble(each("bytes 255", "set r15, 1", "jump 0x10000001")))
    refused = run_command("rewrite bad -o unused")
    expect refused.exit_code == 1 and run_command("rewrite --strict bad -o unused") == refused
    expect read_file_bytes("unused") is none
  })
}

test "a strict form stops at its first stray, and says where that was aimed" with scenarios {
  with_tool(() => {
    save_rewritten(four_faults, "--strict")
    expect run_on("sound\n") == CommandResult { stdout: "s*un*\n" }
    expect run_on("apple\n") == refusal("stopped at 10000058: stray store to 40000001")
    expect run_on("berry\n") == refusal("stopped at 100000f8: stray store to 1fffffff")
    expect run_on("cocoa\n") == refusal("stopped at 10000158: stray jump to 00000063")
    expect run_on("dates\n") == refusal("stopped at 1000018c: it can't load from 00000068")
  })
}

test "an ordinary form still bends a stray store" with scenarios {
  with_tool(() => {
    save_rewritten(four_faults, "")
    expect run_on("apple\n") == CommandResult { stdout: "a*pl*\n" }
  })
}

test "a missing file or a wrong command line exits with 2" with scenarios {
  with_tool(() => {
    expect run_command("assemble x.s -o x")
      == CommandResult { exit_code: 2, stderr: "fence: x.s: no such file or folder\n" }
    expect run_command("polish x").exit_code == 2

    write_file("a.s", "halt")
    expect run_command("assemble a.s -o ./a.s").exit_code == 2
    expect read_file("a.s") == "halt"
  })
}
