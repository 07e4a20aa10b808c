// These tests run the real main on a simulated machine.
import core/isa
import server/scenarios { CommandResult, read_file, read_file_bytes, run_command, write_file }
import ./random_plugins

fn with_tool(scene: fn()) { scenarios.run(main, autostart: false, scene) }

test "assemble writes a plugin, or says which line is wrong" with scenarios {
  with_tool(() => {
    write_file("good.s", "move r1, r2\nhalt\n")
    expect run_command("assemble good.s -o good") == CommandResult {}
    expect read_file_bytes("good") is some(code) and code == [0x02, 0x12, 0x01]

    write_file("bad.s", "halt\nfly\n")
    expect run_command("assemble bad.s -o bad") == CommandResult {
      exit_code: 1,
      stderr: "fence: bad.s: line 2: there's no such instruction\n",
    }

    expect read_file_bytes("bad") is none
  })
}

test "assemble reads the lines after a comment that ends in CR alone" with scenarios {
  with_tool(() => {
    write_file(
      "cr.s",
      "; Two bangs.\rset r3, 33 ; a bang\rstore8 [r2+1], r3\r\nstore8 [r2+3], r3 ; another\nhalt\r",
    )
    expect run_command("assemble cr.s -o plugin") == CommandResult {}
    expect run_on("hello\n", "--unchecked") == CommandResult { stdout: "h!l!o\n" }
  })
}

test "a mistake's line number counts each kind of line ending once" with scenarios {
  with_tool(() => {
    write_file("bad.s", "; Mixed endings.\rhalt\r\n\njump nowhere\r")
    expect run_command("assemble bad.s -o bad")
      == CommandResult { exit_code: 1, stderr: "fence: bad.s: line 4: there's no such label\n" }
  })
}

test "list prints a plugin" with scenarios {
  with_tool(() => {
    write_file("plugin", [0x01])
    expect run_command("list plugin")
      == CommandResult { stdout: "halt                                ; 10000000\n" }
  })
}

test "rewrite writes a plugin that's accepted, or says why it can't" with scenarios {
  with_tool(() => {
    write_file("raw", assembler.assemble("store8 [r1], r2"))
    expect run_command("rewrite raw -o fenced")
      == CommandResult { stderr: "4 bytes became 1 bundle, with 1 mask added and 0 omitted\n" }
    expect run_command("verify fenced") == CommandResult { stdout: "accepted: 1 bundle\n" }

    message = "can't rewrite 10000000: this instruction uses r15, which is kept for masks"
    expect run_command("rewrite fenced -o again")
      == CommandResult { exit_code: 1, stderr: "fence: fenced: {message}\n" }
    expect read_file_bytes("again") is none
  })
}

test "verify accepts a plugin, or says where it's unsafe" with scenarios {
  with_tool(() => {
    write_file("safe", List.filled(64, 0x01))
    expect run_command("verify safe") == CommandResult { stdout: "accepted: 2 bundles\n" }

    write_file("unsafe", List.filled(32, u8(0x01)) + List.filled(32, 0x12))
    message =
      "fence: unsafe: rejected at 10000020: this store isn't masked into the plugin's data\n"
    expect run_command("verify unsafe") == CommandResult { exit_code: 1, stderr: message }
  })
}

// Assembles a plugin, and runs it on the drawing "ink".
fn run_source(source: Str, options: Str) -> CommandResult {
  write_file("plugin", assembler.assemble(source))
  write_file("drawing", "ink")
  run_command("run plugin drawing {options}")
}

fn refusal(message: Str) -> CommandResult {
  CommandResult { exit_code: 1, stderr: "fence: plugin: {message}\n" }
}

test "run prints an accepted plugin's result, and runs no other unless it's told to"
    with scenarios {
  with_tool(() => {
    expect run_source("set r2, 0x20000000\nset r3, 65\nstore8 [r2], r3\nhalt\npad 15", "")
      == CommandResult { stdout: "Ank" }

    faulty = "store8 [r0], r1\nhalt\npad 27"
    expect run_source(faulty, "")
      == refusal("rejected at 10000000: this store isn't masked into the plugin's data")
    expect run_source(faulty, "--unchecked") == refusal("it overwrote 1 byte of the open drawing")
    expect read_file("drawing") == "ink"
  })
}

test "a plugin that paints on the drawing paints on its canvas once it's rewritten" with scenarios {
  source = """
    ; It paints on the open drawing, and fills one bundle.
    set r3, 33
    store8 [r0+1], r3
    halt
    pad 21

    """

  listed = """
    set r3, 33                          ; 10000000
    add r15, r0, 1                      ; 10000006
    and r15, r15, 0x00ffffff            ; 1000000c
    or r15, r15, 0x20000000             ; 10000012
    store8 [r15], r3                    ; 10000018
    halt                                ; 1000001c
    pad 3                               ; 1000001d

    pad 21                              ; 10000020
    pad 11                              ; 10000035

    """

  with_tool(() => {
    write_file("p.s", source)
    expect run_command("assemble p.s -o plugin") == CommandResult {}
    expect run_on("hello\n", "--unchecked") == refusal("it overwrote 1 byte of the open drawing")
    expect run_command("verify plugin")
      == refusal("rejected at 10000006: this store isn't masked into the plugin's data")

    expect run_command("rewrite plugin -o rewritten")
      == CommandResult { stderr: "32 bytes became 2 bundles, with 1 mask added and 0 omitted\n" }
    expect run_command("list rewritten") == CommandResult { stdout: listed }
    expect run_command("verify rewritten") == CommandResult { stdout: "accepted: 2 bundles\n" }
    expect run_command("run rewritten drawing") == CommandResult { stdout: "h!llo\n" }
  })
}

test "run says why a plugin stopped" with scenarios {
  (source, message) = each(
    ("pad 3", "10000003: it reached a trap"),
    ("bytes 255", "10000000: this isn't an instruction"),
    ("jump r0", "40000000: this is outside its code space"),
    ("load8 r0, [r0+3]", "10000000: it can't load from 40000003"),
    ("store8 [r13], r0", "10000000: it can't store to 21000000"),
    ("again: jump again", "10000000: it used up its 9 steps"),
  )

  with_tool(() => {
    expect run_source(source, "--unchecked --max-steps 9") == refusal("stopped at {message}")
  })
}

// The drawing's first letter picks a fault.
const four_faults = """
  load8 r3, [r0]
  set r4, 42
  call paint
  set r5, 97
  bne r3, r5, not_a
  store8 [r0+1], r4
  not_a: set r5, 98
  bne r3, r5, not_b
  store8 [r2], r4
  store8 [r2-1], r4
  not_b: set r5, 99
  bne r3, r5, not_c
  call r3
  not_c: set r5, 100
  bne r3, r5, done
  load8 r4, [r3+4]
  done: halt
  paint: store32 [r13-4], r14
  add r6, r2, r1
  store8 [r2+1], r4
  store8 [r6-2], r4
  load32 r14, [r13-4]
  jump r14
  """

// Saves the source's plugin as "raw", and a rewritten form of it as "plugin".
fn save_rewritten(source: Str, options: Str) {
  write_file("raw", assembler.assemble(source))
  expect run_command("rewrite {options} raw -o plugin").exit_code == 0
}

fn run_on(drawing: Str, options: Str = "") -> CommandResult {
  write_file("drawing", drawing)
  run_command("run plugin drawing {options}")
}

test "rewrite --strict has the same summary and refusals" with scenarios {
  with_tool(() => {
    write_file("raw", assembler.assemble("store8 [r1], r2"))
    expect run_command("rewrite --strict raw -o strict")
      == CommandResult { stderr: "4 bytes became 2 bundles, with 1 mask added and 0 omitted\n" }
    expect run_command("verify strict") == CommandResult { stdout: "accepted: 2 bundles\n" }

    write_file("bad", assembler.assemble(each("bytes 255", "set r15, 1", "jump 0x10000001")))
    refused = run_command("rewrite bad -o unused")
    expect refused.exit_code == 1 and run_command("rewrite --strict bad -o unused") == refused
    expect read_file_bytes("unused") is none
  })
}

test "a strict form stops at its first stray, and says where that was aimed" with scenarios {
  with_tool(() => {
    save_rewritten(four_faults, "--strict")
    expect run_on("sound\n") == CommandResult { stdout: "s*un*\n" }
    expect run_on("apple\n") == refusal("stopped at 10000058: stray store to 40000001")
    expect run_on("berry\n") == refusal("stopped at 100000f8: stray store to 1fffffff")
    expect run_on("cocoa\n") == refusal("stopped at 10000158: stray jump to 00000063")
    expect run_on("dates\n") == refusal("stopped at 1000018c: it can't load from 00000068")
  })
}

test "an ordinary form still bends a stray store" with scenarios {
  with_tool(() => {
    save_rewritten(four_faults, "")
    expect run_on("apple\n") == CommandResult { stdout: "a*pl*\n" }
  })
}

test "--original names the instruction that stopped a run, and leaves the rest as it was"
    with scenarios {
  (form, drawing, place) = each(
    ("--strict", "apple\n", "1000001b: store8 [r0+1], r4"),
    ("--strict", "berry\n", "1000002f: store8 [r2-1], r4"),
    ("--strict", "cocoa\n", "1000003f: call r3"),
    ("--strict", "dates\n", "1000004d: load8 r4, [r3+4]"),
    ("", "dates\n", "1000004d: load8 r4, [r3+4]"),
  )

  with_tool(() => {
    save_rewritten(four_faults, form)
    expect run_on("sound\n", "--original raw") == CommandResult { stdout: "s*un*\n" }
    expect run_on(drawing, "--original raw {each("", "--unchecked")}") == CommandResult {
      exit_code: 1,
      stderr: "{run_on(drawing).stderr}in the original at {place}\n",
    }
  })
}

test "--original tells a plugin's own trap from running past its end" with scenarios {
  (source, place) = each(
    ("store8 [r2], r1\ntrap", "in the original at 10000004: trap"),
    ("store8 [r2], r1", "past the end of the original"),
    ("jump end\nhalt\nend:", "past the end of the original"),
    ("set r3, 0x10ffffe0\njump r3", "past the end of the original"),
    ("", "past the end of the original"),
  )

  with_tool(() => {
    save_rewritten(source, each("", "--strict"))
    expect run_on("ink", "--original raw").stderr.ends_with(": it reached a trap\n{place}\n")
  })
}

test "when the steps run out, --original names the instruction that's under way or due"
    with scenarios {
  // Each instruction, and how many steps it has with its padding, its check and its mask.
  (form, store_steps) = each(("", 3), ("--strict", 8))
  owners = [
    ("in the original at 10000000: pad 2", 1),
    ("in the original at 10000002: store8 [r2], r1", store_steps),
    ("in the original at 10000006: call 0x1000000b", 2),
    ("in the original at 1000000b: move r3, r1", 1),
    ("in the original at 1000000d: bne r3, r1, 0x1000000d", 2),
    ("past the end of the original", 2),
  ]

  with_tool(() => {
    save_rewritten("pad 2\nstore8 [r2], r1\ncall f\nf: move r3, r1\ng: bne r3, r1, g", form)
    var steps = 0
    for (place, count) in owners {
      for _ in 0..count {
        expect run_on("ink", "--original raw --max-steps {steps}").stderr
          .ends_with(": it used up its {steps.with_noun("step", "steps")}\n{place}\n")
        steps += 1
      }
    }
  })
}

test "--original runs nothing that wasn't rewritten from the file" with scenarios {
  options = "--original raw {each("", "--unchecked")}"
  unrelated = refusal("it wasn't rewritten from raw")
  with_tool(() => {
    save_rewritten("store8 [r2], r1\nhalt", each("", "--strict"))
    code = read_file_bytes("plugin") else panic("it was saved")

    // These differ in a pad's filling, by a bundle of traps, and by not being fenced at all.
    for changed in [
      code[..code.size - 1] + [1],
      code + List.filled(32, 0),
      assembler.assemble("store8 [r2], r1\nhalt"),
    ] {
      write_file("plugin", changed)
      expect run_on("ink", options) == unrelated
    }

    // One is another plugin, and the other can't be rewritten.
    write_file("plugin", code)
    for other in ["halt", "bytes 255"] {
      write_file("raw", assembler.assemble(other))
      expect run_on("ink", options) == unrelated
    }

    expect run_on("ink", "--original missing")
      == CommandResult { exit_code: 2, stderr: "fence: missing: no such file or folder\n" }
  })
}

// A star at the start, a bang at the end, and a faulty one.
const three_effects = """
  star: set r3, 42
  store8 [r2], r3
  halt
  bang: add r4, r2, r1
  set r3, 33
  store8 [r4-2], r3
  halt
  faulty: load8 r3, [r1]
  halt
  """

fn expect_no_start(address: Str, options: Str = "") {
  expect run_on("hello\n", "--start {address} {options}") == refusal("it can't start at {address}")
}

test "--start begins at any effect, and counts steps from there" with scenarios {
  with_tool(() => {
    save_rewritten(three_effects, "")
    expect run_command("rewrite raw -o plugin").stderr.starts_with("30 bytes became 2 bundles")
    expect run_on("hello\n", "--start 10000000") == CommandResult { stdout: "*ello\n" }
    expect run_on("hello\n", "--start 10000017") == CommandResult { stdout: "hell!\n" }
    expect run_command("run --unchecked raw drawing --start 1000000B")
      == CommandResult { stdout: "hell!\n" }

    stop = "stopped at 10000037: it can't load from 00000006"
    expect run_on("hello\n", "--start 10000037 --original raw")
      == refusal("{stop}\nin the original at 10000019: load8 r3, [r1]")
    expect run_on("hello\n", "--start 10000017 --max-steps 0")
      == refusal("stopped at 10000017: it used up its 0 steps")
    expect run_on("hello\n", "--start 10000017 --max-steps 2")
      == refusal("stopped at 10000020: it used up its 2 steps")
  })
}

test "--start runs nothing from inside an instruction, or outside the plugin" with scenarios {
  options = each("", "--unchecked", "--original raw")
  with_tool(() => {
    save_rewritten(three_effects, "")
    for address in ["10000018", "1000003d", "10000040", "0fffffff", "00000017", "ffffffff"] {
      expect_no_start(address, options)
    }

    expect run_on("ink", "--start 1000001B {options}") == refusal("it can't start at 1000001b")

    save_rewritten("", "")
    expect_no_start("10000000", options)
  })
}

test "--start goes by the listing, even in code that isn't in bundles" with scenarios {
  with_tool(() => {
    write_file("plugin", assembler.assemble("bytes 255\npad 29\nset r3, 0x01010101\nhalt\nbytes 3"))
    for address in ["10000000", "10000020", "10000025"] { expect_no_start(address, "--unchecked") }
    for address in ["10000001", "1000001e", "10000024"] {
      expect run_on("ink", "--unchecked --start {address}") == CommandResult { stdout: "ink" }
    }
  })
}

test "--start only skips a mask with --unchecked" with scenarios {
  with_tool(() => {
    save_rewritten("and r0, r0, 0xffffff\nor r0, r0, 0x20000000\nstore8 [r0], r1\nhalt", "")
    expect_no_start("10000006")
    expect_no_start("1000000c")
    expect run_on("ink", "--start 1000000c --unchecked")
      == refusal("it overwrote 1 byte of the open drawing")
  })
}

test "--start only skips the add before a mask with --unchecked" with scenarios {
  (form, add, mask) = each(("", "10000000", "10000006"), ("--strict", "10000020", "10000026"))
  with_tool(() => {
    save_rewritten("store8 [r2+3], r1\nhalt", form)
    expect_no_start(mask)
    expect run_on("hello\n", "--start {add}") == CommandResult { stdout: "hel\u{6}o\n" }
    expect run_on("hello\n", "--start {mask} --unchecked")
      == CommandResult { stdout: "\u{6}ello\n" }
  })
}

// The third follows a jump, and the fourth is faulty.
const four_effects = """
  first: store8 [r2], r1
  halt
  second: set r3, 33
  store8 [r2+1], r3
  jump done
  third: store8 [r2+2], r1
  done: halt
  fourth: jump r4
  """

test "--start begins an effect that stores near where the one before it did" with scenarios {
  with_tool(() => {
    save_rewritten("store8 [r2], r1\nhalt\nset r3, 33\nstore8 [r2+1], r3\nhalt", "")
    expect run_on("hello\n", "--start 10000011") == CommandResult { stdout: "h!llo\n" }

    save_rewritten(four_effects, "")
    expect run_command("rewrite raw -o plugin").stderr
      == "27 bytes became 4 bundles, with 4 masks added and 0 omitted\n"
    expect run_on("hello\n", "--start 10000011 --original raw")
      == CommandResult { stdout: "h!llo\n" }
    expect run_on("hello\n", "--start 1000003b") == CommandResult { stdout: "he\u{6}lo\n" }
    expect_no_start("10000026")
  })
}

// The rewriter used to share a mask across a `halt`, as this form does.
const old_form = """
  and r15, r2, 0x00ffffff
  or r15, r15, 0x20000000
  store8 [r15], r1
  halt
  move r3, r1
  halt
  store8 [r15+1], r1
  halt
  pad 7
  """

test "an old form runs, but not from an effect that shares an earlier one's mask" with scenarios {
  with_tool(() => {
    save_rewritten("store8 [r2], r1\nhalt\nmove r3, r1\nhalt\nstore8 [r2+1], r1\nhalt", "")
    expect run_on("ink", "--start 10000011") == CommandResult { stdout: "ink" }
    expect run_on("ink", "--start 10000014") == CommandResult { stdout: "i\u{3}k" }

    write_file("plugin", assembler.assemble(old_form))
    expect run_on("ink") == CommandResult { stdout: "\u{3}nk" }
    expect run_on("ink", "--start 10000011") == CommandResult { stdout: "ink" }
    expect_no_start("10000014")
    expect run_on("ink", "--original raw") == refusal("it wasn't rewritten from raw")
  })
}

test "--original names no instruction for a stop outside the code space" with scenarios {
  (source, start, stop) = each(
    ("set r3, 33\njump r4", "10000012", "00000000"),
    (four_effects, "1000006d", "00000000"),
    ("address r0, end\njump r0\nend:", "10000006", "40000000"),
  )

  (limit, cause) =
    each(("", "this is outside its code space"), ("--max-steps 1", "it used up its 1 step"))
  with_tool(() => {
    save_rewritten(source, "")
    expect run_on("hello\n", "--unchecked --start {start} --original raw {limit}")
      == refusal("stopped at {stop}: {cause}\noutside the original")
  })
}

test "--original adds no line to an overwritten drawing, however the run ended" with scenarios {
  end = each("halt", "trap", "", "load8 r3, [r1]", "jump r4", "again: jump again")
  overwrote = refusal("it overwrote 1 byte of the open drawing")
  with_tool(() => {
    save_rewritten("set r0, 0x20000000\nstore8 [r0], r1\nhalt", "")
    expect run_on("hello\n", "--unchecked --start 10000006 --original raw") == overwrote

    // With its `set` skipped, `jump r4` leaves the code space.
    save_rewritten("set r0, 0x20000000\nset r4, 0x10000000\nstore8 [r0], r1\n{end}", "")
    expect run_on("hello\n", "--unchecked --start 1000000c --original raw --max-steps 9")
      == overwrote
  })
}

test "--original adds the place where the message says that the run stopped, and nothing else" (
  seed: u32,
) with scenarios {
  // A start that skips this `set` leaves the stores aimed at the drawing.
  source = "set r0, 0x20000000\n{random_plugins.effects(seed).replace("r2", "r0")}"
  original = Original { code: assembler.assemble(source), form: :ordinary }
  code = rewriter.rewrite(original.code).code
  with_tool(() => {
    save_rewritten(source, "")
    var at = 0
    while at < layout.bundle_size and isa.decode(code[at..]) is some(instruction) {
      options = "--unchecked --start {listing.address_text(at)} --max-steps {seed % 16}"
      var expected = run_on("a longer drawing", options)
      if expected.stderr.strip_prefix("fence: plugin: stopped at ") is some(rest) {
        address = Address.read(rest[..8]) else panic("the message has an address")
        expected.stderr.add("{diagnosis.place_in(original, address.value)}\n")
      }

      expect run_on("a longer drawing", "{options} --original raw") == expected
      at += instruction.size()
    }
  })
}

test "--start begins a strict form at any effect, but never partway through a check"
    with scenarios {
  options = each("", "--unchecked")
  with_tool(() => {
    save_rewritten(three_effects, "--strict")
    expect run_on("hello\n", "--start 10000051 {options}") == CommandResult { stdout: "hell!\n" }
    for address in ["10000026", "1000002c", "10000032", "10000038", "10000039", "1000003d"] {
      expect_no_start(address, options)
    }
  })
}

test "--start only skips a check that would pass" with scenarios {
  options = each("", "--unchecked")
  with_tool(() => {
    save_rewritten("store8 [r2], r3\nhalt", "--strict")
    expect run_on("ink", "--start 10000020 {options}") == run_on("ink")

    save_rewritten("store8 [r0], r3\nhalt", "--strict")
    expect run_on("ink", "--start 10000000 {options}")
      == refusal("stopped at 10000018: stray store to 40000000")
    expect_no_start("10000020", options)
    expect run_on("ink", "--start 10000030 {options}") == CommandResult { stdout: "ink" }

    // A call has padding between its check and its mask.
    save_rewritten("call r1", "--strict")
    expect_no_start("10000020", options)
    expect_no_start("10000032", options)
  })
}

test "the other refusals come before that of --start" with scenarios {
  command =
    each("run raw drawing", "run plugin missing", "run raw drawing --unchecked --original raw")
  with_tool(() => {
    save_rewritten(three_effects, "")
    write_file("drawing", "ink")
    refused = run_command(command)
    expect refused.exit_code != 0 and run_command("{command} --start 10000001") == refused
  })
}

test "--start takes eight hex digits, and nothing else" with scenarios {
  address = each(
    "17",
    "",
    "1000017",
    "010000017",
    "0x10000017",
    "0x100017",
    "+1000017",
    "1000_017",
    "1000001g",
  )
  with_tool(() => {
    save_rewritten(three_effects, "")
    expect run_on("ink", "--start={address}").exit_code == 2
  })
}

test "a missing file or a wrong command line exits with 2" with scenarios {
  with_tool(() => {
    expect run_command("assemble x.s -o x")
      == CommandResult { exit_code: 2, stderr: "fence: x.s: no such file or folder\n" }
    expect run_command("polish x").exit_code == 2

    write_file("a.s", "halt")
    expect run_command("assemble a.s -o ./a.s").exit_code == 2
    expect read_file("a.s") == "halt"
  })
}
