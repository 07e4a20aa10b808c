// Tests of `run --original`, through the real main.
import core/isa
import core/layout
import server/scenarios { CommandResult, read_file_bytes, write_file }
import ./assembler
import ./diagnosis { Original }
import ./listing
import ./main { four_effects, four_faults, refusal, run_on, save_rewritten, with_tool }
import ./random_plugins
import ./rewriter

test "--original names the instruction that stopped a run, and leaves the rest as it was"
    with scenarios {
  (form, drawing, place) = each(
    ("--strict", "apple\n", "1000001b: store8 [r0+1], r4"),
    ("--strict", "berry\n", "1000002f: store8 [r2-1], r4"),
    ("--strict", "cocoa\n", "1000003f: call r3"),
    ("--strict", "dates\n", "1000004d: load8 r4, [r3+4]"),
    ("", "dates\n", "1000004d: load8 r4, [r3+4]"),
  )

  with_tool(() => {
    save_rewritten(four_faults, form)
    expect run_on("sound\n", "--original original") == CommandResult { stdout: "s*un*\n" }
    expect run_on(drawing, "--original original {each("", "--unchecked")}") == CommandResult {
      exit_code: 1,
      stderr: "{run_on(drawing).stderr}in the original at {place}\n",
    }
  })
}

test "--original tells a plugin's own trap from running past its end" with scenarios {
  (source, place) = each(
    ("store8 [r2], r1\ntrap", "in the original at 10000004: trap"),
    ("store8 [r2], r1", "past the end of the original"),
    ("jump end\nhalt\nend:", "past the end of the original"),
    ("set r3, 0x10ffffe0\njump r3", "past the end of the original"),
    ("", "past the end of the original"),
  )

  with_tool(() => {
    save_rewritten(source, each("", "--strict"))
    expect run_on("ink", "--original original").stderr.ends_with(": it reached a trap\n{place}\n")
  })
}

test "when the steps run out, --original names the instruction that's under way or due"
    with scenarios {
  // Each instruction, and how many steps it has with its padding, its check and its mask.
  (form, store_steps) = each(("", 3), ("--strict", 8))
  owners = [
    ("in the original at 10000000: pad 2", 1),
    ("in the original at 10000002: store8 [r2], r1", store_steps),
    ("in the original at 10000006: call 0x1000000b", 2),
    ("in the original at 1000000b: move r3, r1", 1),
    ("in the original at 1000000d: bne r3, r1, 0x1000000d", 2),
    ("past the end of the original", 2),
  ]

  with_tool(() => {
    save_rewritten("pad 2\nstore8 [r2], r1\ncall f\nf: move r3, r1\ng: bne r3, r1, g", form)
    var steps = 0
    for (place, count) in owners {
      for _ in 0..count {
        expect run_on("ink", "--original original --max-steps {steps}").stderr
          .ends_with(": it used up its {steps.with_noun("step", "steps")}\n{place}\n")
        steps += 1
      }
    }
  })
}

test "--original runs nothing that wasn't rewritten from the file" with scenarios {
  options = "--original original {each("", "--unchecked")}"
  unrelated = refusal("it wasn't rewritten from original")
  with_tool(() => {
    save_rewritten("store8 [r2], r1\nhalt", each("", "--strict"))
    rewritten = read_file_bytes("plugin") else panic("it was saved")

    // These differ in a pad's filling, by a bundle of traps, and by not being fenced at all.
    for changed in [
      rewritten[..rewritten.size - 1] + [1],
      rewritten + List.filled(32, 0),
      assembler.assemble("store8 [r2], r1\nhalt"),
    ] {
      write_file("plugin", changed)
      expect run_on("ink", options) == unrelated
    }

    // One is another plugin, and the other can't be rewritten.
    write_file("plugin", rewritten)
    for other in ["halt", "bytes 255"] {
      write_file("original", assembler.assemble(other))
      expect run_on("ink", options) == unrelated
    }

    expect run_on("ink", "--original missing")
      == CommandResult { exit_code: 2, stderr: "fence: missing: no such file or folder\n" }
  })
}

test "--original names no instruction for a stop outside the code space" with scenarios {
  (source, start, stop) = each(
    ("set r3, 33\njump r4", "10000012", "00000000"),
    (four_effects, "1000006d", "00000000"),
    ("address r0, end\njump r0\nend:", "10000006", "40000000"),
  )

  (limit, cause) =
    each(("", "this is outside its code space"), ("--max-steps 1", "it used up its 1 step"))
  with_tool(() => {
    save_rewritten(source, "")
    expect run_on("hello\n", "--unchecked --start {start} --original original {limit}")
      == refusal("stopped at {stop}: {cause}\noutside the original")
  })
}

test "--original adds no line to an overwritten drawing, however the run ended" with scenarios {
  end = each("halt", "trap", "", "load8 r3, [r1]", "jump r4", "again: jump again")
  overwrote = refusal("it overwrote 1 byte of the open drawing")
  with_tool(() => {
    save_rewritten("set r0, 0x20000000\nstore8 [r0], r1\nhalt", "")
    expect run_on("hello\n", "--unchecked --start 10000006 --original original") == overwrote

    // With its `set` skipped, `jump r4` leaves the code space.
    save_rewritten("set r0, 0x20000000\nset r4, 0x10000000\nstore8 [r0], r1\n{end}", "")
    expect run_on("hello\n", "--unchecked --start 1000000c --original original --max-steps 9")
      == overwrote
  })
}

test "--original adds the place where the message says that the run stopped, and nothing else" (
  seed: u32,
) with scenarios {
  // A start that skips this `set` leaves the stores aimed at the drawing.
  source = "set r0, 0x20000000\n{random_plugins.effects(seed).replace("r2", "r0")}"
  original = Original { code: assembler.assemble(source), form: :ordinary }
  rewritten = rewriter.rewrite(original.code).code
  with_tool(() => {
    save_rewritten(source, "")
    var at = 0
    while at < layout.bundle_size and isa.decode(rewritten[at..]) is some(instruction) {
      options = "--unchecked --start {listing.address_text(at)} --max-steps {seed % 16}"
      var expected = run_on("a longer drawing", options)
      if expected.stderr.strip_prefix("fence: plugin: stopped at ") is some(rest) {
        address = rest[..8].parse_digits(16) else panic("the message has an address")
        expected.stderr.add("{diagnosis.place_in(original, u32(address))}\n")
      }

      expect run_on("a longer drawing", "{options} --original original") == expected
      at += instruction.size()
    }
  })
}
