// Tests of `run --start`, through the real main.
import server/scenarios { CommandResult, run_command, write_file }
import ./main { four_effects, refusal, run_on, save_assembled, save_rewritten, with_tool }

fn expect_no_start(address: Str, options: Str = "") {
  expect run_on("hello\n", "--start {address} {options}") == refusal("it can't start at {address}")
}

// A star at the start, a bang at the end, and a faulty one.
const three_effects = """
  star: set r3, 42
  store8 [r2], r3
  halt
  bang: add r4, r2, r1
  set r3, 33
  store8 [r4-2], r3
  halt
  faulty: load8 r3, [r1]
  halt
  """

// The rewriter used to share a mask across a `halt`, as this form does.
const old_form = """
  and r15, r2, 0x00ffffff
  or r15, r15, 0x20000000
  store8 [r15], r1
  halt
  move r3, r1
  halt
  store8 [r15+1], r1
  halt
  pad 7
  """

test "--start begins at any effect, and counts steps from there" with scenarios {
  with_tool(() => {
    save_rewritten(three_effects, "")
    expect run_command("rewrite original -o plugin").stderr.starts_with("30 bytes became 2 bundles")
    expect run_on("hello\n", "--start 10000000") == CommandResult { stdout: "*ello\n" }
    expect run_on("hello\n", "--start 10000017") == CommandResult { stdout: "hell!\n" }
    expect run_command("run --unchecked original drawing --start 1000000B")
      == CommandResult { stdout: "hell!\n" }

    stop = "stopped at 10000037: it can't load from 00000006"
    expect run_on("hello\n", "--start 10000037 --original original")
      == refusal("{stop}\nin the original at 10000019: load8 r3, [r1]")
    expect run_on("hello\n", "--start 10000017 --max-steps 0")
      == refusal("stopped at 10000017: it used up its 0 steps")
    expect run_on("hello\n", "--start 10000017 --max-steps 2")
      == refusal("stopped at 10000020: it used up its 2 steps")
  })
}

test "--start runs nothing from inside an instruction, or outside the plugin" with scenarios {
  options = each("", "--unchecked", "--original original")
  with_tool(() => {
    save_rewritten(three_effects, "")
    for address in ["10000018", "1000003d", "10000040", "0fffffff", "00000017", "ffffffff"] {
      expect_no_start(address, options)
    }

    expect run_on("ink", "--start 1000001B {options}") == refusal("it can't start at 1000001b")

    save_rewritten("", "")
    expect_no_start("10000000", options)
  })
}

test "--start goes by the listing, even in code that isn't in bundles" with scenarios {
  with_tool(() => {
    save_assembled("bytes 255\npad 29\nset r3, 0x01010101\nhalt\nbytes 3")
    for address in ["10000000", "10000020", "10000025"] { expect_no_start(address, "--unchecked") }
    for address in ["10000001", "1000001e", "10000024"] {
      expect run_on("ink", "--unchecked --start {address}") == CommandResult { stdout: "ink" }
    }
  })
}

test "--start only skips a mask with --unchecked" with scenarios {
  with_tool(() => {
    save_rewritten("and r0, r0, 0xffffff\nor r0, r0, 0x20000000\nstore8 [r0], r1\nhalt", "")
    expect_no_start("10000006")
    expect_no_start("1000000c")
    expect run_on("ink", "--start 1000000c --unchecked")
      == refusal("it overwrote 1 byte of the open drawing")
  })
}

test "--start only skips the add before a mask with --unchecked" with scenarios {
  (form, add, mask) = each(("", "10000000", "10000006"), ("--strict", "10000020", "10000026"))
  with_tool(() => {
    save_rewritten("store8 [r2+3], r1\nhalt", form)
    expect_no_start(mask)
    expect run_on("hello\n", "--start {add}") == CommandResult { stdout: "hel\u{6}o\n" }
    expect run_on("hello\n", "--start {mask} --unchecked")
      == CommandResult { stdout: "\u{6}ello\n" }
  })
}

test "--start begins an effect that stores near where the one before it did" with scenarios {
  with_tool(() => {
    save_rewritten("store8 [r2], r1\nhalt\nset r3, 33\nstore8 [r2+1], r3\nhalt", "")
    expect run_on("hello\n", "--start 10000011") == CommandResult { stdout: "h!llo\n" }

    save_rewritten(four_effects, "")
    expect run_command("rewrite original -o plugin").stderr
      == "27 bytes became 4 bundles, with 4 masks added and 0 omitted\n"
    expect run_on("hello\n", "--start 10000011 --original original")
      == CommandResult { stdout: "h!llo\n" }
    expect run_on("hello\n", "--start 1000003b") == CommandResult { stdout: "he\u{6}lo\n" }
    expect_no_start("10000026")
  })
}

test "an old form runs, but not from an effect that shares an earlier one's mask" with scenarios {
  with_tool(() => {
    save_rewritten("store8 [r2], r1\nhalt\nmove r3, r1\nhalt\nstore8 [r2+1], r1\nhalt", "")
    expect run_on("ink", "--start 10000011") == CommandResult { stdout: "ink" }
    expect run_on("ink", "--start 10000014") == CommandResult { stdout: "i\u{3}k" }

    save_assembled(old_form)
    expect run_on("ink") == CommandResult { stdout: "\u{3}nk" }
    expect run_on("ink", "--start 10000011") == CommandResult { stdout: "ink" }
    expect_no_start("10000014")
    expect run_on("ink", "--original original") == refusal("it wasn't rewritten from original")
  })
}

test "--start begins a strict form at any effect, but never partway through a check"
    with scenarios {
  options = each("", "--unchecked")
  with_tool(() => {
    save_rewritten(three_effects, "--strict")
    expect run_on("hello\n", "--start 10000051 {options}") == CommandResult { stdout: "hell!\n" }
    for address in ["10000026", "1000002c", "10000032", "10000038", "10000039", "1000003d"] {
      expect_no_start(address, options)
    }
  })
}

test "--start only skips a check that would pass" with scenarios {
  options = each("", "--unchecked")
  with_tool(() => {
    save_rewritten("store8 [r2], r3\nhalt", "--strict")
    expect run_on("ink", "--start 10000020 {options}") == run_on("ink")

    save_rewritten("store8 [r0], r3\nhalt", "--strict")
    expect run_on("ink", "--start 10000000 {options}")
      == refusal("stopped at 10000018: stray store to 40000000")
    expect_no_start("10000020", options)
    expect run_on("ink", "--start 10000030 {options}") == CommandResult { stdout: "ink" }

    // A call has padding between its check and its mask.
    save_rewritten("call r1", "--strict")
    expect_no_start("10000020", options)
    expect_no_start("10000032", options)
  })
}

test "the other refusals come before that of --start" with scenarios {
  command = each(
    "run original drawing",
    "run plugin missing",
    "run original drawing --unchecked --original original",
  )
  with_tool(() => {
    save_rewritten(three_effects, "")
    write_file("drawing", "ink")
    refused = run_command(command)
    expect refused.exit_code != 0 and run_command("{command} --start 10000001") == refused
  })
}

test "--start takes eight hex digits, and nothing else" with scenarios {
  address = each(
    "17",
    "",
    "1000017",
    "010000017",
    "0x10000017",
    "0x100017",
    "+1000017",
    "1000_017",
    "1000001g",
  )
  with_tool(() => {
    save_rewritten(three_effects, "")
    expect run_on("ink", "--start={address}").exit_code == 2
  })
}
