// These tests run the real main on a simulated machine.
import server/scenarios { CommandResult, read_file, read_file_bytes, run_command, write_file }

fn with_tool(scene: fn()) { scenarios.run(main, autostart: false, scene) }

test "assemble writes a plugin, or says which line is wrong" with scenarios {
  with_tool(() => {
    write_file("good.s", "move r1, r2\nhalt\n")
    expect run_command("assemble good.s -o good") == CommandResult {}
    expect read_file_bytes("good") is some(code) and code == [0x02, 0x12, 0x01]

    write_file("bad.s", "halt\nfly\n")
    expect run_command("assemble bad.s -o bad") == CommandResult {
      exit_code: 1,
      stderr: "fence: bad.s: line 2: there's no such instruction\n",
    }

    expect read_file_bytes("bad") is none
  })
}

test "list prints a plugin" with scenarios {
  with_tool(() => {
    write_file("plugin", [0x01])
    expect run_command("list plugin")
      == CommandResult { stdout: "halt                                ; 10000000\n" }
  })
}

test "verify accepts a plugin, or says where it's unsafe" with scenarios {
  with_tool(() => {
    write_file("safe", List.filled(64, 0x01))
    expect run_command("verify safe") == CommandResult { stdout: "accepted: 2 bundles\n" }

    write_file("unsafe", List.filled(32, u8(0x01)) + List.filled(32, 0x12))
    message =
      "fence: unsafe: rejected at 10000020: this store isn't masked into the plugin's data\n"
    expect run_command("verify unsafe") == CommandResult { exit_code: 1, stderr: message }
  })
}

test "a missing file or a wrong command line exits with 2" with scenarios {
  with_tool(() => {
    expect run_command("assemble x.s -o x")
      == CommandResult { exit_code: 2, stderr: "fence: x.s: no such file or folder\n" }
    expect run_command("polish x").exit_code == 2

    write_file("a.s", "halt")
    expect run_command("assemble a.s -o ./a.s").exit_code == 2
    expect read_file("a.s") == "halt"
  })
}
