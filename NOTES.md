# Notes

## Open questions
- SPEC.md confines stores and jumps, and says nothing of loads. So a plugin may read the open drawing, and anything else that's mapped. Should a plugin be kept from reading too?
- SPEC.md doesn't say what a stray store should do. Here it's bent into the plugin's own data, as a mask does, and nobody is told. A faulty plugin can spoil its own result, but not the drawing.
- Rule 6 can't hold for a plugin whose result depends on where its code is, even if its stores and jumps are all sound. `address r3, a`, `store8 [r2], r3`, `a: halt` paints another byte once it's rewritten, and one that jumps through a code address from a `set` may go elsewhere. Such a plugin is rewritten with no warning. Should the rewriter warn of any that it can spot?
- `run` prints the canvas byte for byte, since a drawing may be any file. So a plugin can send control codes to a terminal. Should they be escaped when the output is one?

## Rules that must always hold
1. An accepted plugin never stores outside its own region, so it can't overwrite the open drawing.
2. An accepted plugin never jumps out of its own code, or between a mask and the instruction that it protects.
3. No instruction of an accepted plugin crosses a bundle boundary.
4. The verifier decides from the plugin's bytes alone, in one pass, and trusts nothing of the rewriter's.
5. The verifier accepts everything that the rewriter produces.
6. A plugin that behaved itself gives the same result after it's rewritten.

## Other rules
- A plugin behaves if its stores stay in its data, and it jumps only to addresses that it got from `address` or a call. Rewriting moves code, so a plugin that computes with a code address, compares one with a number in the code space, leaves one on the canvas or writes one in a `set` is still confined, but may go elsewhere or give another result.
- The rewriter refuses code that has bytes that aren't instructions, names r15, has a target that's neither one of its instructions nor its end, or would outgrow the code space. So it refuses its own output if that has masks. It keeps a plugin's own `pad`s, so they count toward its size.
- The verifier checks every byte, even one that can't be reached, apart from a `pad`'s filling. It wants whole bundles, and accepts an empty plugin. It reports only the first fault.
- A plugin has at most 16,777,184 bytes, so the last bundle of the code space is never filled. Running into the unfilled part is a trap.
- A store into a guard strip, or a load from where nothing is mapped, stops the plugin.
- `run` prints nothing unless the plugin halts with the drawing intact, and never writes the drawing's file. It has no limit on steps unless it's given one.
- Assembly text is UTF-8, and its lines end with LF or CR LF. A CR alone doesn't end a line, or a comment.
- `--out` may not name the command's input, or a named pipe. It may be /dev/stdout, so `rewrite` prints its summary to standard error.
