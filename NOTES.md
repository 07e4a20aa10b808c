# Notes

## Open questions
None.

## Rules that must always hold
1. An accepted plugin never stores outside its own region, so it can't overwrite the open drawing.
2. An accepted plugin never jumps out of its own code, or between a mask and the instruction that it protects. Nor does it start where it could reach that instruction without the mask.
3. No instruction of an accepted plugin crosses a bundle boundary.
4. The verifier decides from the plugin's bytes alone, in one pass, and trusts nothing of the rewriter's.
5. The verifier accepts everything that the rewriter produces, in both forms.
6. A plugin that behaves gives the original's result in both forms, and so does an effect that behaves when it's started.
7. A plugin that behaves up to a stray store is stopped at that very store in its strict form, with the true address. One that behaves throughout is never called stray.
8. A run with `--start` never begins at any instruction but the one that was named.
9. Every effect of a newly rewritten plugin can be started, in both forms.
10. A source gives the same plugin whichever way its lines end.
11. `--original` only ever names the instruction that was under way or due next where the message says that the run stopped.

## Other rules
- An effect is packed right after the one before it.
- The rewriter keeps a plugin's own `pad`s, so they count toward its size. It refuses its own output if that has masks, since they use r15.
- The verifier checks every byte, even one that can't be reached, apart from a `pad`'s filling. It wants whole bundles, and accepts an empty plugin. It reports only the first fault.
- A plugin has at most 16,777,184 bytes, so the last bundle of the code space is never filled. Running into the unfilled part is a trap.
- A store into a guard strip, or a load from where nothing is mapped, stops the plugin.
- A stray store through a code address is reported at an address in the rewritten code, and `--original` doesn't turn it back.
- `run` only calls a stop stray if it's at the trap of a whole check, whoever wrote that.
- `run --original FILE` compares the plugin with FILE's forms before verifying, and with `--unchecked` too. If FILE can't be rewritten, or either file is too large for the machine, it says that the plugin wasn't rewritten from FILE.
- With `--original`, a mask or a check belongs to the instruction that it protects, and added padding to the instruction after it. So the padding after the last instruction is past the end. `--max-steps` counts them all.
- The refusals of `--start` that README.md lists come after all of `run`'s others. In them, an instruction is one that `list` shows, which may be a `pad`, but not its filling or a `bytes` line. A mask is whatever the verifier took for one, such as a `set`, and none of it may be skipped, whatever the starting registers hold and whichever way a branch would go. In any plugin, a mask's `add` is an `add` of a number into r15 that comes right before `and r15, r15, 0x00ffffff` in the same bundle. A check is its whole bundle.
- `run` prints nothing unless the plugin halts with the drawing intact, and never writes the drawing's file. It has no limit on steps unless it's given one.
- Assembly text is UTF-8, and a line, and so a comment, ends with LF, CR LF or a CR alone. They may be mixed, and each counts as one in a mistake's line number.
- `--out` may not name the command's input, or a named pipe. It may be /dev/stdout, so `rewrite` prints its summary to standard error.
