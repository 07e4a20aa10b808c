# fence

Lets a studio run a borrowed plugin without letting it overwrite the open drawing. `fence` rewrites an invented machine's code so that addresses are masked into the plugin's own region before each store and indirect jump. A separate verifier then checks the bytes in one pass.

## Try it

examples/rain.s is a faulty plugin, which paints on the open drawing and not on its own canvas.

    stet build -o tmp/fence
    tmp/fence assemble examples/rain.s -o tmp/rain
    tmp/fence run --unchecked tmp/rain examples/cat.txt   # it overwrote 15 bytes of the open drawing
    tmp/fence verify tmp/rain                             # rejected
    tmp/fence rewrite tmp/rain -o tmp/rain.fenced
    tmp/fence verify tmp/rain.fenced                      # accepted: 5 bundles
    tmp/fence list tmp/rain.fenced                        # shows the mask and the padding
    tmp/fence run tmp/rain.fenced examples/cat.txt        # prints the canvas, with rain on it
    tmp/fence rewrite --strict tmp/rain -o tmp/rain.strict
    tmp/fence run tmp/rain.strict examples/cat.txt --original tmp/rain   # says which store strayed

examples/mirror.s is a sound one, with calls, a stack and a table. `run --max-steps N` stops a plugin that doesn't halt. `run` prints the canvas byte for byte, even to a terminal, so a plugin can send control codes to that. The exit code is 1 if an input is refused or a run goes wrong, and 2 for a wrong command line or a file that can't be read or written.

## Starting at another effect

examples/effects.s has three effects, each ending in `halt`. `run --start ADDRESS` begins at an instruction of the plugin that's being run, with the usual registers and canvas. ADDRESS is eight hex digits in either case, as `list` prints it.

    tmp/fence assemble examples/effects.s -o tmp/effects
    tmp/fence rewrite tmp/effects -o tmp/effects.fenced
    tmp/fence list tmp/effects.fenced                                    # the second effect is at 10000017
    tmp/fence run tmp/effects.fenced examples/cat.txt --start 10000017   # the cat ends in a "!"
    tmp/fence run tmp/effects.fenced examples/cat.txt --start 10000018   # it can't start at 10000018

It works with `--unchecked` and `--original`, and `--max-steps` counts from there. Nothing runs, and the exit code is 1, if the address is:

- inside an instruction, or outside the plugin
- between a mask and a store or jump that the run could go on to, unless it's `--unchecked`
- between a mask's `add` of a store's offset and its `and`, unless it's `--unchecked`
- in a strict form, partway through a check, or between a check and a store or jump that would be stray

**Every effect of a newly rewritten plugin can be started, in both forms.** An effect is whatever follows a `halt`, a `trap` or a `jump` of either kind in the original, and it begins with any mask or check of its own.

An earlier `fence` could share a mask, or leave one out, because of the effect before. Only plugins that had such a mask are now rewritten to different bytes. Their old forms still run, though not from an effect that relied on it, and `--original` may refuse them until they're rewritten.

## The machine

It has sixteen 32-bit registers and no memory protection. A plugin's file is just its code, and src/core/isa.stet has the encoding.

| Address | What's there |
|-|-|
| `0x10000000` | The plugin's code space, 16 MiB. It can't be read or written |
| `0x20000000` | The plugin's data, 16 MiB. With an empty guard strip of 64 KiB on each side, this is its *region* |
| `0x40000000` | The open drawing, which is any file of up to 8 MiB |

A plugin starts with r0 pointing to the drawing, its size in r1, r2 pointing to the *canvas*, and r13 to the end of the data, for a stack. The canvas is a copy of the drawing at the start of the data, and is printed when the plugin halts. r15 is kept for the rewriter.

| Assembly | Meaning |
|-|-|
| `set r1, 5`, `move r1, r2` | Set a register |
| `address r1, label` | Take a code address. The rewriter updates these, but not a `set` |
| `add r1, r2, r3`, `add r1, r2, 5` | Also `sub`, `mul`, `and`, `or`, `xor`, `shl` and `shr`. They wrap |
| `load8 r1, [r2+4]`, `store8 [r2-4], r1` | Also `load32` and `store32`. The offset is a signed 16-bit number |
| `beq r1, r2, label` | Also `bne`, `blt` and `bge`, which are unsigned |
| `jump label`, `jump r1`, `call label`, `call r1` | A call leaves its return address in r14 |
| `halt`, `trap`, `pad 5` | Finish, fail, or do nothing in 1 to 31 bytes |
| `label:`, `bytes 1, 0xff`, `; comment` | A label, raw bytes and a comment |

## The fence

Code is packed into aligned bundles of 32 bytes, and every jump lands on the start of one. A mask is an `and` and an `or`, after an `add` if a store has an offset, in the same bundle as the instruction that it protects.

    and r15, r1, 0x00ffffff
    or r15, r15, 0x20000000
    store8 [r15], r2          ; was store8 [r1], r2
    store8 [r15+1], r3        ; was store8 [r1+1], r3, and shares the mask

The rewriter leaves a mask out if, within the bundle, the plugin has set the register to a safe constant or masked it itself. A store also shares the last store's mask if it's nearby and has the same base register, even after a constant was added to that. Neither reaches past a `halt`, a `trap` or a `jump`. The verifier (src/core/verifier.stet) uses none of the rewriter's code, and the compiler refuses an import from outside its folder. It tracks which bits of each register are known, and forgets them at each bundle's start. It checks a full 16 MiB plugin in about 30 ms.

## Finding a fault

The *ordinary form* of a plugin bends a stray store or jump, and says nothing. `rewrite --strict` saves a *strict form*, which stops at the first one. `run` then prints no canvas, and exits with 1.

    fence: tmp/rain.strict: stopped at 10000078: stray store to 40000008
    in the original at 10000037: store8 [r0], r6

A store is stray if any of its bytes is outside the plugin's data. A jump or call through a register is stray if its target isn't the start of a bundle in the code space. **A wrong jump that happens to hit such a start goes unnoticed.** It may even land between a check and its store, which is then only masked. Loads aren't checked.

The second line comes from `--original FILE`, where FILE is the plugin before rewriting. Nothing runs unless the plugin is FILE's ordinary or strict form. Where the message says `stopped at`, the line names the instruction that was under way or due next at that address, or is `past the end of the original`. At an address outside the code space, it's `outside the original`. The message that the drawing was overwritten has no second line.

Each store and indirect jump gets a bundle that checks it (src/checks.stet), and then its mask. The check ends in a `trap` and a note of what it tested, and `run` knows it by those bytes. The machine and the verifier know nothing of checks.

| Measured | Original | Ordinary | Strict |
|-|-:|-:|-:|
| Bytes in rain | 71 | 160 | 224 |
| Bytes in mirror | 228 | 544 | 896 |
| Steps of mirror on the cat | 2,849 | 3,237 | 5,536 |

## What's proved

These hold for any bytes that the verifier accepts, whoever made them, as src/machine.stet runs them from the first byte or from any `--start` that's allowed without `--unchecked`. The claims are in src/studio.stet and src/safety.stet.

- Every store that the plugin attempts is inside its region, and the open drawing is unchanged.
- Every jump is to the start of a bundle in the plugin's code space.
- No jump or start skips a mask that's needed: the plugin stays confined from there, whatever the registers hold.
- No instruction crosses a bundle boundary.

These hold of the rewriter, for both forms, and of runs from the first byte. The claims are in src/rewriter.stet, src/translation.stet and src/fidelity.stet.

- The verifier accepts everything that it produces.
- It always ends, and never panics.
- It refuses every plugin that has bytes that aren't instructions, names r15 or has a bad target. The reason that it gives is true, and for those three it points to such an instruction.
- It takes every other plugin that fits the code space, both before and after packing. There's always room for 524,287 instructions, or 262,143 in a strict form.
- A plugin that has no ordinary form has no strict one.
- A plugin that behaves and stops does so for the same reason after it's rewritten, with the same canvas, in at most seven times as many steps, or twelve times in its strict form. So in such a run, each mask that's shared or left out was redundant.

That last proof takes *behaves* from src/conduct.stet. The plugin stores only in its data, and jumps through a register only if that holds a code address from `address` or a call. It may copy such an address, save it as a word, load it back, and compare it with another or with a number outside the code space, such as 0. It does nothing else with one, and leaves none on the canvas. The proof says nothing of any other plugin's result, or of one that never stops.

These hold of each effect, in both forms. The claims are in src/effects.stet.

- It relies on no mask that a start there would skip, so the verifier allows that start.
- If it's started, and it behaves and stops, it does so for the same reason as in the original, with the same canvas.

These hold of strays, in runs from the first byte. The claims are in src/catching.stet and src/innocence.stet.

- A plugin that behaves up to a stray store is stopped at that very store in its strict form, which `--original` finds. The address that's found is the true one. If the store's base is a code address, it's where that has moved to.
- A plugin that behaves throughout is never called stray, even if it never stops.
- A plugin's own `trap` is never called stray, and nor is any stop of an ordinary form, however the plugin behaves.

And these hold of the verifier and the commands. The proofs limit what a command may accept, save or run. That it does go ahead with good input is only tested.

- The verifier's answer depends on the bytes alone, and it never panics or allocates.
- It makes one pass. It takes the bundles in order, each once, and decodes each instruction once, apart from one that it's about to reject. That's a proof about decoding, so it wouldn't notice a loop that read the bytes some other way.
- `verify` only says "accepted" if the verifier accepts the whole file that it was given. `rewrite` only saves the rewritten form of its file, only to `--out`, and has done so if it succeeds.
- `run` only runs code that the verifier accepts, unless it's given `--unchecked`. No other command runs any.
- With `--original`, `run` only runs the ordinary or strict form of that file. The instruction that it finds for an address is the one whose code, check, mask or leading padding is there.
- With `--start`, `run` only begins at that address, and only if reading the plugin from its first byte finds an instruction there. Without it, `run` begins at the first byte.
- A run never starts partway through a check, or at the first instruction after a check that would have failed. With `--unchecked`, this is only tested. The claims are in src/starts.stet and src/studio.stet.
- Without `--unchecked`, a run never starts where it was found to skip a mask's `add`. Finding that is only tested.
- Only four things can rule out an accepted plugin's instruction as a start: a skipped mask, a skipped `add`, a check in its bundle, or a failing check in the bundle before.
- Decoding an instruction undoes encoding it.

## What's only tested

- That the machine does what "The machine" says, including its starting registers and which bytes are the canvas. The proofs take these and the decoder as they are.
- That each command follows its command line, as in `--strict` picking the strict form, and that `run` uses the plugin, the drawing and the `--max-steps` that it was given.
- That the rewriter does leave out the masks that "The fence" lists.
- That a whole run stops at its first stray jump. The check is proved to trap on just the targets that are stray, but a plugin that makes one up doesn't behave.
- That `run`'s other rules for a start never refuse an effect.
- That a run from any other start that's allowed without `--unchecked` gives the original's picture, and that a run with `--start` reports just the real strays. Also how ADDRESS is read, and that every start between a failing check and its store or jump is refused.
- That examples/mirror.s and the generated plugins behave, in the proof's sense.
- The assembler, the listing, the messages, the exit codes, and which fault the verifier reports.
- That `run` prints what it found: the canvas, the stray and the original's instruction, and that `--original` only adds its line after `stopped at`.

## How the proofs about rewritten code are laid out

None of these files is built into the program. Each builds on those before it.

| File in src/ | What it says or proves |
|-|-|
| reading.stet | Where the instructions of any code begin, and what they name |
| rewritable.stet | Which plugins the rewriter has to take |
| plan.stet | What the packer makes of one instruction. A change to the packer's output has to be made here too |
| masking.stet | That this does what the instruction did, given what hints.stet proves of a shared mask |
| check_proofs.stet | That a check traps if what it tests is stray, and otherwise changes only r15 |
| translation.stet | What the rewriter makes of a whole plugin, and where each target goes |
| conduct.stet | Which plugins behave |
| matching.stet | That an instruction which behaves can't tell that the code has moved |
| fidelity.stet | That the plugin and its rewritten copy keep in step for a whole run |
| effects.stet | That each effect skips no mask, and keeps its result |
| catching.stet | That a strict form stops at the first stray store |
| innocence.stet | That a plugin which behaves, its own trap and an ordinary form are never called stray |
