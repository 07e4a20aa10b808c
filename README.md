# fence

`fence` lets a cartoon studio run a borrowed effects plugin without letting a faulty one overwrite the open drawing. Plugins are code for [an invented machine](#the-machine). `fence` rewrites a plugin so that its stores and jumps stay in its own memory, by putting a *mask* before each one that could leave. A small, separate verifier checks the result before it's run.

## Try it

Build the program with `stet build -o tmp/fence`. Then assemble a plugin, rewrite it, verify it, and run it on a drawing of a cat.

    $ tmp/fence assemble examples/rain.s -o tmp/rain
    $ tmp/fence rewrite tmp/rain -o tmp/rain.fenced
    71 bytes became 5 bundles, with 1 mask added and 0 omitted
    $ tmp/fence verify tmp/rain.fenced
    accepted: 5 bundles
    $ tmp/fence run tmp/rain.fenced examples/cat.txt
       /\_/\,  ,    ,  
     ,( o.- ),  ,   _, 
      ,> ^ <______ / ),
       (  ,    ,  ' /  
        \  ______  ( , 
    ,   (_/   ,  (_/  ,

`run` prints the *canvas*, which is the plugin's own copy of the drawing. This plugin is faulty, since it aims its raindrops at the open drawing, but the mask has moved them to the canvas. examples/mirror.s is a sound plugin, with calls, a stack and a table.

## Limits

- **A plugin that computes with a code address can paint another picture.** A jump table does this. Rewriting moves the code, so such a plugin stays confined, but its *ordinary form*, which is what `rewrite` saves by default, can go elsewhere with no warning.
- **Targets are absolute.** Plugins have to be joined as sources, and not as assembled files. Editing a listing doesn't move its targets.
- **An ordinary form can stop at a sound store** that shares the mask of a stray one. The [strict form](#finding-a-fault) names the stray one.
- **`assemble` reads its whole source with no limit,** so an endless one uses up the memory.

## Commands

| Command | What it does |
|-|-|
| `assemble SOURCE -o OUT` | It turns assembly text into a plugin. |
| `rewrite PLUGIN -o OUT` | It saves the plugin's ordinary form, or with `--strict` its strict form. |
| `verify PLUGIN` | It accepts the plugin, or says where it isn't fenced in. |
| `run PLUGIN DRAWING` | It verifies the plugin, runs it and prints the canvas. |
| `list PLUGIN` | It prints each instruction with its address, including masks and padding. |

`run --max-steps N` stops a plugin that doesn't halt. `run` prints the canvas byte for byte, so a plugin can send control codes to your terminal.

The exit code is 1 if an input is refused or a run goes wrong. It's 2 for a wrong command line, or a file that can't be read or written.

## Finding a fault

The two runs in this section fail on purpose. `run --unchecked` skips the verifier, which shows what a plugin does without the fence. Only a copy of the drawing in memory is harmed.

    $ tmp/fence run --unchecked tmp/rain examples/cat.txt
    fence: tmp/rain: it overwrote 15 bytes of the open drawing

The ordinary form bends a stray store or jump, and says nothing. `rewrite --strict` saves a *strict form*, which stops at the first one, and then `run` prints no canvas.

    $ tmp/fence rewrite --strict tmp/rain -o tmp/rain.strict
    71 bytes became 7 bundles, with 1 mask added and 0 omitted
    $ tmp/fence run tmp/rain.strict examples/cat.txt --original tmp/rain
    fence: tmp/rain.strict: stopped at 10000078: stray store to 40000008
    in the original at 10000037: store8 [r0], r6

A store is *stray* if any of its bytes is outside the plugin's data. A jump or call through a register is stray if its target isn't the start of a [bundle](#the-fence) in the code space. **A wrong jump that happens to hit such a start goes unnoticed.** It may even land between a check and its store, which is then only masked. Loads aren't checked or confined, since a plugin has to read the drawing.

The last line comes from `--original FILE`, where FILE is the plugin before rewriting. Nothing runs unless the plugin is FILE's ordinary or strict form, byte for byte. Where the message says `stopped at`, the line names the instruction that was under way or due next at that address, or is `past the end of the original`. At an address outside the code space, it's `outside the original`. The message that the drawing was overwritten has no such line.

## Starting at another effect

A plugin can hold several effects. An *effect* is whatever follows a `halt`, a `trap` or a `jump` of either kind in the original. `run --start ADDRESS` begins at an instruction of the plugin that's being run, with the usual registers and canvas. ADDRESS is eight hex digits in either case, as `list` prints it.

examples/effects.s has three effects. Once it's rewritten, `list` shows the second at 10000017, and that one ends the drawing with a `!`.

    $ tmp/fence assemble examples/effects.s -o tmp/effects
    $ tmp/fence rewrite tmp/effects -o tmp/effects.fenced
    30 bytes became 2 bundles, with 2 masks added and 0 omitted
    $ tmp/fence run tmp/effects.fenced examples/cat.txt --start 10000017
       /\_/\           
      ( o.- )       _  
       > ^ <______ / ) 
       (          ' /  
        \  ______  (   
        (_/      (_/  !

`--start` works with `--unchecked` and `--original`, and `--max-steps` counts from there. Nothing runs, and the exit code is 1, if the address is in one of these places.

| Where the address is | With `--unchecked` |
|-|-|
| Inside an instruction, or outside the plugin | Still refused |
| Partway through a strict form's check | Still refused |
| Between a check and a store or jump that would be stray | Still refused |
| Between a mask and a store or jump that the run could go on to | Allowed |
| Between a mask's `add` of a store's offset and its `and` | Allowed |

Every effect of a newly rewritten plugin can be started, in both forms. It begins with any mask or check of its own.

An earlier `fence` could share a mask, or leave one out, because of the effect before. A plugin that it rewrote in that way still runs, though not from the effect that lacks its mask, and `--original` may refuse it until it's rewritten again.

## The machine

The machine has sixteen 32-bit registers and no memory protection. A plugin's file is just its code, and src/core/isa.stet has the encoding.

| Address | What's there |
|-|-|
| `0x10000000` | The plugin's code space, 16 MiB. It can't be read or written |
| `0x20000000` | The plugin's data, 16 MiB. With an empty guard strip of 64 KiB on each side, this is its *region* |
| `0x40000000` | The open drawing, which is any file of up to 8 MiB |

A plugin starts with r0 pointing to the drawing, its size in r1, r2 pointing to the *canvas*, and r13 to the end of the data, for a stack. The canvas is a copy of the drawing at the start of the data, and is printed when the plugin halts. r15 is kept for the rewriter.

| Assembly | Meaning |
|-|-|
| `set r1, 5`, `move r1, r2` | Set a register |
| `address r1, label` | Take a code address. The rewriter updates these, but not a `set` |
| `add r1, r2, r3`, `add r1, r2, 5` | Also `sub`, `mul`, `and`, `or`, `xor`, `shl` and `shr`. They wrap |
| `load8 r1, [r2+4]`, `store8 [r2-4], r1` | Also `load32` and `store32`. The offset is a signed 16-bit number |
| `beq r1, r2, label` | Also `bne`, `blt` and `bge`, which are unsigned |
| `jump label`, `jump r1`, `call label`, `call r1` | A call leaves its return address in r14 |
| `halt`, `trap`, `pad 5` | Finish, fail, or do nothing in 1 to 31 bytes |
| `label:`, `bytes 1, 0xff`, `; comment` | A label, raw bytes and a comment |

## The fence

Code is packed into aligned *bundles* of 32 bytes, and every jump lands on the start of one. A mask is an `and` and an `or`, after an `add` if a store has an offset, in the same bundle as the instruction that it protects.

    and r15, r1, 0x00ffffff
    or r15, r15, 0x20000000
    store8 [r15], r2          ; was store8 [r1], r2
    store8 [r15+1], r3        ; was store8 [r1+1], r3, and shares the mask

The rewriter leaves a mask out if, within the bundle, the plugin has set the register to a safe constant or masked it itself. A store also shares the last store's mask if it's nearby and has the same base register, even after a constant was added to that. Neither reaches past a `halt`, a `trap` or a `jump`.

The verifier (src/core/verifier.stet) uses none of the rewriter's code, and the compiler refuses an import from outside its folder. It tracks which bits of each register are known, and forgets them at each bundle's start. It checks a full 16 MiB plugin in about 30 ms.

In a strict form, each store and indirect jump gets a bundle that checks it (src/checks.stet), and then its mask. The check ends in a `trap` and a note of what it tested, and `run` knows it by those bytes. The machine and the verifier know nothing of checks. This is what each form costs.

| Measured | Original | Ordinary | Strict |
|-|-:|-:|-:|
| Bytes in rain | 71 | 160 | 224 |
| Bytes in mirror | 228 | 544 | 896 |
| Steps of mirror on the cat | 2,849 | 3,237 | 5,536 |

## What's proved

A proof covers every input, where a test only tries some. `stet prove` checks the proofs, and `stet test --scripts` runs the tests.

**An accepted plugin can't overwrite the drawing.** These hold of any plugin that the verifier accepts, whoever made it. It may be run from its first byte, or from any `--start` that's allowed without `--unchecked`.

- Every store that the plugin attempts is inside its region, and the open drawing is unchanged.
- Every jump is to the start of a bundle in the plugin's code space.
- No jump or start skips a mask that's needed. The plugin stays confined from there, whatever the registers hold.
- No instruction crosses a bundle boundary.

**A rewritten plugin is always accepted, and the rewriter only refuses one for a true reason.** These hold for both forms.

- The verifier accepts everything that the rewriter produces.
- The rewriter always finishes, and never stops with an internal error.
- It refuses every plugin that has bytes that aren't instructions, uses r15, or has a target that's neither one of its instructions nor its end. For those three, it points to a place that has the fault.
- It takes every other plugin that fits the code space, both before and after rewriting. There's always room for 524,287 instructions, or 262,143 in a strict form.
- A plugin that has no ordinary form has no strict one.

**Rewriting doesn't change the picture of a plugin that behaves.** A plugin *behaves* if it stores only in its data, and jumps through a register only when that holds a code address from `address` or a call. It may copy such an address, save it as a word, load it back, and compare it with another or with a number outside the code space, such as 0. It does nothing else with one, and leaves none on the canvas. The proofs say nothing of any other plugin's picture, or of one that never stops.

- If a plugin behaves and stops when it's run from its first byte, both forms stop for the same reason, with the same canvas. So no mask that was shared or left out made a difference to that run.
- The ordinary form then takes at most seven times as many steps, and the strict form at most twelve times.
- In both forms, no effect relies on a mask that a start there would skip, so the verifier allows that start.
- If an effect is started, and it behaves and stops, it does so for the same reason as in the original, with the same canvas.

**A strict form blames the right store.** These hold of runs from the first byte.

- A plugin that behaves up to a stray store is stopped at that very store in its strict form, which `--original` finds. The address that's found is the one that the store aimed at. If the store's base is a code address, it's where that has moved to.
- A plugin that behaves throughout is never called stray, even if it never stops.
- A plugin's own `trap` is never called stray, and nor is any stop of an ordinary form, however the plugin behaves.

**The verifier decides from the bytes alone, in one pass.**

- Its answer depends on nothing but the plugin's bytes. It never stops with an internal error, or asks for more memory.
- It takes the bundles in order, each once, and decodes each instruction once, apart from one that it's about to reject. That's a proof about decoding, so it wouldn't notice a loop that read the bytes some other way.
- An instruction that's written as bytes is read back as the same instruction.

**The commands don't accept, save or run what they shouldn't.** That they do go ahead with good input is only tested.

- `verify` only says "accepted" if the verifier accepts the whole file that it was given.
- `rewrite` only saves the rewritten form of its file, only to `--out` (or `-o`), and has done so if it succeeds.
- `run` only runs code that the verifier accepts, unless it's given `--unchecked`. No other command runs any.
- With `--original`, `run` only runs the ordinary or strict form of that file. The instruction that it finds for an address is the one whose code, check, mask or leading padding is there.
- With `--start`, `run` only begins at that address, and only if reading the plugin from its first byte finds an instruction there. Without it, `run` begins at the first byte.
- A run never starts partway through a check, or at the first instruction after a check that would have failed. With `--unchecked`, this is only tested.
- Without `--unchecked`, a run never starts where it was found to skip a mask's `add`. Finding that is only tested.
- Only four things can rule out an accepted plugin's instruction as a start: a skipped mask, a skipped `add`, a check in its bundle, or a failing check in the bundle before.

## What's only tested

- The machine does what "The machine" says, including its starting registers and which bytes are the canvas. The proofs take these and the decoder as they are.
- Each command follows its command line. For example, `--strict` picks the strict form, and `run` uses the plugin, the drawing and the `--max-steps` that it was given.
- The rewriter does leave out the masks that "The fence" lists.
- A whole run of a strict form stops at its first stray jump. The check is proved to trap on just the targets that are stray, but a plugin that makes one up doesn't behave.
- The rules for a start, other than the verifier's, never refuse an effect.
- A run from any other start that's allowed without `--unchecked` gives the original's picture, and a run with `--start` reports just the real strays.
- ADDRESS is read correctly, and every start between a failing check and its store or jump is refused.
- examples/mirror.s and the sound plugins that the tests generate behave, in the proofs' sense.
- The assembler, the listing, the messages and the exit codes are right, and so is the fault that the verifier reports.
- `run` prints the canvas, the stray and the original's instruction that it found, and `--original` only adds its line after `stopped at`.

## Finding your way in the code

src/main.stet has the command line and the files. rewriter.stet and packer.stet rewrite a plugin, studio.stet runs one, starts.stet decides where a run may start, and diagnosis.stet says what went wrong in it. NOTES.md lists the rules that any change has to keep.

In the code, `source` is assembly text, `original` is a plugin before rewriting, `rewritten` is one afterward, and `code` may be either.

The claims about the commands are in main.stet, and those about a run and its start are in studio.stet and starts.stet. safety.stet proves that accepted code is confined. The proofs about rewritten code begin with the claims in rewriter.stet, and go on in the files below. None of these is built into the program, and each builds on those before it.

| File in src/ | What it says or proves |
|-|-|
| reading.stet | Where the instructions of any code begin, and what they name |
| rewritable.stet | Which plugins the rewriter has to take |
| plan.stet | What the packer makes of one instruction. A change to the packer's output has to be made here too |
| masking.stet | That this does what the instruction did, given what hints.stet proves of a shared mask |
| check_proofs.stet | That a check traps if what it tests is stray, and otherwise changes only r15 |
| translation.stet | What the rewriter makes of a whole plugin, and where each target goes |
| conduct.stet | Which plugins behave |
| matching.stet | That an instruction which behaves can't tell that the code has moved |
| fidelity.stet | That the plugin and its rewritten copy keep in step for a whole run |
| effects.stet | That each effect skips no mask, and keeps its result |
| catching.stet | That a strict form stops at the first stray store |
| innocence.stet | That a plugin which behaves, its own trap and an ordinary form are never called stray |
