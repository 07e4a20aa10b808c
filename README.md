# fence

Lets a studio run a borrowed plugin without letting it overwrite the open drawing. `fence` rewrites an invented machine's code so that addresses are masked into the plugin's own region before each store and indirect jump. A separate verifier then checks the bytes in one pass.

## Try it

examples/rain.s is a faulty plugin, which paints on the open drawing and not on its own canvas.

    stet build -o tmp/fence
    tmp/fence assemble examples/rain.s -o tmp/rain
    tmp/fence run --unchecked tmp/rain examples/cat.txt   # it overwrote 15 bytes of the open drawing
    tmp/fence verify tmp/rain                             # rejected
    tmp/fence rewrite tmp/rain -o tmp/rain.fenced
    tmp/fence verify tmp/rain.fenced                      # accepted: 5 bundles
    tmp/fence list tmp/rain.fenced                        # shows the mask and the padding
    tmp/fence run tmp/rain.fenced examples/cat.txt        # prints the canvas, with rain on it

examples/mirror.s is a sound one, with calls, a stack and a table. `run --max-steps N` stops a plugin that doesn't halt. The exit code is 1 if an input is refused or a run goes wrong, and 2 for a wrong command line or a file that can't be read or written.

## The machine

It has sixteen 32-bit registers and no memory protection. A plugin's file is just its code, and src/core/isa.stet has the encoding.

| Address | What's there |
|-|-|
| `0x10000000` | The plugin's code space, 16 MiB. It can't be read or written |
| `0x20000000` | The plugin's data, 16 MiB. With an empty guard strip of 64 KiB on each side, this is its *region* |
| `0x40000000` | The open drawing, which is any file of up to 8 MiB |

A plugin starts with r0 pointing to the drawing, its size in r1, r2 pointing to the *canvas*, and r13 to the end of the data, for a stack. The canvas is a copy of the drawing at the start of the data, and is printed when the plugin halts. r15 is kept for the rewriter.

| Assembly | Meaning |
|-|-|
| `set r1, 5`, `move r1, r2` | Set a register |
| `address r1, label` | Take a code address. The rewriter updates these, but not a `set` |
| `add r1, r2, r3`, `add r1, r2, 5` | Also `sub`, `mul`, `and`, `or`, `xor`, `shl` and `shr`. They wrap |
| `load8 r1, [r2+4]`, `store8 [r2-4], r1` | Also `load32` and `store32`. The offset is a signed 16-bit number |
| `beq r1, r2, label` | Also `bne`, `blt` and `bge`, which are unsigned |
| `jump label`, `jump r1`, `call label`, `call r1` | A call leaves its return address in r14 |
| `halt`, `trap`, `pad 5` | Finish, fail, or do nothing in 1 to 31 bytes |
| `label:`, `bytes 1, 0xff`, `; comment` | A label, raw bytes and a comment |

## The fence

Code is packed into aligned bundles of 32 bytes, and every jump lands on the start of one. A mask is an `and` and an `or`, in the same bundle as the instruction that it protects.

    and r15, r1, 0x00ffffff
    or r15, r15, 0x20000000
    store8 [r15], r2          ; was store8 [r1], r2
    store8 [r15+1], r3        ; was store8 [r1+1], r3, and shares the mask

The rewriter leaves a mask out if, within the bundle, the address is a safe constant, the plugin has masked it itself, or it's a constant distance from one that was just masked. The verifier (src/core/verifier.stet) uses none of the rewriter's code, and the compiler refuses an import from outside its folder. It tracks which bits of each register are known, and forgets them at each bundle's start. It checks a full 16 MiB plugin in about 30 ms.

## What's proved

These hold for any bytes that the verifier accepts, whoever made them, as src/machine.stet runs them. The claims are in src/studio.stet and src/safety.stet.

- Every store that the plugin attempts is inside its region, and the open drawing is unchanged.
- Every jump is to the start of a bundle in the plugin's code space. The plugin is just as safe from there whatever the registers hold, so no jump lands between a mask and what it protects.
- No instruction crosses a bundle boundary.

And these hold of the tools.

- The verifier accepts everything that the rewriter produces.
- The rewriter always ends, and never panics. It refuses every plugin that has bytes that aren't instructions, names r15 or has a bad target, and points to such an instruction. It takes every other plugin that fits, both before and after it's packed as src/plan.stet describes. One of up to 524,287 instructions always fits.
- The verifier's answer depends on the bytes alone. It takes each bundle once and in order, does at most 33 steps of work for each, and never panics or allocates.
- `run` only runs code that the verifier accepts, unless it's given `--unchecked`.
- Decoding an instruction undoes encoding it.

## What's only tested

- That a plugin which behaves gives the same result after it's rewritten. This is compared on generated plugins.
- Which masks the rewriter leaves out.
- That the machine does what the tables above say, and the assembler, the listing and the messages.
