# Reviews

## 2027-01-08, at 26cda9c

**No bug found.**

### What I tried
- 2,000 generated plugins with two to four effects, sound and faulty, against a machine written apart from this one. Both forms were run from each effect and from other instructions. Every run that was allowed gave the right picture, stop and `--original` line, leaving aside ordinary forms that stray.
- 24,000 starts at random places in those forms, most with a bit or two changed. None of the 8,534 that ran left its fence, even with hostile registers on the other machine.
- The largest plugins, drawings and sources, and three million labels or targets. Nothing took two seconds.
- Files that are empty, cut short at each byte, replaced during runs or reached through links, an `--out` that's the input, a full output device, and each command piped into the next.
- Odd assembly text, odd values for `--start` and `--max-steps`, and README.md's sizes and step counts.

### For the owner to decide
Each of these looks deliberate or is allowed by the notes, but could hurt a user. The worst is first. A `/` separates lines of assembly, and the drawing is `hello`.

1. **An ordinary effect can be impossible to start.** This is the open question in NOTES.md. Rewrite `store8 [r2], r1 / halt / set r3, 33 / store8 [r2+1], r3 / halt`. The ticket leads one to expect `h!llo` from `--start 10000011`, the second effect. It gives `it can't start at 10000011`, with no reason, and `--unchecked` gives `it can't store to 00000001`. This hit 496 of 4,459 later effects in my plugins, whose effects are short. No strict form was refused, and `pad 31` works too.
2. **Code that counts on its own addresses paints another picture, with no warning.** `set r3, 33 / address r4, t / add r4, r4, 5 / jump r4 / t: jump a / jump b / a: store8 [r2], r3 / halt / b: store8 [r2+1], r3 / halt` is a plain jump table, and prints `h!llo` with `--unchecked`. Its ordinary form prints `!ello` and exits with 0. The strict form does report this one. But a wrong jump that hits a bundle's start gets past that too: the strict form of `set r3, 33 / set r4, 0x10000040 / jump r4 / halt` loops forever. Should `rewrite` warn of these?
3. **`--start` may skip the `add` before a mask, and the store then goes to the wrong byte.** The strict form of `set r3, 33 / store8 [r2+3], r3 / halt` has `add r15, r2, 3` at 10000040, and the mask at 10000046. Starting there overwrites the canvas's first byte and not its fourth, and exits with 0. The ordinary form does the like. It's confined, and it's the instruction that was named. But NOTES.md refuses a start without "the whole of its mask", and a reader may count the `add`, as src/plan.stet does. Should it be refused?
4. **An ordinary form can blame a sound store for an earlier stray one.** In `set r3, 33 / jump a / a: store8 [r2-1], r3 / store8 [r2], r3 / halt`, the first store is bent, and the second shares its mask. The run stops with `it can't store to 21000000`, and `--original` names `store8 [r2], r3`, which is sound. The strict form names the right one.
5. **A source whose lines end in CR alone can assemble to nothing.** If it begins with a comment, `assemble` saves an empty plugin and exits with 0, and `verify` accepts that.
6. **`--original` can name an innocent `halt`.** Rewrite `set r0, 0x20000000 / halt / store8 [r0], r1 / halt`, and run it with `--unchecked --start 10000007 --original`. It says `it overwrote 1 byte of the open drawing`, and then `in the original at 1000000b: halt`. README.md only gives that line for other stops.

### What's called proved
I made these slips in a copy, and the claims on `run` and on a rewritten plugin's result were still proved. The committed code has none of them, and README.md now says that these parts are only tested.

- `run --unchecked` starts partway through a check.
- `run --original` refuses every strict form.
- `run` takes its drawing from the wrong file.
- The canvas is always empty. "The same canvas" is stated with the helper that `run` prints by.

## 2027-01-08, a second review, at 92b1add

**One bug found, a small one.** A `/` separates lines of assembly, and the drawing is `hello`.

### The bug: `--original` blames the first instruction for a jump out of the code space
- **Input.** Assemble `set r3, 33 / address r4, a / halt / jump r4 / a: halt` as `p`, and rewrite it as `p.fenced`. Its second effect is the `jump r4`. Run `run p.fenced drawing --unchecked --start 1000000d --original p`.
- **The right answer.** The run stops at 00000000, since r4 is 0. README.md says that the second line "names the instruction that was under way or due next, or is `past the end of the original`", and the ticket says that `--start` works with both options. So that line should name `jump r4` at 1000000d, or no instruction.
- **What it did.** It names an instruction of the first effect, which never ran and wasn't due to:

      fence: p.fenced: stopped at 00000000: this is outside its code space
      in the original at 10000000: set r3, 33

A sound plugin shows it too. Rewrite `set r3, 33 / call a / halt / a: store8 [r2], r3 / jump r14`, and use `--start 1000005c` with the same options. All 392 of my generated runs that stopped below 10000000 named the first instruction. I only saw it with all three options together, and the exit code is rightly 1.

### What I tried
- 1,000 generated plugins, in both forms, against a build from before `--start`. The saved bytes, the summaries and 6,000 runs were the same. The counts of masks agree with the listings.
- Every instruction of those forms as a start, with `--unchecked --original`, which is 44,745 runs. None panicked. I checked their `--original` line only for stops outside the code space.
- 8,000 damaged forms against a verifier written apart from this one. It agreed on each verdict, and on the first fault's place and reason. Listing and then assembling them changed nothing but a `pad`'s filling.
- Options that are repeated, joined by `=` or misplaced. Odd file names, hard and dangling links, devices, process substitution, a terminal, closed streams, and signals to a plugin that loops.
- Sources with a byte order mark, in UTF-16 or Latin-1, with a line of 50 MB or with long labels, and half a million evenly spaced targets. The slowest took 3.3 seconds and 1 GB, to assemble the largest listing.

### For the owner to decide
These are in addition to the six above.

1. **README.md's `pad 31` advice can change the picture of a plugin that came without its source.** The only way to edit one is through `list`, which prints targets as numbers, so they don't move. Take `store8 [r2], r1 / halt / set r3, 33 / store8 [r2+1], r3 / jump a / store8 [r2+2], r3 / pad 27 / a: halt`, whose second effect paints `h!llo` but can't be started in the ordinary form. List it, put `pad 31` after the first `halt`, assemble and rewrite. `--start 10000040` now prints `h!!lo` and exits with 0. Another plugin looped until its steps ran out. Should `list` print labels, or README.md say that the advice needs them?
2. **Two plugins joined by `cat` can run each other's code.** Assemble `set r3, 42 / set r4, 0 / store8 [r2], r3 / halt` and `set r3, 33 / bne r1, r4, a / a: store8 [r2+1], r3 / halt`, join the two files and rewrite them. The second paints `h!llo` alone, but `--start 10000031` prints `!ello` and exits with 0. Targets are absolute, and README.md doesn't warn that plugins have to be joined as sources.
3. **`assemble` has no limit on its source's size.** `assemble /dev/zero -o p` was killed within 20 seconds, with exit code 137, apparently for lack of memory. A plugin or a drawing is only read up to its limit.
