; Three effects: a star at the start, a bang at the end, and a faulty one.
star:   set r3, 42
        store8 [r2], r3
        halt
bang:   add r4, r2, r1
        set r3, 33
        store8 [r4-2], r3
        halt
faulty: load8 r3, [r1]
        halt
