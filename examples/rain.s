; Puts rain in the blank parts of a text drawing.
;
; It's faulty: it paints through r0, on the open drawing, where it should use r2, the canvas.

        add r1, r0, r1          ; r1 is now the end of the drawing
        set r5, 32              ; a space
        set r6, 44              ; a comma, for a raindrop
        set r7, 0
next:   bge r0, r1, done
        load8 r4, [r0]
        bne r4, r5, dry
        mul r4, r0, 0x9e3779b1  ; a hash of the position picks one space in four
        shr r4, r4, 30
        bne r4, r7, dry
        store8 [r0], r6
dry:    add r0, r0, 1
        jump next
done:   halt
