; Flips a text drawing from left to right, and turns its slashes and brackets around.
;
; r0 points to the drawing, r1 has its size, r2 points to the canvas, and r13 to the stack.

        call make_table
        add r1, r0, r1          ; r1 is now the end of the drawing
        set r10, 10             ; a newline

line:   move r3, r0             ; r0 is the start of a line, and r3 looks for its end
scan:   bge r3, r1, flip
        load8 r4, [r3]
        beq r4, r10, flip
        add r3, r3, 1
        jump scan

flip:   move r5, r3
paint:  beq r5, r0, done
        sub r5, r5, 1
        load8 r4, [r5]
        or r4, r4, 0x20800000   ; the table is in the upper half of the data
        load8 r4, [r4]
        store8 [r2], r4
        add r2, r2, 1
        jump paint

done:   add r0, r3, 1
        add r2, r2, 1
        blt r0, r1, line
        halt

; Fills a table with the mirror image of each byte.
make_table:
        store32 [r13-4], r14
        set r4, 0
        set r5, 256
same:   and r6, r4, 255
        or r6, r6, 0x20800000
        store8 [r6], r4         ; the two lines above pin this address down, so it gets no mask
        add r4, r4, 1
        bne r4, r5, same

        set r4, 40              ; ( and )
        set r5, 41
        call swap
        set r4, 47              ; / and \
        set r5, 92
        call swap
        set r4, 60              ; < and >
        set r5, 62
        call swap
        load32 r14, [r13-4]
        jump r14

; Makes the bytes r4 and r5 each other's mirror image.
swap:   add r6, r4, 0x20800000
        store8 [r6], r5
        add r6, r5, 0x20800000
        store8 [r6], r4
        jump r14
