# Notes

## Open questions
- SPEC.md confines stores and jumps, and says nothing of loads. So a plugin may read the open drawing, and anything else that's mapped. Should a plugin be kept from reading too?
- SPEC.md doesn't say what a stray store should do. Here it's bent into the plugin's own data, as a mask does, and nobody is told. A faulty plugin can spoil its own result, but not the drawing.

## Rules that must always hold
1. An accepted plugin never stores outside its own region, so it can't overwrite the open drawing.
2. An accepted plugin never jumps out of its own code, or between a mask and the instruction that it protects.
3. No instruction of an accepted plugin crosses a bundle boundary.
4. The verifier decides from the plugin's bytes alone, in one pass, and trusts nothing of the rewriter's.
5. The verifier accepts everything that the rewriter produces.
6. A plugin that behaved itself gives the same result after it's rewritten.
