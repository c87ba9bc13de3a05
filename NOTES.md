# Notes

## Open questions
- **Whose memory is it?** Stet has no raw pointers, so the heap owns one run of bytes, and the old program reaches it by numeric addresses that aren't checked against any block. The caller names each call site by a number.
- **What does the budget count?** The spec doesn't say. Here it's the bytes that remedies add at any one time: the padding of live blocks, and the blocks whose free is being delayed.

## Rules that always hold
1. No site is blamed on the word of one layout, however many runs had that layout.
2. A site's padding covers the longest overrun that was attributed to it.
3. A site that isn't blamed gets no remedy.
4. Remedies never take more space than the budget.
5. Every remedy that was left out, for the whole run or for one block, is listed.
6. The heap never changes the bytes of a block that's in use, and never gives two blocks the same bytes.
7. A program with no memory bugs leaves no evidence.
