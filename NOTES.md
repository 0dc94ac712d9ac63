# Notes

## Open questions about the spec
- **What is "a test copy" a copy of?** We copy the whole working folder, so that a script that moves or deletes its invoices does it to copies. It isn't a sandbox: absolute paths, mail and the network are the real ones.
- **What about `cat list | while read …`?** A pipe has no file position, so we take it to be outside the spec. The report says how to rewrite the loop so that it can be checked.

## Rules that must always hold
1. Processes that opened the list separately are never treated as sharing a position.
2. Every byte that the position passed is assigned to one reader, or marked uncertain.
3. Nobody is named as the thief for merely holding the list open.
4. A line is only called lost if a thief took some of it, and no such line is left out.
5. A script that keeps to its folder changes none of my real files.
