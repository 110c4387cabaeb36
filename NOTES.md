# Notes

## Open questions about the spec
- **How soon must totals be right when Linux reports nothing?** It sends no event for a write through a memory map or through a hard link outside the tree, nor for blocks that a file system allocates late. The watcher finds these by slow background rechecks, so for them "once activity stops" can take up to one pass of the audit.
- **Do a folder's own blocks count?** They count as occupied space, as in `du`. They don't count as growth, because a move can make the folder that receives it a block larger, and a move must never be growth.
- **Is a move growth of the folder that receives it?** For that folder's budget it is, since it uses the budget up. It's never named as a cause of growth.

## Rules that must always hold
1. Once activity stops, every total equals that of a fresh scan, even if events were lost.
2. A file with several hard links counts once within any one subtree.
3. Moving a folder inside the tree is never reported as growth of the whole tree.
4. The folders that are named for recent growth really grew, and together they explain most of it.
5. A budget that's filling up gets an estimate, which is never later than its recent rate implies.
6. An answer that may be stale or incomplete says so.
7. The watcher never changes the disk that it measures.
