# Notes

## Rules that must always hold
1. Once activity stops, every total equals that of a fresh scan, even if events were lost.
2. A file with several hard links counts once within any one subtree.
3. Moving a folder inside the tree is never reported as growth of the whole tree.
4. The folders that are named for recent growth really grew, and together they explain most of it.
5. A budget that has room, and has risen since any step of the window, gets an estimate. It's never later than the net rate over the window implies.
6. An answer says so if the watcher is behind, can't read some folder, or was refused a watch for one. Muting a folder for its runaway files, which lists it in place of watching it, is no reason by itself to warn.
7. The watcher never changes the disk that it measures.
8. Removing a folder and making it again gives the same growth as replacing just its files, within the limits that README.md gives. Which folder a removal counts against never changes the whole tree's growth.
9. A folder's sudden growth is logged exactly once, whatever was removed outside that folder.
10. Moving a folder inside the tree never logs the same growth again, and never gives a budget on the whole tree an estimate.
11. A budget that gets worse and stays so is always logged, and never twice in a row with the same state.
12. A pattern's row is the one that naming its path would have given.
13. A reload takes effect whole or not at all, and never changes totals, growth, or the rate of a budget that stays.
14. A skip changes only the answer that it's given with, and never a budget, the log or a later answer.
15. In `totals` and `scan`, a folder with nothing skipped inside it has the same figures as without the skip.
16. A few files that are written nonstop never hold up the first scan, an alarm, a line of sudden growth or an answer.

## Other rules
- A change that Linux doesn't report may wait for the audit, so for it "once activity stops" in rule 1 can take one pass. With `--audit-rate 0`, some are only found by a rescan.
- Rule 3 gives way to one race, which is acceptable because every answer warns while any folder has no watch. If such folders trade a subfolder just as they're being listed, it can be missed and found later, which looks like growth.
- A folder whose files are written faster than their events can be read is polled in place of being watched. What has lost its name meanwhile, anywhere in the tree, is only given up after 16 listings of it. To be missed, it has to be moved during each of them.
- Such a folder is watched again once those files have changed by under 100 kB a second for two seconds. If it floods again within a minute, that wait doubles.
- A folder's own blocks count as occupied space, as in `du`. They aren't growth, since a move can make the folder that receives it a block larger.
- A move counts toward the budget of the folder that receives it, but not in `growth`, where growth goes with the files that grew, to wherever they are now.
- Apparent length is that of files and symbolic links, and leaves out folders themselves.
- Symbolic links aren't followed, and other mounts aren't entered. A removed file that's still open isn't counted.
- A folder that may not be read counts as empty. After any other error, it keeps its last known contents.
- Budgets and growth are in occupied space, so lengthening a sparse file isn't growth. Sizes are in powers of 1,024.
- Growth is net of what was removed. No folders are named unless it's above zero, and none inside a subtree that hardly grew as a whole.
- A folder's row in `growth` leaves out what deeper causes explain. Rows that tie go deepest first, and then by name. A hard-linked file's growth counts in any folder that's asked about and has a name for it, and among the rows it goes under one of those names. No row is for more than `growth` says that its folder grew.
- Removing some of a file's names is no change. Once it has lost them all, its removal counts once in each subtree that lost one in the period. Toward a burst, it counts from when that subtree lost its last. A name that it was moved from isn't lost.
- A new file's growth counts where it was written, and a removal where the file was, even if the one took the other's inode number, within the limits that README.md gives. To tell, the watcher opens a file whose number turns up under a new name, but never reads it.
- Whatever is moved in from outside the tree, or becomes readable, is growth. The first scan isn't.
- Something that has been moved away stays counted until the watcher is sure that it has left the tree. During a rescan, that's at its end. A file that's renamed again before each of 16 looks in a row is given up, and is new when it's found. So is one that's linked to a new name and loses its old one before the watcher has seen the link.
- A removed file stays counted like that too, if a file has just been moved from its name, or if events were lost and its folder hasn't been listed since.
- A folder that's moved out of the tree, or becomes unreadable, counts as removed from where it was last seen.
- History is kept in steps of 1/120 of the window, so `--last` is rounded up to a step, and never goes past the window.
- Each burst of sudden growth is logged once, at the end of its step, or as soon after it as the watcher runs. A removal's growing old never prompts a line. While files are still counted in a folder whose name another has taken, as during a rescan, the line waits for up to ten more steps. So it does while files that have lost every name are counted, if the watcher is behind or it's no burst without them. So does the line for a folder that has just lost its name. After that it's logged as it stands, and lines that can still wait go a step later.
- A line uses up all the growth and removals in its folder and period, so the next counts only what's come since. Putting back what was removed, in the same folder and within ten steps, is still a rebuild, within the limits that README.md gives.
- Growth that hasn't been logged goes with its files, so a move can bring together a burst, for up to ten steps after it was written.
- A hard-linked file's growth counts toward a burst in any folder that has a name for it, but goes in only one line, the largest folder's. Its removal counts in each line of a step, and is then used up for all its folders.
- A budget's rise from a step is taken from the lowest use that the watcher saw in it, and timed from its start. So a cleanup and a refill within one step count, unless the watcher only sees them together.
- A budget belongs to a path, which needn't exist yet. The whole disk's estimate includes what's written outside the tree.
- Two budgets are for the same FOLDER however it's spelled, and the row goes where the later was given. `*` also stands for a folder whose name begins with a dot, or is `*`.
- A pattern's folder that has gone keeps its history and its last alarm, so it's "fine again" after ten steps, though it has no row.
- In a file of budgets, space at either end of a line is ignored, and so is a byte-order mark. A folder whose name begins with `#` or a space is written `./#name`.
- `reload` lets the watcher catch up first, for up to `--wait`. If it then has warnings, it takes effect all the same, and exits with 3.
- Budgets are judged as soon after a step's end as the watcher runs, on what it had seen by then. Steps in which it didn't run count toward the ten. A step's alarms come after its lines of sudden growth.
- An alarm waits for up to ten more steps while its folder still counts something that has lost its name there, if the watcher is behind or the state would be another without it. After that it's logged as it stands. The disk's alarms, "fine again" and `check` never wait for that.
- In alarms and in their order, the disk's name is `(whole disk)` and the top's is `.`. A disk that doesn't give its size is fine.
- A folder is named relative to the top, or by its real absolute path. Control characters in names are shown as U+FFFD.
- A skip is relative to the top, whichever folder is asked about. One with a `..` in it counts as outside the tree, and one that names a file fits no folder. One bad skip refuses the whole question, and `scan` refuses it before measuring anything.
- A skip goes by where things are now. Growth that was moved into a skipped folder is left out, and growth that was moved out of one isn't. A skipped folder's own blocks are left out too. A hard-linked file's removal is only left out if all the folders that it counts in are skipped.
- A question about a folder that isn't found, or with a skip that's refused, exits with 1. Any warnings follow its message on standard error. With `--wait 0s` the watcher has no time to make sure that it's current, so it warns.
- That events were lost is logged at most once in ten steps' time, during the first scan too. Every loss still starts a rescan.
- Nothing is saved, so a restart scans again and begins a new history.
- The watcher exits with 1 if the top folder is moved, removed, locked or unmounted, however it was spelled. Moving a folder above it counts as moving it. That's checked once a second, and before each answer.
