# Notes

## Rules that must always hold
1. Once activity stops, every total equals that of a fresh scan, even if events were lost. A change that Linux doesn't report may first wait for the audit.
2. A file with several hard links counts once within any one subtree.
3. Moving a folder inside the tree is never reported as growth of the whole tree, never logs the same growth again, and never gives a budget on the whole tree an estimate. It gives way only to the race among polled folders in README.md's limits, during which every answer warns.
4. The folders that are named for recent growth really grew, and together they explain most of it.
5. Removing a folder and making it again gives the same growth as replacing just its files, within the limits that README.md gives. Which folder a removal counts against never changes the whole tree's growth.
6. A folder's sudden growth is logged exactly once, whatever was removed outside that folder.
7. A budget that has room, and has risen since any step of the window, gets an estimate. It's never later than the net rate over the window implies.
8. A budget that gets worse and stays so is always logged, and never twice in a row with the same state.
9. A pattern's row is the one that naming its path would have given.
10. A reload takes effect whole or not at all, and never changes totals, growth, or the rate of a budget that stays.
11. A skip changes only the answer that it's given with, and no total in it of a folder with nothing skipped inside.
12. An answer says so if the watcher is behind, can't read some folder, or was refused a watch for one. Muting a folder for its runaway files is no reason by itself to warn.
13. A few files that are written nonstop never hold up the first scan, an alarm, a line of sudden growth or an answer.
14. The watcher never changes the disk that it measures.

## Other rules
### What's counted
- A folder's own blocks count as occupied space, as in `du`, but not as growth, since a move can add a block. Apparent length is that of files and symbolic links. Sizes are in powers of 1,024.
- Symbolic links aren't followed, and other mounts aren't entered. A removed file that's still open isn't counted.
- A folder that can't be read for any reason but its permissions keeps its last known contents.
- Something that has been moved away stays counted until the watcher is sure that it has left the tree, which during a rescan is at its end. So does a removed file, if a file has just been moved from its name, or if events were lost and its folder hasn't been listed since.
- Runaway files are quiet when they change by under 100 kB a second. The wait before their folder is watched again doubles if it floods again within a minute.

### Growth
- Growth goes with the files that grew, to wherever they are now, whether or not it has been logged or their folder is skipped. So a move can bring together a burst, for up to ten steps after it was written. A budget, though, counts a move toward the folder that receives it.
- Whatever is moved in from outside the tree is growth. A folder that's moved out, or becomes unreadable, counts as removed from where it was last seen.
- No folders are named unless growth is above zero. Rows that tie go deepest first, and then by name. No row is for more than `growth` says that its folder grew.
- `--last` is rounded up to a step, and never goes past the window.
- A hard-linked file's growth counts in any folder that has a name for it, for `growth` and toward a burst. But it goes under just one name among the rows, and in just one line, the largest folder's.
- Its removal counts once in each subtree that lost a name in the period, and a name that it was moved from isn't lost. Toward a burst, it counts from when that subtree lost its last, in each line of a step, and is then used up for all its folders. It's only skipped if all those folders are.

### The log
- Lines come as soon after their step's end as the watcher runs, on what it had seen by then, with alarms after sudden growth. Steps in which it didn't run count toward a budget's ten.
- A line of sudden growth uses up all the growth and removals in its folder and period, so the next counts only what's come since. Putting back what was removed, in the same folder and within ten steps, is still a rebuild. A removal's growing old never prompts a line.
- Such a line waits for up to ten more steps while files are still counted in a folder whose name another has taken, or its own folder has just lost its name. So it does while files that have lost every name are counted, if the watcher is behind or it's no burst without them. After that it's logged as it stands, and lines that can still wait go a step later.
- An alarm waits like that while its folder still counts something that has lost its name there, if the watcher is behind or the state would be another without it. The disk's alarms, "fine again" and `check` never wait.

### Budgets
- A budget's rise from a step is taken from the lowest use that the watcher saw in it, and timed from its start. So a cleanup and a refill within one step count, unless the watcher only sees them together.
- The whole disk's estimate includes what's written outside the tree, and a disk that doesn't give its size is fine. Alarms are ordered by the names that they show, such as `(whole disk)` and `.`.
- Two budgets are for the same FOLDER however it's spelled, and the row goes where the later was given. `*` also stands for a folder whose name begins with a dot, or is `*`.
- A pattern's folder that has gone keeps its history and its last alarm, so it's "fine again" after ten steps.
- In a file of budgets, space at either end of a line is ignored, and so is a byte-order mark. A folder whose name begins with `#` or a space is written `./#name`.

### Commands
- A folder is named relative to the top, or by its real absolute path. Control characters in names are shown as U+FFFD.
- A skip is relative to the top, whichever folder is asked about, and leaves out the folder's own blocks too. One with a `..` in it counts as outside the tree, and one that names a file fits no folder. One bad skip refuses the whole question, and `scan` refuses it before measuring anything.
- A question about a folder that isn't found exits with 1. Any warnings follow a refusal's message on standard error. With `--wait 0s` the watcher has no time to make sure that it's current, so it warns.
- `reload` lets the watcher catch up first, for up to `--wait`. If it then has warnings, it takes effect all the same, and exits with 3.
- The watcher exits with 1 if the top folder, however it was spelled, is moved, removed, unmounted or can't be opened. Moving a folder above it counts as moving it. That's checked once a second, and before each answer.
