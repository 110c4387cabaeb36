# Live Folder Sizes

A disk usage watcher for Linux 5.8 or later. It measures a tree once, and then uses inotify to keep every folder's apparent length and occupied space current. It estimates when each budget will run out, warns before it does, and names the deepest folders behind recent growth.

## Running it
Build it with `stet build -o out/folder-sizes`, and put that on your PATH. To try it:

    mkdir -p /tmp/work/ann /tmp/work/bob/builds
    folder-sizes watch /tmp/work -s /tmp/work.sock --budget '*=1G' &
    sleep 1
    head -c 50M /dev/zero > /tmp/work/bob/builds/core
    truncate -s 10G /tmp/work/ann/sparse
    folder-sizes totals -s /tmp/work.sock
    folder-sizes growth -s /tmp/work.sock
    folder-sizes budgets -s /tmp/work.sock
    kill $!

| Command | What it does |
|-|-|
| `watch FOLDER` | Runs the watcher until it's stopped, and logs sudden growth and alarms to standard error. It takes `--budget FOLDER=SIZE`, `--budget-file FILE`, `--window` (1h), `--warn` (the window), `--surge` (1G within a twelfth of the window) and `--audit-rate` (200) |
| `totals [FOLDER]` | Shows current totals, largest first, to `--depth` (1). It takes `--skip FOLDER` |
| `growth [FOLDER]` | Names the folders behind the growth in the window, or in the `--last 5m`. It takes `--skip FOLDER` |
| `budgets` | Estimates when each budget, and the disk, will run out at its fastest recent rate |
| `check` | Shows just the budgets that are used up or running out, and exits with 4 if there are any |
| `reload` | Has the watcher read its file of budgets again, with no rescan |
| `rescan` | Has the watcher measure everything again. It does so itself when events are lost |
| `scan FOLDER` | Measures a folder once, with no watcher. It takes `--depth` and `--skip FOLDER` |

The socket is /run/folder-sizes.sock unless you pass `-s`, and only root and the watcher's own user are answered. `--bytes` gives exact numbers. The watcher takes up to `--wait` (2s) to catch up before it answers. The exit code is 3, with a warning, if the answer may be stale or incomplete, 1 for a failure and 2 for a wrong command line. `check`'s 4 goes before 3, and the warnings are still printed.

## Skipping folders
`--skip FOLDER` leaves a folder and all that's below it out of one answer, and can be given any number of times. FOLDER is written as a budget's is, `*` included. For `scan`, the top is the folder that's scanned.

    folder-sizes growth --skip tmp --skip 'home/*/.cache'

A skipped folder has no row and adds nothing to the rows above it, which are ordered by what's left. `growth` leaves out its growth and removals, explains the rest, and ends its first line like ", leaving out 2 folders." One inside another isn't counted again. Budgets, the log and warnings still cover it, so `scan` still reads it.

- A skip that fits no folder inside the one asked about does nothing. So **a folder that's gone can't be skipped,** and its removal counts against the nearest folder above it. So does that of one that was renamed and then removed, as by `mv tmp tmp.old; mkdir tmp; rm -r tmp.old`.
- Skipping the folder that's asked about, one above it or a path outside the tree is refused, and exits with 1.
- A hard-linked file still counts, with its growth, wherever it has a name that isn't skipped. So skipping a folder of hard links can lower the rows above it by less than its own figure. **Replacing a file that has a link in a skipped backup is still growth,** since the old one isn't removed.
- A watcher from before `--skip` was added refuses a question that has one, until it's restarted.

## Budgets
For each step of the window, the watcher takes the rise in use from then until now, divided by the time since. PER HOUR is the fastest of these, and RUNS OUT follows from it. So that one write doesn't look like a flood, that time counts as at least a twelfth of the window, or as the whole history if that's shorter. If there's no rise from any step, PER HOUR is the net change over the window.

**A clean rebuild can't be told from a refill,** so it may get an estimate too, and an alarm.

**A budget whose path has no folder is fine, so `check` won't show a slip in it,** such as a stray space or the name of a symbolic link. `budgets` says "no such folder". **A folder that the watcher may not read counts as empty,** so locking one makes its budget fine again, with a warning on each answer. Unlocking it is growth.

### Patterns
A part of FOLDER that's exactly `*` stands for any one folder, so `home/*=10G` gives each folder in home its own budget, including later ones. Each behaves as if its path had been named when the pattern was given, but has a row only while it's there. So **a folder that's renamed has risen from nothing** under its new name, and can raise an alarm: renaming home/bob to home/rob is a rise for home/rob, just as if that had been named.

A path has one budget at most. Where several fit, a name beats `*` at the first part where they differ, and of two for the same FOLDER the later stands. `budgets` keeps the order given, with a pattern's rows by name, and the disk last.

### A file of budgets
`--budget-file` has one FOLDER=SIZE a line, which come after any `--budget`. Blank lines and those that begin with `#` are skipped. After a `reload`, a path that still has a budget keeps its history and its last alarm, one that's newly covered begins its history, and a dropped budget goes silently. If the file can't be read or has a bad line, `watch` or `reload` exits with 1, names the file and the first bad line, and changes nothing. A pipe can't be reloaded.

**A budget that one reload drops and a later one brings back forgets its last alarm,** since it's newly covered. If it's still used up, the log says so a second time.

### Alarms
A budget is used up, running out or fine. It's running out if its estimate is at most `--warn`, and its history spans a twelfth of the window. A missing folder is fine. At the end of each step, a budget gets a line if it's worse than its last line said, or has been better for ten steps in a row:

    budget home/ann is used up: 120.0 MiB of 100.0 MiB used
    budget home/bob runs out in 3m 19s: 60.0 MiB of 100.0 MiB used; 60.0 MiB in home/bob/run
    budget home/cy is fine again

The first two forms end with any rows of `growth FOLDER`, or the tree's for the disk. A step's lines, like `check`'s rows, go used up first, then soonest, then by name. A line may wait for up to ten steps while replaced files are still counted, as during a rescan. **If a rescan takes longer, they can raise an alarm,** and so can removed files that it hasn't come to yet.

## Sudden growth
It's a burst when the whole tree grows by `--surge` within a twelfth of the window. Otherwise it's also one when any folder does, with all that's below it, whatever shrank outside it. Each outermost such folder gets one line, with its growth and the folders behind it. Lines of one step go largest first, and then by name. Growth that has been logged isn't logged again, for a folder above it or after a move.

A rebuild under the same folder names is only logged for what it adds. **One that fills a folder of a new name may be logged,** even if that's then renamed into place. `cargo clean; cargo build` does that. So may any folder that `growth` would blame under the limits below. There are two more limits:
- **A folder can go unnamed,** since only the outermost gets a line. If 200 MiB are removed as bob gains 200 and cy 70, the whole tree's line is for 70 MiB, and bob is enough to explain that.
- **A rebuild is logged if a line for the whole tree came between it and its removal,** and it makes a burst of the whole tree. Those are counted afresh from each such line.

## Rebuilt folders
When a folder is removed, and another is made or renamed into its place, what was removed counts against the new one, at every depth. So `growth` and the log only blame a clean rebuild for what it added. What was in a subfolder that doesn't come back counts against the nearest folder above it that's there now. That history goes with the new folder if it's moved, and a removal counts only while it's within the period asked about.

**The watcher doesn't guess further.** If the old folder was renamed before it was removed, or the watcher never saw the new one in its place, they may count as unrelated.

A hard-linked file's removal counts in every folder that had a name for it, whichever went first, so its rebuild is only blamed for what it adds too. While one name is left nothing has been removed, and a separate file in another's place is growth.

## Saved and moved files
A new file's growth counts where it was written, and a removal where the file was. A new file often gets a removed one's inode number, so when a known number turns up under a new name, the watcher opens that file to ask when it was created. It reads nothing, but any program with a lease on the file is asked to give that up.

- **If the disk can't say, the removal can pass for a rename,** and then counts wherever the new file is. That's so on a disk that keeps no creation times, for folders too, and for a file that the watcher may not read or that's leased. It's also so if the old file last changed in the same tick of the disk's clock. It happens when a file is saved by renaming a copy over it, or when events are lost, and the wrong folder can be named and logged.
- **A file that's moved by linking and then unlinking counts as new,** unless the watcher saw the link first.
- **A cleanup can hide a neighbor's growth.** If home/ann loses as much as home/bob gains, `growth` names neither. `growth home/bob` shows it.

## Runaway files
A few files that are written nonstop would crowd out every other event. So the watcher polls their folders in place of watching them, until they've been quiet for two seconds. If events are lost first, it rescans, and logs that at most once in ten steps.

- Polling lists the whole folder, so with 200,000 files beside the logs it keeps a core busy, and answers often warn. What's replaced or moved out, anywhere in the tree, stays counted for 16 of those listings. If they take over ten steps, it can be logged as during a long rescan.
- Files that are written nonstop without growing, or after they've been removed, seem quiet. Each try at watching them may cost a rescan, so the wait doubles each time.

## On a large disk
- Run it as root, so that it can read every folder.
- **Set `fs.inotify.max_user_watches` above the number of folders.** Those that get no watch are polled, and are all listed again whenever a folder disappears. So are any whose path is over about 4,000 bytes. A file that's moved into such a folder isn't searched for, so it counts as removed and then as new, and that folder can be blamed. Every answer warns while any folder can't get a watch. Renaming a folder nonstop can also log that watches have run out, and that line is only logged once. A higher `fs.inotify.max_queued_events` means fewer rescans.
- With 3 million files in 100,000 folders, the first scan took 15 s where `du` took 10 s, and used about 650 MB. A question then took about 20 ms, and idling took 0.5% of a core.
- There's no limit on depth, since nothing may go uncounted, and a visit to a folder costs more the deeper it is. A chain of 10,000 nested folders took 25 s to scan, and polling it then kept a core busy and put a warning on every answer.
- With 10,000 budgets, following writes took about as much processor time as with none, and `budgets`, `check` and `reload` each took 0.1 s or less. A full window's history for them takes about 70 MB, and each step about 25 ms, which only matters if the window is under a minute.
- With 400,000 new files in 20,000 folders, an answer with skips took about 0.1 s or less, even with 10,000 of them. With a hard link to every file too, it took up to 0.3 s.
- After `cp -al` of 400,000 files, the watcher took about a second to catch up, since it opens each.
- Answers are slower while files are renamed nonstop.
- **Linux doesn't report every change.** It misses writes through a memory map, through a hard link that's outside the tree or is removed before the watcher has seen the write, and from other machines on a network disk. The watcher rechecks the likely files within a minute or two, and audits everything else at `--audit-rate` names a second, which is 4 hours for 3 million. Until then such a change is missing, with no warning. An old file that's written through a memory map, or through a new link outside the tree, isn't among the likely ones, so it can overrun a budget unseen until then. `rescan` finds it at once. The rechecks pause while the watcher is behind.

## What's proved
These cover every call that returns. Here "the tree" is the watcher's picture of the disk. That the picture is right, and that the printed answers show it, is only tested. So is whatever a rule takes as given, such as how much each folder grew.
- Every total equals a count from nothing of what's in the tree, in which a file counts once in each subtree that has any of its names. What has lost its name still counts where it was, until it turns up or is given up.
- Moving a folder in the tree, in one step or by losing its name and turning up, leaves the whole tree's totals as they were and records no growth. Once history has begun, every change records just what it did to the space of the whole tree's files, and that record is the whole tree's growth, if nothing is skipped.
- Passing on a removed folder's history neither loses nor doubles any of it. For any period, what counts against the folders adds up to the whole tree's growth, with each hard-linked file counted once, and nothing in the last 120 steps is forgotten.
- Given how much each folder grew, with a total above zero, at most ten are named, none for more than it grew or for under a tenth of the total, and their figures add up to over nine tenths of it.
- Those are the deepest: a folder's figure leaves out what any folder below it grew, but for under a tenth of the total. That doesn't reach inside a subtree that hardly grew as a whole, where a folder can grow a lot and go unnamed. Nothing is counted twice: no folder is named again, and its figure and those below it add up to no more than it grew.
- Given a folder's growth in each of the latest steps, a burst is found if ten steps' growth reached `--surge` in one of the last eleven steps, and hasn't fallen back since. Any burst that's found has stayed that large, and was completed by growth in its last step.
- Marking growth as logged changes no total, nor the whole tree's growth in any period.
- The watcher's answer has a warning exactly when the first scan hasn't finished, it knows that it's behind, or it has noted a folder that it can't read or watch. That holds for a refused question too, but doesn't cover `scan` or `reload`.
- Given a budget's use in each step, and the least time that a rise counts as taking, its rate is the fastest rise from any step, or the net change if there's no rise. It's never below the net rate.
- Given a budget's use and rate, it's called used up exactly when it is. It gets an estimate exactly when it has room and has grown over some span of time, and that's the last millisecond before it would be overdrawn at that rate.
- Given a budget's estimate and the length of its history, it's called running out exactly when the estimate is within the time to warn and the history is long enough.
- Given a budget's state at the end of each step, and whether replaced files put that in doubt, it's never due a line for the state that its last one had. A worse state is due one at once, or ten steps later at most if it's in doubt and stays worse. A better one is due one in its tenth step in a row unless it's in doubt, and never sooner.
- A reload that's refused changes nothing, and none changes the totals or the record of growth. A path that keeps a budget keeps its history and its last alarm. For a pattern's folder that has only just appeared, that's only tested.
- Given the folders that the skips fit, a question is refused if one of them is the folder asked about or is above it. Otherwise just the outermost ones inside it are skipped. Refusing a skip of the top, or of a path outside the tree, is only tested.
- A folder with nothing skipped inside it keeps its total, and no growth is put down to a skipped folder or any below it.
- Answering `totals`, `growth`, `budgets` or `check` logs nothing and can't change the watcher, whatever is skipped.
- The watcher's table never has two watches for one folder, or two folders for one watch.

## What's only tested
- That the tree matches the disk once activity stops, and that a moved folder or file turns up before it's given up. The spec's three rules need these as well as the proofs. They're tested against plain models, on a fake disk that changes between any two calls, reuses inode numbers, loses events and runs out of watches. The scripts in test/ check them on a real disk too, against `du` and a separate scan.
- The growth of each folder below the top, which folder a removal counts against, and leaving out the subtrees that hardly grew. These are tested against fresh scans through random removals and rebuilds, with races, lost events and reused inode numbers, and against a plain ledger of paths through moves too. A rebuild is tested against replacing just its files, and test/rebuild.py tries one on a real disk.
- Telling a new file from a moved one, and which folders a hard-linked file's removal counts in. They're tested against fresh scans, through drawn saves, moves among names that are used again, and rebuilds with drawn links. test/blame.py tries them on a real disk.
- That runaway files hold nothing up, with drawn folders and other changes on the fake disk. test/runaway.py times that on a real one with 200,000 files, and test/top.py checks that the watcher stops when its top goes.
- A budget's use in each step, and its printed rate and estimate. They're tested on drawn histories, against fresh scans.
- Which budget a path gets, and the order of the rows, against a plain model. That a pattern's rows are those of named paths, and that a reload keeps every rate, are tested on drawn changes and reloads. That covers a folder that's too new to have a history of its own.
- That every budget is judged in every step and its line is written, when a line is in doubt, and reading the file of budgets. test/alarms.py tries these on a real disk, with 10,000 budgets too.
- Which folders get a line for sudden growth, when, and that nothing is logged twice. That's tested against a list of writes, through drawn removals, moves and rebuilds. test/cleanup.py tries a cleanup and a refill on a real disk.
- Which folders a skip fits, what's left of the totals and growth above them, and the rows that are printed. They're tested against fresh scans that never enter those folders, with drawn patterns and hard links, and against the ledger of paths through removals and moves. test/skips.py tries them on a real disk against `du`, with 400,000 names too.
- Noticing that the watcher is behind or can't read or watch a folder, that a folder's watch is really its own, finding the folder that a question names, the background rechecks, the commands and all that's printed.
- Skipping other mounts, bind mounts and unreadable folders is only tested on a simulated disk, and refusing other users only as a rule on user ids.

## What's checked at run time
- The limits in package.stet let it read files but change none, apart from its socket.
- The tree only forgets a folder that's empty, and only adds to one that it has. The proofs rely on those checks. If one failed, the watcher would stop. That none does is only tested.

## The code
| In src/ | What it has |
|-|-|
| tree, names, inodes | The folders and files as they were last seen |
| totals, sums, hierarchy, files | Each subtree's total, and what it's made of |
| journal, history | Each file's recent growth |
| departed, accounts, tenancies, links | What was removed, and which folders it counts against |
| tracker, agenda, watches, doubts, runaways, patrol | Keeping the tree in line with the disk |
| volume, linux | The file system as a port, and the real one |
| shares, blame, growth, forecast, timeline | Explaining growth, and estimating |
| rules, patterns, budget_file | Which paths have a budget |
| skips | Which folders an answer leaves out |
| gauges, budgets, levels, alarms | Each budget's history and state, and when that's logged |
| surge_log, surges, places | Finding sudden growth, and logging it once |
| monitor, reports | A watcher's state, and its answers |
| daemon, protocol, client, main | The event loop, the socket and the command line |
| proofs/ | Lemmas |
