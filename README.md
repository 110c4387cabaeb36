# Live Folder Sizes

Live Folder Sizes tells you what is filling a shared disk, without the wait of measuring it again. Its watcher measures a tree of folders once, and then keeps every folder's size current as files change. It names the folders behind recent growth, estimates when a folder will use up the budget that you've given it, and logs a warning before that happens. It runs on Linux 5.8 or later.

## Trying it
Build it with `stet build -o out/folder-sizes`, and put that on your PATH. These commands start a watcher that gives ann and bob 100 MiB each, write two files, and ask three questions.

    cd "$(mktemp -d)"
    mkdir -p work/ann work/bob/builds
    folder-sizes watch work -s sock --window 1m --budget '*=100M' --surge 20M &
    sleep 6
    head -c 50M /dev/zero > work/bob/builds/core
    truncate -s 10G work/ann/sparse
    sleep 2
    folder-sizes totals -s sock
    folder-sizes growth -s sock
    folder-sizes budgets -s sock
    kill $!

The watcher logs to standard error. Your times, and the figures for your disk, will differ a little.

    the first scan took 1ms
    sudden growth of 50.0 MiB within 5s: 50.0 MiB in bob/builds
    budget bob runs out in 4s: 50.0 MiB of 100.0 MiB used; 50.0 MiB in bob/builds

`totals` lists the folders, largest first, where `.` is the top of the tree. OCCUPIED is the space that a folder and all that's in it take on the disk. APPARENT is the length of its files, so ann's sparse file only shows there.

    OCCUPIED  APPARENT  FOLDER
    50.0 MiB  10.0 GiB  .
    50.0 MiB  50.0 MiB  bob
     4.0 KiB  10.0 GiB  ann

`growth` names the deepest folders that explain most of the recent growth. GROWTH is the occupied space that each gained, less what was removed from it.

    The tree grew by 50.0 MiB in the last 8s.
      GROWTH  FOLDER
    50.0 MiB  bob/builds

`budgets` has a row for each budget, and one for the disk. USED is the occupied space, and BUDGET is what's allowed. PER HOUR is the fastest recent rate of growth, and RUNS OUT says when the budget will be used up at that rate.

        USED     BUDGET  PER HOUR  RUNS OUT     FOLDER
     4.0 KiB  100.0 MiB       0 B  not growing  ann
    50.0 MiB  100.0 MiB  35.2 GiB  in 4s        bob
    12.7 GiB   91.1 GiB  35.2 GiB  in 2h 13m    (whole disk)

"Recent" means within the *window*, which is an hour unless you pass `--window`. The watcher keeps its history in *steps* of 1/120 of the window, and decides what to log as each step ends. So a step is usually 30 seconds, and ten steps, which are a twelfth of the window, are 5 minutes.

On a real disk, run the watcher as root so that it can read every folder, and set `fs.inotify.max_user_watches` above the number of folders. A higher `fs.inotify.max_queued_events` means fewer rescans.

| Command | What it does |
|-|-|
| `watch FOLDER` | Runs the watcher until it's stopped. It takes `--budget FOLDER=SIZE`, `--budget-file FILE`, `--window` (1h), `--warn` (the window), `--surge` (1G) and `--audit-rate` (200). |
| `totals [FOLDER]` | Shows current totals, to `--depth` (1). It takes `--skip FOLDER`. |
| `growth [FOLDER]` | Explains the growth in the window, or in the `--last 5m`. It takes `--skip FOLDER`. |
| `budgets` | Estimates when each budget, and the disk, will run out. |
| `check` | Shows just the budgets that are used up or running out, and exits with 4 if there are any. |
| `reload` | Has the watcher read its file of budgets again, with no rescan. |
| `rescan` | Has the watcher measure everything again. It does so itself when Linux loses events. |
| `scan FOLDER` | Measures a folder once, with no watcher. It takes `--depth` and `--skip FOLDER`. |

The socket is /run/folder-sizes.sock unless you pass `-s`, and only root and the watcher's own user are answered. `--bytes` gives exact numbers. The watcher takes up to `--wait` (2s) to catch up before it answers. The exit code is 1 for a failure, 2 for a wrong command line, and 3, with a warning, if the answer may be stale or incomplete. `check`'s 4 goes before 3, and the warnings are still printed.

## What's proved, and what's only tested
The proofs are about the watcher's picture of the disk, and cover every call that returns. That the picture matches the disk, and that the printed answers show it, is only tested. So is whatever a sentence below takes as given.

These things are proved, and `stet prove --list-claims` has their exact words.
- Every total equals a count from nothing of what's in the picture, with a hard-linked file counted once in each subtree. What has lost its name counts where it was, until it turns up or is given up.
- Moving a folder in the picture changes neither the whole tree's totals nor its growth. With nothing skipped, that growth is just the change in the space of its files, and none of it is lost or doubled in being put down to folders.
- Given how much each folder grew, with a total above zero, at most ten are named, and they explain over nine tenths of it. None is named for more than it grew, and nothing is counted twice. A folder's figure leaves out what any folder below it grew, but for under a tenth of the total. That doesn't reach inside a subtree that hardly grew as a whole.
- Given a folder's growth in each step, a burst of sudden growth is found if ten steps' growth reached `--surge` in one of the last eleven and hasn't fallen back. No smaller one is found.
- Given a budget's use in each step, and the least time that a rise counts as taking, its rate follows the rule below. Given that rate, its estimate is the last millisecond before it would be overdrawn, and it's called used up or running out exactly when the rules below say.
- Given a budget's state after each step, and whether its line has to wait, it's never due a line for the same state twice in a row. A worse state that lasts is due one within ten steps, and a better one never before its tenth.
- A reload that's refused changes nothing, and none changes totals or growth. A path that keeps a budget keeps its history and its last alarm, though that's only tested for a pattern's folder that has just appeared.
- Given the folders that the skips fit, a question is refused if one is the folder asked about or is above it. Otherwise a folder with nothing skipped inside it keeps its total, and no growth is put down to a skipped folder or any below it.
- Answering `totals`, `growth`, `budgets` or `check` logs nothing and can't change the watcher. The answer warns exactly when the first scan hasn't finished, or the watcher has noted that it's behind, can't read a folder or was refused a watch.

Everything else is only tested, mostly against fresh scans and plain models, on a fake disk that changes between any two calls, reuses inode numbers and loses events. The scripts in test/ try a real disk too, against `du` and with up to 400,000 names.
- It's only tested that the totals match the disk once activity stops, and that whatever is moved turns up before it's given up. SPEC.md's three rules need both.
- Each folder's growth below the top is only tested, including where a removal counts and whether a file is new or moved. So is which folders get a line for sudden growth, and that nothing is logged twice.
- Which budget a path gets, each budget's use in each step, and when its line has to wait are only tested. So are which folders a skip fits, and what's left above them.
- Noticing that the watcher is behind or can't read a folder is only tested, as are the background rechecks, the handling of runaway files, and the commands.
- Other mounts, unreadable folders, running out of watches and disks with no creation times are only tested on a simulated disk. Refusing other users is only tested as a rule on user ids.

Two things are checked as it runs. The limits in package.stet let it read files but change none, apart from its socket. And the picture only forgets a folder that's empty, and only adds to one that it has. The proofs rely on those last checks, and the watcher would stop if one failed. That none does is only tested.

## The rules in detail
NOTES.md has the finer points.

### Budgets
For each step of the window, the watcher takes the rise in use from then until now, divided by the time since. PER HOUR is the fastest of these. So that one write doesn't look like a flood, that time counts as at least a twelfth of the window, or as the whole history if that's shorter. If there's no rise from any step, PER HOUR is the net change over the window.

A part of FOLDER that's exactly `*` stands for any one folder, so `home/*=10G` gives each folder in home its own budget, including later ones. Each behaves as if its path had been named when the pattern was given, but has a row only while it's there. A path has one budget at most. Where several fit, a name beats `*` at the first part where they differ, and of two for the same FOLDER the later stands. `budgets` keeps the order given, with a pattern's rows by name, and the disk last.

`--budget-file` has one FOLDER=SIZE a line, which come after any `--budget`. Blank lines and those that begin with `#` are skipped. After a `reload`, a path that still has a budget keeps its history and its last alarm, one that's newly covered begins its history, and a dropped budget goes silently. If the file can't be read or has a bad line, `watch` or `reload` exits with 1, names the file and the first bad line, and changes nothing.

### Alarms
A budget is used up, running out or fine. It's running out if its estimate is at most `--warn`, and its history spans a twelfth of the window. At the end of each step, a budget gets a line if it's worse than its last line said, or has been better for ten steps in a row.

    budget home/ann is used up: 120.0 MiB of 100.0 MiB used
    budget home/bob runs out in 3m 19s: 60.0 MiB of 100.0 MiB used; 60.0 MiB in home/bob/run
    budget home/cy is fine again

The first two forms end with any rows of `growth FOLDER`, or the tree's for the disk. A step's lines, like `check`'s rows, go used up first, then soonest, then by name. A line may wait for up to ten steps while replaced files are still counted, as during a rescan.

### Sudden growth
It's a burst when the whole tree grows by `--surge` within a twelfth of the window. Otherwise it's also one when any folder does, with all that's below it, whatever shrank outside it. Each outermost such folder gets one line, with its growth and the folders behind it. The lines of one step go largest first, and then by name. Growth that has been logged isn't logged again, for a folder above it or after a move.

### Rebuilds, saves and hard links
When a folder is removed, and another is made or renamed into its place, what was removed counts against the new one, at every depth. So `growth` and the log only blame a clean rebuild for what it added. What was in a subfolder that doesn't come back counts against the nearest folder above it that's there now. That history goes with the new folder if it's moved, and a removal counts only while it's within the period asked about.

A hard-linked file's removal counts in every folder that had a name for it, whichever went first. While one name is left nothing has been removed, and a separate file in another's place is growth.

A new file's growth counts where it was written, and a removal where the file was. A new file often gets a removed one's inode number, so when a known number turns up under a new name, the watcher opens that file to ask when it was created.

### Skipping folders
`--skip FOLDER` leaves a folder and all that's below it out of one answer, and can be given any number of times. FOLDER is written as a budget's is, as in `growth --skip tmp --skip 'home/*/.cache'`. For `scan`, the top is the folder that's scanned.

A skipped folder has no row and adds nothing to the rows above it, which are ordered by what's left. `growth` leaves out its growth and removals, explains the rest, and ends its first line like ", leaving out 2 folders." One inside another isn't counted again. Budgets, the log and warnings still cover it, so `scan` still reads it. A hard-linked file still counts, with its growth, wherever it has a name that isn't skipped.

A skip that fits no folder inside the one asked about does nothing. Skipping the folder that's asked about, one above it or a path outside the tree is refused, and exits with 1.

### Folders with no watch
A few *runaway* files, which are written nonstop, would crowd out every other event. So the watcher *mutes* their folders: it lists them again and again in place of watching them, until the files have been quiet for two seconds. That's no reason by itself for an answer to warn. If events are lost first, it rescans, and logs that at most once in ten steps.

A folder that Linux refuses a watch, or whose path is over about 4,000 bytes, is *polled* now and then. Every answer warns while any folder is.

## Limits
### Changes that are seen late
- Linux doesn't report writes through a memory map, from other machines on a network disk, or through a hard link that's outside the tree or is removed before the watcher has seen the write. The watcher rechecks the likely files within a minute or two, and audits the rest at `--audit-rate` names a second, which takes 4 hours for 3 million. Both pause while it's behind. Until then such a change is missing, with no warning, unless you run `rescan`. With `--audit-rate 0`, only a rescan finds some.
- An old file that's written through a memory map, or through a new link outside the tree, isn't among the likely ones. So it can overrun a budget unseen until the audit comes to it.
- Nothing is saved, so a restart scans again and begins a new history. What's written during the first scan isn't growth.

### Growth that's missed, or blamed on the wrong folder
- A cleanup can hide a neighbor's growth, since nothing is named inside a subtree that hardly grew as a whole. If home/ann loses as much as home/bob gains, `growth` names neither, though `growth home/bob` shows it.
- If a rebuilt folder's old one was renamed before it was removed, or the watcher never saw the new one in its place, they may count as unrelated.
- A removal can pass for a rename if the disk can't say when a file was created, and then counts wherever the new file is. That's so on a disk that keeps no creation times, for folders too, and for a file that the watcher may not read or that's leased. It's also so if the old file last changed in the same tick of the disk's clock. It happens when a file is saved by renaming a copy over it, or when events are lost.
- A moved file counts as new if it's moved by linking and then unlinking, unless the watcher saw the link first. So does one that's renamed again before each of 16 looks in a row, or that's moved into a polled folder.
- If polled folders trade a subfolder just as they're being listed, it can be missed and found later, which looks like growth.
- A folder that's gone can't be skipped, so its removal counts against the nearest folder above it. So does that of one that was renamed and then removed, as by `mv tmp tmp.old; mkdir tmp; rm -r tmp.old`.
- Skipping a folder of hard links can lower the rows above it by less than its own figure. Replacing a file that has a link in a skipped backup is still growth, since the old one isn't removed.

### Lines of sudden growth
- Any folder that `growth` would wrongly blame may be logged too.
- A rebuild that fills a folder of a new name may be logged, even if that's then renamed into place. `cargo clean; cargo build` does that.
- A rebuild is also logged if a line for the whole tree came between it and its removal, and it makes a burst of the whole tree. Those are counted afresh from each such line.
- A folder can go unnamed, since only the outermost gets a line. If 200 MiB are removed as bob gains 200 and cy 70, the whole tree's line is for 70 MiB, and bob is enough to explain that.
- If a rescan takes over ten steps, the replaced files that it still counts can be logged, and can raise an alarm. So can removed files that it hasn't come to yet.

### Budgets that mislead
- A clean rebuild can't be told from a refill, so it may get an estimate and an alarm.
- A folder that's renamed has risen from nothing under its new name, and can raise an alarm there.
- A budget whose path has no folder is fine, so `check` won't show a slip in it, such as a stray space, a comment like `# was=2M` after the size, or the name of a symbolic link. `budgets` says "no such folder".
- A folder that the watcher may not read counts as empty, so locking one makes its budget fine again. Each answer warns, but the log doesn't say why. Unlocking it is growth. If the top can be listed but not searched, as after `chmod 444`, the watcher goes on, and every folder's budget is fine.
- A budget that one reload drops and a later one brings back forgets its last alarm. If it's still used up, the log says so a second time.

### Time and memory
- With 3 million files in 100,000 folders, the first scan took 15 s where `du` took 10 s, and used about 650 MB. A question then took about 20 ms, and idling took 0.5% of a core.
- There's no limit on depth, but a visit to a folder costs more the deeper it is. A chain of 10,000 nested folders took 25 s to scan, and polling it then kept a core busy and put a warning on every answer.
- With 10,000 budgets, following writes took about as much processor time as with none, and `budgets`, `check` and `reload` each took 0.1 s or less. A full window's history for them takes about 70 MB, and each step about 25 ms, which only matters if the window is under a minute.
- With 400,000 new files in 20,000 folders, an answer with skips took about 0.1 s or less, even with 10,000 of them. With a hard link to every file too, it took up to 0.3 s. After `cp -al` of that many, the watcher took about a second to catch up.
- Answers are slower while files are renamed nonstop. Polled folders are all listed again whenever a folder disappears.
- A muted folder is listed whole, so with 200,000 files beside the runaway ones it keeps a core busy, and answers often warn. What's replaced or moved out, anywhere in the tree, stays counted for 16 of those listings, and is missed if it moves during each. If they take over ten steps, it can be logged as during a long rescan.
- Files that are written nonstop without growing, or after they've been removed, seem quiet. Each try at watching them may cost a rescan, so the wait doubles each time.

### Other limits
- The watcher reads nothing from a file that it opens, but any program with a lease on that file is asked to give it up.
- Renaming a folder nonstop can log that watches have run out. That line is only logged once, so a real shortage later gets none.
- A pipe can't be reloaded as the file of budgets.
- A watcher from before `--skip` was added refuses a question that has one, until it's restarted.

## The code
| In src/ | What it has |
|-|-|
| tree, names, inodes | The folders and files as they were last seen |
| totals, sums, hierarchy, files, usage | Each subtree's total, and what it's made of |
| timeline, journal, history | The steps, and each file's growth in them |
| departed, accounts, tenancies, links | What was removed, and which folders it counts against |
| tracker, agenda, watches, doubts, patrol | Keeping the tree in line with the disk |
| settling | When what has lost its name is given up, and the totals settle |
| runaways | Muting the folders of files that are written nonstop |
| strays | Weighing what has lost its name, for the lines that wait |
| volume, linux | The file system as a port, and the real one |
| shares, blame, growth | Each subtree's growth, and the folders that explain it |
| rules, patterns, budget_file | Which paths have a budget |
| skips | Which folders an answer leaves out |
| gauges, budgets, levels, forecast, alarms | Each budget's history, estimate and state, and when that's logged |
| surge_log, surges, places | Finding sudden growth, and logging it once |
| monitor, reports | A watcher's state, and its answers |
| daemon, protocol, client, main, amounts, folder_names | The event loop, the socket and the command line |
| proofs/ | Lemmas |
| monitor_tests/ | Tests of a whole watcher, with a file for each subject. Their helpers are in monitor.tests and disks.tests |
| fake_volume.tests, tracking.tests | The fake disk, and helpers that run a tracker on it |
