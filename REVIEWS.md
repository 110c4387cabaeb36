# Reviews

## 2027-01-07, at 50fbb88
I ran the built program as root on ext4, and on tmpfs for the most links.
- About 1,350 drawn batches of writes, links, moves, swaps and removals, some with the watcher paused or events lost. I compared totals, with and without drawn skips, and the whole tree's growth with a separate scan. One batch differed, through gap 3 below.
- Names with every byte, odd options and files of budgets, reloads, a top reached through a link, paths over 4,000 bytes, nonstop renames, a second watcher and 100 callers at once.
- 400,000 files in 100,000 folders, copied as hard links, moved and removed, with 20,000 skips. One file with 400,000 names. The slowest answer with a skip took 0.7 s.
- Not tried: unreadable folders, other users, other mounts, and reaching the system's limit on watches.

### Bugs
**1. `watch .` outlives its top folder, and then gives wrong answers with no warning.** With 1 MiB in work/a:

    (cd work && folder-sizes watch . -s ../work.sock --budget .=10M) &
    sleep 1
    rm -rf work    # or: mv work work.old
    mkdir -p work/b && head -c 20M /dev/zero > work/b/f

- Right: NOTES.md says that the watcher exits with 1 if the top is moved or removed. It does when it's given the top's absolute path.
- Seen: it was still running 12 s later. `totals` with work's absolute path gave 4.0 KiB after the `rm`, and the old folder's 1.0 MiB after the `mv`, where `scan` gave 20.0 MiB. `check` printed nothing. Both exited with 0, and `rescan` didn't help.

**2. A moved file counts as new growth if its old name is briefly used again.** Start with 100 MiB in ann/big, and `--window 60s --surge 50M`. Write 10 MiB in cy. Then, in one Python process:

    os.rename("ann/big", "bob/big"); open("ann/big", "w").close(); os.remove("ann/big")

The same steps in a shell do it too, if the watcher is paused meanwhile. No events were lost.
- Right: `growth` names cy for 10 MiB, and nothing is logged, since NOTES.md says that a move isn't growth. That's the answer if the empty file has any other name. None of the listed exceptions fits.
- Seen: "The tree grew by 10.0 MiB", with bob (100.0 MiB) as the only row. With `--skip ann` it "grew by 110.0 MiB". The log has "sudden growth of 100.0 MiB within 2s: 100.0 MiB in bob". If ann/big's own writing had been logged, those bytes get a second line, against rule 9.

**3. Minor: renames alone can log that watches have run out.** Rename ann/d to bob/d and back in a tight loop for 8 s, in a tree of four folders.
- Right: no such line, since the limit was over 200,000.
- Seen, in three runs of three: "the totals may lag: polling 1 folder with no watch (is fs.inotify.max_user_watches too low?)". Answers afterward had no warning. That line is logged only once, so a real shortage later would get none.

### Named gaps that could hurt, for the owner to decide
1. **Saving a file by renaming a copy over it can blame the wrong folder.** README.md says that a removal passes for a rename "mostly when events are lost", but this needs none lost. Twenty folders each hold a 20 MiB file, and cy gains 10 MiB. After `for d in u*; do cp $d/f $d/f.new; mv $d/f.new $d/f; done`, `growth` named only u00, for 20.0 MiB, in three runs of three. It hadn't grown at all, which rule 4 forbids. In another case, ann/big was replaced by a file of the same size just before bob wrote 100 MiB. `growth` and the log blamed ann, and `growth bob` said that it "didn't grow".
2. **Some ways of clearing scratch get past `--skip`.** tmp holds 300 MiB, and bob writes 40 MiB. After `mv tmp tmp.old; mkdir tmp`, and `rm -rf tmp.old` a moment later, `growth --skip tmp --skip tmp.old` says only that the tree "shrank by 260.0 MiB". So does `growth --skip tmp` after `rm -rf tmp`, until tmp is made again. That's the answer that the ticket set out to avoid.
3. **A write through a short-lived hard link is missed, with no warning.** With the watcher paused, link ann/f as bob/f, add 20 MiB through bob/f and remove it. `totals` stayed 20 MiB too low until a `rescan`. I had turned the audit off, but on a large disk it takes hours.
4. **A file that's moved by linking and then unlinking counts as new.** Moving 100 MiB from ann to bob like that logged sudden growth in bob, and pushed cy's real 10 MiB out of `growth`.
5. **A cleanup can hide a neighbor's growth.** home/ann loses 500 MiB, home/bob gains 500 MiB and cy gains 10 MiB. `growth` names only cy.
6. **A budget whose path has no folder is fine, so `check` hides a slip in it.** With 5 MiB in home/ann, `check` printed nothing and exited with 0 for the lines `home/ann =1M` and `home/ann=1M # was=2M`. So it did for `home/ann=1M` when home/ann was a link to a folder of 20 MiB. For those lines, `budgets` does say "no such folder".

## 2027-01-07, second review, at 155a598
I looked where the first review didn't, with the built program on ext4 and 4 cores. For unreadable folders I ran it as root without the capabilities that override permissions. For a shortage of watches I had `strace` fail the calls that add them.
- 135 rounds in which two processes wrote, linked, moved and removed while `scan` and questions ran. A third also locked folders, and a third were short of watches. Nothing panicked, no alarm was repeated, and totals always came to match `scan`.
- Moves alone among 200,000 files, into new folders too, with rescans, pauses or a locked folder. None gave growth, a line or an estimate for the whole tree.
- Folders with modes 000, 111, 333 and 444, a skip of an unreadable folder, floods of writes, renames and new folders, real `cargo` rebuilds, `O_TMPFILE`, `fallocate`, memory maps, spellings of sizes, huge times, a socket's path that's a file, and a closed log.
- Not tried: other users and other mounts, which I may not set up here, and the system's real limit on watches.

### Bugs
**1. Two or three runaway logs can stall the watcher for minutes, so it misses the growth that it's there to report.** The tree has 200,000 empty files in 2,000 folders, and its first scan takes 0.7 s. Each writer has its own file, and adds about 5 MiB a second:

    python3 -c 'import os
    f = os.open("run/log1", os.O_WRONLY | os.O_CREAT)
    while True: os.write(f, b"error: retrying\n")' &

Start two or three, and then `watch` with `--window 60s --surge 10M --budget run=10M`.
- Right: the first scan ends in seconds, and run gets an alarm and lines of sudden growth. Only those few files are changing, and `scan` and `du` together took 1 s beside the same writers.
- Seen, once with two writers and once with three: after two minutes the first scan hadn't finished. run held 1.5 GiB or more, and had no line of either kind. With two writers the log had "events were lost" 1,771 times. The scan ended only when I stopped them, and `growth` then said that the tree "didn't grow", with exit 0. In another run with two, the scan took 19 s.
- A watcher that's already running is hit too. With three writers and `--budget ann=50M`, I wrote 100 MiB in ann. Its alarm was due in half a second, and came after 1, 28, 30 and 64 s in four runs, the third only as the writers stopped. One `check` took 43 s, though `--wait` is 2s.
- It varies from run to run, and answers do warn meanwhile. One writer, three slower `echo` loops, or a tree of a few folders did no such harm.

**2. A clean rebuild is blamed and logged if its files are hard-linked across folders.** Start with 100 MiB in cache/out/f, a hard link to it at ann/out/f, and `--window 60s --surge 50M`. Then:

    rm -r cache/out ann/out
    sleep 0.3
    mkdir cache/out ann/out
    head -c 100M /dev/zero > cache/out/f
    ln cache/out/f ann/out/f
    head -c 10M /dev/zero > cy/f

- Right: `growth` names cy for 10 MiB, and nothing is logged. Only cy's total has changed, and rule 4 says that the named folders really grew. README.md says that a rebuild under the same folder names is only logged for what it adds, and none of its limits fits. That's the answer if ann/out/f is a copy.
- Seen: "The tree grew by 10.0 MiB", with cache/out (100.0 MiB) as the only row. The log has "sudden growth of 100.0 MiB within 1s: 100.0 MiB in cache/out". No events were lost.
- If ann/out is removed first, plain `growth` is right, but the log blames ann/out. With both names under one folder, as target/deps/app-1 and target/bin/app, `rm -rf target` and a rebuild logged 100 MiB too. All five runs had a false line.

### Named gaps that could hurt, for the owner to decide
1. **Locking a folder clears its alarm, if the watcher can't read everything.** ann holds 100 MiB against a budget of 80. After `chmod 000 ann`, the log said "budget ann is fine again", and never that ann couldn't be read. `check` listed nothing, though it warned and exited with 3. Unlocking it logged 100 MiB of sudden growth. `chmod 444` of the top also made every budget "fine again", and the watcher didn't exit as it does for 000.
2. **An ordinary clean build is logged every time, since it uses new folder names.** `cargo clean; cargo build` left a project at 95 MiB, and `growth` said that the tree didn't grow. With `--surge 20M`, both rebuilds logged 60.6 MiB of sudden growth below target/debug/incremental.
3. **Skipping a backup of hard links makes a replaced file look like growth.** After `cp -al ann backup`, I replaced ann's 100 MiB file with one as large, and wrote 10 MiB in cy. What's outside backup had gained 10 MiB. But `growth --skip backup` said that the tree "grew by 110.0 MiB" and named only ann, and `growth ann` said that it grew by 100.0 MiB.
4. **An old file can overrun a budget unseen, until the audit comes to it.** I filled a sparse file to 50 MiB through a memory map and kept it open, as a database would. I added 20 MiB to another through a new hard link outside the tree. With the audit off, `totals` had neither after 130 s, and `check` printed nothing and exited with 0, against budgets of 10 MiB. So the rechecks "within a minute or two" don't cover these.
