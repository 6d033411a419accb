# Reviews

## 2027-01-06, at 31cd762
I read the program's code, and tried the built program on tmpfs and ext4:
- `--ignore`: the ticket's git build, odd names, 600 random pairs of trees against a model, and
  with `--only`. Nothing was hidden that shouldn't be, and each of those reports had its note.
- Names that aren't text, special modes, deep folders, spellings of the scratch folder, a full
  output, and whydiffer as its own build command.
- Archives from tar, gzip, zip, jar, ar, dpkg-deb, git, rustc and Python, 5,000 damaged pairs,
  10,000 gzips in one build, and no room to unpack. There was no panic and no lost difference.
- Builds that flood their output, stop themselves or ignore SIGTERM, signals, and job control on a
  real terminal.

I ran as root, so I didn't try files that can't be read.

### Bugs
**1. Ctrl-Z can let a build run past its time limit, and the late build counts as a success.**
Put a file in the folder app, and this line in check.sh:

    whydiffer --pause 0s --timeout 2s --replay nothing app \
      sh -c 'touch o; [ -e "$LATE" ] || { sleep 6; touch "$LATE"; }' 2>&1 | less

In an interactive bash, run `LATE=$PWD/late sh check.sh`. Press Ctrl-Z within the first second or
two, type `bg`, wait seven seconds, and type `fg`.

- Right: the build is stopped after 2 seconds, late is never made, and the replay ends with "the
  first build ran out of time", as it does if it's left alone. Rules 6 and 10 in NOTES.md say so, and
  README.md makes an exception only for SIGSTOP.
- Seen: whydiffer was suspended, and the build ran for all 6 seconds and made late. After `fg` it
  printed "can't be suspended" and then "No difference with nothing changed". Nothing said that the
  limit was passed. A build that hangs would run for as long as the job stays stopped.

The same happened, with exit code 0, in three other ways. The first needs no `bg`, and the last no
Ctrl-Z:
- `stty tostop`, check.sh without its `2>&1 | less`, and Ctrl-Z.
- A script that starts whydiffer with `&` and then asks a question with `read`, after Ctrl-Z and `bg`.
- `whydiffer … | { sleep .5; read x </dev/tty; cat; } &`, where the reader stands for a password prompt.

### For the owner to decide
I saw each of these. The first seven follow README.md or NOTES.md, but could hurt a user.
1. **The source can be changed through the environment.** With the source's own bin/ on PATH, as
   after activating a virtual environment in it, `whydiffer app tool` runs the original tool. Mine
   overwrote a file beside itself. The run stopped with exit code 2, but the file's contents were
   lost, and SPEC.md says that the source stays untouched.
2. **A run can pass with no real output compared.** Each of these said "reproducible" and exited
   with 0, once the build set its own umask. Only the note on what was written hints at it.
   - `--ignore logs/x` with `mkdir logs; date +%N > logs/x`, which wrote "(0 of 6): none".
   - `--ignore log` with `ln A.java log`, where the source's A.java counted as written.
   - A build that writes the time to a cache and links to it, as with a `result` link.
   - `make` in a source that's already built, if it writes a log too.
3. **`--only dist --ignore dist/log` is trouble if just the log differs,** and so is
   `--only . --ignore log`. That's the open question in NOTES.md. It's only said after all seven builds.
4. **A member that varies on its own hides the other members' owners.** With
   `date +%N > now; tar --owner=u:${#PWD} --mtime=@0 -cf x.tar now A.java`, the summary says of path
   length "no difference in the rest", though it changed A.java's owner.
5. **A write to an ignored path in the source still stops the run,** as in
   `whydiffer --ignore run.log . touch o > run.log 2>&1`. The message doesn't name the `--ignore`.
6. **A hostile archive within the limits can take minutes, and `--timeout` doesn't cover it.** I
   made an 18 KB file: a gzip of 4,000,000,000 bytes of empty fixed deflate blocks (the bytes
   `02 08 20 80 00` over and over), gzipped twice more. One replay of a pair that differed in the outer
   time took 9 min 23 s, and gave the right answer. Is that a hang under rule 13?
7. **SIGQUIT leaves the copies behind.** The build does stop.
8. **A path beside the source can be taken for the source.** With the source /x/app, the command
   `cp /x/app+data o` is refused with "the command names /x/app".
9. **Very deep folders are slow, even if they aren't compared.** A build that leaves a chain of 600
   folders took 20 s for its seven builds, or 18 s with the chain ignored. One of 1,500 took 7 minutes,
   with `--only` naming another file. I know of no real build that leaves one.

## 2027-01-06, second review, at 966af45
I read the program's code, and tried the built program where the review above didn't:
- Unreadable and read-only files and folders, in the source, the output and TMPDIR, without root's
  right to ignore permissions.
- Ways of starting it: nohup, exec, process substitution, closed streams, SIGCHLD ignored, an empty
  or relative TMPDIR, and four runs at once.
- The arguments, variables, signals and limits that a build gets, beside those of a start by hand,
  and "To reproduce" commands with odd bytes and time limits.
- Real builds with gcc, Go, Cargo and Python, a git worktree, files from 1970 and 1980, three causes
  together, a cause that makes the build hang, and 2,000 new names in each build.

I didn't try the first review's bug again. The code hasn't changed since.

### Bugs
**1. whydiffer kills processes that no build started, which can lose the report or make it wrong.**
Put the files a and b in the folder app, and run this in bash:

    whydiffer app sh -c 'pwd > o' > >(tee report.txt)

- Right: the report is on the screen and in report.txt, with exit code 1, as it is with
  `| tee report.txt`. SPEC.md has only a build's own leftover processes stopped.
- Seen: all 19 builds ran, and then it printed `"standard output": it's closed` and exited with 2.
  No report was shown, and report.txt was empty. It's whydiffer that ends the tee. With
  `2> >(tee err.txt >&2)`, the message on why a first build failed was lost in the same way.

It also gives a wrong answer. Run this script with sh:

    timeout 20 python3 -m http.server -b 127.0.0.1 -d app 8765 >/dev/null 2>&1 &
    sleep 1
    exec whydiffer --scratch /dev/shm app sh -c 'umask 022; curl -sSfo o http://127.0.0.1:8765/a'

- Right: "reproducible under every variation", as it says without the `exec`.
- Seen: the server was gone after the first build, and the other five failed. The report said that
  the build "Varies on its own", with exit code 1 and no note that anything had been stopped.

Unrelated work is lost too. `sh -c '(sleep 5; touch done) & exec whydiffer app touch o'` never makes
done. strace shows whydiffer sending SIGKILL to such a job.

### For the owner to decide
I saw each of these. Most follow README.md or NOTES.md, but could hurt a user.
1. **An output that's still being written as the command ends is cut short, and then compared.**
   - `bash -c 'umask 022; { pwd; seq 9000; } > >(xz > o.xz)'` was "reproducible" in 10 runs of 10,
     with a note that processes were stopped. `--replay path` found no difference and has no such
     note, and o.xz was empty in both of its trees. By hand it's 3 KB, and differs with the path.
   - `bash -c 'umask 022; cat a | tee >(sha256sum > o.sum) > o'` differed in 7 runs of 30. By hand,
     read a moment later, o.sum was the same 100 times. Does rule 7 cover that?
2. **Creation order passes for a build that lists its own objects.**
   `umask 022; gcc -c *.c; ar rcD lib.a $(find . -name "*.o")` was "reproducible" on a tmpfs. By hand,
   lib.a differs between ext4 and tmpfs. README.md's list of what passes wrongly doesn't have this,
   or the next two.
3. **Path length passes for a build that works in TMPDIR,** whose path never changes, as with
   `umask 022; cp a.c $TMPDIR; (cd $TMPDIR; gcc -g -c a.c); cp $TMPDIR/a.o .`. So does one that
   records the source folder's name or depth.
4. **Timestamps pass for a build that depends on which file is newer,** as with
   `umask 022; cat $(ls -t *.c) > all`, though two checkouts can differ in that.
5. **The usual cure for timestamps is still blamed.** With new files and SOURCE_DATE_EPOCH a month
   ago, `tar --clamp-mtime --mtime=@$SOURCE_DATE_EPOCH -cf x.tar a b` is "Caused by timestamps". That's
   true of times moved to before that date, which no fresh checkout would have.
6. **In a git worktree, a build changes the original's index, and nothing says so.** A build with
   `git reset --hard` passed, and the change that I had staged in the original was no longer staged.
   Its files were untouched.
7. **An unreadable file or folder in the source stops the run, even if it's ignored,** as a
   database's folder might. It says "access is denied", and doesn't name the `--ignore`.
8. **A path in the copy can be taken for the source.** With the source /x/app, a shell line with
   `"$PWD"/x/app` is refused with "the command names /x/app", while `$PWD/x/app` is accepted. That
   would matter for a source at /src that has a folder src.
9. **whydiffer can change the mode of a file outside its scratch folder.** A build made a hard link to
   my file of mode 0200. The file was left at 0600, and the output's mode was said to vary on its own.
   I know of no real build that does this.
