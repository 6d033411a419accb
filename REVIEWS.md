# Reviews

## 2027-01-06, at 31cd762
I read the program's code, and tried the built program on tmpfs and ext4:
- `--ignore`: the ticket's git build, odd names, 600 random pairs of trees against a model, and
  with `--only`. Nothing was hidden that shouldn't be, and each of those reports had its note.
- Names that aren't text, special modes, deep folders, spellings of the scratch folder, a full
  output, and whydiffer as its own build command.
- Archives from tar, gzip, zip, jar, ar, dpkg-deb, git, rustc and Python, 5,000 damaged pairs,
  10,000 gzips in one build, and no room to unpack. There was no panic and no lost difference.
- Builds that flood their output, stop themselves or ignore SIGTERM, signals, and job control on a
  real terminal.

I ran as root, so I didn't try files that can't be read.

### Bugs
**1. Ctrl-Z can let a build run past its time limit, and the late build counts as a success.**
Put a file in the folder app, and this line in check.sh:

    whydiffer --pause 0s --timeout 2s --replay nothing app \
      sh -c 'touch o; [ -e "$LATE" ] || { sleep 6; touch "$LATE"; }' 2>&1 | less

In an interactive bash, run `LATE=$PWD/late sh check.sh`. Press Ctrl-Z within the first second or
two, type `bg`, wait seven seconds, and type `fg`.

- Right: the build is stopped after 2 seconds, late is never made, and the replay ends with "the
  first build ran out of time", as it does if it's left alone. Rules 6 and 10 in NOTES.md say so, and
  README.md makes an exception only for SIGSTOP.
- Seen: whydiffer was suspended, and the build ran for all 6 seconds and made late. After `fg` it
  printed "can't be suspended" and then "No difference with nothing changed". Nothing said that the
  limit was passed. A build that hangs would run for as long as the job stays stopped.

The same happened, with exit code 0, in three other ways. The first needs no `bg`, and the last no
Ctrl-Z:
- `stty tostop`, check.sh without its `2>&1 | less`, and Ctrl-Z.
- A script that starts whydiffer with `&` and then asks a question with `read`, after Ctrl-Z and `bg`.
- `whydiffer … | { sleep .5; read x </dev/tty; cat; } &`, where the reader stands for a password prompt.

### For the owner to decide
I saw each of these. The first seven follow README.md or NOTES.md, but could hurt a user.
1. **The source can be changed through the environment.** With the source's own bin/ on PATH, as
   after activating a virtual environment in it, `whydiffer app tool` runs the original tool. Mine
   overwrote a file beside itself. The run stopped with exit code 2, but the file's contents were
   lost, and SPEC.md says that the source stays untouched.
2. **A run can pass with no real output compared.** Each of these said "reproducible" and exited
   with 0, once the build set its own umask. Only the note on what was written hints at it.
   - `--ignore logs/x` with `mkdir logs; date +%N > logs/x`, which wrote "(0 of 6): none".
   - `--ignore log` with `ln A.java log`, where the source's A.java counted as written.
   - A build that writes the time to a cache and links to it, as with a `result` link.
   - `make` in a source that's already built, if it writes a log too.
3. **`--only dist --ignore dist/log` is trouble if just the log differs,** and so is
   `--only . --ignore log`. That's the open question in NOTES.md. It's only said after all seven builds.
4. **A member that varies on its own hides the other members' owners.** With
   `date +%N > now; tar --owner=u:${#PWD} --mtime=@0 -cf x.tar now A.java`, the summary says of path
   length "no difference in the rest", though it changed A.java's owner.
5. **A write to an ignored path in the source still stops the run,** as in
   `whydiffer --ignore run.log . touch o > run.log 2>&1`. The message doesn't name the `--ignore`.
6. **A hostile archive within the limits can take minutes, and `--timeout` doesn't cover it.** I
   made an 18 KB file: a gzip of 4,000,000,000 bytes of empty fixed deflate blocks (the bytes
   `02 08 20 80 00` over and over), gzipped twice more. One replay of a pair that differed in the outer
   time took 9 min 23 s, and gave the right answer. Is that a hang under rule 13?
7. **SIGQUIT leaves the copies behind.** The build does stop.
8. **A path beside the source can be taken for the source.** With the source /x/app, the command
   `cp /x/app+data o` is refused with "the command names /x/app".
9. **Very deep folders are slow, even if they aren't compared.** A build that leaves a chain of 600
   folders took 20 s for its seven builds, or 18 s with the chain ignored. One of 1,500 took 7 minutes,
   with `--only` naming another file. I know of no real build that leaves one.
