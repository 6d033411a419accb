# Notes

## Rules that must always hold
### Blame
1. A cause is blamed only if changing it produced the difference and changing it back removed it.
2. An output or a member that varies on its own is never blamed on a cause, and such a member doesn't hide another member's cause.
3. No difference goes unreported. One that's unexplained, or needs several causes together, is labeled that way.
4. A difference that whydiffer's own way of starting my command would make is never reported as my build's.

### Passing
5. A variation that never took hold never counts as a pass.
6. A run never passes if the file or folder that an `--only` path leads to differed between its builds, apart from ignored paths strictly below that folder.
7. Without `--only`, a run never passes if a build changed a watched place outside the source.
8. A run never passes if its first build wrote only ignored paths and the folders above them.
9. Ignoring `tmp` never hides a difference in `tmp.txt`, or anywhere else that I didn't ask it to, and a report that ignored something always says so.

### My files and processes
10. My source folder stays untouched.
11. No build runs past its time limit, whatever the terminal does, and nothing that it started is still running when the next begins.
12. whydiffer never stops a process that neither it nor one of its builds started.

### Archives
13. Looking inside never changes whether two builds differ. Archives whose bytes differ never pass, and identical ones never differ.
14. No archive, however damaged or hostile, makes whydiffer crash, hang, or write outside its scratch folder. Taking minutes over one is no hang.

## Other rules that a user would notice
### Variations
- An output that holds the time of its build is reported as varying on its own, if that time shows a change during the run.
- A longer path is also a different path, so an output that holds its build path is blamed on path length.
- Whether moving old times forward would reverse or tie two entries is judged to the nanosecond, among the files, links and folders that are copied, including the top one.
- Ignored files count toward whether a variation took hold.

### Choosing builds and blaming
- Once a cause is found for an output, larger combinations that include it aren't reported for that output. A combination isn't tried if a larger one made no difference.
- A name that's new in each build is listed as unexplained, under the changes of the build that had it.
- While anything varies on its own, no variation is shown as passed.
- A later build that fails or runs out of time is a difference in "the build itself", and is traced like any other. Its files aren't compared.
- If a later build removes or replaces the folder that holds its copy, all that was in it is reported as missing.

### Outputs
- An output's times, owner, extended attributes and device numbers aren't compared.
- A file or a link counts as written if it's new, or if its mode, inode, size or times changed, even with the same contents. So a partly built source is accepted.
- A folder counts as written if it's new or its mode changed. One above an ignored path never does, even if no build has that path.
- A name or a link target with a control character, or a byte that isn't text, is shown as bash would read it, as in `$'caf\xe9'`.

### `--only` and `--ignore`
- Up to its first link, an `--only` path is taken as it's spelled, so `lib/../out` is `out` even if there's no lib. From there on it's followed as the system would.
- For an `--only` path with links, it's enough that the first build writes one of them, or something where the path ends. But `--only dist/x` is trouble if the link dist leads to no x, even if the build wrote that link.
- An `--only` path may lead out of the copy and back. Links that it passes out there are read but not compared.
- If an `--only` path leads elsewhere in a later build though its links read the same, that's still a difference in a link's target. If it had no link, the name that became one differs in kind.
- `--ignore .` leaves out the whole copy, so that only what's beside it is compared. `--ignore ..` is trouble, and so is a path that climbs higher and comes back.
- A difference that's hidden by ignoring an `--only` path's end is trouble even in a run or a replay that would have been inconclusive. An ignored path strictly below that end is still left out, so only a difference in the rest is trouble.

### Archives
- An archive is told by how it starts. So a zip behind a script, a tar with no members, a V7 tar and a thin ar are plain files.
- A tar without its two closing blocks is damaged, and so is a gzip that's followed by anything but zeros or another gzip.
- A zip's extra times are packing, and so are bytes after the end of a tar or a zip.
- A zip's member that has no Unix mode has the mode 0000. A fraction of a second is kept to the nanosecond, and shown without final zeros.
- Order is judged in any build that opened the archive, on the members that it shares with the first.
- If a cause damages an archive whose members also vary on their own, its `contents differ` is unexplained.
- The order of a compressed tar is shown under `x.tar.gz > (unpacked)`. Lines about order and packing are never left out.

### The command and its processes
- The command sees its own name and arguments as they were typed, so `./build.sh` has that as its name. A script needs a #! line.
- A build runs with the user's rights. It gets an empty TMPDIR, no input, no OLDPWD and none of the files that were open when the program started. It gets the user's other variables, except those whose names begin with STET_, which Stet holds back.
- A build's leftover processes are killed as soon as its command ends. At the time limit they get SIGTERM, and SIGKILL a second later.
- Each build is watched by a process named whydiffer-keeper. If anything kills that, the build is stopped and the run is trouble.

### Copies and the scratch folder
- In a copy, a link that would lead back to the source leads into the copy, and a relative link that climbs out keeps its destination. Pipes, sockets and devices are left out. The report notes each of these.
- Hard links become separate files in a copy, and sparse files take up their full size.
- A scratch folder is refused if it's in the source, or if it's named by a link in /tmp that leads out of /tmp.
- Copies are removed at the end, and after an error, SIGINT, SIGTERM or SIGHUP. SIGQUIT stops the build but leaves them behind. A replay that finishes keeps its two, in which anything that had to be read has been made readable to its owner.

### Protecting the source
- Reading the source may update its access times.
- A run is refused if a link in the source leads to a folder above it.
- A path in the command is followed through links, and may be joined to a one-letter option, as in `-C/src`. One that only a shell would put together, such as `~/src` or `$SRC`, isn't seen.
- Nothing marks where a path in the command starts or ends, so that check can refuse too much. With the source /x/app, it also refuses `/x/app+data` and `"$PWD"/x/app`.
- An entry of PATH, or a command found through one, that ends at one of the source's own links counts as leading into the source, wherever that link goes.
- In deciding which entry of PATH has the command, a relative one with `..` is passed over, unless it only comes back in by the source's name, as `../app/bin` does. So a link into the source in a later entry is still refused.

### Watched places
- A change to a watched place stops a run whoever made it, even if it's a log of the run itself or another run's copies, and even if a path to it is ignored. It's reported in place of that build's own failure.
- A new mode, time or owner there counts as a change, and so does a new hard link to a file there, as from `cp -l`. So does a pipe or a socket that comes and goes within one build, since it moves its folder's times.
- A watched file that can't be read is still watched. Of a folder that can't be listed, only its presence and mode are.
