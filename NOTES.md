# Notes

## Rules that must always hold
1. A cause is blamed only if changing it produced the difference and changing it back removed it.
2. An output that varies on its own is never blamed on a cause.
3. No difference goes unreported. One that's unexplained, or needs several causes together, is labeled that way.
4. A variation that never took hold never counts as a pass.
5. My source folder stays untouched.
6. No build runs past its time limit, and nothing that it started is still running when the next begins.
7. A difference that whydiffer's own way of starting my command would make is never reported as my build's.
8. A run is never called reproducible if the file or folder that an `--only` path leads to differed between its builds, apart from ignored paths strictly below that folder.
9. Without `--only`, a run never passes if a build changed a watched place outside the source.
10. No build runs past its time limit, whatever the terminal does.
11. Looking inside never changes whether two builds differ. Archives whose bytes differ never pass, and identical ones never differ.
12. A member that varies on its own is never blamed, and doesn't hide another member's cause.
13. No archive, however damaged or hostile, makes whydiffer crash, hang, or write outside its scratch folder. Taking minutes over one is no hang.
14. Ignoring `tmp` never hides a difference in `tmp.txt`, or anywhere else that I didn't ask it to.
15. A report that ignored something always says so.
16. whydiffer never stops a process that neither it nor one of its builds started.
17. A run never passes if its first build wrote only ignored paths and the folders above them.

## Other rules that a user would notice
- "Timestamps" are the modification times of the source's files, and not the clock. An output that holds the time of its build is reported as varying on its own, if the time shows a change during the run.
- "Umask" is the build's alone. Every copy has the source's own modes.
- The output is everything in the copy, and beside it, once the build has ended, unless `--only` narrows it or `--ignore` leaves some out.
- `--ignore .` leaves out the whole copy, so that only what's beside it is compared. `--ignore ..` is trouble, and so is a path that climbs higher and comes back.
- The folders above an ignored path are still compared, but never count as written, even if no build has that path. Other new folders do count.
- A run or a replay that finds no difference is trouble if ignoring any `--only` path's end, or a folder above that, hid one there, or if ignoring a link hid that the path came to lead elsewhere. That goes for an inconclusive one too. One that finds another difference leaves out what's ignored, as usual.
- An ignored path strictly below an `--only` path's end is left out even if that end is ignored too. Only a difference in the rest is then trouble.
- Ignoring a link that leads out of the source, or a path through it, doesn't stop that place from being watched.
- Ignored files still count toward whether a variation took hold, and toward whether the source changed.
- A build runs with the user's rights and no sandbox. The program gives it no way to the source that it knows of, and stops with an error if the source changes anyway.
- The command sees its own name and arguments as if it were typed in the copy's top folder, where relative entries of PATH start too. A script needs a #! line.
- An output's presence and kind, contents, mode and link target are judged separately. Its times, owner, extended attributes and device numbers aren't compared.
- A member's presence and kind, contents, mode, link target and time are judged separately, and so are an archive's order and its packing. Anything else in an archive, such as an owner or a zip's extra times, is packing, and shows only if nothing inside differs.
- A build never counts as removing a member's difference if it lacks the member or couldn't open an archive around it. Nor does it for an archive's packing or whole contents, if something inside differed. Order is judged in any build that opened the archive, on the members that it shares with the first.
- If a cause damages an archive whose members also vary on their own, its `contents differ` is unexplained.
- An archive is told by how it starts. So a zip behind a script, a tar with no members, a V7 tar and a thin ar are plain files.
- A tar without its two closing blocks is damaged, and so is a gzip that's followed by anything but zeros or another gzip. Bytes after the end of a tar or a zip are packing.
- A zip's member that has no Unix mode has the mode 0000. A fraction of a second is kept to the nanosecond, and shown without final zeros.
- `(unpacked)` is left out only right before a name, so the order of a compressed tar is shown under `x.tar.gz > (unpacked)`. Lines about order and packing are never left out.
- The first build has to succeed, and to write something that isn't ignored at each compared path. Otherwise the run is trouble and not a pass. For a path with links, it's enough to write one of them, or something where the path ends.
- A partly built source isn't refused. A file or a link counts as written if it's new, or if its mode, inode, size or times changed, even with the same contents. A new hard link to a source file counts as writing that file, even if the link is ignored.
- Up to its first link, an `--only` path is taken as it's spelled, so `lib/../out` is `out` even if there's no lib. From there on it's followed as the system would.
- `--only dist/x` is trouble if the link dist leads to no x, even if the build wrote that link.
- A link may lead out of the copy and back. Links that it passes out there are read but not compared.
- If an `--only` path leads elsewhere in a later build though its links read the same, that's still a difference in a link's target. If it had no link, the name that became one differs in kind.
- A later build that fails or runs out of time is a difference in "the build itself", and is traced like any other. Its files aren't compared.
- If a later build removes or replaces the folder that holds its copy, all that was in it is reported as missing.
- An output that both differed and matched under the same conditions isn't blamed on anything.
- Once any file's or member's name has varied on its own, it takes at least two rounds to blame a cause for a path's or a member's presence or kind. A name that's new in each build is listed as unexplained under the changes of the build that had it.
- Once a cause is found for an output, larger combinations that include it aren't reported for that output. A combination isn't tried if a larger one made no difference.
- While anything varies on its own, no variation is shown as passed. One whose builds all failed is then shown as not tested.
- Creation order is reversed in the source's folders, and not in those that the build makes. It has fully taken hold only if every folder with two or more names lists differently, and there's at least one.
- A variation that took hold in only part of the source can be blamed, but can't pass.
- Whether moving old times forward would reverse or tie two entries is judged to the nanosecond, among the files, links and folders that are copied, including the top one.
- A longer path is also a different path, so an output that holds its build path is blamed on path length.
- Each build gets an empty TMPDIR, no input, no OLDPWD and none of the files that were open when the program started. Nor does it get variables whose names begin with STET_, which Stet holds back. It shares HOME and the other variables, so a cache such as ccache's can hide a difference.
- A build's leftover processes are killed as soon as its command ends. At the time limit they get SIGTERM, and SIGKILL a second later.
- Each build is watched by a process named whydiffer-keeper. If anything kills that, the build is stopped and the run is trouble.
- In a copy, a link that would lead back to the source leads into the copy, and a relative link that climbs out keeps its destination. Pipes, sockets and devices are left out. The report notes each of these. Hard links become separate files, and sparse files take up their full size.
- A run is refused if the scratch folder is in the source, if the command has an absolute path that reaches the source, or if a link in the source leads to a folder above it.
- An entry of PATH, or a command found through one, that ends at one of the source's own links counts as leading into the source, wherever that link goes.
- In deciding which entry of PATH has the command, a relative one with `..` is passed over, unless it only comes back in by the source's name, as `../app/bin` does. So a link into the source in a later entry is still refused.
- A path in the command is followed through links, and may be joined to a one-letter option, as in `-C/src`. One that only a shell would put together, such as `~/src` or `$SRC`, isn't seen.
- A scratch folder that's named by a link in /tmp is refused if the link leads out of /tmp.
- A name or a link target with a control character, or a byte that isn't text, is shown as bash would read it, as in `$'caf\xe9'`.
- Any write to the source during a run stops it, even a log of the run itself. Reading the source may update its access times.
- A change to a watched place stops a run whoever made it, even if it's a log of the run itself or another run's copies. A new mode, time or owner counts, and so does a new hard link to a file there, as from `cp -l`. It's reported in place of that build's own failure.
- A pipe or a socket that comes and goes within one build, in a watched folder, stops the run, since it moves the folder's times.
- A watched file that can't be read is still watched. Of a folder that can't be listed, only its presence and mode are.
- Copies are removed at the end, and after an error, SIGINT, SIGTERM or SIGHUP. A replay that finishes keeps its two, in which anything that had to be read has been made readable to its owner.
