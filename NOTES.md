# Notes

## Open questions about the spec
- **Does "timestamps" include the clock?** Here it means the modification times of the source's files. The clock can't be changed back, so it could never be blamed by the spec's rule. An output that holds the time of its build is reported as varying on its own.
- **Does "umask" include the one that the source was unpacked with?** Here it's the build's umask alone. Every copy has the source's own modes.
- **What is the build's output?** The spec names no output folder, so it's everything in the copy, and beside it, once the build has ended. The user can narrow that.
- **Must the source be safe from a build that goes looking for it?** A build runs with the user's rights and no sandbox. The program gives it no way to the source that it knows of, and stops with an error if the source changes anyway.

## Rules that must always hold
1. A cause is blamed only if changing it produced the difference and changing it back removed it.
2. An output that varies on its own is never blamed on a cause.
3. No difference goes unreported. One that's unexplained, or needs several causes together, is labeled that way.
4. A variation that never took hold never counts as a pass.
5. My source folder stays untouched.
6. No build runs past its time limit, and nothing that it started is still running when the next begins.
