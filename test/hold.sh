#!/bin/sh
# A variation that doesn't take hold on a real file system isn't a pass.
set -eu
. "$(dirname "$0")/helpers.sh"
scratch=$PWD/scratch
mkdir scratch app

# One file has no order, on any file system.
touch app/only
investigate 3 'umask 022; ls -U > list'
has out 'file creation order (reversed): NOT TESTED'
has out 'Result: inconclusive'

# ext4 lists names by their hashes, so even a build that depends on the order comes out the same.
make_source
if ! follows_creation_order scratch && [ "$(stat -f -c %T scratch)" = ext2/ext3 ]; then
  investigate 3 'umask 022; ls -U src > list'
  has out 'file creation order (reversed): NOT TESTED'
  has out 'umask (007 instead of 022): passed'
fi

# A default ACL of u::rwx,g::rx,o::rx takes the place of the umask.
if python3 -c '
import os, struct
entries = [struct.pack("<HHi", tag, rights, -1) for tag, rights in [(1, 7), (4, 5), (32, 5)]]
os.setxattr("scratch", "system.posix_acl_default", struct.pack("<I", 2) + b"".join(entries))'
then
  investigate 3 'touch made'
  has out 'umask (007 instead of 022): NOT TESTED'
fi
