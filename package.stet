stet 55 sha384:26ddffcae810c9e652173bd82c143449b901fbec22662ef3d37be99e9c436ea6b13803723d2f2c6d0cbd96cded67af8a

// All that this program may access. If its code needs more, stet check says what to add.
limits src/main.stet
  // A link in the source may lead anywhere, and is followed to see whether it comes back.
  may read anything
  may edit $--scratch, $TMPDIR, /tmp
  may run anything
  only src/scratch may use files except files.read
  only src/runner, src/keeper, src/launcher may use programs
