stet 55 sha384:26ddffcae810c9e652173bd82c143449b901fbec22662ef3d37be99e9c436ea6b13803723d2f2c6d0cbd96cded67af8a

// All that this program may access. If its code needs more, stet check says what to add.
limits src/main.stet
  // It only reads /proc, but telling a pipe from a file means following a link in /proc/PID/fd.
  may read anything
  may edit $--log
  may run anything
  only src/launch, src/checker may use programs except ProcessControl
  only src/killing may use ProcessControl
  only src/procfs, src/checker may use files
