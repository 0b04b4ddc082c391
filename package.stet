stet 55 sha384:26ddffcae810c9e652173bd82c143449b901fbec22662ef3d37be99e9c436ea6b13803723d2f2c6d0cbd96cded67af8a

// All that this program may access. If its code needs more, stet check says what to add.
limits src/main.stet
  may edit $DISKPROMISE_DIR, $HOME/.local/state/diskpromise, $--out
  may read anything
  may run anything
  only src/main, src/store, src/signs, src/disks may use files except files.read
  only src/disks may use system.any_path
  only src/processes may use exec.any_program
