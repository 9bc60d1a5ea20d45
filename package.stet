stet 55 sha384:26ddffcae810c9e652173bd82c143449b901fbec22662ef3d37be99e9c436ea6b13803723d2f2c6d0cbd96cded67af8a

// All that this program may access. If its code needs more, stet check says what to add.
limits src/main.stet
  may read /proc
  may edit $--dir, $SLOTS_DIR
  may listen on $--dir, $SLOTS_DIR
  may connect to $--dir, $SLOTS_DIR
  may run anything
  only src/keeper may use exec.any_program
  only src/home, src/records, src/anchor may use files except files.read
