stet 55 sha384:26ddffcae810c9e652173bd82c143449b901fbec22662ef3d37be99e9c436ea6b13803723d2f2c6d0cbd96cded67af8a

// The working folder's links may lead anywhere. None of this limits the script that's run.
limits src/main.stet
  may read anything
  may edit $TMPDIR, /tmp
  only src/test_copy may use system.any_path, FileControl.any_link_in

// A sandboxed library can't start or trace a process.
foreign src/linux trusted
