stet 55 sha384:26ddffcae810c9e652173bd82c143449b901fbec22662ef3d37be99e9c436ea6b13803723d2f2c6d0cbd96cded67af8a

// All that this program may access. If its code needs more, stet check says what to add.
limits src/main.stet
  // A link in a batch may lead anywhere, and its digest has to cover what the checks will read.
  may read anything
  may edit $--out
  may run anything
  only src/digests may use system.Path.any_links
  only src/commands may use exec.any_program
  only src/launcher, src/launches, src/notices may use src/commands.with_arguments
  only src/launcher may use exec.replace, exec.any_env, system.any_setting
