stet 55 sha384:26ddffcae810c9e652173bd82c143449b901fbec22662ef3d37be99e9c436ea6b13803723d2f2c6d0cbd96cded67af8a

// The drawer can name any converter, and they start in its folder, which no argument names.
limits src/main.stet
  may read anything
  may edit $--into
  may run anything
  only src/launch may use exec.any_program
