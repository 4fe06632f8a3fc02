stet 55 sha384:26ddffcae810c9e652173bd82c143449b901fbec22662ef3d37be99e9c436ea6b13803723d2f2c6d0cbd96cded67af8a

// All that this program may access.
limits src/main.stet
  may read $1, /proc
  may run anything
  only src/launch may use exec.any_program

// A sandboxed library can't make scheduling calls or wait for the tool's children, so these run
// in the tool's own process.
foreign src/kernel trusted
foreign src/processes trusted
