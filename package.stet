stet 55 sha384:26ddffcae810c9e652173bd82c143449b901fbec22662ef3d37be99e9c436ea6b13803723d2f2c6d0cbd96cded67af8a

// The verifier, and the description of the machine that it goes by. Nothing in this folder can
// import the rest of the program or use a port, so it trusts nothing of the rewriter's.
folder src/core restricted

// All that this program may access. If its code needs more, stet check says what to add.
limits src/main.stet
  may read args
  may edit $--out
  only src/main may use files
