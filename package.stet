stet 55 sha384:26ddffcae810c9e652173bd82c143449b901fbec22662ef3d37be99e9c436ea6b13803723d2f2c6d0cbd96cded67af8a

// The layers use no ports. Only src/main.stet reads files and prints.
folder src/history restricted
folder src/mail restricted
folder src/report restricted
folder src/text restricted

// All that this program may access.
limits src/main.stet
  may read args
