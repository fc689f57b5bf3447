stet 55 sha384:26ddffcae810c9e652173bd82c143449b901fbec22662ef3d37be99e9c436ea6b13803723d2f2c6d0cbd96cded67af8a

// The layers. Each can import only its own files and other layers, and never in a cycle.
folder src/dictionary trusted
folder src/uplink trusted
folder src/craft trusted
folder src/mission trusted
folder src/screen trusted

// All that this program may access.
limits src/main.stet
  may read $--dictionary, $--procedure
  may edit $--log, uplink.log
  only src/main, src/log_file may use files
  only src/uplink/gate may use src/uplink/frame.encode
  only src/mission/mission may use src/craft/craft.Craft.receive
