# The built-in command dictionary. README.md describes the format.
# OPCODE | NAME | MODES | FLAGS | SUMMARY

# On-board computer
0x0001 | OBC_PING | any | | Ask the computer for a reply
0x0002 | OBC_REPORT_HEALTH | any | | Report the battery, propellant and stored images
  does report
0x0003 | OBC_REBOOT | any | hazardous | Restart the computer, in safe mode
  does reboot

# Modes
0x0101 | MODE_SAFE | any | | Enter safe mode
  does enter safe
0x0102 | MODE_DETUMBLE | safe nominal | | Enter detumble mode
  does enter detumble
0x0103 | MODE_NOMINAL | safe detumble science maneuver | | Enter nominal mode
  does enter nominal
0x0104 | MODE_SCIENCE | nominal | | Enter science mode
  does enter science
0x0105 | MODE_MANEUVER | nominal | | Enter maneuver mode
  does enter maneuver
0x0106 | MODE_GROUND_TEST | safe | retired | Enter the mode for the test bench

# Deployables
0x0201 | DEPLOY_ANTENNA | safe detumble nominal | hazardous | Burn the wire that holds the antenna
  does deploy antenna
0x0202 | DEPLOY_SOLAR_PANELS | safe nominal | hazardous | Release the solar panels
  does deploy panels
0x0203 | DEPLOY_BOOM | nominal | hazardous | Release the magnetometer boom
  does deploy boom

# Propulsion
0x0301 | PROP_FIRE_THRUSTER | maneuver | hazardous | Fire the cold-gas thruster
  duration decimal 0.1..30.0 s
  nozzle choice fore aft
  does burn

# Radio
0x0401 | COMM_TRANSMITTER_ON | any | | Switch the transmitter on
  does on transmitter
0x0402 | COMM_TRANSMITTER_OFF | any | | Switch the transmitter off
  does off transmitter
0x0403 | COMM_DOWNLINK_IMAGES | nominal science | | Send the stored images to the ground
  does downlink

# Camera
0x0501 | CAM_POWER_ON | nominal science | | Switch the camera on
  does on camera
0x0502 | CAM_POWER_OFF | any | | Switch the camera off
  does off camera
0x0503 | CAM_CAPTURE | science | | Take one image
  exposure decimal 0.05..500.00 ms
  filter choice clear red green blue infrared
  does capture
