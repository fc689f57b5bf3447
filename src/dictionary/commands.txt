# The built-in command dictionary. README.md describes the format.
# OPCODE | NAME | MODES | FLAGS | SUMMARY

# On-board computer
0x0001 | OBC_PING | any | | Ask the computer for a reply
0x0002 | OBC_REPORT_HEALTH | any | | Report the battery, propellant and stored images
0x0003 | OBC_REBOOT | any | hazardous | Restart the computer, in safe mode

# Modes
0x0101 | MODE_SAFE | any | | Enter safe mode
0x0102 | MODE_DETUMBLE | safe nominal | | Enter detumble mode
0x0103 | MODE_NOMINAL | safe detumble science maneuver | | Enter nominal mode
0x0104 | MODE_SCIENCE | nominal | | Enter science mode
0x0105 | MODE_MANEUVER | nominal | | Enter maneuver mode
0x0106 | MODE_GROUND_TEST | safe | retired | Enter the mode for the test bench

# Deployables
0x0201 | DEPLOY_ANTENNA | safe detumble nominal | hazardous | Burn the wire that holds the antenna
0x0202 | DEPLOY_SOLAR_PANELS | safe nominal | hazardous | Release the solar panels
0x0203 | DEPLOY_BOOM | nominal | hazardous | Release the magnetometer boom

# Propulsion
0x0301 | PROP_FIRE_THRUSTER | maneuver | hazardous | Fire the cold-gas thruster
  duration decimal 0.1..30.0 s
  nozzle choice fore aft
