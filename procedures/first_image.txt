# From launch to a downlinked image. README.md walks through it.

# Let the craft drift clear of the launcher, and then unfold it.
OBC_PING
check mode safe
wait 5
DEPLOY_SOLAR_PANELS
DEPLOY_ANTENNA

# Take the picture.
check battery 50
MODE_NOMINAL
CAM_POWER_ON
MODE_SCIENCE
CAM_CAPTURE exposure=2.5 filter=clear
CAM_POWER_OFF

# Send it down.
COMM_TRANSMITTER_ON
COMM_DOWNLINK_IMAGES
COMM_TRANSMITTER_OFF
