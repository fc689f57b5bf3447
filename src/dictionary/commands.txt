# The built-in command dictionary. README.md describes the format.
# OPCODE | NAME | MODES | FLAGS | SUMMARY

# On-board computer
0x0001 | OBC_PING | any | | Ask the computer for a reply
0x0002 | OBC_REPORT_HEALTH | any | | Report the battery, propellant and stored images
  does report
0x0003 | OBC_REBOOT | any | hazardous | Restart the computer, in safe mode
  does reboot
0x0004 | OBC_SET_CLOCK | any | | Set the on-board clock
  day int 0..9999
  second int 0..86399 s
0x0005 | OBC_ADJUST_CLOCK | any | | Step the on-board clock
  offset decimal -60.000..60.000 s
0x0006 | OBC_SET_WATCHDOG | any | | Set the watchdog's timeout
  timeout int 10..3600 s
0x0007 | OBC_DISABLE_WATCHDOG | safe | hazardous | Stop the watchdog until the next restart
0x0008 | OBC_RESET_COMMAND_TIMER | any | | Restart the timer for loss of contact
0x0009 | OBC_SET_COMMAND_TIMEOUT | safe nominal | | Set how long a loss of contact may last
  timeout int 12..336 h
0x000A | OBC_CLEAR_ERRORS | any | | Clear the error counters
0x000B | OBC_SET_LOG_LEVEL | any | | Choose what goes in the event log
  level choice error warning info debug
0x000C | OBC_SET_CPU_SPEED | safe nominal | | Set the processor's clock
  speed int 8..180 MHz
0x000D | OBC_SELECT_BOOT_IMAGE | safe | hazardous | Choose the software for the next restart
  image choice golden a b
0x000E | OBC_RUN_SELF_TEST | safe nominal | | Run the built-in test
  depth choice quick full
0x000F | OBC_RESET_BUS | safe nominal | | Reset a data bus
  bus choice i2c spi can
0x0010 | OBC_DEBUG_SHELL | safe | retired | Open a shell on the umbilical

# Modes
0x0101 | MODE_SAFE | any | | Enter safe mode
  does enter safe
0x0102 | MODE_DETUMBLE | safe nominal | | Enter detumble mode
  does enter detumble
0x0103 | MODE_NOMINAL | safe detumble science maneuver | | Enter nominal mode
  does enter nominal
0x0104 | MODE_SCIENCE | nominal | | Enter science mode
  does enter science
0x0105 | MODE_MANEUVER | nominal | | Enter maneuver mode
  does enter maneuver
0x0106 | MODE_GROUND_TEST | safe | retired | Enter the mode for the test bench

# Deployables
0x0201 | DEPLOY_ANTENNA | safe detumble nominal | hazardous | Burn the wire that holds the antenna
  does deploy antenna
0x0202 | DEPLOY_SOLAR_PANELS | safe nominal | hazardous | Release the solar panels
  does deploy panels
0x0203 | DEPLOY_BOOM | nominal | hazardous | Release the magnetometer boom
  does deploy boom
0x0204 | DEPLOY_ANTENNA_SET_BURN_TIME | safe nominal | | Set how long the antenna wire is heated
  time decimal 1.0..20.0 s
0x0205 | DEPLOY_ANTENNA_SELECT_WIRE | safe nominal | | Choose the antenna burn wire
  wire choice primary backup
0x0206 | DEPLOY_ANTENNA_TEST_CIRCUIT | safe nominal | | Test the antenna release circuit, without heating it
0x0207 | DEPLOY_PANELS_SET_BURN_TIME | safe nominal | | Set how long the solar panel wire is heated
  time decimal 1.0..20.0 s
0x0208 | DEPLOY_PANELS_SELECT_WIRE | safe nominal | | Choose the solar panel burn wire
  wire choice primary backup
0x0209 | DEPLOY_PANELS_TEST_CIRCUIT | safe nominal | | Test the solar panel release circuit, without heating it
0x020A | DEPLOY_BOOM_SET_BURN_TIME | safe nominal | | Set how long the boom wire is heated
  time decimal 1.0..20.0 s
0x020B | DEPLOY_BOOM_SELECT_WIRE | safe nominal | | Choose the boom burn wire
  wire choice primary backup
0x020C | DEPLOY_BOOM_TEST_CIRCUIT | safe nominal | | Test the boom release circuit, without heating it
0x020D | DEPLOY_DRAG_SAIL | nominal | hazardous retired | Release the drag sail

# Propulsion
0x0301 | PROP_FIRE_THRUSTER | maneuver | hazardous | Fire the cold-gas thruster
  duration decimal 0.1..30.0 s
  nozzle choice fore aft
  does burn
0x0302 | PROP_OPEN_ISOLATION_VALVE | maneuver | hazardous | Open the tank's isolation valve
0x0303 | PROP_CLOSE_ISOLATION_VALVE | any | | Close the tank's isolation valve
0x0304 | PROP_VENT_PLENUM | maneuver | hazardous | Vent the plenum through both nozzles
  duration decimal 0.1..5.0 s
  does burn
0x0305 | PROP_SET_PLENUM_PRESSURE | nominal maneuver | | Set the plenum's target pressure
  pressure int 50..400 kPa
0x0306 | PROP_SET_PRESSURE_LIMIT | nominal maneuver | hazardous | Set the pressure that trips the relief valve
  pressure int 400..700 kPa
0x0307 | PROP_SET_DUTY_CYCLE | nominal maneuver | | Set the thruster valve's duty cycle
  duty int 10..100 %
0x0308 | PROP_LEAK_CHECK | nominal maneuver | | Watch the plenum for a leak
  duration int 10..600 s
0x0309 | PROP_RESET_TOTALS | safe nominal | | Reset the count of valve cycles
0x030A | PROP_FIRE_PULSE | maneuver | hazardous retired | Fire one fixed pulse

# Radio
0x0401 | COMM_TRANSMITTER_ON | any | | Switch the transmitter on
  does on transmitter
0x0402 | COMM_TRANSMITTER_OFF | any | | Switch the transmitter off
  does off transmitter
0x0403 | COMM_DOWNLINK_IMAGES | nominal science | | Send the stored images to the ground
  does downlink
0x0404 | COMM_UHF_SET_FREQUENCY | safe nominal | hazardous | Retune the UHF radio
  frequency decimal 435.000..438.000 MHz
0x0405 | COMM_UHF_SET_POWER | any | | Set the UHF output power
  power decimal 10.0..33.0 dBm
0x0406 | COMM_UHF_SET_RATE | any | | Set the UHF data rate
  rate choice 1200 4800 9600 19200
0x0407 | COMM_UHF_SET_MODULATION | safe nominal | | Set the UHF modulation
  scheme choice afsk gmsk
0x0408 | COMM_UHF_SET_CODING | safe nominal | | Set the UHF error correction
  code choice none viterbi reed-solomon
0x0409 | COMM_UHF_SEND_CARRIER | nominal | | Send an unmodulated UHF carrier
  duration int 1..60 s
0x040A | COMM_UHF_RESET | any | | Reset the UHF radio
0x040B | COMM_SBAND_SET_FREQUENCY | safe nominal | hazardous | Retune the S-band radio
  frequency decimal 2400.000..2450.000 MHz
0x040C | COMM_SBAND_SET_POWER | any | | Set the S-band output power
  power decimal 10.0..33.0 dBm
0x040D | COMM_SBAND_SET_RATE | any | | Set the S-band data rate
  rate choice 100k 500k 1M 2M
0x040E | COMM_SBAND_SET_MODULATION | safe nominal | | Set the S-band modulation
  scheme choice bpsk qpsk
0x040F | COMM_SBAND_SET_CODING | safe nominal | | Set the S-band error correction
  code choice none viterbi reed-solomon
0x0410 | COMM_SBAND_SEND_CARRIER | nominal | | Send an unmodulated S-band carrier
  duration int 1..60 s
0x0411 | COMM_SBAND_RESET | any | | Reset the S-band radio
0x0412 | COMM_BEACON_ENABLE | any | | Start the beacon
0x0413 | COMM_BEACON_DISABLE | any | hazardous | Silence the beacon
0x0414 | COMM_BEACON_SET_INTERVAL | any | | Set the time between beacons
  interval int 10..600 s
0x0415 | COMM_ROTATE_KEY | safe nominal | hazardous | Switch to another uplink key
  slot int 0..7
0x0416 | COMM_MORSE_BEACON | any | retired | Send the call sign in Morse code

# Camera
0x0501 | CAM_POWER_ON | nominal science | | Switch the camera on
  does on camera
0x0502 | CAM_POWER_OFF | any | | Switch the camera off
  does off camera
0x0503 | CAM_CAPTURE | science | | Take one image
  exposure decimal 0.05..500.00 ms
  filter choice clear red green blue infrared
  does capture
0x0504 | CAM_SET_GAIN | nominal science | | Set the sensor's gain
  gain decimal 0.0..24.0 dB
0x0505 | CAM_SET_BINNING | nominal science | | Combine neighboring pixels
  binning choice 1x1 2x2 4x4
0x0506 | CAM_SET_WINDOW | nominal science | | Read out part of the sensor
  left int 0..1023 px
  top int 0..767 px
  width int 16..1024 px
  height int 16..768 px
0x0507 | CAM_SET_COMPRESSION | nominal science | | Set how images are stored
  format choice raw lossless jpeg
  quality int 1..100 %
0x0508 | CAM_SET_FOCUS | science | | Move the focus motor
  position int -500..500 steps
0x0509 | CAM_CAPTURE_DARK_FRAME | science | | Take an image with the shutter closed
  exposure decimal 0.05..500.00 ms
  does capture
0x050A | CAM_CAPTURE_TEST_PATTERN | nominal science | | Store the sensor's test pattern
  does capture
0x050B | CAM_OPEN_LENS_COVER | science | hazardous | Release the lens cover, which cannot be closed again
0x050C | CAM_RECORD_VIDEO | science | retired | Record a clip
  duration int 1..30 s

# Electrical power
0x0601 | EPS_ADCS_RAIL_SET_LIMIT | safe nominal | | Set the attitude control rail's current limit
  current int 50..2000 mA
0x0602 | EPS_ADCS_RAIL_CLEAR_TRIP | any | | Reset the attitude control rail's breaker
0x0603 | EPS_ADCS_RAIL_CYCLE | safe nominal | | Cut the attitude control rail, and restore it
  pause int 1..60 s
0x0604 | EPS_RADIO_RAIL_SET_LIMIT | safe nominal | | Set the radio rail's current limit
  current int 50..2000 mA
0x0605 | EPS_RADIO_RAIL_CLEAR_TRIP | any | | Reset the radio rail's breaker
0x0606 | EPS_RADIO_RAIL_CYCLE | safe nominal | hazardous | Cut the radio rail, and restore it
  pause int 1..60 s
0x0607 | EPS_PAYLOAD_RAIL_SET_LIMIT | safe nominal | | Set the payload rail's current limit
  current int 50..2000 mA
0x0608 | EPS_PAYLOAD_RAIL_CLEAR_TRIP | any | | Reset the payload rail's breaker
0x0609 | EPS_PAYLOAD_RAIL_CYCLE | safe nominal | | Cut the payload rail, and restore it
  pause int 1..60 s
0x060A | EPS_PROP_RAIL_SET_LIMIT | safe nominal | | Set the propulsion rail's current limit
  current int 50..2000 mA
0x060B | EPS_PROP_RAIL_CLEAR_TRIP | any | | Reset the propulsion rail's breaker
0x060C | EPS_PROP_RAIL_CYCLE | safe nominal | | Cut the propulsion rail, and restore it
  pause int 1..60 s
0x060D | EPS_HEATER_RAIL_SET_LIMIT | safe nominal | | Set the heater rail's current limit
  current int 50..2000 mA
0x060E | EPS_HEATER_RAIL_CLEAR_TRIP | any | | Reset the heater rail's breaker
0x060F | EPS_HEATER_RAIL_CYCLE | safe nominal | | Cut the heater rail, and restore it
  pause int 1..60 s
0x0610 | EPS_GPS_RAIL_SET_LIMIT | safe nominal | | Set the GPS rail's current limit
  current int 50..2000 mA
0x0611 | EPS_GPS_RAIL_CLEAR_TRIP | any | | Reset the GPS rail's breaker
0x0612 | EPS_GPS_RAIL_CYCLE | safe nominal | | Cut the GPS rail, and restore it
  pause int 1..60 s
0x0613 | EPS_ARRAY_X_SET_TRACKING | safe nominal | | Choose how the X array finds its best voltage
  method choice fixed mppt
0x0614 | EPS_ARRAY_X_SET_VOLTAGE | safe nominal | | Set the X array's fixed voltage
  voltage decimal 3.00..9.00 V
0x0615 | EPS_ARRAY_Y_SET_TRACKING | safe nominal | | Choose how the Y array finds its best voltage
  method choice fixed mppt
0x0616 | EPS_ARRAY_Y_SET_VOLTAGE | safe nominal | | Set the Y array's fixed voltage
  voltage decimal 3.00..9.00 V
0x0617 | EPS_ARRAY_Z_SET_TRACKING | safe nominal | | Choose how the Z array finds its best voltage
  method choice fixed mppt
0x0618 | EPS_ARRAY_Z_SET_VOLTAGE | safe nominal | | Set the Z array's fixed voltage
  voltage decimal 3.00..9.00 V
0x0619 | EPS_SET_CHARGE_VOLTAGE | safe nominal | hazardous | Set the voltage at which charging ends
  voltage decimal 7.80..8.40 V
0x061A | EPS_SET_CHARGE_CURRENT | safe nominal | | Limit the charging current
  current int 100..1500 mA
0x061B | EPS_BALANCE_CELLS | safe nominal | | Balance the battery's cells
0x061C | EPS_HARD_RESET | any | hazardous | Cut all power for a moment
  does reboot
0x061D | EPS_BYPASS_SEPARATION_SWITCH | safe | hazardous retired | Power up inside the deployer

# Attitude control
0x0701 | ADCS_WHEELS_ON | detumble nominal science maneuver | | Switch the reaction wheels on
  does on wheels
0x0702 | ADCS_WHEELS_OFF | any | | Switch the reaction wheels off
  does off wheels
0x0703 | ADCS_WHEEL_X_SET_SPEED | nominal science maneuver | | Set the X wheel's speed
  speed int -6000..6000 rpm
0x0704 | ADCS_WHEEL_X_SET_TORQUE | nominal science maneuver | | Set the X wheel's torque
  torque decimal -2.00..2.00 mN m
0x0705 | ADCS_WHEEL_X_STOP | any | | Bring the X wheel to rest
0x0706 | ADCS_TORQUER_X_SET_DIPOLE | detumble nominal science maneuver | | Drive the X magnetorquer
  dipole decimal -0.20..0.20 A m2
0x0707 | ADCS_TORQUER_X_SET_POLARITY | safe | hazardous | Set the X magnetorquer's polarity
  polarity choice normal reversed
0x0708 | ADCS_GYRO_X_SET_BIAS | safe nominal | | Set the X gyro's bias
  bias decimal -1.000..1.000 deg/s
0x0709 | ADCS_MAGNETOMETER_X_CALIBRATE | safe nominal | | Calibrate the magnetometer's X axis
  offset int -5000..5000 nT
  scale decimal 0.900..1.100
0x070A | ADCS_AXIS_X_SET_GAINS | nominal | | Set the X controller's gains
  proportional decimal 0.000..5.000
  derivative decimal 0.000..5.000
0x070B | ADCS_WHEEL_Y_SET_SPEED | nominal science maneuver | | Set the Y wheel's speed
  speed int -6000..6000 rpm
0x070C | ADCS_WHEEL_Y_SET_TORQUE | nominal science maneuver | | Set the Y wheel's torque
  torque decimal -2.00..2.00 mN m
0x070D | ADCS_WHEEL_Y_STOP | any | | Bring the Y wheel to rest
0x070E | ADCS_TORQUER_Y_SET_DIPOLE | detumble nominal science maneuver | | Drive the Y magnetorquer
  dipole decimal -0.20..0.20 A m2
0x070F | ADCS_TORQUER_Y_SET_POLARITY | safe | hazardous | Set the Y magnetorquer's polarity
  polarity choice normal reversed
0x0710 | ADCS_GYRO_Y_SET_BIAS | safe nominal | | Set the Y gyro's bias
  bias decimal -1.000..1.000 deg/s
0x0711 | ADCS_MAGNETOMETER_Y_CALIBRATE | safe nominal | | Calibrate the magnetometer's Y axis
  offset int -5000..5000 nT
  scale decimal 0.900..1.100
0x0712 | ADCS_AXIS_Y_SET_GAINS | nominal | | Set the Y controller's gains
  proportional decimal 0.000..5.000
  derivative decimal 0.000..5.000
0x0713 | ADCS_WHEEL_Z_SET_SPEED | nominal science maneuver | | Set the Z wheel's speed
  speed int -6000..6000 rpm
0x0714 | ADCS_WHEEL_Z_SET_TORQUE | nominal science maneuver | | Set the Z wheel's torque
  torque decimal -2.00..2.00 mN m
0x0715 | ADCS_WHEEL_Z_STOP | any | | Bring the Z wheel to rest
0x0716 | ADCS_TORQUER_Z_SET_DIPOLE | detumble nominal science maneuver | | Drive the Z magnetorquer
  dipole decimal -0.20..0.20 A m2
0x0717 | ADCS_TORQUER_Z_SET_POLARITY | safe | hazardous | Set the Z magnetorquer's polarity
  polarity choice normal reversed
0x0718 | ADCS_GYRO_Z_SET_BIAS | safe nominal | | Set the Z gyro's bias
  bias decimal -1.000..1.000 deg/s
0x0719 | ADCS_MAGNETOMETER_Z_CALIBRATE | safe nominal | | Calibrate the magnetometer's Z axis
  offset int -5000..5000 nT
  scale decimal 0.900..1.100
0x071A | ADCS_AXIS_Z_SET_GAINS | nominal | | Set the Z controller's gains
  proportional decimal 0.000..5.000
  derivative decimal 0.000..5.000
0x071B | ADCS_POINT_SUN | nominal science maneuver | | Turn the panels to the Sun
0x071C | ADCS_POINT_NADIR | nominal science maneuver | | Point the camera straight down
0x071D | ADCS_POINT_VELOCITY | nominal maneuver | | Line the thruster up with the orbit
  direction choice prograde retrograde
0x071E | ADCS_TRACK_GROUND_TARGET | nominal science | | Keep the camera on a place
  latitude decimal -90.000..90.000 deg
  longitude decimal -180.000..180.000 deg
0x071F | ADCS_SLEW | nominal science maneuver | | Turn to an attitude
  roll decimal -180.0..180.0 deg
  pitch decimal -90.0..90.0 deg
  yaw decimal -180.0..180.0 deg
0x0720 | ADCS_SET_RATE_LIMIT | detumble nominal science maneuver | | Limit how fast the craft turns
  rate decimal 0.1..5.0 deg/s
0x0721 | ADCS_SET_DETUMBLE_GAIN | safe detumble | | Set the B-dot gain
  gain decimal 0.1..10.0
0x0722 | ADCS_DUMP_MOMENTUM | nominal science maneuver | | Slow the wheels with the magnetorquers
0x0723 | ADCS_RESET_ESTIMATOR | detumble nominal science maneuver | | Restart the attitude filter
0x0724 | ADCS_SPIN_UP | nominal | retired | Spin about the Z axis
  rate int 1..10 rpm

# Navigation
0x0801 | GPS_POWER_ON | detumble nominal science maneuver | | Switch the GPS receiver on
  does on gps
0x0802 | GPS_POWER_OFF | any | | Switch the GPS receiver off
  does off gps
0x0803 | GPS_RESTART | detumble nominal science maneuver | | Restart the GPS receiver
  start choice hot warm cold
0x0804 | GPS_SET_FIX_INTERVAL | detumble nominal science maneuver | | Set the time between fixes
  interval int 1..600 s
0x0805 | GPS_SET_ELEVATION_MASK | detumble nominal science maneuver | | Ignore satellites below this angle
  angle int -20..45 deg
0x0806 | GPS_SYNC_CLOCK | detumble nominal science maneuver | | Set the on-board clock from GPS
0x0807 | NAV_SET_ORBIT_SHAPE | safe nominal | | Update the orbit's size and shape
  axis decimal 6600.0..7200.0 km
  eccentricity decimal 0.00000..0.05000
0x0808 | NAV_SET_ORBIT_PLANE | safe nominal | | Update the orbit's plane
  inclination decimal 0.000..180.000 deg
  node decimal 0.000..359.999 deg

# Thermal control
0x0901 | THERMAL_HEATER_ON | any | | Switch the heaters on
  does on heater
0x0902 | THERMAL_HEATER_OFF | any | | Switch the heaters off
  does off heater
0x0903 | THERMAL_BATTERY_SET_TARGET | any | | Set the battery heater's target
  target decimal 0.0..25.0 C
0x0904 | THERMAL_BATTERY_SET_DEADBAND | safe nominal | | Set the battery heater's deadband
  band decimal 0.5..5.0 C
0x0905 | THERMAL_BATTERY_SELECT_SENSOR | safe nominal | | Choose the battery heater's sensor
  sensor choice primary backup average
0x0906 | THERMAL_CAMERA_SET_TARGET | any | | Set the camera heater's target
  target decimal -20.0..30.0 C
0x0907 | THERMAL_CAMERA_SET_DEADBAND | safe nominal | | Set the camera heater's deadband
  band decimal 0.5..5.0 C
0x0908 | THERMAL_CAMERA_SELECT_SENSOR | safe nominal | | Choose the camera heater's sensor
  sensor choice primary backup average
0x0909 | THERMAL_TANK_SET_TARGET | any | | Set the tank heater's target
  target decimal 5.0..40.0 C
0x090A | THERMAL_TANK_SET_DEADBAND | safe nominal | | Set the tank heater's deadband
  band decimal 0.5..5.0 C
0x090B | THERMAL_TANK_SELECT_SENSOR | safe nominal | | Choose the tank heater's sensor
  sensor choice primary backup average
0x090C | THERMAL_RADIO_SET_TARGET | any | | Set the radio heater's target
  target decimal -20.0..20.0 C
0x090D | THERMAL_RADIO_SET_DEADBAND | safe nominal | | Set the radio heater's deadband
  band decimal 0.5..5.0 C
0x090E | THERMAL_RADIO_SELECT_SENSOR | safe nominal | | Choose the radio heater's sensor
  sensor choice primary backup average
0x090F | THERMAL_WHEELS_SET_TARGET | any | | Set the wheel heater's target
  target decimal -10.0..20.0 C
0x0910 | THERMAL_WHEELS_SET_DEADBAND | safe nominal | | Set the wheel heater's deadband
  band decimal 0.5..5.0 C
0x0911 | THERMAL_WHEELS_SELECT_SENSOR | safe nominal | | Choose the wheel heater's sensor
  sensor choice primary backup average
0x0912 | THERMAL_BAKE_OUT | nominal | hazardous | Heat the optics to drive off moisture
  duration int 5..120 min

# Telemetry
0x0A01 | TLM_OBC_SET_INTERVAL | any | | Set how often computer telemetry is sampled
  interval int 1..3600 s
0x0A02 | TLM_OBC_REPLAY | nominal science | | Replay stored computer telemetry
  span int 1..1440 min
0x0A03 | TLM_EPS_SET_INTERVAL | any | | Set how often power telemetry is sampled
  interval int 1..3600 s
0x0A04 | TLM_EPS_REPLAY | nominal science | | Replay stored power telemetry
  span int 1..1440 min
0x0A05 | TLM_ADCS_SET_INTERVAL | any | | Set how often attitude telemetry is sampled
  interval int 1..3600 s
0x0A06 | TLM_ADCS_REPLAY | nominal science | | Replay stored attitude telemetry
  span int 1..1440 min
0x0A07 | TLM_COMM_SET_INTERVAL | any | | Set how often radio telemetry is sampled
  interval int 1..3600 s
0x0A08 | TLM_COMM_REPLAY | nominal science | | Replay stored radio telemetry
  span int 1..1440 min
0x0A09 | TLM_THERMAL_SET_INTERVAL | any | | Set how often thermal telemetry is sampled
  interval int 1..3600 s
0x0A0A | TLM_THERMAL_REPLAY | nominal science | | Replay stored thermal telemetry
  span int 1..1440 min
0x0A0B | TLM_PROP_SET_INTERVAL | any | | Set how often propulsion telemetry is sampled
  interval int 1..3600 s
0x0A0C | TLM_PROP_REPLAY | nominal science | | Replay stored propulsion telemetry
  span int 1..1440 min
0x0A0D | TLM_PAYLOAD_SET_INTERVAL | any | | Set how often payload telemetry is sampled
  interval int 1..3600 s
0x0A0E | TLM_PAYLOAD_REPLAY | nominal science | | Replay stored payload telemetry
  span int 1..1440 min
0x0A0F | TLM_SEND_ALL | any | retired | Send every packet at once

# Memory and software
0x0B01 | MEM_READ | any | | Read from memory
  address int 0..2097151
  length int 1..200 bytes
0x0B02 | MEM_WRITE_WORD | safe | hazardous | Overwrite a word of memory
  address int 0..2097148
  value int -2147483648..2147483647
0x0B03 | MEM_CHECKSUM | any | | Check a software image
  image choice golden a b
0x0B04 | MEM_SCRUB | any | | Correct bit errors in memory
0x0B05 | MEM_SET_SCRUB_INTERVAL | safe nominal | | Set the time between scrubs
  interval int 1..1440 min
0x0B06 | MEM_ERASE_IMAGE | safe | hazardous | Erase a software image
  image choice a b
0x0B07 | MEM_SAVE_SETTINGS | safe nominal | | Keep the settings across restarts
0x0B08 | MEM_RESTORE_DEFAULTS | safe | hazardous | Go back to the launch settings

# Schedule
0x0C01 | SCHED_START | nominal science maneuver | | Start a stored sequence
  sequence int 1..32
  delay int 0..86400 s
0x0C02 | SCHED_STOP | any | | Stop a stored sequence
  sequence int 1..32
0x0C03 | SCHED_PAUSE | any | | Pause the schedule
0x0C04 | SCHED_RESUME | nominal science maneuver | | Resume the schedule
0x0C05 | SCHED_SHIFT | safe nominal | | Move everything in the schedule
  offset int -3600..3600 s
0x0C06 | SCHED_CLEAR | any | hazardous | Delete the schedule

# Fault protection
0x0D01 | FAULT_TUMBLE_ENABLE | any | | Watch for tumbling
0x0D02 | FAULT_TUMBLE_DISABLE | safe nominal | hazardous | Stop watching for tumbling
0x0D03 | FAULT_TUMBLE_SET_LIMIT | safe nominal | | Set the limit for tumbling
  limit decimal 1.0..30.0 deg/s
0x0D04 | FAULT_OVERHEAT_ENABLE | any | | Watch for overheating
0x0D05 | FAULT_OVERHEAT_DISABLE | safe nominal | hazardous | Stop watching for overheating
0x0D06 | FAULT_OVERHEAT_SET_LIMIT | safe nominal | | Set the limit for overheating
  limit int 40..85 C
0x0D07 | FAULT_OVERCURRENT_ENABLE | any | | Watch for overcurrent
0x0D08 | FAULT_OVERCURRENT_DISABLE | safe nominal | hazardous | Stop watching for overcurrent
0x0D09 | FAULT_OVERCURRENT_SET_LIMIT | safe nominal | | Set the limit for overcurrent
  limit int 500..4000 mA
0x0D0A | FAULT_SUN_IN_CAMERA_ENABLE | any | | Watch for the Sun in the camera
0x0D0B | FAULT_SUN_IN_CAMERA_DISABLE | safe nominal | hazardous | Stop watching for the Sun in the camera
0x0D0C | FAULT_SUN_IN_CAMERA_SET_LIMIT | safe nominal | | Set the limit for the Sun in the camera
  limit int 10..60 deg

# Radiation experiment
0x0E01 | RAD_START_COUNTING | science | | Start counting particles
  duration int 10..5400 s
0x0E02 | RAD_STOP_COUNTING | any | | Stop counting particles
0x0E03 | RAD_SET_THRESHOLD | nominal science | | Set the smallest pulse that counts
  energy int 20..2000 keV
0x0E04 | RAD_SET_HIGH_VOLTAGE | science | hazardous | Set the detector's bias
  voltage int 0..450 V
0x0E05 | RAD_CALIBRATE | nominal science | | Inject test pulses
  pulses int 1..1000
