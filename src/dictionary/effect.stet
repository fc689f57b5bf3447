// The craft's equipment that a command can name.
pub module

pub type Device = transmitter | camera | heater | wheels | gps
pub type Deployable = antenna | panels | boom
