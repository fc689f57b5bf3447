// One step of a written procedure.
pub module

import /src/craft/craft { Craft }
import /src/dictionary/dictionary { Dictionary, Mode }
import ./order { Order }

pub type Step = command(Order) | wait(Seconds) | check(Check)
pub type Check = mode(Mode) | battery(Percent)

pub type Seconds = Int where 1 <= it <= 86400
pub type Percent = Int where 0 <= it <= 100

// Returns the step as the log and the screen show it.
pub fn Step.text(self) -> Text {
  match self {
    :command(order) => order.summary()
    :wait(seconds) => "wait {seconds}"
    :check(:mode(mode)) => "check mode {mode.name}"
    :check(:battery(percent)) => "check battery {percent}"
  }
}

pub spec fn Check.is_met_by(self, craft: Craft) -> Bool {
  match self {
    :mode(mode) => craft.mode == mode
    :battery(percent) => craft.battery.percent() >= percent
  }
}

// Returns why the craft doesn't pass the check, or none if it does.
pub fn Check.shortfall(self, craft: Craft) -> Text? {
  claim (result is none) == @is_met_by(craft)

  match self {
    :mode(mode) if craft.mode != mode => "the craft is in {craft.mode.name} mode"
    :battery(percent) if craft.battery.percent() < percent =>
      "the battery is at {craft.battery.percent()}%"
    :mode(_) | :battery(_) => none
  }
}

// Each command among the steps is one of this dictionary's, and is still in use.
pub spec fn are_from(steps: [Step], dictionary: Dictionary) -> Bool {
  every step in steps {
    if step is :command(order) {
      dictionary.entries.has(order.entry) and not order.entry.is_retired
    }
  }
}
