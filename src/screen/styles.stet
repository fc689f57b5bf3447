// The screen's colors. Whatever has one says the same in words, for a terminal that has none.
import extra/tui { Style }
import /src/craft/craft { Outcome }
import /src/mission/log { Event }

pub const accent = Style { color: :cyan, bold: true }
pub const muted = Style { dim: true }
pub const good = Style { color: :green }
pub const caution = Style { color: :yellow }
pub const bad = Style { color: :red }
pub const alarm = Style { color: :white, background: :red, bold: true }

pub fn of_outcome(outcome: Outcome) -> Style {
  if outcome is :done(_) { good } else { bad }
}

pub fn of_event(event: Event) -> Style {
  match event {
    :sent(_, _, _) => Style {}
    :replied(reply) => of_outcome(reply.outcome)
    :kept_alive(_) => muted
    :step_ended(_, ending, _) => if ending == :done { good } else { caution }
    :procedure_ended(_) => accent
    :armed(_) | :disarmed(_, _) | :off_procedure(_, _) => caution
    :refused(_, _) | :not_met(_, _, _) | :fell_back(_) => bad
  }
}
