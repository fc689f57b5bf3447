// The rows that show where the rehearsal is in its procedure.
import extra/term_ui as ui
import /src/mission/log { Event }
import /src/mission/procedure { Procedure }
import ./styles

// Any more would squeeze the log out of a screen of 24 rows.
const max_step_rows = 2

// Without a procedure, it takes no room.
pub fn show(procedure: Procedure, now: Duration) {
  if procedure.steps.is_empty() { return }

  step = procedure.current()
    else return ui.text(" {Event.procedure_ended(procedure.tally).line()}", style: styles.accent)

  ui.row(height: :at_most(max_step_rows), gap: 2, () => {
    ui.label(" Step {procedure.number()} of {procedure.steps.size}", style: styles.accent)
    countdown = if procedure.wait_end() is some(end) {
      "  {(end - now).float_seconds().to_fixed(1)} s left"
    } else {
      ""
    }

    ui.text("{step.text()}{countdown}", width: :fill)
  })

  next = procedure.steps.get(procedure.number())?.text() else "the end"
  ui.label(" Next: {next}", style: styles.muted)
}
