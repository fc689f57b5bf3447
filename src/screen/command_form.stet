// The form in which the operator fills in a command's parameters, and then sends or arms it.
import extra/term_ui as ui
import extra/tui { Style }
import /src/dictionary/dictionary { Entry, Mode }
import /src/dictionary/parameter { Parameter }
import /src/mission/log { Event }
import /src/mission/mission { Mission }
import /src/mission/order { Order }
import ./styles

// A longer name wraps, to leave room for its field.
const max_name_width = 16

// A field grows with its text, until it holds the longest number and the cursor.
const min_field_width = 11
const max_field_width = "-0.000000002147483648".size + 1

// `verdict` is how the last attempt ended, until a value is changed.
pub type Form { pub readonly order: Order, verdict: Event? = none }

pub fn Form.new(take entry: Entry) -> Form { Form { order: Order.blank(entry) } }
pub fn Form.filled(take order: Order) -> Form { Form { order } }

pub fn focus_last_field(order: Order) {
  if not order.typed.is_empty() { ui.focus(field_name(order.typed.size - 1)) }
}

pub fn show(edit form: Form, edit mission: Mission, now: Duration) {
  proved require mission.dictionary.entries.has(form.order.entry)

  // What's armed or sent is what's in the form.
  claim every Mission.arm(_, order, _) returned _ { order == form.order }
  claim every Mission.send(_, order, _) returned _ { order == form.order }

  // Stray text is never forgotten. It takes a new form to be rid of it.
  claim if old form.order.has_stray_text { form.order.has_stray_text }

  // Only Enter in the form arms.
  claim before Mission.arm(_, _, _) {
    ui.text_input returned true or ui.is_pressed(:enter, :plain, _) returned true
  }

  // Only Enter or Ctrl-X in the form sends, so a form that a procedure has filled in waits for one.
  claim before Mission.send(_, _, _) {
    ui.text_input returned true
      or ui.is_pressed(:enter, :plain, _) returned true
      or ui.is_pressed(:char('x'), :ctrl, _) returned true
  }

  is_hazardous = form.order.entry.is_hazardous
  title = copy form.order.entry.name
  ui.panel(title, width: :fill, height: :fill, () => {
    heading(form.order.entry, mission.craft.mode)

    is_submitted = if form.order.typed.is_empty() {
      note_stray_text(edit form)
      no_fields()
    } else {
      fields(edit form)
    }

    // Arming and executing have different keys, so that a key that's held down can't do both.
    if is_submitted {
      if is_hazardous { mission.arm(form.order, now) } else { mission.send(form.order, now) }
      form.verdict = mission.verdict()
    } else if is_hazardous and ui.is_pressed(:char('x'), mods: :ctrl) {
      mission.send(form.order, now)
      form.verdict = mission.verdict()
    }

    if form.verdict is some(event) { verdict(event) }
  })
}

pub fn Form.key_help(self) -> Text {
  is_in_last_field = @order.typed.is_empty() or ui.has_focus(field_name(@order.typed.size - 1))
  action = if @order.entry.is_hazardous { "arm" } else { "send" }
  enter = "Enter {if is_in_last_field { action } else { "next" }}"
  if @order.entry.is_hazardous { "{enter}  Ctrl-X execute  Esc back" } else { "{enter}  Esc back" }
}

fn heading(entry: Entry, mode: Mode) {
  ui.text(entry.summary)
  ui.text(
    "Modes: {entry.modes_text()}",
    style: if entry.modes.has(mode) { styles.muted } else { styles.caution },
  )

  if entry.is_hazardous {
    ui.label("Hazardous: Enter arms, then Ctrl-X executes", style: styles.bad)
  }
}

// Stands in for the fields of a command with no parameters. Returns true when Enter is pressed.
fn no_fields() -> Bool {
  ui.label("No parameters", style: styles.muted)
  ui.spacer()
  ui.is_pressed(:enter)
}

// Returns true when Enter is pressed in the last field. In any other, it goes on to the next.
fn fields(edit form: Form) -> Bool {
  count = form.order.typed.size
  name_width = form.order.entry.parameters.map(each_one => each_one.name.char_count()).max() else 0
  var is_submitted = false
  ui.scroll("fields", takes_focus: false, () => {
    for at in 0..count {
      var typed = copy form.order.typed[at]
      is_entered = field(form.order.entry.parameters[at], at, name_width, edit typed)
      if typed != form.order.typed[at] { (form.order.typed[at], form.verdict) = (typed, none) }
      if is_entered and at == count - 1 { is_submitted = true }
      if not ui.has_focus(field_name(at)) { continue }

      if at < count - 1 and (is_entered or ui.is_pressed(:down)) { ui.focus(field_name(at + 1)) }
      if at > 0 and ui.is_pressed(:up) { ui.focus(field_name(at - 1)) }
    }
  })

  is_submitted
}

// Text that's typed where no field can take it was probably meant for the search, and the Enter
// after it for another command. So the order is marked, and `Order.command` then refuses it.
fn note_stray_text(edit form: Form) {
  if has_typed_text() { form.order.has_stray_text = true }
}

// Returns true when a character is typed or pasted, and no field takes it.
fn has_typed_text() -> Bool {
  var has_typed = false
  ui.on_event(event => {
    if is_text(event) { has_typed = true }
    is_text(event)
  })

  has_typed
}

fn is_text(event: tui.Event) -> Bool {
  match event {
    // Esc and a capital O that arrive together may be read as Alt-O.
    :key(key, mods) => key is :char(_) and not mods.has_ctrl
    :paste(text) => not text.is_empty()
    // This may be a character that isn't UTF-8, or Esc and a word such as ON.
    :unknown(bytes) => not bytes.starts_with("\x1b") or bytes.starts_with("\x1bO")
    :mouse(_) | :focus_gained | :focus_lost | :answer(_, _) => false
  }
}

fn field_name(at: Int) -> Text { "field {at}" }

fn field(parameter: Parameter, at: Int, name_width: Size, edit typed: Text) -> Bool {
  is_wrong =
    not typed.is_empty() and not (parameter.read(typed) is some(value) and parameter.allows(value))
  has_focus = ui.has_focus(field_name(at))
  needed_width = tui.display_width(typed) + 1
  var is_entered = false
  ui.row(() => {
    ui.text(
      parameter.name,
      style: if has_focus { styles.accent } else { Style {} },
      width: :fixed(min(name_width, max_name_width)),
    )

    // The input gives no sign of its own that some of the text is out of sight.
    ui.label(if needed_width > max_field_width { "…" } else { "" }, width: :fixed(1))
    width = needed_width.clamp(min_field_width, max_field_width)
    ui.row(width: :fixed(width), style: Style { underline: true }, () => {
      is_entered = ui.text_input(field_name(at), edit typed)
    })

    ui.label("", width: :fixed(1))
    ui.text(
      parameter.range_text(),
      style: if is_wrong { styles.bad } else { styles.muted },
      width: :fill,
    )
  })

  is_entered
}

// An arming has a banner of its own, which goes away when it ends.
fn verdict(event: Event) {
  if event is :refused(_, reason) {
    ui.text("REFUSED: {reason}", style: styles.of_event(event))
  } else if event is :replied(_) {
    ui.text(event.line(), style: styles.of_event(event))
  }
}
