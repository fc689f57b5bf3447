// The panels that only show things: the craft's state, its results and the log.
import decimal
import extra/term_ui as ui
import extra/tui { Style }
import /src/craft/craft { Craft }
import /src/craft/power
import /src/dictionary/effect { Deployable, Device }
import /src/mission/log { Record, Reply, clock_text }
import ./styles

const side_width = 31
const max_rows_per_page = 5

pub fn craft_panel(craft: Craft) {
  ui.panel(
    "Spacecraft {clock_text(craft.second * 1s)}",
    width: :fixed(side_width),
    height: :fill,
    () => {
      mode_style = if craft.mode == :safe { styles.caution } else { styles.good }
      reading("Mode", craft.mode.name.upper_ascii(), Style { ..mode_style, bold: true })
      battery_row(craft.battery)

      net = craft.solar_milliwatts() - craft.load_milliwatts()
      flow = "{watts(craft.solar_milliwatts())} in, {watts(craft.load_milliwatts())} out"
      reading("Watts", flow, if net < 0 { styles.caution } else { Style {} })

      light = if power.is_sunlit(craft.second) { "sunlit" } else { "eclipse" }
      reading("Orbit", "{light} for {power.seconds_to_crossing(craft.second)} s")
      reading("Fuel", craft.propellant_text())
      reading("Stored", craft.images_text())
      reading(
        "Deployed",
        listed(Deployable.all.filter(part => craft.deployed.has(part)).map(part => part.name)),
      )
      reading(
        "Powered",
        listed(Device.all.filter(device => craft.powered.has(device)).map(device => device.name)),
      )
    },
  )
}

fn reading(name: Str, value: Str, style: Style = Style {}) {
  ui.row(gap: 1, () => {
    reading_name(name)
    ui.text(value, style: style, width: :fill)
  })
}

fn reading_name(name: Str) { ui.label(name, style: styles.muted, width: :fixed(8)) }

fn battery_row(battery: power.Battery) {
  style = if battery.is_low() { styles.bad } else { styles.good }
  ui.row(gap: 1, () => {
    reading_name("Battery")
    ui.label(
      if battery.is_low() { "{battery.percent()}% LOW" } else { "{battery.percent()}%" },
      style: style,
    )
    ui.progress_bar(battery.percent(), 100, style: style)
  })
}

fn watts(milliwatts: Int) -> Text { decimal.text(milliwatts / 100, 1) }

fn listed(names: [Str]) -> Text {
  if names.is_empty() { "nothing" } else { names.join(" ") }
}

// The newest result is at the top.
pub fn results_panel(replies: [Reply]) {
  ui.panel("Results", width: :fixed(side_width), height: :fill, () => {
    if replies.is_empty() { ui.label("Nothing has been sent", style: styles.muted) }
    ui.with_size((_, rows) => {
      for reply in reverse replies.last_items(rows / 2) {
        ui.label("#{reply.sequence} {reply.name}")
        text = match reply.outcome {
          :done(what) => " ✓ {what}"
          :failed(why) => " ✗ {why}"
        }

        ui.label(text, style: styles.of_outcome(reply.outcome))
      }
    })
  })
}

pub fn log_panel(records: [Record]) {
  var page = max_rows_per_page
  ui.panel("Log", width: :fill, height: :fill, () => ui.with_size((_, rows) => {
    // A procedure can leave the log shorter than a page, which would then jump over some lines.
    page = min(page, rows)
    ui.scroll_list("log", records.size, follows_end: true, takes_focus: false, at => {
      ui.row(gap: 1, () => {
        ui.label(clock_text(records[at].time), style: styles.muted)
        ui.text(records[at].event.line(), style: styles.of_event(records[at].event), width: :fill)
      })
    })
  }))

  // The picker and the form would otherwise take these keys for their own lists.
  ui.intercept_keys(event => {
    match event {
      :key(:page_up, :plain) => ui.scroll_by("log", -page)
      :key(:page_down, :plain) => ui.scroll_by("log", page)
      else => return false
    }

    true
  })
}
