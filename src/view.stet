// What the screen shows, and what each key does.
import extra/term_ui as ui
import extra/tui { Style }
import ./diagram
import ./route { Route }

pub fn show(route: Route) {
  ui.label(route.name, style: Style { bold: true })
  ui.canvas(height: :fixed(diagram.height), (edit frame) => diagram.draw(edit frame, route))
  ui.spacer()
  if ui.is_pressed(:char('q'), help: "quit") { ui.quit() }
  ui.key_help()
}
