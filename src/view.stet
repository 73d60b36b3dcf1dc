// What the screen shows, and what each key does.
import extra/term_ui as ui
import ./circuit { Circuit }

pub fn show(circuit: Circuit) {
  ui.panel("Parts", height: :fill, () => {
    for part in circuit.parts { ui.label("{part.name} {part.shape.name()} {part.value}") }
  })

  if ui.is_pressed(:char('q'), help: "quit") { ui.quit() }
  ui.key_help()
}
