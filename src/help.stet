// The patterns that a sentence may follow, each shown by an example.
import extra/term_ui as ui
import extra/tui { Style }

data Section { title: Str, examples: [Str] }

const first_examples: [Str] = [
  "I leave my photo archive to Ann.",
  "I leave the remainder to Ann and Bob.",
  "If Ann dies first, her share goes to Cy.",
]

const sections = [
  Section {
    title: "What you own",
    examples: ["I have $60,000 in savings, my photo archive and my domain names."],
  },
  Section {
    title: "Gifts. People who are listed together share equally.",
    examples: [
      "I leave my photo archive to Ann.",
      "I leave 25% of my domain names to Ann and Bob.",
      "I leave $5,000 from my savings to \"Save the Children\".",
      "I leave the rest of my savings to Bob.",
      "I leave 1/10 of everything to the City Library.",
      "I leave two thirds of the remainder to Cy.",
    ],
  },
  Section {
    title: "Substitutes. A narrower sentence is an exception to a broader one.",
    examples: [
      "If Ann dies first, her share goes to Bob and Cy.",
      "If Ann dies first, her share of my photo archive goes to Di.",
      "If Cy dies first, half of his share goes to Di.",
      "If the City Library is absent, its share goes to the remainder.",
      "If Ann and Bob both die first, their shares go to Di.",
      "If Bob dies first, his share goes to the others.",
      "If anyone dies first, their share goes to the survivors.",
      "If all else fails, everything goes to Oxfam.",
    ],
  },
  Section { title: "Notes", examples: ["# Ask the lawyer about tax."] },
]

// What stands in place of the people until there are some.
pub fn introduction() {
  ui.label("Write one sentence on each line, like these. F1 shows them all.", style: Style {
    dim: true,
  })

  for example in first_examples { ui.label("  {example}") }
}

pub fn dialog(edit is_open: Bool) {
  ui.dialog("help", "Patterns: one sentence on each line", width: :at_most(74), () => {
    for section in sections {
      ui.text(section.title, style: Style { bold: true })
      for example in section.examples { ui.text("  {example}") }
    }

    if ui.is_pressed(:escape, help: "close") or ui.is_pressed(:function(1)) { is_open = false }
    ui.key_help()
  })
}
