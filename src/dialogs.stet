// The instructions, and the questions that keep one stray key from losing the student's work.
import extra/term_ui as ui
import ./app { App, Dialog }
import ./growth
import ./paint
import ./words { tenths }

const not_saved = "This cruise isn't saved."

pub fn show(edit state: App, dialog: Dialog) {
  match dialog {
    :help => help(edit state)
    :stakes_help => stakes_help(edit state)
    :finish_early => {
      action = if state.stations().size > 1 { "finish this circle" } else { "finish the point" }
      if confirm(edit state, "You haven't turned the whole circle.", action) {
        state.finish_circle()
      }
    }
    :drop_circle => {
      warning = "This circle's tally will be lost."
      if confirm(edit state, warning, "go back a circle", otherwise: "stay here") {
        state.go_back()
      }
    }
    :drop_point => {
      if confirm(edit state, "This point's tally will be lost.", "drop it") { state.walk_on() }
    }
    :new_wood => {
      if confirm(edit state, not_saved, "start a new wood") {
        seed = growth.random_seed(other_than: state.seed)
        state.visit(seed, growth.grow(seed))
      }
    }
    :quit => {
      if confirm(edit state, not_saved, "quit") { ui.quit() }
    }
  }
}

// Returns true when she answers yes.
fn confirm(edit state: App, warning: Str, action: Str, otherwise: Str = "go back") -> Bool {
  claim if result { ui.is_pressed(:char('y')) returned true }

  var is_confirmed = false
  ui.dialog("confirm", "Are you sure?", gap: 1, () => {
    ui.text(warning)
    ui.text("y {action}  n {otherwise}", style: paint.quiet)
    is_confirmed = ui.is_pressed(:char('y'))
    if is_confirmed or ui.is_pressed(:char('n')) or ui.is_pressed(:escape) { state.dialog = none }
  })

  is_confirmed
}

fn help(edit state: App) {
  tree_limits = [60, 120, 180, 240].map(
    diameter => "{diameter / 10} in, {tenths(state.gauge.limit(diameter))} ft"
  )
  ui.dialog("help", "How to cruise a wood", width: :fixed(76), gap: 1, () => {
    ui.text("Estimate the wood's trunk area per acre, without measuring every tree.")
    if state.grid is none {
      section("1. Walk to a point, and press Enter", [
        "Arrows or h j k l walk, faster with Shift. Spread six or more",
        "points over the stands by their area, and keep off the edge.",
        "Or press s, and let a grid of stakes choose your points.",
      ])
    } else {
      section("1. Walk to each stake, and press Enter", [
        "Arrows or h j k l walk, faster with Shift. Stakes are marked +.",
        "At one near the edge, you go on to count at its mirages too.",
        "At a mirage, b takes you back to the circle before.",
      ])
    }

    section("2. Turn, and count each trunk that looks wider than the gauge", [
      "← and → turn, and Space counts a trunk, as {state.gauge.factor} sq ft per acre.",
      "Hidden trees count too, so step aside with a and d to look",
      "behind wide trunks. Enter finishes the point.",
    ])
    section("3. Tape the doubtful ones with t", [
      "A tree is in if it's within the limit for its diameter:",
      tree_limits.join("   "),
    ])
    section("4. Press r for the review", [
      "It gives the true total, and shows where your error came from.",
    ])
    help_keys(edit state, "→ explains stakes.")
    if ui.is_pressed(:right) { state.dialog = :stakes_help }
  })
}

fn stakes_help(edit state: App) {
  ui.dialog("stakes_help", "How to cruise by stakes", width: :fixed(76), gap: 1, () => {
    ui.text("A grid of stakes covers the whole wood fairly, right up to its edge.")
    section("1. Press s for 6, 10 or 15 stakes, before your first point", [
      "The maps mark untaken stakes with +, and you're told the paces to",
      "the nearest. Take them in any order, by pressing Enter on each.",
    ])
    section("2. Near the edge, count again at each mirage", [
      "A mirage is the stake's mirror image in that edge, out in the",
      "field. It makes up for the part of your circle that has no trees.",
      "Near two edges there are three. Finishing a circle leads to the",
      "next. Count afresh there, even trees that you've counted already.",
      "The circles add up to one point, and Esc drops them all.",
      "Until you finish the last, b goes back to the one before, just as",
      "you left it. The circle that you leave starts afresh.",
    ])
    section("3. Take every stake, to get your 95% limits", [
      "They come from how your own tallies differ, right or wrong. They",
      "usually run wide, but with 6 stakes they run narrow in about",
      "one wood in ten. The review says if they hold the true total. The",
      "grid chose your points, so your error is all miscounts and luck.",
    ])
    help_keys(edit state, "← goes back.")
    if ui.is_pressed(:left) { state.dialog = :help }
  })
}

// The foot of either page of the instructions.
fn help_keys(edit state: App, other_page: Str) {
  ui.text("{other_page} Enter closes this, and ? brings it back.", style: paint.quiet)
  if ui.is_pressed(:enter) or ui.is_pressed(:escape) or ui.is_pressed(:char('?')) {
    state.dialog = none
  }

  if ui.is_pressed(:char('q')) { ask_to_quit(edit state) }
}

fn section(title: Str, lines: [Text]) {
  ui.column(() => {
    ui.text(title, style: paint.heading)
    ui.column(padding: (3, 0), () => ui.text(lines.join("\n")))
  })
}

pub fn ask_to_quit(edit state: App) {
  if state.has_work_to_lose() { state.dialog = :quit } else { ui.quit() }
}
