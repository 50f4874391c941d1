// The screen that reviews a cruise.
import extra/term_ui as ui
import extra/tui { Color, Run, Style }
import ./advice
import ./app { App, Bookmark, Page }
import ./ground
import ./paint
import ./review { Review }
import ./review_lists
import ./words { signed_tenths, tenths }

// A bar can run this many columns to either side of its axis.
const bar_columns = 20

// A full bar is at least this much, so that small errors look small.
const min_bar_scale = 300

pub fn show(edit state: App) {
  if state.activity is :reviewing(found) { state.bookmark = pages(state, found) }
  ui.label("←→ page  ↑↓ scroll  Esc take more points  n new wood  q quit", style: paint.quiet)

  if ui.is_pressed(:escape) { state.walk_on() }
  if ui.is_pressed(:char('n')) { state.dialog = :new_wood }
}

// Returns her place, which the tabs and lists may have moved.
fn pages(state: App, found: Review) -> Bookmark {
  var place = state.bookmark, tab: Size = Int(state.bookmark.page)
  titles: List<Text> = ["Summary", "Miscounted trees ({found.miscounts.size})", "Points"]
  ui.tabs("pages", titles.map(title => title[..]), edit tab, takes_focus: false)
  place.page = Page.all[tab]
  match place.page {
    :summary => summary(state, found)
    :trees => place.miscount = review_lists.trees(state, found, place.miscount)
    :points => place.point = review_lists.points(state, found, place.point)
  }

  place
}

fn summary(state: App, found: Review) {
  causes = found.causes
  largest = max(causes.miscounts().abs(), max(causes.choice().abs(), causes.luck().abs()))
  scale = max(largest, min_bar_scale)
  ui.scroll("summary", () => {
    ui.label("")
    total_row("Your estimate", causes.estimate, found.points.size.with_noun("point", "points"))
    total_row("True total", causes.truth, "all {state.wood.trees.size} trees")
    if found.margin is some(margin) { ui.label(advice.on_margin(causes, margin)) }
    ui.label("{figure("Error", signed_tenths(causes.error()))} sq ft/acre, made up of:")
    cause("Miscounts", causes.miscounts(), scale, :red, [advice.on_miscounts(found)])
    cause("Choice of points", causes.choice(), scale, :yellow, advice.on_choice(found, state.wood))
    cause("Sampling luck", causes.luck(), scale, :cyan, [advice.on_luck(found)])
  })
}

fn figure(title: Str, amount: Str) -> Text { "{title.pad_end(17)}{amount.pad_start(7)}" }

fn total_row(title: Str, area: Int, source: Str) {
  in_wood = ((area * ground.acres + 5) / 10).with_commas()
  ui.styled_text([
    Run { text: figure(title, tenths(area)), style: paint.heading },
    Run { text: " sq ft/acre, or {in_wood} sq ft in all, from {source}" },
  ])
}

fn cause(title: Str, amount: Int, scale: Int, color: Color, notes: [Text]) {
  bar = "■".repeat((amount.abs() * bar_columns).ceil_div(scale))
  (low, high) = if amount < 0 { (bar[..], "") } else { ("", bar[..]) }
  runs: List<Run> = [
    Run { text: figure(title, signed_tenths(amount)), style: Style { color, bold: true } },
    Run { text: "    low ", style: paint.quiet },
    Run { text: low.pad_start(bar_columns), style: Style { color } },
    Run { text: "│", style: paint.quiet },
    Run { text: high.pad_end(bar_columns), style: Style { color } },
    Run { text: " high", style: paint.quiet },
  ]

  ui.label("")
  ui.styled_text(runs, wraps: false)
  ui.column(padding: (2, 0), () => {
    for note in notes { ui.text(note) }
  })
}
