// The colors and small widgets that the screens share.
import extra/term_ui as ui
import extra/tui { Run, Style }
import ./comparison { Comparison, Rate }
import ./marking { flop_cost }
import ./opinion { Sign }
import ./wording

pub const plain = Style {}
pub const muted = Style { dim: true }
pub const strong = Style { bold: true }
pub const accent = Style { color: :cyan, bold: true }
pub const glitter = Style { color: :yellow, bold: true }
pub const good = Style { color: :green, bold: true }
pub const bad = Style { color: :red, bold: true }

const bar_width = 25

pub fn run(text: Str, style: Style = plain) -> Run { Run { text, style } }

pub fn line(take runs: List<Run>) { ui.styled_text(runs, wraps: false) }

pub fn title_bar(left: Str, right: Str) {
  ui.row(padding: (1, 0), style: Style { reverse: true, bold: true }, () => {
    ui.label(left, width: :fill)
    ui.label(right)
  })
}

// A title, in a rule across the screen.
pub fn heading(title: Str) {
  ui.canvas(height: :fixed(1), (edit frame) => {
    frame.put(0, 0, "─".repeat(frame.columns), muted)
    frame.put(2, 0, " {title} ", accent)
  })
}

// Each hint is a key and what it does.
pub fn key_hints(hints: [(Str, Str)]) {
  line(hints.flat_map(((key, action)) => [run(" {key} ", accent), run("{action} ", muted)]))
}

// A bar, and then the percentage with its counts.
pub fn rate_bar(rate: Rate, style: Style) -> List<Run> {
  filled = if rate.percent() is some(percent) { (percent * bar_width).ceil_div(100) } else { 0 }
  [
    run("█".repeat(filled), style),
    run("·".repeat(bar_width - filled), muted),
    run(" {rate}".pad_end(16)),
  ]
}

// Both percentages, with their counts.
pub fn both_rates(results: Comparison) -> Text { "{results.helped} v {results.others}" }

// Such as "+18 ★★", padded so that what follows lines up.
pub fn lead_with_stars(results: Comparison) -> Run {
  lead = results.lead() else return run("too few", muted)
  style = if results.looks_impressive() { glitter } else if lead > 0 { plain } else { muted }
  run("{wording.signed(lead).pad_start(3)} {wording.stars(results.stars()).pad_end(3)}", style)
}

pub fn year_row(title: Str, results: Comparison) {
  rates = "helped {"{results.helped}".pad_end(16)}no help {"{results.others}".pad_end(16)}"
  line([run("  {title}  ", muted), run(rates), lead_with_stars(results)])
}

table sign_style(sign: Sign) -> Style {
  :backed_up     => good
  :too_few       => strong
  :not_backed_up => bad
}

// This goes before a claim's name, and is empty if the claim is unchecked.
pub fn sign_symbol(sign: Sign?) -> Run {
  given = sign else return run("")
  run("{given.symbol} ", sign_style(given))
}

// Such as "✓ Backed up, so a flop costs nothing".
pub fn flop_row(sign: Sign?) {
  words = if sign is some(given) { run(given.words, sign_style(given)) } else { run("Unchecked") }
  line([sign_symbol(sign), words, run(", so a flop costs {wording.cost(flop_cost(sign))}")])
}
