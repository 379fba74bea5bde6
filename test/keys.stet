// Keys, and the runs of keys that many tests press. The tests in src/ use these, and so do the
// scripts that run the built program.

pub const up = "\x1b[A"
pub const down = "\x1b[B"
pub const right = "\x1b[C"
pub const left = "\x1b[D"
pub const page_down = "\x1b[6~"
pub const end = "\x1b[F"
pub const shift_tab = "\x1b[Z"
pub const escape = "\x1b"
pub const ctrl_c = "\x03"

pub fn alt(key: Str) -> Text { "{escape}{key}" }
pub fn paste(text: Str) -> Text { "\x1b[200~{text}\x1b[201~" }

// From the first briefing of `--seed 5`, these bookmark "Happier: Crumley", and then also
// "Up early: Brill".
pub const bookmark_crumley = "\r{down}{right.repeat(3)}b"
pub const then_brill = "{left}\t\tb"

// From the nth slice that's tried to a new one. Like an odometer, each trait turns once for every
// five turns of the one above it.
pub fn to_next_slice(number: Int) -> Text {
  var row = 0, rest = number
  while rest % 5 == 0 { (row, rest) = (row + 1, rest / 5) }
  down.repeat(row) + right + up.repeat(row)
}

// From the browsing screen to the funder's reply, with next year still sealed.
pub const send = "s\r"

// From the browsing screen to the marks, at the end of the funder's reply.
pub const say_nothing_works = "n\r"
pub fn send_and_open(claims: Size) -> Text { "s{confirm_and_open(claims)}" }

// The same, from "Send the proposal?".
pub fn confirm_and_open(claims: Size) -> Text { "\r" + "\r".repeat(claims) }

// From the marks to the recap, or on past it to the next briefing or the career.
pub const to_recap = "\r"
pub const past_recap = "{to_recap} "

// These say that nothing works, from one briefing to the next, or from the first to the career.
pub const deny_round = "\r{say_nothing_works}{past_recap}"
pub const deny_every_round = deny_round.repeat(5)
