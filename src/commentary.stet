// Calls the race, a section at a time.
import ./race { Race, Side }
import ./track { Piece, Section, sections }
import ./words

table action(piece: Piece) -> Str {
  :slope(1..=30)  => "eases down"
  :slope(31..=70) => "swoops down"
  :slope(_)       => "plunges"
  :flat           => "coasts"
  :hump(_)        => "crests a hump"
  :rise(_)        => "heads uphill"
}

pub fn call_race(final: Race) -> Text {
  var lines: List<Text> = ["3, 2, 1, go!"]
  for section in 0..sections {
    events = Side.all.filter_map(side => event(final, side, section))
    if events.is_empty() { break }
    lines.push("  {section + 1}. {events.join(" and ")}.{standing(final, section)}")
  }

  lines.push("{verdict(final)}!")
  lines.join("\n")
}

// Returns none if the ball never reaches the section.
fn event(final: Race, side: Side, section: Section) -> Text? {
  piece = final.ramp(side)[section]
  match final.run(side).outcome {
    :stalled(at) if at < section => none
    :stalled(at) if at == section => "{side.title} stalls on a {words.kind(piece)}"
    :stalled(_) | :finished(_) => "{side.title} {action(piece)}"
  }
}

fn standing(final: Race, section: Section) -> Text {
  match final.standing_after(section) {
    :ahead(side, time) => " {side.title} is {words.gap(time)} ahead."
    :level => " They're level."
    :no_contest => ""
  }
}

// In a match, `beside` is the other race's margin.
pub fn verdict(final: Race, beside: Int = 0) -> Text {
  winner = final.winner() else {
    return match final.run(:red).outcome {
      :finished(time) => "It's a dead heat at {words.seconds(time)}"
      :stalled(_) => "Neither ball finishes, so it's a draw"
    }
  }

  time = final.run(winner).outcome.time() else panic("a winner has finished")
  match final.run(winner.other()).outcome {
    :finished(slower) =>
      "{winner.title} wins by {words.gap(slower - time, beside)}, in {words.seconds(time)}"
    :stalled(_) => "{winner.title} finishes alone, and wins in {words.seconds(time)}"
  }
}

pub fn call_match(first: Race, second: Race) -> Text {
  ending = if race.match_winner(first, second) is some(side) {
    "{side.title} takes the match!"
  } else {
    "The match is drawn!"
  }

  earlier = verdict(first, beside: margin(second))
  later = verdict(second, beside: margin(first))
  "\n=== The match ===\nFirst race:  {earlier}.\nReturn race: {later}.\n{ending}"
}

// This is 0 if a ball stalls.
fn margin(final: Race) -> Int { final.lead(:red).time.abs() }
