// Words a plan for a person. Waits and energy are rounded up, so that neither looks better than it
// is.
import unicode
import ./planner { Candidate, Design, NoDesign, Plan, Remedy }
import ./replay { Conditions, Summary }
import ./schedule { Beacon, Listening, Schedule, Window }
import ./vetted { Vetted }

// Ticks in a second.
pub type TickRate = Int where it >= 1

pub const jamming_warning = "  With only one channel clear, drift may keep the aids apart.\n"

// Returns the ratio with three decimal places.
fn ratio_text(numerator: i128, denominator: Int) -> Text {
  thousandths = (numerator * 1000 + denominator - 1) / denominator
  "{thousandths / 1000}.{Int(thousandths % 1000).zero_pad(3)}"
}

fn ticks_text(ticks: Int) -> Text {
  "{ticks.with_commas()} {if ticks == 1 { "tick" } else { "ticks" }}"
}

fn duration_text(ticks: Int, rate: TickRate) -> Text {
  "{ticks_text(ticks)} ({ratio_text(ticks, rate)} s)"
}

fn wait_row(label: Str, ticks: Int, rate: TickRate) -> List<Text> {
  [label, ticks_text(ticks), "{ratio_text(ticks, rate)} s"]
}

fn indented_table(rows: [List<Text>], alignments: [unicode.Align]) -> Text {
  unicode.format_table(rows, alignments).lines().map(line => "  {line}\n").join("")
}

fn design_text(design: Design) -> Text {
  match design {
    :coprime(recipe) => "coprime periods of {recipe.left_slots} and {recipe.right_slots} slots of {ticks_text(recipe.slot)}"
    :difference_set(recipe) => "a difference set of {(recipe.order + 1).with_commas()} in {recipe.span().with_commas()} slots of {ticks_text(recipe.slot)}"
  }
}

fn share_text(ticks: Int, cycle: Int) -> Text { "{ratio_text(i128(ticks) * 100, cycle)}%" }

fn schedule_row(side: Str, schedule: Schedule) -> List<Text> {
  Schedule { sending, listening } = schedule
  [
    side,
    "on for {share_text(schedule.awake_ticks(), schedule.cycle())}",
    "{sending.beacons.size.with_noun("beacon", "beacons")} every {ticks_text(sending.period)}",
    "{listening.windows.size.with_noun("window", "windows")} every {ticks_text(listening.period)}",
  ]
}

fn longest_window(schedule: Schedule) -> Int {
  longest = schedule.listening.windows.max_by(window => window.length)
    else panic("an aid that hears the other has a window")
  longest.length
}

fn time_on_row(side: Str, schedule: Schedule) -> List<Text> {
  ticks = schedule.time_on()
  [
    side,
    "sending {share_text(ticks.sending, schedule.cycle())}",
    "listening {share_text(ticks.listening, schedule.cycle())}",
    "waking {share_text(ticks.waking, schedule.cycle())}",
    "hopping {share_text(ticks.hopping, schedule.cycle())}",
  ]
}

fn runner_up_text(other: Candidate, rate: TickRate) -> Text {
  qualifier = if other.was_swept { "" } else { "at least " }
  "Runner-up: {design_text(other.design)}\n  Its worst wait is {qualifier}{duration_text(Int(other.wait), rate)}.\n"
}

fn waits_text(plan: Plan, rate: TickRate) -> Text {
  claim if plan.needs_jamming_warning() { result.contains(jamming_warning) }

  winner = plan.winner
  var rows: List<List<Text>> = [
    wait_row("right hears left", winner.left_to_right.wait, rate),
    wait_row("left hears right", winner.right_to_left.wait, rate),
  ]
  if winner.radio.channels > 1 {
    rows.push(wait_row("both, with only one channel clear", winner.one_channel_wait, rate))
  }

  (left, right) = winner.worst_dropout()
  text = "Worst wait: {duration_text(winner.worst_wait(), rate)}\n"
    + "  It follows a dropout at tick {left.with_commas()} of the left's cycle and {right.with_commas()} of the right's.\n"
    + indented_table(rows, [:left, :right, :right])
  if plan.needs_jamming_warning() { text + jamming_warning } else { text }
}

pub fn plan_text(plan: Plan, rate: TickRate) -> Text {
  claim if plan.needs_jamming_warning() { result.contains(jamming_warning) }

  pair = plan.winner.pair
  longest = max(longest_window(pair.left), longest_window(pair.right))
  var sections: List<Text> = [
    "Recommended: {design_text(plan.design)}\n"
      + indented_table([schedule_row("left", pair.left), schedule_row("right", pair.right)], [])
      + "  The longest window lasts {duration_text(longest, rate)}.\n",
  ]
  if plan.winner.radio.wake > 0 or plan.winner.radio.hop > 0 {
    rows = [time_on_row("left", pair.left), time_on_row("right", pair.right)]
    sections.push("Time on:\n" + indented_table(rows, []))
  }

  sections.push(waits_text(plan, rate))
  if plan.runner_up is some(other) { sections.push(runner_up_text(other, rate)) }
  sections.join("\n")
}

pub fn replay_text(summary: Summary, conditions: Conditions, rate: TickRate) -> Text {
  rows = [
    ("median", summary.median),
    ("99th percentile", summary.percentile_99),
    ("longest", summary.longest),
  ].map(((label, wait)) => if wait is some(ticks) {
    wait_row(label, ticks, rate)
  } else {
    [label, "gave up"]
  })

  loss = conditions.loss.text().without_trailing_zeros()
  var text = "Replay: {conditions.trials.with_noun("dropout", "dropouts")}, each clock within {conditions.drift.with_commas()} ppm, {loss}% of beacons lost\n"
  text += indented_table(rows, [:left, :right, :right])
  text += "  {summary.late.with_commas()} took longer than the worst wait.\n"
  if summary.gave_up > 0 {
    text += "  {summary.gave_up.with_commas()} gave up after {replay.patience} times the worst wait.\n"
  }

  text
}

table remedy_text(remedy: Remedy) -> Str {
  :higher_budget   => "a higher budget"
  :steadier_clocks => "steadier clocks"
  :any_family      => "dropping --family"
}

pub fn refusal_text(refusal: NoDesign) -> Text {
  var choices = ""
  for at, remedy in refusal.remedies {
    if at > 0 {
      choices.add(if at == refusal.remedies.size - 1 { " or " } else { ", " })
    }

    choices.add(remedy_text(remedy))
  }

  "no design stands this drift. {choices[..1].upper_ascii()}{choices[1..]} would help."
}

// Lists every beacon and window of both aids, each below its wake or hop unless that takes no time.
// Each starts again after its period.
pub fn schedules_csv(winner: Vetted) -> Text {
  pair = winner.pair
  var csv = "aid,action,period,start,length,channel\n"
  for (aid, Schedule { sending, listening }) in [("left", pair.left), ("right", pair.right)] {
    for beacon in sending.beacons {
      Beacon { start, channel } = beacon
      lead_in = sending.lead_in(beacon)
      if lead_in > 0 {
        action = if beacon.starts_burst() { "wake" } else { "hop" }
        csv.add("{aid},{action},{sending.period},{start - lead_in},{lead_in},{channel}\n")
      }

      csv.add("{aid},send,{sending.period},{start},{sending.length},{channel}\n")
    }

    Listening { period, windows, wake } = listening
    for Window { start, length, channel } in windows {
      if wake > 0 {
        csv.add("{aid},wake,{period},{start - wake},{wake},{channel}\n")
      }

      csv.add("{aid},listen,{period},{start},{length},{channel}\n")
    }
  }

  csv
}
