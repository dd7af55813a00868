// Writes the reviews for people to read.
import printf
import unicode
import ./changes { Change }
import ./cut { Name }
import ./frames { Frames }
import ./orders { Plan }
import ./plates { FramesByPlate }
import ./review { ShotReview }
import ./status { Status }
import ./work { Job }

pub data Report {
  film: Text,
  revision: Text,
  reels: List<Name>,
  reel: Name? = none,  // the one whose shots these are, or none for the whole film
  spares: Int,
  shots: List<ShotReview>,
  since: Comparison? = none,
}

// What changed since another revision.
pub data Comparison { revision: Text, changes: List<Change> }

// The servers choose the names, so all of them go through `format_table` or
// `replace_control_chars`, and can't forge a line.
pub fn Report.to_text(self) -> Text {
  reels = if @reel is some(id) { "{id} only" } else { @reels.size.with_noun("reel", "reels") }
  spares = @spares.with_noun("spare frame", "spare frames")
  title = "{@film}, revision {@revision}: {reels}, {spares} at each end"

  var to_order = Rows(), on_order = Rows(), to_resume = Rows(), to_pause = Rows()
  for shot in @shots {
    if shot.plan is some(plan) {
      coming = plan.missing.without(plan.order)
      if not plan.order.is_empty() { to_order.push(order_row(shot, plan, plan.order)) }
      if not coming.is_empty() { on_order.push(order_row(shot, plan, coming)) }
    }

    for job in shot.resume { to_resume.push(job_row(job)) }
    for job in shot.pause { to_pause.push(job_row(job) + [why_pause(shot, job)]) }
  }

  "{printf.replace_control_chars(title)}\n{tally(@shots)}\n"
    + section("Shots", shot_columns, @shots.map(shot_row))
    + section("To order", order_columns, to_order)
    + section("Already on order", order_columns, on_order)
    + section("To resume", job_columns, to_resume)
    + section("Can be paused", job_columns + ["Why"], to_pause)
    + section("To update in the edit", ["Shot", "From", "To"], @shots.filter_map(update_row))
    + (@since?.to_text() else "")
}

fn Comparison.to_text(self) -> Text {
  id = printf.replace_control_chars(@revision)
  if @changes.is_empty() { return "\nNo changes since {id}\n" }

  costly = @changes.filter(change => change.kind is not :moved)
  shots = @changes.size.with_noun("changed shot")
  frames = @changes.sum(change => change.new_order.count()).with_noun("new frame")
  section("Changes since {id}", change_columns, @changes.map(change_row))
    + section("What the changes cost", cost_columns, costly.map(cost_row))
    + "\n{shots}, {frames} to order\n"
}

type Rows = List<List<Text>>

const shot_columns: List<Text> = ["Shot", "Status", "Usable", "Reels", "Needed"]
const order_columns: List<Text> = ["Shot", "Plate", "As", "Count", "Frames"]
const job_columns: List<Text> = ["Job", "Shot", "Plate", "Frames"]
const change_columns: List<Text> = ["Shot", "Change", "Was in", "Now in", "Gained", "Lost"]

const cost_columns: List<Text> = [
  "Shot", "Was", "Now", "Plays with", "New order", "Pause", "Resume",
]

fn section(title: Str, columns: List<Text>, rows: Rows) -> Text {
  if rows.is_empty() { return "" }
  var text = "\n{title}\n"
  for line in unicode.format_table([columns] + rows, []).lines() { text += "  {line}\n" }
  text
}

fn tally(shots: [ShotReview]) -> Text {
  if shots.is_empty() { return "No effects shots" }
  Status.all
    .filter_map(status => {
      count = shots.count(shot => shot.status == status)
      if count > 0 { "{count} {status.label}" } else { none }
    })
    .join(", ")
}

fn shot_row(shot: ShotReview) -> List<Text> {
  [
    shot.shot,
    shot.status.label,
    or_dash(shot.usable.map(version => "v{version.number}").join(", ")),
    or_dash(shot.reels.join(", ")),
    plates_cell(shot.needed),
  ]
}

fn plates_cell(by_plate: FramesByPlate) -> Text {
  or_dash(by_plate.entries.map(entry => "{entry.frames} of {entry.plate}").join("; "))
}

fn or_dash(cell: Str) -> Text {
  if cell.is_empty() { "-" } else { cell }
}

fn order_row(shot: ShotReview, plan: Plan, frames: Frames) -> List<Text> {
  kind = if plan.base is some(base) { "extension of v{base.number}" } else { "new version" }
  [shot.shot, plan.plate, kind, "{frames.count()}", "{frames}"]
}

fn job_row(job: Job) -> List<Text> { [job.id, job.shot, job.plate, "{Frames.of(job.frames)}"] }

fn why_pause(shot: ShotReview, job: Job) -> Text {
  if shot.status is :unneeded { return "the shot isn't in the cut" }
  if shot.needed.entries.all(entry => entry.plate != job.plate) {
    return "the plate isn't in the cut"
  }

  "the frames aren't in the cut"
}

fn update_row(shot: ShotReview) -> List<Text>? {
  if shot.superseded.is_empty() { return none }
  [shot.shot, shot.superseded.map(number => "v{number}").join(", "), "v{shot.usable[0].number}"]
}

fn change_row(change: Change) -> List<Text> {
  [
    change.shot,
    change.kind.name,
    or_dash(change.was_reels.join(", ")),
    or_dash(change.reels.join(", ")),
    plates_cell(change.gained),
    plates_cell(change.lost),
  ]
}

fn cost_row(change: Change) -> List<Text> {
  [
    change.shot,
    change.was_status.label,
    change.status.label,
    if change.plays_with is some(number) { "v{number}" } else { "-" },
    or_dash("{change.new_order}"),
    jobs_cell(change.new_pause),
    jobs_cell(change.new_resume),
  ]
}

fn jobs_cell(jobs: [Job]) -> Text { or_dash(jobs.map(job => Text(job.id)).join(", ")) }
