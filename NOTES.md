# Notes

## Open questions
SPEC.md is a short brief, so these are decisions that the owner may want to change.

- **Which servers?** The brief names none, so the program defines a small JSON API for each.
- **What is "outdated"?** Here, every version of the shot was made from a plate (a camera take) other than
  the one that's now in the cut.
- **How many spares does a sped-up shot need?** Here, enough to lengthen the shot by that many
  frames *of the film*, so 8 spares at double speed are 16 source frames. A slowed or frozen shot
  still gets 8. If the vendor's contract counts source frames, this orders more than it allows.
- **Does a sped-up shot need the frames that it skips?** Here it does, so 20 frames at double speed
  need 40. Otherwise a move inside a sped-up sequence would create a new order.
- **Is it still a move if the shot lands in a retimed or trimmed sequence?** Here that retimes or
  trims it, so it can change an order, since rule 1 needs the longer spares.
- **Which rule wins where speeds cancel out?** Spares are rounded up at each level of nesting, so a
  move into 2/3 around 3/2, or 25/24 around 24/25, turns 8 into 9. That orders two frames even if the
  picture is the same, against rule 2. Rounding once would keep rule 2, and break rule 1: at some
  places in 2/3 around 3/2, starting the shot 8 frames sooner does show the ninth.
- **Is a shot needed if it's just outside the used part of a nested sequence?** Here it's unneeded,
  and its work can be paused, even if lengthening that part by the spares would bring it into view.
  Moving a shot across that end trims it, so it can change an order.
- **Which version does a job extend?** The vendor doesn't say, so a job's frames count toward
  whichever version is being ordered. If v1 is rejected while its extension is open, the order for a
  new version leaves out the extension's frames. Otherwise they might be paid for twice.

## Rules that must always hold
1. A shot is ready only if one approved version has every frame that I need, spares included.
2. Moving a shot within the film never creates a new order.
3. No work is called unneeded until every reel of one revision has been read.
4. Every frame that the film shows is counted as needed, however it's nested or sped up.
5. An order has every frame that's still missing, and none that I don't need or that's on order.
6. I'm never told to pause work on a frame that the cut needs.
7. No report comes from an edit with a clip that the program only partly understood.
8. If a ready shot has nothing to update, every approved version of it that the film shows is usable.
9. A clip never needs a frame outside its `plate_frames`, and still needs every frame that it shows
   in the film and every spare that its plate has.

## Other rules
- Every clip counts, even one that another track hides. The edit server leaves out disabled clips.
- Frames between two uses of a shot aren't needed, apart from the spares.
- Frames from two versions are never put together. An order extends the version that leaves least to
  order, then least to wait for, then an approved one, then the newest. It never extends one that's
  rejected or outdated.
- Frames in a paused job aren't ordered again. The job is listed to resume, unless active jobs have
  those frames too. Frames in a closed job count only once they're delivered.
- A job goes on if the cut needs any of its frames, even if the shot is ready.
- If two reviews of a version have the same id, a rejection wins. A review of a version that wasn't
  delivered is ignored.
- A version that's listed to update is to be replaced by the newest usable one, even if that's older.
- The run fails if a revision has no reels, a sequence is nested in itself, a clip's type is unknown,
  a job has no frames, or a job or version is listed twice with different details. An exact repeat
  counts once.
- The run also fails if one of the vendor's lists repeats a cursor, or goes on after 1,000 pages in a
  row with no new item.
- Names are compared exactly. The run fails if a film, revision or sequence is named `.` or `..`, or
  has one of those as a part between slashes.
- The numbers of the frames that are shown, skipped or needed have to fit in 32 signed bits. So does
  the count of spares at each level of nesting, even if `plate_frames` would cut them short.
- One response has to fit in 16 MB, which is about 80,000 clips.
- A call has 30 seconds, and is tried up to four times if it's lost or gets 429, 500, 502, 503 or 504.
  It waits as Retry-After asks, but gives up if that comes to more than about two minutes.
