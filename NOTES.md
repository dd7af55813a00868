# Notes

## Open questions
- Should a page's cursor with half a surrogate pair fail the run, as a name does? It isn't among the
  names that you listed, so it's sent back with U+FFFD in that place. If the vendor answered such a
  cursor with some other page, items could be missed.

## Rules that must always hold
1. A shot is ready only if one approved version has every frame that I need, spares included.
2. Moving a shot within the film never creates a new order. Landing in a retimed or trimmed
   sequence is more than a move.
3. No work is called unneeded until every reel of one revision has been read.
4. Every frame that the film shows is counted as needed, however it's nested or sped up.
5. An order has every frame that's still missing, and none that I don't need or that's on order.
6. I'm never told to pause work on a frame that the cut needs.
7. No report comes from an edit with a clip that the program only partly understood.
8. If a ready shot has nothing to update, every approved version of it that the film shows is usable.
9. A clip never needs a frame outside its `plate_frames`, and still needs every frame that it shows
   in the film and every spare that its plate has.
10. What a shot needed, less what it lost, plus what it gained, is exactly what it needs now. A shot
    that isn't listed as changed needs just what it did.
11. Every frame to order is either in a new order or would have been ordered before, and never both.
    A moved shot has no new order, and no job that's newly to pause or resume.
12. No change is reported until every reel of both revisions has been read.
13. With `--reel`, every shot that the reel uses is in its report, with every frame that the reel
    needs of it.
14. No row of that report is about any other shot, apart from a change to one that the reel used in
    the other revision.
15. Two different names are never taken as one.
16. A call never loses a try because other calls failed, or because a 429 told it to wait.
17. An order only extends a version that has a frame that I need.

## Other rules
README.md gives the servers' API, what each status and each change means, what a change costs, and
more rules under "Limits".

- A shot gets enough spares to lengthen it by that many frames *of the film*, so 8 spares at double
  speed are 16 source frames. A slowed or frozen shot still gets 8.
- A sped-up shot needs the frames that it skips, even after the last one that it shows, so 20 frames
  at double speed need 40, if the plate has them.
- Every clip counts, even one that another track hides. The edit server leaves out disabled clips.
- Frames between two uses of a shot aren't needed, apart from the spares.
- Frames from two versions are never put together. An order extends the version that leaves least to
  order, then least to wait for, then an approved one, then the newest. It never extends one that's
  rejected or outdated, or has no needed frame. So a shot that's too short can need a new version.
- Frames in a paused job aren't ordered again. The job is listed to resume, unless active jobs have
  those frames too. Frames in a closed job count only once they're delivered.
- A job goes on if the cut needs any of its frames, even if the shot is ready.
- If two reviews of a version have the same id, a rejection wins. A review of a version that wasn't
  delivered is ignored.
- A version that's listed to update is to be replaced by the newest usable one, even if that's older.
- The version that a changed shot plays with never makes it ready or shrinks its order.
- The totals of the changes have commas from 1,000 up, as the report's title does.
- With `--since ID`, a fault in ID or in the vendor's lists is reported with ID's name, and ahead of
  any in the revision being checked. A fault in that revision alone is reported as without `--since`.
- `--reel` only chooses which shots and changes are listed. Each is as in the whole film's report, so
  a shot that leaves for another reel is moved, and a fault in any reel fails the run.
- A shot that reels share keeps the whole film's frames, status and order, so it can be too short in a
  reel that has all of its own frames. A job that only another reel needs isn't pointed out.
- A reel uses a shot if it needs a frame of it. A sequence that a revision doesn't list as a reel is no
  reel of that revision, even if it's one in the other.
- A `--reel` that the revision doesn't have is reported only if nothing else fails the run.
- The run fails if a revision has no reels, a sequence is nested in itself, a clip's type is unknown,
  a job has no frames, or a job or version is listed twice with different details. An exact repeat
  counts once.
- The run also fails if one of the vendor's lists repeats a cursor, or goes on after 1,000 pages in a
  row with no new item.
- Names are compared exactly. The run fails if a film, revision or sequence is named `.` or `..`, or
  has one of those as a part between slashes, however it's escaped, or has a NUL. The message says
  that the name can't be used.
- The numbers of the frames that are shown, skipped or needed have to fit in 32 signed bits. So does
  the count of spares at each level of nesting, even if `plate_frames` would cut them short.
- One response has to fit in 16 MB, which is about 80,000 clips.
- A call has 30 seconds, and is tried up to four times if it's lost or gets 429, 500, 502, 503 or 504.
  A 429 whose Retry-After asks for a wait isn't one of the four. One with 0, a date that's past or
  nothing readable is.
- A call waits as Retry-After asks, but gives up at once if its waits, after any of those statuses,
  would come to more than 128 seconds. That's so even if it's the run's other calls, up to seven at a
  time, that keep using up the edit server's rate limit.
