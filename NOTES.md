# Notes

## Rules that must always hold
1. A shot is ready only if one approved version has every needed frame, spares included.
2. Moving a shot within the film never creates a new order, or a job that's newly to pause or resume.
   Landing in a retimed or trimmed sequence is more than a move.
3. No work is called unneeded, and no change is reported, until every reel has been read, in each
   revision that was asked for. A cut's reels all come from one revision.
4. No report comes from an edit with a clip that the program only partly understood.
5. A clip needs every frame that it shows in the film, however it's nested or sped up, and every spare
   that its plate has. It never needs a frame outside its `plate_frames`.
6. An order has every frame that's still missing, and none that's unneeded or already on order.
7. An order extends at most one version, and never one that's rejected, is outdated or has no needed
   frame. So a shot that's too short can need a new version. Among the rest, it extends the one that
   leaves least to order, then least to wait for, then an approved one, then the newest.
8. Work on a frame that the cut needs is never listed to pause, even if the shot is ready.
9. If a ready shot has nothing to update, every approved version of it that the film shows is usable.
10. What a shot needed, less what it lost, plus what it gained, is exactly what it needs now. A shot
    that isn't listed as changed needs just what it did.
11. Every frame to order is either in a new order or would have been ordered before, and never both.
12. A reel's report has every shot that the reel uses, with every frame that the reel needs of it. No
    row is about any other shot, apart from a change to one that the reel used in the other revision.
13. Names are compared exactly, and two different ones are never taken as one.
14. A call never loses a try because other calls failed, or because a 429 told it to wait.

## Other rules
These are in addition to what SPEC.md and README.md say.

### Needed frames
- A shot gets enough spares to lengthen it by that many frames *of the film*, so 8 spares at double
  speed are 16 source frames. A slowed or frozen shot still gets 8.
- A sped-up shot needs the frames that it skips even after the last one that it shows, so 20 frames
  at double speed need 40, if the plate has them.
- Every clip counts, even one that another track hides. The edit server leaves out disabled clips.
- A reel uses a shot if it needs a frame of it. A sequence that a revision doesn't list as a reel is no
  reel of that revision, even if it's one in the other.

### The vendor's work
- Frames in a closed job count only once they're delivered.
- If two approvals of a version have the same id, a rejection wins. An approval of a version that
  wasn't delivered is ignored.
- A version that's listed to update is to be replaced by the newest usable one, even if that's older.

### The report
- Numbers in the title and in the totals of the changes have commas from 1,000 up. Those in the tables
  have none.

### What fails a run
- The run fails if a revision has no reels, a clip's type is unknown, a job has no frames, or a job or
  version is listed twice with different details.
- It fails if one of the vendor's lists goes on after 1,000 pages in a row with no new item.
- It fails if a film, revision or sequence is named `.` or `..`, or has one of those as a part between
  slashes, however it's escaped, or has a NUL. The message says that the name can't be used.
- The numbers of the frames that are shown, skipped or needed have to fit in 32 signed bits. So does
  the count of spares at each level of nesting, even if `plate_frames` would cut them short.
- One response has to fit in 16 MB, which is about 80,000 clips. A larger one isn't asked for again.
- With `--since ID`, a fault in ID or in the vendor's lists is reported with ID's name, and ahead of
  any in the revision being checked.
- A `--reel` that the revision doesn't have is reported only if nothing else fails the run.

### Tries and waits
- A call has 30 seconds, and is tried up to four times if it's lost or gets 429, 500, 502, 503 or 504.
  A 429 whose Retry-After asks for a wait isn't one of the four. One with 0, a date that's past or
  nothing readable is.
- A call waits as Retry-After asks, but gives up at once if its waits, after any of those statuses,
  would come to more than 128 seconds. That's so even if it's the run's other calls, up to seven at a
  time, that keep using up the edit server's rate limit.
