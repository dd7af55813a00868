# cutcheck

A film's edit changes daily while an outside studio, the vendor, works on its visual effects. cutcheck
reads the edit from one server and the vendor's work from another, and compares them frame by frame.
It tells you which shots are ready, exactly which frames to order, and which work can be paused. It
changes nothing on either server.

## The words that it uses
- A **revision** is one saved state of the edit, and its **cut** is the film as it stood then.
- A **sequence** is a timeline of **clips**. Each clip plays part of a shot, of plain footage or of
  another, **nested** sequence. A **reel** is one of the top sequences that the film is divided into.
- A **shot** is a piece of the film that needs effects. Its **plate** is the camera take that they're
  added to, and its frames are numbered as in that plate.
- **Spares** are extra frames at each end of a shot, so that the editors can still lengthen it. A shot
  **needs** the frames that the cut uses, and the spares.
- A **version** is one delivery of a shot by the vendor. It's approved, rejected or awaiting approval.
  It's **usable** if it's approved and has every needed frame, from the right plate. It's **cut in** if
  the editors have put it in a clip.
- A **job** is an order that the vendor has taken. It's **open** while it's active or paused.

## Trying it
From the top of the project, build the program and run it on the demo film, which is called tide.
The script stands in for both servers, and needs Python 3.10 or later.

    stet build
    python3 demo/servers.py tmp/main tide

```text
tide, revision r42: 2 reels, 8 spare frames at each end
1 outdated, 1 too short, 1 ready, 1 unneeded

Shots
  Shot   Status     Usable  Reels  Needed
  dock   ready      v2, v1  reel1  1001..1040 of A001
  gull   outdated   -       reel2  1001..1026 of B007
  wave   too short  -       reel1  1001..1072 of A002
  whale  unneeded   -       -      -

To order
  Shot  Plate  As               Count  Frames
  gull  B007   new version      26     1001..1026
  wave  A002   extension of v1  20     1001..1008, 1061..1072

Can be paused
  Job  Shot   Plate  Frames      Why
  j1   whale  A003   1001..1066  the shot isn't in the cut

To update in the edit
  Shot  From  To
  dock  v1    v2
```

Here dock is ready, though the editors should swap its v1 for v2. gull now uses another plate, so it
has to be made again, and wave lacks 20 frames. whale has left the film, so its job can be paused.

## Running it on your film
Set `EDIT_URL` and `VENDOR_URL` to the addresses of [the two servers](#the-servers), and `EDIT_TOKEN`
and `VENDOR_TOKEN` to their tokens. Each token is sent to its own server as a bearer token, so a URL has
to be https unless it's on the same machine. Then run:

    tmp/main FILM [--revision ID] [--since ID] [--reel ID] [--spares N] [--json]

The default is the latest revision, with 8 spare frames at each end. It exits with 0 after a report,
whatever that found, with 1 if anything couldn't be read or used, and with 2 for a wrong option or
setting. An option that takes a value can't be given twice. There's never a partial report.

Each shot has one of these statuses. Frames from two versions are never put together.

| Status | Meaning |
|-|-|
| ready | One approved version has every needed frame |
| awaiting approval | One version has them all, and is neither approved nor rejected yet |
| too short | Each version that isn't rejected or outdated lacks a frame |
| rejected | Every version from the plate in the cut was rejected |
| outdated | Every version is from another plate (camera take) |
| not delivered | There's no version |
| mixed plates | The edit uses several plates for the shot, so no one version can do. Nothing is ordered until the editors fix that |
| unneeded | The vendor knows the shot, and no reel uses it |

## What changed since another revision
`--since ID` reads that revision too, in full, and adds the changes after the usual report:

    python3 demo/servers.py tmp/main tide --since r41

```text
Changes since r41
  Shot   Change    Was in  Now in  Gained                          Lost
  dock   moved     reel2   reel1   -                               -
  gull   replated  reel2   reel2   1001..1026 of B007              1001..1026 of B006
  wave   extended  reel1   reel1   1001..1008, 1061..1072 of A002  -
  whale  omitted   reel1   -       -                               1001..1066 of A003

What the changes cost
  Shot   Was            Now        Plays with  New order               Pause  Resume
  gull   ready          outdated   -           1001..1026              -      -
  wave   ready          too short  v1          1001..1008, 1061..1072  -      -
  whale  not delivered  unneeded   -           -                       j1     -

4 changed shots, 46 new frames to order
```

Both cuts are judged by today's rules, with the same spares, against one reading of the vendor's
lists. So **"was" means how things would stand now if the edit hadn't changed,** and not what a report
said at the time. ID may be any revision, even the one being checked, but not `latest`. Anything that
would fail a run on ID alone fails this one, with a message that names ID.

A shot gains the frames of each plate that are needed now and weren't before, and loses the reverse.
Its change is the first of these that fits. Another place in the same reel, another order of reels or
another version cut in is no change.

| Change | Meaning |
|-|-|
| added | It wasn't needed before, and is now |
| omitted | It was, and isn't now |
| replated | Its set of plates differs |
| recut | It both gains and loses |
| extended | It gains |
| trimmed | It loses |
| moved | Its set of reels differs. That costs nothing, so it isn't in the second table |

| Cost | Meaning |
|-|-|
| Was, Now | Its status in each cut. In one that doesn't use it, that's unneeded, even if the vendor has never heard of it |
| Plays with | The newest version that would be usable in the cut being checked with `--spares 0`. That never makes the shot ready or shrinks its order |
| New order | The frames in its order now that the other cut wouldn't have ordered from that plate. Even a trim can have some, if another version is now the one to extend |
| Pause, Resume | The jobs that are to pause or resume now, and wouldn't have been before |

With `--json`, the document gains `since`, the id, and `changes`, in order of shot. Each change always
has `shot`, `change`, `was_reels`, `reels`, `gained`, `lost`, `was_status`, `status`, `plays_with`,
`new_order`, `new_pause_jobs` and `new_resume_jobs`. `gained` and `lost` are shaped like a shot's
`needed`, and `new_order` like its `order`. `plays_with` is a number or null.

## One reel
`--reel ID` lists only the shots that the reel uses, however they're nested, with their orders and jobs:

    python3 demo/servers.py tmp/main tide --reel reel2

```text
tide, revision r42: reel2 only, 8 spare frames at each end
1 outdated

Shots
  Shot  Status    Usable  Reels  Needed
  gull  outdated  -       reel2  1001..1026 of B007

To order
  Shot  Plate  As           Count  Frames
  gull  B007   new version  26     1001..1026
```

Every reel is still read, and **a shot that's in several reels is judged on all of them,** just as in
the whole film's report. So its needed frames, status and order take in the other reels under "Reels",
and it can be too short in a reel that has all of its own frames. A job that one of those other reels
needs is never listed to pause, or pointed out in any other way. A fault in any reel fails the run.

With `--since`, the changes and their totals are for the shots that the reel uses in either revision.
Each is as in the whole film's report, so a shot that leaves for another reel has moved. The other
revision needn't have that reel. If the one being checked doesn't, the run exits with 1.

With `--json`, the document gains `reel`, the id, and its `reels` still lists all of the revision's.

## The servers
Both answer GET requests with JSON. demo/tide.json has a sample of each record.

| Server | Path, after `/films/FILM` | Answer |
|-|-|-|
| edit | `/revisions/ID` or `/revisions/latest` | `{id, reels}`, where each reel is a sequence's id |
| edit | `/revisions/ID/sequences/ID` | `{id, revision, clips}`, where each clip is `{source, timing}` |
| vendor | `/jobs` | pages of `{id, shot, plate, frames, state}`, with `active`, `paused` or `closed` |
| vendor | `/deliveries` | pages of `{shot, version, plate, frames}` |
| vendor | `/approvals` | pages of `{id, shot, version, decision}`, with `approved` or `rejected`. A later one has a higher id |

- A `source` has a `type`: `shot`, with `id`, `plate`, and optionally the `version` that's cut in and
  `plate_frames`; `sequence`, with `id`; or `footage`, for anything else, with no other field.
- `plate_frames` is `{first, last}`, the frames that the plate has, with both ends included, or null.
  The run fails if `first` is above `last`, or if the clip shows a frame outside them anywhere in its
  length, even a part that nesting hides. The message names the sequence and the clip, counting from
  `clips[0]`.
- A clip doesn't need the spares and skipped frames outside its `plate_frames`, and spares that are
  lost at one end aren't added at the other. A clip without it, or with null, needs them all, whatever
  other clips say of that plate.
- A `timing` is `{at, length, source_start}`, and optionally a `speed`, such as
  `{"frames": 3, "per": 2}` for 150%. With `frames` below zero it's reversed, and at zero it's frozen.
- Any other field, anywhere inside a clip, fails the run, since it might change what the clip plays.
  The message names the sequence and the field. Outside clips, unknown fields are ignored.
- `frames` is a list of `{first, last}`, with both ends included, numbered as in the plate.
- A page is `{items, next}`. `next` is null on the last page, and is otherwise sent back as `?cursor=`.

## Limits
- Landing in a retimed or trimmed sequence is more than a move, even where the speeds cancel, so it
  can change an order. Spares round up at each level, so 25/24 around 24/25 turns 8 into 9.
- A shot outside the used part of a nested sequence is unneeded, however close it is. Its work can be
  paused even if lengthening that part by the spares would bring it into view.
- An open job's frames count toward whichever version is being ordered, even if the job began as an
  extension of one that's since been rejected.
- "Ready" doesn't vouch for a version that's cut in while it's awaiting approval or undelivered.
- An extension that's delivered with only its new frames is ordered again.
- Only the whole film's report is sure to list the jobs to pause for a shot that's in no reel.
- A damaged name fails the run, since it can't be told from another. That's a shot, plate, job,
  sequence or revision that either server names with half a surrogate pair, such as `"pr\udce9"`, or
  with U+FFFD. The message says which revision, sequence or vendor's list has it. Fields that are
  ignored may hold anything.
- A page's cursor isn't a name. If it has half a surrogate pair, it's sent back with U+FFFD in that
  place, so items could be missed if the vendor answered that with some other page.

## What's proved
In short, the judging is proved, while calling the servers and printing the report are only tested.
For any answers that the servers give, in a run that doesn't crash:
- A shot is ready exactly when one approved version has every needed frame, spares included.
- An order has just the needed frames that are still missing and aren't already on order.
- Moving a shot among the reels changes no order, so long as no reel is nested in another.
- Work on a needed frame is never listed to pause, and there's no report until every reel has been read.

### The proofs in detail
- **Reading.** The cut has just the revision's reels, and every sequence nested in them, with the clips
  that the server gave. Each of the vendor's lists is read to its last page, jobs before deliveries.
  A shot has just the versions and jobs that are listed for it, and a version is approved exactly when
  it has an approval later than all of its rejections. The report is made from those, with the spares
  that were asked for. `--since` reads both revisions in full, and the vendor's lists once.
- **Needed frames.** They're exactly those that a reel shows, however they're nested or retimed, those
  that a sped-up clip skips, and the spares, less any outside that clip's `plate_frames`. No frame
  that's shown is left out. Unless the plate runs out, there are never fewer spares than were asked
  for, and there are enough to play on for that many frames of the film.
- **Shots.** Each shot that's needed, or has a version or a job, is listed once, and no other is. It has
  just the reels that need a frame of it, just its usable versions, and the status that the table
  above gives. The judging fails only if some spares don't fit in 32 bits.
- **Orders.** A needed shot from one plate has an order for exactly the needed frames that are in
  neither the version that it extends nor an open job for that plate. It never extends a version that's
  rejected, is outdated or has no needed frame, and is for a new version only if that leaves none. It's
  empty if a version that it could extend has every frame, or will once the open jobs are done.
- **Jobs.** An active job can be paused exactly when none of its frames is needed. A paused job is to
  resume exactly when it has a needed frame that's in neither the version to extend nor an active job,
  except that none is with mixed plates.
- **Updates.** A version that's cut in is listed to update exactly when its shot is ready, and it's
  older than a usable version, rejected, outdated, or approved but short of a needed frame. If a ready
  shot has nothing to update, every approved version of it that the film shows is usable.
- **Moves.** Whole sequences can move among the reels as shots can. In any film, moving a clip within,
  into or out of a nested sequence changes no order, if all of it is in view before and after, and the
  sequences around it stretch the spares by as much as before.
- **Changes.** Each shot that changed is listed once, and no other is, with exactly the frames that it
  gained and lost, and the change and costs in the tables above. Every frame to order is either in a
  new order or would have been ordered before, and never both. A moved shot costs nothing.
- **One reel.** Its report has exactly the whole film's entries for the shots that it uses, and the
  changes to those that it uses in either revision. If nothing else fails the run, `--reel` is refused
  exactly when the revision doesn't list that reel.

### What's checked on every run
The run fails if an answer has the wrong shape, a number out of range or a damaged name. It fails if a
clip has an unknown field or shows a frame outside its `plate_frames`, or if a sequence is nested in
itself. It also fails if a list repeats a cursor, or its pages stop bringing new items.

### What's only tested
- The proofs start from the records that are read. Tests cover the calls' paths, tokens, cursors,
  retries, waits and time limit. They also cover reading the JSON, which includes finding a clip's
  unknown fields and keeping different names apart.
- The proofs stop at what the report holds. Tests cover the command line, the messages, the order of
  the rows, and the text and JSON that are printed, with their totals.
- Only tests check which version is extended when several could be, which versions are found to be cut
  in, which one they're to be updated to, and that an exact repeat in a list counts once.
- Only tests show that moving a normal-speed shot into a slowed sequence changes no order. A sped-up
  shot can need fewer spares there, so its order can change.
- Only tests show that good answers are accepted, and that a run ends soon. It won't if a server invents
  new records forever, and it's slow if the nesting makes millions of separate stretches of frames.

test/feature.py compares the built program with a plain model on a film of 5,000 shots, on a recut
of it, and on two of its reels. Each run takes the program under a second, apart from waiting for the
servers.

## Working on it
Start at src/main.stet, and read NOTES.md for the rules that must always hold. A change has to pass
`stet prove --thorough`, and then `stet test --thorough --scripts`.

| In src/ | What's there |
|-|-|
| calls, editorial, clips_json, vendor | Reading the two servers |
| cut, timing, work, frames, plates | The edit, the vendor's work, and sets of frames |
| needs | Finding the needed frames and counting the spares |
| status, orders, review | Judging each shot |
| changes, one_reel | `--since` and `--reel` |
| report, report_json | Printing |
| playback, proofs/ | The definition of "needed", and the longer proofs. None of this runs |
| main.tests, scenes/ | Tests of the whole command, against fake servers |
| samples.tests, canned.tests | Helpers that the tests share |
