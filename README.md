# cutcheck

Compares a film's latest edit with the effects vendor's deliveries, frame by frame. It reports the
versions that are usable, the exact frames to order and the work that can be paused. It only reads.

Build it with `stet build`, and try it on the demo film:

    python3 demo/servers.py tmp/main tide

```text
tide, revision r42: 2 reels, 8 spare frames at each end
1 outdated, 1 too short, 1 ready, 1 unneeded

Shots
  Shot   Status     Usable  Reels  Needed
  dock   ready      v2, v1  reel1  1001..1040 of A001
  gull   outdated   -       reel2  1001..1026 of B007
  wave   too short  -       reel1  1001..1072 of A002
  whale  unneeded   -       -      -

To order
  Shot  Plate  As               Count  Frames
  gull  B007   new version      26     1001..1026
  wave  A002   extension of v1  20     1001..1008, 1061..1072

Can be paused
  Job  Shot   Plate  Frames      Why
  j1   whale  A003   1001..1066  the shot isn't in the cut

To update in the edit
  Shot  From  To
  dock  v1    v2
```

## Running it
Set `EDIT_URL`, `EDIT_TOKEN`, `VENDOR_URL` and `VENDOR_TOKEN`. Each token is sent to its own server
as a bearer token, so a URL has to be https unless it's on the same machine.

    tmp/main FILM [--revision ID] [--since ID] [--reel ID] [--spares N] [--json]

The default is the latest revision, with 8 spare frames at each end. It exits with 0 after a report,
whatever that found, with 1 if anything couldn't be read or used, and with 2 for a wrong option or
setting. An option that takes a value can't be given twice. There's never a partial report.

| Status | Meaning |
|-|-|
| ready | One approved version has every needed frame |
| awaiting approval | One version has them all, and hasn't been reviewed |
| too short | Each version that isn't rejected or outdated lacks a frame |
| rejected | Every version from the plate in the cut was rejected |
| outdated | Every version is from another plate (camera take) |
| not delivered | There's no version |
| mixed plates | The edit uses several plates for the shot, so no one version can do. Nothing is ordered until the editors fix that |
| unneeded | The vendor knows the shot, and no reel uses it |

## What changed since another revision
`--since ID` reads that revision too, in full, and adds the changes after the usual report:

    python3 demo/servers.py tmp/main tide --since r41

```text
Changes since r41
  Shot   Change    Was in  Now in  Gained                          Lost
  dock   moved     reel2   reel1   -                               -
  gull   replated  reel2   reel2   1001..1026 of B007              1001..1026 of B006
  wave   extended  reel1   reel1   1001..1008, 1061..1072 of A002  -
  whale  omitted   reel1   -       -                               1001..1066 of A003

What the changes cost
  Shot   Was            Now        Plays with  New order               Pause  Resume
  gull   ready          outdated   -           1001..1026              -      -
  wave   ready          too short  v1          1001..1008, 1061..1072  -      -
  whale  not delivered  unneeded   -           -                       j1     -

4 changed shots, 46 new frames to order
```

Both cuts are judged by today's rules, with the same spares, against one reading of the vendor's
lists. So **"was" means how things would stand now if the edit hadn't changed,** and not what a report
said at the time. ID may be any revision, even the one being checked, but not `latest`. Anything that
would fail a run on ID alone fails this one, with a message that names ID.

A shot gains the frames of each plate that are needed now and weren't before, and loses the reverse.
Its change is the first of these that fits. Another place in the same reel, another order of reels or
another version cut in is no change.

| Change | Meaning |
|-|-|
| added | It wasn't needed before, and is now |
| omitted | It was, and isn't now |
| replated | Its set of plates differs |
| recut | It both gains and loses |
| extended | It gains |
| trimmed | It loses |
| moved | Its set of reels differs. That costs nothing, so it isn't in the second table |

| Cost | Meaning |
|-|-|
| Was, Now | Its status in each cut. In one that doesn't use it, that's unneeded, even if the vendor has never heard of it |
| Plays with | The newest version that would be usable in the cut being checked with `--spares 0` |
| New order | The frames in its order now that the other cut wouldn't have ordered from that plate. Even a trim can have some, if another version is now the one to extend |
| Pause, Resume | The jobs that are to pause or resume now, and wouldn't have been before |

With `--json`, the document gains `since`, the id, and `changes`, in order of shot. Each change always
has `shot`, `change`, `was_reels`, `reels`, `gained`, `lost`, `was_status`, `status`, `plays_with`,
`new_order`, `new_pause_jobs` and `new_resume_jobs`. `gained` and `lost` are shaped like a shot's
`needed`, and `new_order` like its `order`. `plays_with` is a number or null.

## One reel
`--reel ID` lists only the shots that the reel uses, however they're nested, with their orders and jobs:

    python3 demo/servers.py tmp/main tide --reel reel2

```text
tide, revision r42: reel2 only, 8 spare frames at each end
1 outdated

Shots
  Shot  Status    Usable  Reels  Needed
  gull  outdated  -       reel2  1001..1026 of B007

To order
  Shot  Plate  As           Count  Frames
  gull  B007   new version  26     1001..1026
```

Every reel is still read, and **a shot that's in several reels is judged on all of them,** just as in
the whole film's report. So its needed frames, status and order take in the other reels under "Reels",
and a job that one of those needs is never listed to pause, or pointed out in any other way.

With `--since`, the changes and their totals are for the shots that the reel uses in either revision.
The other revision needn't have that reel. If the one being checked doesn't, the run exits with 1.
With `--json`, the document gains `reel`, the id, and its `reels` still lists all of the revision's.

## The servers
Both answer GET requests with JSON. demo/tide.json has a sample of each record.

| Server | Path, after `/films/FILM` | Answer |
|-|-|-|
| edit | `/revisions/ID` or `/revisions/latest` | `{id, reels}`, where each reel is a sequence's id |
| edit | `/revisions/ID/sequences/ID` | `{id, revision, clips}`, where each clip is `{source, timing}` |
| vendor | `/jobs` | pages of `{id, shot, plate, frames, state}`, with `active`, `paused` or `closed` |
| vendor | `/deliveries` | pages of `{shot, version, plate, frames}` |
| vendor | `/approvals` | pages of `{id, shot, version, decision}`, with `approved` or `rejected`. A later one has a higher id |

- A `source` has a `type`: `shot`, with `id`, `plate`, and optionally the `version` that's cut in and
  `plate_frames`; `sequence`, with `id`; or `footage`, for anything else, with no other field.
- `plate_frames` is `{first, last}`, the frames that the plate has, with both ends included, or null.
  The run fails if `first` is above `last`, or if the clip shows a frame outside them anywhere in its
  length, even a part that nesting hides. The message names the sequence and the clip, counting from
  `clips[0]`.
- A clip doesn't need the spares and skipped frames outside its `plate_frames`, and spares that are
  lost at one end aren't added at the other. A clip without it, or with null, needs them all, whatever
  other clips say of that plate.
- A `timing` is `{at, length, source_start}`, and optionally a `speed`, such as
  `{"frames": 3, "per": 2}` for 150%. With `frames` below zero it's reversed, and at zero it's frozen.
- Any other field, anywhere inside a clip, fails the run, since it might change what the clip plays.
  The message names the sequence and the field. Outside clips, unknown fields are ignored.
- `frames` is a list of `{first, last}`, with both ends included, numbered as in the plate.
- A page is `{items, next}`. `next` is null on the last page, and is otherwise sent back as `?cursor=`.

## Limits
- Landing in a retimed or trimmed sequence is more than a move, even where the speeds cancel, so it
  can change an order. Spares round up at each level, so 25/24 around 24/25 turns 8 into 9.
- A shot outside the used part of a nested sequence is unneeded, however close it is. Its work can be
  paused even if lengthening that part by the spares would bring it into view.
- An open job's frames count toward whichever version is being ordered, even if the job began as an
  extension of one that's since been rejected.
- "Ready" doesn't vouch for an unreviewed or undelivered version that's cut in.
- An extension that's delivered with only its new frames is ordered again.
- Only the whole film's report is sure to list the jobs to pause for a shot that's in no reel.
- A damaged name fails the run, since it can't be told from another. That's a shot, plate, job,
  sequence or revision that either server names with half a surrogate pair, such as `"pr\udce9"`, or
  with U+FFFD. The message says which revision, sequence or vendor's list has it. Fields that are
  ignored may hold anything.
- A page's cursor isn't a name. If it has half a surrogate pair, it's sent back with U+FFFD in that
  place, so items could be missed if the vendor answered that with some other page.

## What's proved
These hold for any answers that the servers give, in a run that doesn't crash. "What's only tested",
below, says where they stop.

**Reading** (src/editorial.stet, src/vendor.stet, src/work.stet, src/main.stet)
- The cut has just the reels that the revision lists, and every sequence that's nested in them. Each
  has the clips that the server gave for that revision.
- Each of the vendor's lists is read until a page says that it's the last, and no item is dropped.
  The jobs are read before the deliveries.
- A shot has just the versions and jobs that the vendor lists for it. A version has its delivery's
  plate and frames, and is approved exactly when it has an approval later than all of its rejections.
- No report is printed until all of that has been read. The review is of that cut and those lists,
  with the spares that were asked for.
- With `--since`, no report is printed until both revisions have been read. The changes are between
  those two, with the same spares and one reading of the vendor's lists.

**The review** (src/review.stet and src/proofs/spares_are_enough.stet, with "needed" defined in src/playback.stet)
- The needed frames are exactly those that a reel shows, however they're nested or retimed, those
  that a sped-up clip skips, and the spares, less any that are outside that clip's `plate_frames`.
  A frame that's shown is never left out. Spares grow with speed, and are never fewer than asked for
  unless the plate runs out.
- If a shot plays on, at either end, for as many frames of the film as there are spares, it shows
  only needed frames, until it leaves its `plate_frames`.
- Every shot that's needed or that the vendor has a version or a job for is reviewed once, and no
  other is. It lists just the reels that need a frame of it. The review fails only if some spares
  don't fit in 32 bits.
- A shot is ready exactly when one approved version, from the right plate, has every needed frame,
  and the usable versions are exactly those. Every other status is as in the table above.
- Every needed shot that's cut from one plate gets an order, which may be empty. It's exactly the
  needed frames that are in neither the version that it extends nor an open job for that plate.
- An order never extends a version that's rejected, is outdated or has none of the needed frames, and
  is for a new version only if that leaves none. It's empty if a version that it could extend has every
  frame, or will once the open jobs are done.
- An active job can be paused exactly when none of its frames is needed. A paused job is to be resumed
  exactly when it has a needed frame that's in neither the version to extend nor an active job.
  With mixed plates, none is resumed.
- A version that's cut in is listed to update exactly when its shot is ready, and it's older than a
  usable version, rejected, outdated, or approved but short of a needed frame. That this rule is
  given the versions that are really cut in is only tested.
- If a ready shot has nothing to update, every approved version of it that the film shows is usable.

**Moving shots** (src/proofs/moves_keep_orders.stet)
- If no reel is nested in another, moving shots or whole sequences among the reels changes no order.
- In any film, moving a clip within, into or out of a nested sequence changes no order, on two
  conditions. All of the clip is in view, before and after. And wherever it's seen, the sequences
  around it stretch the spares by as much as before.
- Moving a normal-speed shot into a slowed sequence doesn't meet the second condition. That it changes
  no order is only tested. A sped-up shot can need fewer spares there, so its order can change.

**Changes** (src/changes.stet and src/proofs/changes_add_up.stet)
- A shot gains exactly the frames that are needed now and weren't before, and loses exactly the
  reverse. So what it needed, less what it lost, plus what it gained, is what it needs now. A shot
  that isn't listed needs just what it did.
- Each shot that changed is listed once, and no other is. Its change and its costs are as in the
  tables above.
- Every frame to order is either in a new order or would have been ordered before, and never both.
  A moved shot has no new order, and no job that's newly to pause or resume.

**One reel** (src/one_reel.stet, src/proofs/reel_keeps_its_shots.stet and src/main.stet)
- A reel's report has every shot that the reel uses, once, and no other. Each is just as in the whole
  film's report. So it lists every frame that any reel needs of that shot, and never says to pause
  work on one of them.
- Its changes are exactly the whole film's changes to shots that the reel uses in either revision.
- If nothing else fails the run, `--reel` is refused exactly when the revision doesn't list that reel.
- Without `--reel`, the whole film's report is left as it is.

## What's checked on every run
That answers have the right shape and ranges, that no name in them is damaged, that no clip has an
unknown field or shows a frame outside its `plate_frames`, that no sequence is nested in itself, that
no page's cursor comes up twice, and that a list's pages keep bringing new items.

## What's only tested
- The calls themselves: their paths, tokens, cursors, retries, waits and time limit, and reading their
  JSON, which includes finding a clip's unknown fields, and that two different names are never read as
  one. The proofs start from the records that are read.
- That good answers are accepted, and that a run ends, and soon. It won't if a server invents new
  records forever, and it's slow if the nesting makes millions of separate stretches of frames.
- Which version to extend when several could be, and that an exact repeat in a list counts once.
- Which version to update to, and the order of the rows.
- The command line, the messages, and the text and JSON that are printed, with their totals. The
  proofs stop at the review, the changes and which of them a reel's report keeps.

test/feature.py compares the built program with a plain model on a film of 5,000 shots, on a recut
of it, and on two of its reels. Each run takes the program under a second, apart from waiting for the
servers.
