# cutcheck

Compares a film's latest edit with the effects vendor's deliveries, frame by frame. It reports the
versions that are usable, the exact frames to order and the work that can be paused. It only reads.

Build it with `stet build`, and try it on the demo film:

    python3 demo/servers.py tmp/main tide

```text
tide, revision r42: 2 reels, 8 spare frames at each end
1 outdated, 1 too short, 1 ready, 1 unneeded

Shots
  Shot   Status     Usable  Reels  Needed
  dock   ready      v2, v1  reel1  1001..1040 of A001
  gull   outdated   -       reel2  1001..1026 of B007
  wave   too short  -       reel1  1001..1072 of A002
  whale  unneeded   -       -      -

To order
  Shot  Plate  As               Count  Frames
  gull  B007   new version      26     1001..1026
  wave  A002   extension of v1  20     1001..1008, 1061..1072

Can be paused
  Job  Shot   Plate  Frames      Why
  j1   whale  A003   1001..1066  the shot isn't in the cut

To update in the edit
  Shot  From  To
  dock  v1    v2
```

## Running it
Set `EDIT_URL`, `EDIT_TOKEN`, `VENDOR_URL` and `VENDOR_TOKEN`. Each token is sent to its own server
as a bearer token, so a URL has to be https unless it's on the same machine.

    tmp/main FILM [--revision ID] [--spares N] [--json]

The default is the latest revision, with 8 spare frames at each end. It exits with 0 after a report,
whatever that found, with 1 if anything couldn't be read or used, and with 2 for a wrong option or
setting. There's never a partial report.

| Status | Meaning |
|-|-|
| ready | One approved version has every needed frame |
| awaiting approval | One version has them all, and hasn't been reviewed |
| too short | Each version that isn't rejected or outdated lacks a frame |
| rejected | Every version from the plate in the cut was rejected |
| outdated | Every version is from another plate (camera take) |
| not delivered | There's no version |
| mixed plates | The edit uses several plates for the shot, so no one version can do. Nothing is ordered until the editors fix that |
| unneeded | The vendor knows the shot, and no reel uses it |

## The servers
Both answer GET requests with JSON. demo/tide.json has a sample of each record.

| Server | Path, after `/films/FILM` | Answer |
|-|-|-|
| edit | `/revisions/ID` or `/revisions/latest` | `{id, reels}`, where each reel is a sequence's id |
| edit | `/revisions/ID/sequences/ID` | `{id, revision, clips}`, where each clip is `{source, timing}` |
| vendor | `/jobs` | pages of `{id, shot, plate, frames, state}`, with `active`, `paused` or `closed` |
| vendor | `/deliveries` | pages of `{shot, version, plate, frames}` |
| vendor | `/approvals` | pages of `{id, shot, version, decision}`, with `approved` or `rejected`. A later one has a higher id |

- A `source` has a `type`: `shot`, with `id`, `plate` and optionally the `version` that's cut in;
  `sequence`, with `id`; or `footage`, for anything else.
- A `timing` is `{at, length, source_start}`, and optionally a `speed`, such as
  `{"frames": 3, "per": 2}` for 150%. With `frames` below zero it's reversed, and at zero it's frozen.
- `frames` is a list of `{first, last}`, with both ends included, numbered as in the plate.
- A page is `{items, next}`. `next` is null on the last page, and is otherwise sent back as `?cursor=`.

## What's proved
These hold for any cut, and any versions and jobs of a shot:
- Every frame of a shot that a reel shows, however it's nested or sped up, is counted as needed,
  with at least the given number of spares on both sides.
- A shot is ready exactly when one approved version, from the right plate, has every needed frame.
- A version is approved exactly when it has an approval that's later than all of its rejections.
- An order is exactly the needed frames that are in neither the version that it extends nor an open job.
- An active job can be paused exactly when none of its frames is needed, and a shot that's on screen
  is never called unneeded.
- A cut has all of its reels and nested sequences, and the report is written only after fetching the
  cut and the vendor's lists has succeeded.
- A clip that's wholly in view uses the same source frames wherever it sits.

## What's only tested
- That moving shots between reels and sequences changes no order, that nothing extra is counted as
  needed, and the skipped frames and extra spares of a sped-up shot.
- The calls to both servers, including paging, failures, and taking the list of reels from the answer.
- Sorting the vendor's lists by shot and version, giving each rule the right shot's records, and that
  every shot is listed in the report.
- Why a shot isn't ready, which version to extend, which jobs to resume, what to update in the edit,
  and the text and JSON that are printed.

test/feature.py compares the built program with a plain model on a film of 5,000 shots, which takes
the program under a second.
