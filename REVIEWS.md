# Reviews

## 2027-01-08, at dcc4754
**No bug found.** I ran the built program against stand-ins for both servers, and tried:
- `--reel` with `--since` on 500 random pairs of cuts, with reels nested in reels, retimes and shared
  shots. The shots matched a frame-by-frame model, the rows matched the whole film's, and the text
  matched the JSON.
- Names and cursors with spaces, slashes, `?`, `%`, accents and terminal escapes. JSON with repeated,
  escaped, null and unknown fields.
- Answers that were cut short, dripped, redirected, gzipped or refused with Retry-After. A job that
  was delivered, and a revision that was published, during the run.
- 80,000 clips with `--since`, a 15.6 MB answer, 3,000 levels of nesting, 20,000 sequences and 170,000
  deliveries. Each took under 3 s. Only contrived films were slow: one shot at 40,000 speeds took 23 s,
  and one with 4 million separate stretches took 10 s.

### For the owner to decide
Each of these follows the written rules, and could still cost you. Unless it says otherwise, reel1 has
shot a, plate A, 24 frames from 1009, which needs 1001..1040. The likeliest to hurt come first.

1. **A job for a shot that was cut out is in no reel's report.** Drop a from reel1, with the active jobs
   j1 (1001..1040) and j2 (2001..2040). The whole film's report pauses both. `--reel reel1` names
   neither, and with `--since` it names only j1. So if you work reel by reel, run the whole report too.
2. **"Ready" doesn't mean that the edit shows a good version.** v1 is approved with 1001..1040. If the
   edit has an unreviewed v2 with only 1015..1020, or a v7 that the vendor never delivered, the shot is
   ready with nothing to update. And if a rejected version is cut in and the shot isn't ready, nothing
   says so. Should these get a warning before you lock a reel?
3. **An extension that's delivered by itself is ordered again.** The clip is 28 frames long, v1 has
   1001..1040, and v2 has just 1041..1044, from a job that's now closed. Both are approved. You're told
   to order 1041..1044. Does the vendor always deliver the whole shot again?
4. **An order can extend an old version that nobody approved.** The clip is 28 frames long. v5 is
   approved and cut in, with 1001..1040, and v1 was never reviewed, with 1001..1042. You're told to order
   1043..1044 as an extension of v1, since that's two frames fewer.
5. **A shared shot is judged on every reel** (the open question in NOTES.md). reel2 also has 24 frames of
   a from 2009. With an approved v1 of 1001..1040, `--reel reel1` says too short. A job for 2001..2020
   isn't listed to pause, and 2021..2040 is to order, though reel1 uses none of it.
6. **A reel that's empty, or a name in another case, has work paused.** A revision whose only reel has no
   clips lists the active jobs to pause, with no warning. If the edit says `A10` and the vendor says
   `a10`, you're told to pause the job and order the same frames anew.
7. **A shot that's never on screen can be ordered.** reel1 plays 12 frames of a sequence at double speed,
   and shot b starts at its frame 23, which is skipped. You're told to order 33 frames of b. If that clip
   is a's other plate instead, a has mixed plates, and isn't ready.
8. **Two paused jobs with the same frames are both to resume,** so that work could be done twice.
9. **A run can fail, or not end, because of a server.** An answer that's cut off is tried again only if it
   gave its length, and otherwise the run exits with 1. A list that invents new jobs forever was still
   being read after 15 s and 266,000 calls.

You've already settled README.md's three limits, and each is as it says. An extension of a rejected
version keeps 1041..1044 out of the new version's order. A shot one frame past a nested sequence's used
part has its job paused. A move into 25/24 around 24/25 orders frame 1000.
