# Reviews

## 2027-01-08, at dcc4754
**No bug found.** I ran the built program against stand-ins for both servers, and tried:
- `--reel` with `--since` on 500 random pairs of cuts, with reels nested in reels, retimes and shared
  shots. The shots matched a frame-by-frame model, the rows matched the whole film's, and the text
  matched the JSON.
- Names and cursors with spaces, slashes, `?`, `%`, accents and terminal escapes. JSON with repeated,
  escaped, null and unknown fields.
- Answers that were cut short, dripped, redirected, gzipped or refused with Retry-After. A job that
  was delivered, and a revision that was published, during the run.
- 80,000 clips with `--since`, a 15.6 MB answer, 3,000 levels of nesting, 20,000 sequences and 170,000
  deliveries. Each took under 3 s. Only contrived films were slow: one shot at 40,000 speeds took 23 s,
  and one with 4 million separate stretches took 10 s.

### For the owner to decide
Each of these follows the written rules, and could still cost you. Unless it says otherwise, reel1 has
shot a, plate A, 24 frames from 1009, which needs 1001..1040. The likeliest to hurt come first.

1. **A job for a shot that was cut out is in no reel's report.** Drop a from reel1, with the active jobs
   j1 (1001..1040) and j2 (2001..2040). The whole film's report pauses both. `--reel reel1` names
   neither, and with `--since` it names only j1. So if you work reel by reel, run the whole report too.
2. **"Ready" doesn't mean that the edit shows a good version.** v1 is approved with 1001..1040. If the
   edit has an unreviewed v2 with only 1015..1020, or a v7 that the vendor never delivered, the shot is
   ready with nothing to update. And if a rejected version is cut in and the shot isn't ready, nothing
   says so. Should these get a warning before you lock a reel?
3. **An extension that's delivered by itself is ordered again.** The clip is 28 frames long, v1 has
   1001..1040, and v2 has just 1041..1044, from a job that's now closed. Both are approved. You're told
   to order 1041..1044. Does the vendor always deliver the whole shot again?
4. **An order can extend an old version that nobody approved.** The clip is 28 frames long. v5 is
   approved and cut in, with 1001..1040, and v1 was never reviewed, with 1001..1042. You're told to order
   1043..1044 as an extension of v1, since that's two frames fewer.
5. **A shared shot is judged on every reel** (the open question in NOTES.md). reel2 also has 24 frames of
   a from 2009. With an approved v1 of 1001..1040, `--reel reel1` says too short. A job for 2001..2020
   isn't listed to pause, and 2021..2040 is to order, though reel1 uses none of it.
6. **A reel that's empty, or a name in another case, has work paused.** A revision whose only reel has no
   clips lists the active jobs to pause, with no warning. If the edit says `A10` and the vendor says
   `a10`, you're told to pause the job and order the same frames anew.
7. **A shot that's never on screen can be ordered.** reel1 plays 12 frames of a sequence at double speed,
   and shot b starts at its frame 23, which is skipped. You're told to order 33 frames of b. If that clip
   is a's other plate instead, a has mixed plates, and isn't ready.
8. **Two paused jobs with the same frames are both to resume,** so that work could be done twice.
9. **A run can fail, or not end, because of a server.** An answer that's cut off is tried again only if it
   gave its length, and otherwise the run exits with 1. A list that invents new jobs forever was still
   being read after 15 s and 266,000 calls.

You've already settled README.md's three limits, and each is as it says. An extension of a rejected
version keeps 1041..1044 out of the new version's order. A shot one frame past a nested sequence's used
part has its job paused. A move into 25/24 around 24/25 orders frame 1000.

## 2027-01-08, at 5da7885
**Two bugs found,** both outside what's proved. I ran the built program where the review above hadn't:
- 6,000 random shots with `plate_frames`, reversed and frozen clips, and tied versions and reviews, in
  lists that were shuffled and had repeats. The needs, orders, versions to extend and update, and jobs
  matched a plain model. Shuffling changed only the order of a shot's jobs.
- Servers that stay flaky or limit their rate, slow answers, and long and dated Retry-After. https with
  good and bad certificates, chunked answers, stale connections, a 204 and a login page.
- Odd options, URLs and tokens. Fractions, 64-bit ids, wrong types, and broken or invisible characters.
- A full disk, a slow reader, and signals during the calls and during the printing.
- 20,000 cuts from one sequence of 20,000 shots, one shot with 5,000 uses and 5,000 jobs, and 3,000
  reels. Each took about 6 s or less.

### Bugs
1. **About 20 s into a run on a flaky server, a call that fails isn't tried again, and there's no report.**
   - Input: reel1 nests 600 sequences, n0 to n599, each with one shot. The edit server answers the first
     request for each sequence with 503 and no Retry-After, and answers any later one properly.
   - Right answer: the report, and exit 0. NOTES.md says that a call "is tried up to four times if it's
     lost or gets 429, 500, 502, 503 or 504", and no call here needs more than two tries.
   - What it did: in six runs of six, it exited with 1 after 21 s, having asked for the sequence that it
     names only once:

     ```text
     client: not retried, because a site keeps failing and its retry budget is used up (see Retry.budget)
     cutcheck: can't read sequence n431: the peer responded with 503
     ```

     It's the same with 429, 500 or a dropped connection, and if every third of 2,000 sequences fails
     once. It succeeds with 200 sequences, with every tenth of 2,000, or with `Retry-After: 1`.
2. **Two plates whose names differ only in half a surrogate pair are taken as one, so an outdated shot is
   ready.** Such names are rare, but Python writes them for a file name that isn't UTF-8, such as `pré`
   and `prè` in Latin-1.
   - Input: reel1 has shot a, 24 frames from 1009, with `"plate": "pr\udce9"` in its JSON. Its only
     version, v1, is approved, with 1001..1040 and `"plate": "pr\udce8"`.
   - Right answer: outdated, or else exit 1, as for raw Latin-1 bytes. NOTES.md says that "names are
     compared exactly", and v1 is from another plate.
   - What it did: it exited with 0, with a ready and v1 usable, and showed the plate as `pr` and U+FFFD.
     Jobs for the shots `"x\udce8"` and `"x\udce9"` were likewise put under one shot.

### For the owner to decide
These follow the written rules, and are in addition to the nine above. The film is the same as there.

1. **An edit server that limits its rate can fail the run, even if its Retry-After is right.** Up to eight
   calls compete for the limit, and one can lose all four of its tries. With six reels and one call
   allowed a second, five runs of five exited with 1 within 4 s. With 60 sequences at five a second, two
   of five did. Does your server have such a limit?
2. **A shot that's renamed has its job paused, and the same frames ordered anew.** The active job j1 has
   1001..1040 of A for shot a, and the editors rename the shot to b. Nothing points out that it's the same
   plate and frames. If a stays in the cut with plate B, the reason to pause is "the plate isn't in the
   cut", though b uses it. That reason speaks only of the job's own shot.
3. **A paused fix is forgotten when its shot comes back.** v1 is approved with 1001..1040, and j1, a fix of
   those frames, was paused while the shot was out. When the shot is back, it's ready, and no table names
   j1, even with `--since`. Had j1 stayed active, it would go on.
4. **An order can "extend" a version that has none of the needed frames.** If v1 has 1..40, as when a
   vendor numbers from 1, or has no frames at all, you're told to order all of 1001..1040 as an extension
   of v1, with no warning.
5. **A whole job is to resume for one frame.** v1 has 1001..1039, and the paused j1 has 1040..3000. You're
   told to resume those 1,961 frames, where ordering one would do.
6. **`--reel reel1 --reel reel2` checks only reel2.** The title says so, but it isn't refused.
