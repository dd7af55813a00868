// The cutting room's server, which has every revision of the edit.
import error
import json { Json, RawJson }
import tasks
import web
import ./calls
import ./clips_json
import ./cut { Clip, Cut, Name }

const max_calls_at_once = 8

data Revision is Json { id: Name, reels: List<Name> }
data Sequence is Json { id: Name, revision: Name, clips: RawJson }

spec fn was_read(revision: Str, id: Str, clips: [Clip]) -> Bool {
  any web.Client.get_json<Sequence>(_, _) returned sequence {
    sequence.revision == revision
      and sequence.id == id
      and clips_json.decode(sequence.clips) returns decoded
      and decoded == clips
  }
}

// The editors keep working while this runs, so "latest" is asked for once, and everything else by
// the id that it gave. Fails unless every reel, and every sequence inside one, could be read.
pub fn fetch_cut(api: web.Client, film: Str, revision_id: Str) -> Cut {
  // The revision is read once, and the cut has just the reels that it lists.
  claim if succeeds { web.Client.get_json<Revision>.calls.size == 1 }
  claim if succeeds {
    any web.Client.get_json<Revision>(_, _) returned listed {
      result.revision == listed.id
        and every reel: Name { result.reels.has(reel) == listed.reels.has(reel) }
    }
  }

  claim if succeeds {
    result.revision != "latest" and (revision_id == "latest" or result.revision == revision_id)
  }

  // Each of its sequences has just the clips that the server gave for it, in that revision.
  claim if succeeds {
    every id, clips in result.sequences { was_read(result.revision, id, clips) }
  }

  calls.check_path_name(film, "film")
  calls.check_path_name(revision_id, "revision")
  revision = calls.get_json<Revision>(api, "/films/{film}/revisions/{revision_id}") catch e {
    fail error.other("can't read revision {revision_id} of {film}: {e}")
  }

  if revision.id == "latest" { fail error.other("the latest revision has no id of its own") }
  if revision_id != "latest" and revision.id != revision_id {
    fail error.other("asked for revision {revision_id}, and got {revision.id}")
  }

  calls.check_path_name(revision.id, "revision")

  reels = Set.of(revision.reels).keys()
  var sequences = Map<Text, List<Clip>>(), unread: List<Text> = reels.map(reel => Text(reel))
  while not unread.is_empty() {
    invariant every id, clips in sequences { was_read(revision.id, id, clips) }

    fetched = tasks.map(
      unread,
      max_tasks: max_calls_at_once,
      id => (Text(id), fetch_clips(api, film, revision.id, id)),
    )
    prove every sequence in fetched { was_read(revision.id, sequence.0, sequence.1) }
    nested = Set.of(fetched.flat_map(((_, clips)) => cut.nested_ids(clips)))
    for (id, clips) in take fetched { sequences[id] = clips }
    unread = nested.keys().filter(id => not sequences.has(id))
  }

  Cut.new(revision.id, reels, sequences) catch e {
    fail error.other("can't use revision {revision.id}: {e}")
  }
}

fn fetch_clips(api: web.Client, film: Str, revision: Str, id: Str) -> List<Clip> {
  claim if succeeds { was_read(revision, id, result) }

  calls.check_path_name(id, "sequence")
  sequence = calls.get_json<Sequence>(
    api,
    "/films/{film}/revisions/{revision}/sequences/{id}",
  ) catch e {
    fail error.other("can't read sequence {id}: {e}")
  }

  if sequence.id != id or sequence.revision != revision {
    fail error.other(
      "asked for sequence {id} of {revision}, and got {sequence.id} of {sequence.revision}"
    )
  }

  clips_json.decode(sequence.clips) catch e { fail error.other("can't read sequence {id}: {e}") }
}
