// Reads a sequence's clips. An unknown field could change what a clip plays, so it's refused.
import error
import json { Node, RawJson }
import ./cut { Clip }

// A field that's repeated or very deep is refused after parsing, where the message can name it.
const syntax_only = json.Options { allow_duplicates: true, keep_deeper_raw: true }

// `json.decode_strict` would find the unknown fields too, but it also refuses a length of 24.0.
pub fn decode(clips: RawJson) -> List<Clip> {
  {
    document = json.parse_with(clips.text(), syntax_only)
    for clip in document.root().items() { check_fields(clip) }
    clips.decode<List<Clip>>()
  } catch e {
    path = "clips{e.path}"
    fail error.other("{path}: {e.reason}")
  }
}

fn check_fields(clip: Node) {
  allow_only(clip, ["source", "timing"])

  timing = clip.at("timing")
  allow_only(timing, ["at", "length", "source_start", "speed"])
  allow_only(timing.at("speed"), ["frames", "per"])

  // If there's no type, it may be what's misspelled. An unknown one is refused as it's decoded.
  source = clip.at("source")
  match source.at("type").as_text() {
    some("shot") | none => allow_only(source, ["type", "id", "plate", "version", "plate_frames"])
    some("sequence") => allow_only(source, ["type", "id"])
    some("footage") => allow_only(source, ["type"])
    else => {}
  }

  allow_only(source.at("plate_frames"), ["first", "last"])
}

// What's missing, or isn't an object, is left for the decoder to judge.
fn allow_only(object: Node, names: [Str]) {
  if object.as_object() is not none { object.deny_unknown_names(names) }
}
