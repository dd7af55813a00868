// Fakes of both servers, and the sample film that they start with.
import json { Json }
import server/scenarios { FakeResponse, PeerRequest, Peers }
import ../cut { Clip }
import ../samples { approval, clip, delivery, job, nested, rejection, shot }
import ../work { Approval, Delivery, Job }

with Peers = sample_servers()

pub shared data Servers {
  sequences: Map<Text, List<Clip>>,
  jobs: List<Job>,
  deliveries: List<Delivery>,
  approvals: List<Approval>,
  latest: Text = "r7",  // the revision that has `sequences`
  earlier: Map<Text, Map<Text, List<Clip>>> = Map(),  // the sequences of any other revision
  reels: Map<Text, List<Text>> = Map(),  // of each revision that doesn't have just reel1 and reel2
  asked: List<Text> = [],  // each call's path after the film, and its cursor
  first_answers: Map<Text, List<FakeResponse>> = Map(),  // ahead of the usual one, by `last_part`
  next_turn: MonotonicTime? = none,  // set if the edit server allows only one call a second
  calls_until_delivery: Int? = none,  // how many calls the vendor answers before it delivers j1
  rewrites: List<(Text, Text)> = [],  // what to replace in each answer, and with what
}

pub Servers is Peers {
  fn respond(edit self, request: PeerRequest) -> FakeResponse {
    // Nothing is ever changed, and each token goes only to its own server.
    expect request.route[0] == "GET"
    expect request.header("authorization") == "Bearer {request.peer}-placeholder"

    call = "{request.route[3..].join("/")} {request.query.get("cursor") else ""}".trim()
    @asked.push(call)
    if edit @first_answers.get(last_part(call)) is some(left) and left.size > 0 {
      return left.remove(0)
    }

    if request.peer == "edit" and @next_turn is some(turn) {
      if Clock.monotonic() < turn { return busy_for(1) }
      @next_turn = Clock.monotonic() + 1s
    }

    if request.peer == "vendor" and @calls_until_delivery is some(calls) {
      @calls_until_delivery = calls - 1
      if calls == 0 {
        @jobs[0].state = :closed
        @deliveries.push(delivery("wave", 2, 1009, 1065))
      }
    }

    var response = @answer(request)
    for (from, to) in @rewrites { response.body = response.body.replace(from, to) }
    response
  }
}

// A short name for a call, such as "reel1", "jobs", or "jobs 4" for the page at that cursor.
pub fn last_part(call: Str) -> Str { call.cut_last('/').1 else call }

pub fn busy(retry_after: Str) -> FakeResponse {
  FakeResponse { status: 429, headers: [("Retry-After", retry_after)] }
}

pub fn busy_for(seconds: Int) -> FakeResponse { busy("{seconds}") }

fn Servers.answer(self, request: PeerRequest) -> FakeResponse {
  if request.route.size < 4 or request.route[2] != "tide" { return FakeResponse { status: 404 } }
  match (request.peer, request.route[3..]) {
    ("edit", ["revisions", "latest"]) => @revision_of(@latest)
    ("edit", ["revisions", id]) if id == @latest or @earlier.has(id) => @revision_of(id)
    ("edit", ["revisions", revision, "sequences", id]) => {
      sequences = if revision == @latest { @sequences } else { @earlier.get(revision) else Map() }
      clips = sequences.get(id) else return FakeResponse { status: 404 }
      FakeResponse {
        body: json.object().put("id", id).put("revision", revision).put("clips", clips).finish(),
      }
    }
    ("vendor", ["jobs"]) => page_of(@jobs, request)
    ("vendor", ["deliveries"]) => page_of(@deliveries, request)
    ("vendor", ["approvals"]) => page_of(@approvals, request)
    else => FakeResponse { status: 404 }
  }
}

fn Servers.revision_of(self, id: Str) -> FakeResponse {
  reels: List<Text> = @reels.get(id) else ["reel1", "reel2"]
  FakeResponse { body: json.object().put("id", id).put("reels", reels).finish() }
}

fn page_of<T: Json>(items: [T], request: PeerRequest) -> FakeResponse {
  start = (request.query.get("cursor") else "0").to_int() else panic("the fake gave the cursor")
  end = min(start + 4, items.size)
  listed = items[start..end].map(item => json.encode(item)).join(",")
  next = if end < items.size { "\"{end}\"" } else { "null" }
  FakeResponse { body: `{"items":[` + listed + `],"next":` + next + "}" }
}

pub fn times_asked(name: Str) -> Int { Peers.asked.count(call => last_part(call) == name) }

// ## The sample film

pub fn sample_servers() -> Servers {
  Servers {
    sequences: Map.of_pairs([
      (
        "reel1",
        [
          clip(shot("dock", version: 1), 0, 24, 1009),
          clip(nested("storm"), 24, 20, 0, 2),
          clip(shot("gull", "B"), 44, 10, 1009),
        ],
      ),
      (
        "reel2",
        [
          clip(:footage, 0, 99, 0),
          clip(shot("mast"), 99, 10, 1009),
          clip(shot("reef"), 109, 10, 1009),
        ],
      ),
      ("storm", [clip(shot("wave"), 0, 100, 1017), clip(shot("whale"), 100, 50, 1009)]),
    ]),
    jobs: [
      job("j1", :active, 1061, 1065, shot: "wave"),
      job("j2", :active, 1001, 1066, shot: "whale"),
      job("j3", :active, 1001, 1026, shot: "gull"),
      job("j4", :paused, 1001, 1026, shot: "reef"),
      job("j5", :active, 1041, 1050, shot: "dock"),
    ],
    deliveries: [
      delivery("dock", 1, 1001, 1040),
      delivery("dock", 2, 1001, 1040),
      delivery("dock", 3, 1001, 1040),
      delivery("wave", 1, 1009, 1060),
      delivery("gull", 1, 1001, 1026),
      delivery("mast", 1, 1001, 1026),
    ],
    approvals: [
      approval(1, "dock", 1),
      approval(2, "dock", 2),
      approval(3, "dock", 3),
      approval(4, "wave", 1),
      approval(5, "gull", 1),
      rejection(6, "dock", 3),
    ],
  }
}

pub const full_report = """
  tide, revision r7: 2 reels, 8 spare frames at each end
  1 not delivered, 1 outdated, 1 too short, 1 awaiting approval, 1 ready, 1 unneeded

  Shots
    Shot   Status             Usable  Reels  Needed
    dock   ready              v2, v1  reel1  1001..1040 of A
    gull   outdated           -       reel1  1001..1026 of B
    mast   awaiting approval  -       reel2  1001..1026 of A
    reef   not delivered      -       reel2  1001..1026 of A
    wave   too short          -       reel1  1001..1072 of A
    whale  unneeded           -       -      -

  To order
    Shot  Plate  As               Count  Frames
    gull  B      new version      26     1001..1026
    wave  A      extension of v1  15     1001..1008, 1066..1072

  Already on order
    Shot  Plate  As               Count  Frames
    reef  A      new version      26     1001..1026
    wave  A      extension of v1  5      1061..1065

  To resume
    Job  Shot  Plate  Frames
    j4   reef  A      1001..1026

  Can be paused
    Job  Shot   Plate  Frames      Why
    j5   dock   A      1041..1050  the frames aren't in the cut
    j3   gull   A      1001..1026  the plate isn't in the cut
    j2   whale  A      1001..1066  the shot isn't in the cut

  To update in the edit
    Shot  From  To
    dock  v1    v2

  """
