// Helpers that put a smaller film on the servers, in place of the sample. Most have one shot, a.
import server/scenarios { Peers }
import ../cut { Clip }
import ../frames { Frame }
import ../samples { approval, clip, delivery, shot }
import ./servers { sample_servers }

with Peers = sample_servers()

// With 8 spares, it needs 1001..1040 of plate A.
pub const usual_clip = clip(shot("a"), 0, 24, 1009)

// The vendor has done nothing for it yet.
pub fn start_film(take reel1: List<Clip>, take reel2: List<Clip> = []) {
  Peers.sequences = Map.of_pairs([("reel1", reel1), ("reel2", reel2)])
  Peers.jobs = []
  Peers.deliveries = []
  Peers.approvals = []
}

pub fn deliver_approved(version: Size, first: Frame, last: Frame) {
  Peers.deliveries.push(delivery("a", version, first, last))
  Peers.approvals.push(approval(version, "a", version))
}

pub fn start_with_ready_shot() {
  start_film([usual_clip])
  deliver_approved(1, 1001, 1040)
}

// The film so far becomes r1, and the latest revision, r2, has these reels.
pub fn recut(take reel1: List<Clip>, take reel2: List<Clip> = []) {
  Peers.earlier["r1"] = Peers.sequences
  Peers.latest = "r2"
  Peers.sequences["reel1"] = reel1
  Peers.sequences["reel2"] = reel2
}
