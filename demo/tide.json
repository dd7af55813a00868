{
  "name": "tide",
  "revision": "r42",
  "reels": ["reel1", "reel2"],
  "sequences": {
    "reel1": [
      {"source": {"type": "shot", "id": "dock", "plate": "A001", "version": 1}, "timing": {"at": 0, "length": 24, "source_start": 1009}},
      {"source": {"type": "sequence", "id": "storm"}, "timing": {"at": 24, "length": 20, "source_start": 0, "speed": {"frames": 2, "per": 1}}}
    ],
    "reel2": [
      {"source": {"type": "footage"}, "timing": {"at": 0, "length": 480, "source_start": 0}},
      {"source": {"type": "shot", "id": "gull", "plate": "B007", "plate_frames": {"first": 1001, "last": 1100}}, "timing": {"at": 480, "length": 10, "source_start": 1009}}
    ],
    "storm": [
      {"source": {"type": "shot", "id": "wave", "plate": "A002"}, "timing": {"at": 0, "length": 100, "source_start": 1017}},
      {"source": {"type": "shot", "id": "whale", "plate": "A003"}, "timing": {"at": 100, "length": 50, "source_start": 1009}}
    ]
  },
  "earlier": {
    "r41": {
      "reels": ["reel1", "reel2"],
      "sequences": {
        "reel1": [
          {"source": {"type": "shot", "id": "wave", "plate": "A002"}, "timing": {"at": 0, "length": 36, "source_start": 1017}},
          {"source": {"type": "shot", "id": "whale", "plate": "A003"}, "timing": {"at": 36, "length": 50, "source_start": 1009}}
        ],
        "reel2": [
          {"source": {"type": "shot", "id": "dock", "plate": "A001", "version": 1}, "timing": {"at": 0, "length": 24, "source_start": 1009}},
          {"source": {"type": "shot", "id": "gull", "plate": "B006"}, "timing": {"at": 24, "length": 10, "source_start": 1009}}
        ]
      }
    }
  },
  "jobs": [
    {"id": "j1", "shot": "whale", "plate": "A003", "frames": [{"first": 1001, "last": 1066}], "state": "active"}
  ],
  "deliveries": [
    {"shot": "dock", "version": 1, "plate": "A001", "frames": [{"first": 1001, "last": 1040}]},
    {"shot": "dock", "version": 2, "plate": "A001", "frames": [{"first": 1001, "last": 1040}]},
    {"shot": "gull", "version": 1, "plate": "B006", "frames": [{"first": 1001, "last": 1026}]},
    {"shot": "wave", "version": 1, "plate": "A002", "frames": [{"first": 1009, "last": 1060}]}
  ],
  "approvals": [
    {"id": 1, "shot": "dock", "version": 1, "decision": "approved"},
    {"id": 2, "shot": "gull", "version": 1, "decision": "approved"},
    {"id": 3, "shot": "wave", "version": 1, "decision": "approved"},
    {"id": 4, "shot": "dock", "version": 2, "decision": "approved"}
  ]
}
