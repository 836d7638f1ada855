[
  {
    "id": "E1",
    "author": "Mari Rebane",
    "status": "approved",
    "edition": "1998",
    "row": 5,
    "original": "sk2p, k3",
    "replacement": "sk2p, yo, k3"
  },
  {
    "id": "E2",
    "author": "Tiiu Ilves",
    "status": "pending",
    "edition": "1998",
    "row": 3,
    "original": "nupp",
    "replacement": "k"
  }
]
