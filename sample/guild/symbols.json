{
  "k": {"uses": 1, "creates": 1},
  "p": {"uses": 1, "creates": 1},
  "yo": {"uses": 0, "creates": 1},
  "k2tog": {"uses": 2, "creates": 1},
  "ssk": {"uses": 2, "creates": 1},
  "sk2p": {"uses": 3, "creates": 1},
  "nupp": {"uses": 1, "creates": 7},
  "p7tog": {"uses": 7, "creates": 1}
}
