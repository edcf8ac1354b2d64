{"titles": [
  {"id": "harbor", "episodes": [
    {"id": "s1e1", "length_ms": 1500000, "credits_ms": 1440000},
    {"id": "s1e2", "length_ms": 1500000, "credits_ms": 1440000}
  ]},
  {"id": "dunes", "episodes": [
    {"id": "film", "length_ms": 6000000, "credits_ms": 5700000}
  ]}
]}
