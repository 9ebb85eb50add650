{
  "vehicles": [
    {"id": "KCA101A", "key": "sample-key-of-KCA101A", "routes": ["46"]},
    {"id": "KCB202B", "key": "sample-key-of-KCB202B"},
    {"id": "KDC303C", "key": "sample-key-of-KDC303C"}
  ]
}
