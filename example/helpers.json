{
  "wanted": ["size", "industry", "region"],
  "helpers": [
    {"name": "whois", "command": ["python3", "example/helper.py", "whois"],
     "requires": ["email"], "supplies": ["domain"], "cents": 1},
    {"name": "firms", "command": ["python3", "example/helper.py", "firms"],
     "requires": ["domain"], "supplies": ["size", "industry"], "cents": 5, "copies": 4},
    {"name": "geo", "command": ["python3", "example/helper.py", "geo"],
     "requires": ["domain"], "supplies": ["region"], "cents": 2},
    {"name": "premium", "command": ["python3", "example/helper.py", "premium"],
     "requires": ["email"], "supplies": ["size", "industry", "region"], "cents": 25,
     "timeout_seconds": 60}
  ]
}
