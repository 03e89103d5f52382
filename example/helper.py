# Four made-up helpers, chosen by the first argument. A real one would call its vendor here.
import json, sys

ANSWERS = {
    "whois": {
        "ann@acme.example": {"domain": "acme.example"},
        "bo@acme.example": {"domain": "acme.example"},
        "di@initech.example": {"domain": "initech.example"},
    },
    "firms": {
        "acme.example": {"size": 250, "industry": "Manufacturing"},
        "globex.example": {"size": 9000, "industry": "Energy"},
    },
    "geo": {"acme.example": {"region": "EMEA"}, "initech.example": {"region": "Americas"}},
    "premium": {"di@initech.example": {"size": 40, "industry": "Software", "region": "Americas"}},
}[sys.argv[1]]

for line in sys.stdin:
    question = json.loads(line)
    [value] = question["fields"].values()
    print(json.dumps({"id": question["id"], "fields": ANSWERS.get(value, {})}), flush=True)
