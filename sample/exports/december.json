{
  "records": [
    {"id": "A-5", "kind": "address", "fields": {"street": "Salzgasse 4", "town": "01067 Dresden"}},
    {"id": "C-5", "kind": "customer", "date": "2026-12-18",
     "fields": {"name": "Dana Roth", "email": "dana.roth@example.org"},
     "links": {"home": "A-5"}},

    {"id": "M-1", "kind": "subscription", "owner": "C-1", "date": "2019-11-20",
     "fields": {"list": "weekly offers", "email": "anna.liest@example.net"}},
    {"id": "R-3", "kind": "review", "owner": "C-1", "date": "2026-12-20",
     "fields": {"product": "kettle", "stars": "4", "author": "anna_aus_leipzig", "text": "It still works."},
     "links": {"order": "O-1"}}
  ],
  "holds": [
    {"record": "I-3", "ground": "tax_audit"},
    {"record": "I-1", "ground": "tax_audit"}
  ]
}
