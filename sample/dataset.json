{
  "records": [
    {"id": "A-1", "kind": "address", "fields": {"street": "Lindenweg 12", "town": "04109 Leipzig"}},
    {"id": "A-2", "kind": "address", "fields": {"street": "Am Färberhof 3", "town": "99084 Erfurt"}},
    {"id": "A-3", "kind": "address", "fields": {"street": "Möwenstieg 8", "town": "24103 Kiel"}},
    {"id": "A-4", "kind": "address", "fields": {"street": "Rebgasse 21", "town": "79098 Freiburg"}},

    {"id": "C-1", "kind": "customer", "date": "2014-02-03",
     "fields": {"name": "Anna Krüger", "email": "anna.krueger@example.org", "phone": "+49 341 5550101"},
     "links": {"home": "A-1"}},
    {"id": "O-1", "kind": "order", "owner": "C-1", "date": "2014-02-03",
     "fields": {"items": "1 kettle", "total": "39.90", "recipient": "Anna Krüger", "delivery_note": "Ring twice"},
     "links": {"ship_to": "A-1"}},
    {"id": "I-1", "kind": "invoice", "owner": "C-1", "date": "2014-02-04",
     "fields": {"billed_to": "Anna Krüger", "amount": "39.90", "iban": "DE00 1111 0000 0000 0000 01"},
     "links": {"order": "O-1", "bill_to": "A-1"}},
    {"id": "O-2", "kind": "order", "owner": "C-1", "date": "2025-03-14",
     "fields": {"items": "2 desk lamps", "total": "118.00", "recipient": "A. Krüger, Atelier", "delivery_note": "Leave with the porter"},
     "links": {"ship_to": "A-2"}},
    {"id": "I-2", "kind": "invoice", "owner": "C-1", "date": "2025-03-15",
     "fields": {"billed_to": "Atelier Krüger", "amount": "118.00", "iban": "DE00 1111 0000 0000 0000 02"},
     "links": {"order": "O-2", "bill_to": "A-2"}},
    {"id": "R-1", "kind": "review", "owner": "C-1", "date": "2025-04-02",
     "fields": {"product": "desk lamp", "stars": "5", "author": "anna_aus_leipzig", "text": "Bright enough for my etchings."},
     "links": {"order": "O-2"}},
    {"id": "M-1", "kind": "subscription", "owner": "C-1", "date": "2019-11-20",
     "fields": {"list": "weekly offers", "email": "anna.liest@example.net"}},

    {"id": "C-2", "kind": "customer", "date": "2020-06-01",
     "fields": {"name": "Ben Vogel", "email": "ben.vogel@example.org"},
     "links": {"home": "A-1"}},
    {"id": "O-3", "kind": "order", "owner": "C-2", "date": "2026-08-30",
     "fields": {"items": "1 bicycle pump", "total": "24.50", "recipient": "Ben Vogel"},
     "links": {"ship_to": "A-1"}},
    {"id": "I-3", "kind": "invoice", "owner": "C-2", "date": "2026-08-31",
     "fields": {"billed_to": "Ben Vogel", "amount": "24.50"},
     "links": {"order": "O-3", "bill_to": "A-1"}},
    {"id": "M-2", "kind": "subscription", "owner": "C-2", "date": "2020-06-01",
     "fields": {"list": "cycling news", "email": "ben.vogel@example.org"}},

    {"id": "C-3", "kind": "customer", "date": "2016-09-12",
     "fields": {"name": "Cem Yildiz", "email": "cem.yildiz@example.org"},
     "links": {"home": "A-3"}},
    {"id": "O-4", "kind": "order", "owner": "C-3", "date": "2016-09-12",
     "fields": {"items": "1 fan heater", "total": "64.00", "recipient": "C. Yildiz"},
     "links": {"ship_to": "A-3"}},
    {"id": "R-2", "kind": "review", "owner": "C-3", "date": "2016-12-01",
     "fields": {"product": "fan heater", "stars": "1", "author": "cem_y", "text": "It scorched my carpet."},
     "links": {"order": "O-4"}},

    {"id": "C-4", "kind": "customer", "date": "2023-01-15",
     "fields": {"name": "Anna Krüger", "email": "a.krueger@example.com"},
     "links": {"home": "A-4"}},
    {"id": "M-3", "kind": "subscription", "owner": "C-4", "date": "2023-01-15",
     "fields": {"list": "garden tips", "email": "a.krueger@example.com"}}
  ],
  "holds": [
    {"record": "O-4", "ground": "litigation"}
  ]
}
