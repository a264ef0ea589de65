{
  "on_erasure": [
    {"kind": "customer", "delete": ["name", "email", "phone", "home"]},
    {"kind": "address", "delete": ["street", "town"]},
    {"kind": "order", "delete": ["delivery_note", "ship_to"], "blank": ["recipient"], "keep": ["items", "total"]},
    {"kind": "invoice", "delete": ["billed_to", "amount", "iban", "order", "bill_to"]},
    {"kind": "review", "delete": ["order"], "blank": ["author", "text"], "keep": ["product", "stars"]},
    {"kind": "subscription", "delete": ["list", "email"]}
  ],
  "retention": [
    {
      "kind": "order", "fields": ["items", "recipient"], "years": 2, "from": "record_date",
      "basis": "§ 438 BGB", "reason": "we have to be able to answer warranty claims"
    },
    {
      "kind": "order", "fields": ["items", "total", "recipient", "ship_to"], "years": 6, "from": "year_end",
      "basis": "§ 257 HGB", "reason": "commercial law requires us to keep business correspondence"
    },
    {
      "kind": "invoice", "fields": ["billed_to", "amount", "order", "bill_to"], "years": 8, "from": "year_end",
      "basis": "§ 147 AO, § 14b UStG", "reason": "tax law requires us to keep invoices"
    },
    {
      "kind": "invoice", "fields": ["amount", "iban"], "months": 13, "from": "record_date",
      "basis": "§ 676b BGB", "reason": "a direct debit can still be disputed"
    }
  ]
}
