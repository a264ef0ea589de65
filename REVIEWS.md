# Reviews

## 2027-01-08, at 5a0e0a8

I read the code and its claims, and tried these on the built server:
- Shared addresses, namesakes, holds that meet periods, a period's last day, extreme dates, odd names,
  the longest line, and about 25 malformed import files.
- Strangers, repeats, six officers at once, a kill during an import, SIGTERM during a confirmation,
  failing writes, a journal cut short, and the earlier version's store through a link.
- Imports of up to 2,000,000 records, a letter of 5 MB, and 40 random histories with imports, restarts
  and changes of policy (487 confirmations).

I saw no held or retained record erased, no erased value left in the store's files, and no panic.

### Bugs, worst first
Each uses the sample policy and a new store, on the sample dataset unless it says otherwise.

**1. A letter hides a held record's retention period, and promises to erase it when the hold ends.**
- Input: `HOLD I-3 tax_audit`, and erase C-2. Then `RELEASE HOLD-2`, and plan and confirm again.
- Right answer: the first letter shouldn't promise that the invoice goes when the audit ends, since tax
  law keeps it until 2034-12-31. SPEC.md asks for "what remains and why", README.md for "the right date
  and reason", and rule 9 of NOTES.md that no letter promises to erase what the follow-up will keep.
- What it did: its only reason for `1 invoice: all of it` is "while it's needed for a tax audit". It
  goes on, "When the reason for keeping something ends, we will erase it". Neither 2034 nor § 147 AO is
  in it. The follow-up then deletes 0 fields, and restricts the whole invoice until 2034-12-31. Only the
  second letter says so, and by then there's no name or address to send it to.

**2. An import of late records can take minutes, while no officer can change anything.**
- Input: a dataset has addresses A and B, customer C with `home` A, and 10,000 orders of C's, dated
  2026-01-01 with `ship_to` B. Erase C, which removes A. Import A with a new customer D whose `home` is
  A. Then import 10,000 new orders of C's with `ship_to` A.
- Right answer: a reply within seconds. The same file takes 0.1 s, with the same reply, if D wasn't
  imported. README.md gives 11 s for 500,000 new records.
- What it did: the reply was right, but took 60 s and 70 s in two runs. Another officer's `HOLD` waited
  59 s. With 2,000 orders of each sort it took 2 s, and with 30,000 I gave up after 400 s. It takes a
  very large customer, so it will be rare.

**3. `FIND` misses a Turkish name that's typed in another case.**
- Input: import customers named "Cem Yıldız" and "İpek Işık". Send `FIND CEM YILDIZ`, `FIND İPEK IŞIK`
  and `FIND ipek ışık`.
- Right answer: `OK 1 found` for each. These are the same names in capitals, as on an identity card,
  or in lower case, and README.md says "in any case".
- What it did: `OK 0 found` for each, as if the shop had no such customer. `FIND cem yıldız` works, and
  so does `FIND JÖRG WEISS` for "Jörg Weiß".

### For the owner to decide
I saw each of these. All but the last follow from README.md or NOTES.md, but could hurt someone.
- **A letter can go to the wrong home, with no warning.** Import C-4 with a new home and e-mail address,
  and erase her: the letter has the old ones. Import a new customer whose own address has the id A-3:
  her letter goes to C-3's street. Both imports just count the rows as skipped.
- **A lost reply loses the address for good.** Send C-4's `CONFIRM` and drop the connection. The repeat
  says "Dear customer,", and her address is gone. This is the first open question in NOTES.md.
- **A hold on an address that isn't stored yet is forgotten.** One file has A-9 and a hold on it, and the
  reply says that it isn't stored. A later file brings A-9 with an old order of C-4's, but doesn't repeat
  the hold. Erasing C-4 then removes A-9.
- **Exports of only what's new can be refused.** The new address of a customer who has moved is skipped.
  If the next export has just her order to that address, all of it is refused.
- **A newcomer inherits an erased customer's restriction.** Erase C-1, and import a customer who lives at
  A-2. Her street is hidden and isn't on her letter, even once C-1's request is `done`.
- **A newcomer can lose her address.** If the policy keeps `town`, erase C-4 and import a customer at
  A-4. Her `home` arrives blank, and so does her new invoice's `bill_to`, which tax law retains.
- **A full export places a released hold again.** After C-3's last erasure, it lands on the anonymous O-4.
- **`DUE` doesn't list a late record that an unverified request took,** so it can wait unnoticed.
- **The log can tie an anonymous review to its author.** It shows the release of R-2's hold just before
  C-3's follow-up.
- **`--dataset` with a missing data folder brings erased customers back.**
- **`FIND` needs a name's inner white space to match.** `FIND Anna Meier` misses a name that's stored
  with two spaces, though a letter would print one. A no-break space hides a name in the same way.
