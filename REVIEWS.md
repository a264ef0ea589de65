# Reviews

Since these two reviews, all of their bugs have been mended but the first one's bug 2, the slow import.
So have three of the gaps: the hold that vanished into an officer's, the newcomer's hidden street, and
white space in `FIND`.

## 2027-01-08, at 5a0e0a8

I read the code and its claims, and tried these on the built server:
- Shared addresses, namesakes, holds that meet periods, a period's last day, extreme dates, odd names,
  the longest line, and about 25 malformed import files.
- Strangers, repeats, six officers at once, a kill during an import, SIGTERM during a confirmation,
  failing writes, a journal cut short, and the earlier version's store through a link.
- Imports of up to 2,000,000 records, a letter of 5 MB, and 40 random histories with imports, restarts
  and changes of policy (487 confirmations).

I saw no held or retained record erased, no erased value left in the store's files, and no panic.

### Bugs, worst first
Each uses the sample policy and a new store, on the sample dataset unless it says otherwise.

**1. A letter hides a held record's retention period, and promises to erase it when the hold ends.**
- Input: `HOLD I-3 tax_audit`, and erase C-2. Then `RELEASE HOLD-2`, and plan and confirm again.
- Right answer: the first letter shouldn't promise that the invoice goes when the audit ends, since tax
  law keeps it until 2034-12-31. SPEC.md asks for "what remains and why", README.md for "the right date
  and reason", and rule 9 of NOTES.md that no letter promises to erase what the follow-up will keep.
- What it did: its only reason for `1 invoice: all of it` is "while it's needed for a tax audit". It
  goes on, "When the reason for keeping something ends, we will erase it". Neither 2034 nor § 147 AO is
  in it. The follow-up then deletes 0 fields, and restricts the whole invoice until 2034-12-31. Only the
  second letter says so, and by then there's no name or address to send it to.

**2. An import of late records can take minutes, while no officer can change anything.**
- Input: a dataset has addresses A and B, customer C with `home` A, and 10,000 orders of C's, dated
  2026-01-01 with `ship_to` B. Erase C, which removes A. Import A with a new customer D whose `home` is
  A. Then import 10,000 new orders of C's with `ship_to` A.
- Right answer: a reply within seconds. The same file takes 0.1 s, with the same reply, if D wasn't
  imported. README.md gives 11 s for 500,000 new records.
- What it did: the reply was right, but took 60 s and 70 s in two runs. Another officer's `HOLD` waited
  59 s. With 2,000 orders of each sort it took 2 s, and with 30,000 I gave up after 400 s. It takes a
  very large customer, so it will be rare.

**3. `FIND` misses a Turkish name that's typed in another case.**
- Input: import customers named "Cem Yıldız" and "İpek Işık". Send `FIND CEM YILDIZ`, `FIND İPEK IŞIK`
  and `FIND ipek ışık`.
- Right answer: `OK 1 found` for each. These are the same names in capitals, as on an identity card,
  or in lower case, and README.md says "in any case".
- What it did: `OK 0 found` for each, as if the shop had no such customer. `FIND cem yıldız` works, and
  so does `FIND JÖRG WEISS` for "Jörg Weiß".

### For the owner to decide
I saw each of these. All but the last follow from README.md or NOTES.md, but could hurt someone.
- **A letter can go to the wrong home, with no warning.** Import C-4 with a new home and e-mail address,
  and erase her: the letter has the old ones. Import a new customer whose own address has the id A-3:
  her letter goes to C-3's street. Both imports just count the rows as skipped.
- **A lost reply loses the address for good.** Send C-4's `CONFIRM` and drop the connection. The repeat
  says "Dear customer,", and her address is gone. This is the first open question in NOTES.md.
- **A hold on an address that isn't stored yet is forgotten.** One file has A-9 and a hold on it, and the
  reply says that it isn't stored. A later file brings A-9 with an old order of C-4's, but doesn't repeat
  the hold. Erasing C-4 then removes A-9.
- **Exports of only what's new can be refused.** The new address of a customer who has moved is skipped.
  If the next export has just her order to that address, all of it is refused.
- **A newcomer inherits an erased customer's restriction.** Erase C-1, and import a customer who lives at
  A-2. Her street is hidden and isn't on her letter, even once C-1's request is `done`.
- **A newcomer can lose her address.** If the policy keeps `town`, erase C-4 and import a customer at
  A-4. Her `home` arrives blank, and so does her new invoice's `bill_to`, which tax law retains.
- **A full export places a released hold again.** After C-3's last erasure, it lands on the anonymous O-4.
- **`DUE` doesn't list a late record that an unverified request took,** so it can wait unnoticed.
- **The log can tie an anonymous review to its author.** It shows the release of R-2's hold just before
  C-3's follow-up.
- **`--dataset` with a missing data folder brings erased customers back.**
- **`FIND` needs a name's inner white space to match.** `FIND Anna Meier` misses a name that's stored
  with two spaces, though a letter would print one. A no-break space hides a name in the same way.

## 2027-01-08, second review, at 32f50fb

The code is as the first review saw it, so its three bugs still stand. I tried what it hadn't:
- A kill, an I/O error and a full disk at each write, sync and truncation of a confirmation (72 runs).
- The data folder moved, removed, replaced and hard-linked while in use, a second server on it, and a
  limit of 200 MB on memory.
- Imports through links, from a pipe, from a folder that's swapped, in other encodings, with repeated
  keys, and with a value where a key belongs.
- Stores that I wrote with the first version and with the last one without `IMPORT`, upgraded and then
  erased in full, and going back to those versions.
- 160 confirmations by 16 officers during large imports, with a search of the store's files after each
  letter. One customer with 600,000 records, a record with 70,000 links, and paging through 1,000 due
  requests while confirming them.
- A line cut off by a closed connection, a whole session sent at once, and 300 silent strangers.

I saw no half-done erasure, no erased value on disk once a letter was shown, and no value in a refusal.

### Bugs, worst first
Each uses the sample policy and a new store on the sample dataset.

**1. On a nearly full disk, `CONFIRM` erases the customer and never gives out the addressed letter.**
- Input: the disk has room for one more change, but not for a second copy of the store. Erase C-4. Then
  make room, and send the same `CONFIRM` again, as the reply asks. I stood in for the disk by attaching
  `strace -f -P FILE -e trace=pwrite64 -e inject=pwrite64:error=ENOSPC` to the server, where FILE is the
  full path of the smaller of `state.0` and `state.1`.
- Right answer: the officer gets the letter to "Anna Krüger / Rebgasse 21 / 79098 Freiburg" from one of
  the two replies, or else her records are still there. TICKET.md says that when `CONFIRM` carries out a
  plan, its letter is ready to send. README.md warns only of a reply that's lost, and here the server
  and the connection stay up, and every reply arrives.
- What it did: it replied `ERR down: that may not have been saved; check, and send it again`, though
  `REQUESTS` showed the request as `done`. The repeat gave "Dear customer," with no address, `INSPECT`
  gave `ERR closed`, and `FIND` found nobody. So the server can no longer say where to send her letter.
  Other commands still worked on that disk, and C-2's confirmation was saved and answered with the
  same `ERR down`. A single I/O error during the rewrite loses the address too.

**2. A letter also hides the period of an address, and of links in records that aren't held.** This
widens the first review's bug 1, so mend them together.
- Input: `HOLD A-2 litigation`, and erase C-1. Then `RELEASE HOLD-2`, and plan again.
- Right answer: the letter says that the address and the invoice's `bill_to` stay until 2033-12-31, and
  the order's `ship_to` until 2031-12-31, however soon the dispute ends. README.md promises "the right
  date and reason", and excepts only a held record, which neither the invoice nor the order is.
- What it did: it gave only the legal dispute for `bill to`, `ship to` and the address, and promised to
  erase them when that reason ends. The next plan erases nothing, and restricts them until those dates.
  With `HOLD O-2 litigation` instead, the letter hides the period of A-2, which has no hold of its own.

### For the owner to decide
I saw each of these. All but the last follow from README.md or NOTES.md, but could hurt someone.
- **An imported hold can vanish into an officer's hold for another dispute.** Send `HOLD M-3 litigation`,
  and import a file with a `litigation` hold on M-3. The reply doesn't mention that hold. Release the
  officer's, and erasing C-4 removes M-3, though nobody released the file's.
- **A corrected date is ignored, so an invoice can go inside its period.** Import the shop with I-1 dated
  2024-02-04 instead of 2014-02-04. The row just counts as skipped, and erasing C-1 removes the invoice.
- **After the shop merges two accounts, its full export can be refused, with all its holds.** Give C-2's
  records to C-4, and add a review of C-4's that links to O-3. The reply is "links to O-3, which is
  another customer's", and no command can make the store agree with the shop.
- **A newcomer at a removed address loses it for good, if the export has only what's new.** Erase C-4,
  and import a customer and her invoice that link to A-4, without A-4's row. Both links arrive blank, a
  later full export doesn't mend them, and her letter has no street.
- **A wrong `keep` can't be put right.** Erase C-1 by a policy that keeps a review's `text` and an
  account's `phone`, and restart with one that erases them. `DUE` lists nothing. A new request erases the
  phone number, but no command reaches the review's text.
- **A new record of a customer whom an earlier version erased is dropped.** On test/earlier-store, import
  a 2027 invoice of C-3's, whose request is still `retaining`. It counts as skipped, `DUE` lists nothing,
  and no letter will mention it.
- **A hold that comes too late looks as if it worked.** Erase C-1, and `HOLD R-1 litigation` says
  `OK placed`, with no word that the review's author and text are already gone.
- **An import that doesn't fit in memory closes the connection with no `ERR`.** With
  `STET_MEMORY=200000000`, 120,000 records did that. The server went on, and said why only in its log.
