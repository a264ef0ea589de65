# Customer Erasure Console

This is a server for a retailer's privacy officers, who talk to it in lines of text over TCP. When a
customer asks to be erased, it finds their records and plans what can go and what the law makes the
shop keep. Once an officer confirms that plan, it carries it out and writes the customer a letter that
says what remains and why.

## What can stay after an erasure

The server is given the shop's records and a **policy**. The policy says of each field whether an
erasure deletes it, blanks it (the field stays without a value), or keeps it because it isn't personal.
A record that stays with nothing that leads to its customer is **anonymous**.

Three things put an erasure off:
- The policy may give a field a **retention period**, such as eight years for an invoice. An erasure
  leaves that field **restricted** until its longest period ends. It's still stored, but the console no
  longer shows its value or finds anyone by it.
- A **hold** protects a record for a lawsuit, a tax audit or an official order. The record stays exactly
  as it is until an officer releases the hold. A hold on a customer covers all their records.
- An address is **shared** if another customer uses it too, and then it stays.

Nothing is erased by the clock. When a period ends or a hold is released, the command `DUE` lists the
customer's request again. An officer then confirms a **follow-up**, which is another plan with a letter
of its own. A request is `retaining` while anything is held or restricted, and `done` after that.

## An example

Build the server, and start it on the made-up sample. The sample's policy is an illustration, and not
legal advice.

```
stet build
OFFICERS=olga:a-long-token-for-the-demo tmp/main --port 7000 --policy sample/policy.json \
  --dataset sample/dataset.json --imports sample/exports
```

In another terminal, connect with a line client such as `nc 127.0.0.1 7000`. These lines sign in, find
the customer C-1, open a request for her, record that her identity was checked, show her records, and
ask for a plan:

```
LOGIN a-long-token-for-the-demo
FIND anna.krueger@example.org
OPEN C-1
VERIFY REQ-1 postident passed
INSPECT REQ-1
PLAN REQ-1
```

Nothing has been erased yet. On any day from 2027 to 2031, the plan is this:

```
  C-1 customer: stays so that references to it still work
    delete: name, email, phone, home
  I-1 invoice: removed
    delete: billed_to, amount, iban, order, bill_to
  I-2 invoice: retained
    restrict until 2033-12-31 (§ 147 AO, § 14b UStG): billed_to, amount, order, bill_to
    delete: iban
  M-1 subscription: removed
    delete: list, email
  O-1 order: stays, cut off from the customer
    keep: items, total
    blank: recipient
    delete: delivery_note, ship_to
  O-2 order: retained
    restrict until 2031-12-31 (§ 257 HGB): items, total, recipient, ship_to
    delete: delivery_note
  R-1 review: stays, cut off from the customer
    keep: product, stars
    blank: author, text
    delete: order
  A-1 address: untouched, shared with another customer
  A-2 address: retained
    restrict until 2033-12-31 (§ 147 AO, § 14b UStG): street, town
OK to carry this out, send CONFIRM REQ-1 523ed2b89299
```

Its last line has a code, which confirms this plan and no other. Send it:

```
CONFIRM REQ-1 523ed2b89299
```

The reply is her letter, ready to send. Here it is without its indent, as written on 8 January 2027:

```
Anna Krüger
Lindenweg 12
04109 Leipzig
E-mail: anna.krueger@example.org

Date: 2027-01-08
Reference: REQ-1, customer number C-1

Dear Anna Krüger,

We have dealt with your request of 2027-01-08 to erase your personal data
(Art. 17 GDPR).

We have erased:
  - your account: name, email, phone, home
  - 1 invoice: billed to, amount, iban, order, bill to
  - 1 invoice: iban
  - 1 subscription: list, email
  - 1 order: recipient, delivery note, ship to
  - 1 order: delivery note
  - 1 review: author, text, order

Until 2031-12-31, we keep the following for one purpose only, because
commercial law requires us to keep business correspondence (§ 257 HGB):
  - 1 order: items, total, recipient, ship to

Until 2033-12-31, we keep the following for one purpose only, because tax
law requires us to keep invoices (§ 147 AO, § 14b UStG):
  - 1 invoice: billed to, amount, order, bill to
  - 1 address: street, town

These dates stay because retention periods count from them:
  - 1 invoice: its date
  - 1 order: its date

These details don't identify you, and stay with no link to you:
  - 1 order: items, total
  - 1 review: product, stars

Another customer uses these too, so they stay. Nothing ties them to you,
apart from anything listed above:
  - 1 address

When the reason for keeping something ends, we will erase it, unless another
customer uses it or it doesn't identify you. You can ask us at any time what
remains, by quoting the reference above.

These details don't identify you, so they will stay even then:
  - 1 order: items, total

We keep your customer number, a copy of this letter without your name or
address, and a log of our steps, to show that we handled your request. You
may complain to a data protection authority (Art. 77 GDPR) or go to court
(Art. 79 GDPR).

Yours sincerely,
The privacy office
```

To try more, erase C-2, who shares her home, C-3, who has an order under a hold, or C-4, who is her
namesake and can be erased at once.

## Starting the server

`OFFICERS` is `name:token` pairs with commas between them. The server listens on 127.0.0.1 only, and
keeps its store in the folder that `--data` gives, which is `data` by default.

**Give `--dataset` only the first time.** After that, a start with it exits with 2 and doesn't read the
file, so bring in new records and holds with `IMPORT`. If the first load was refused, or cut short
before it was saved, start with the flag again.

The **dataset** ([sample](sample/dataset.json)) has `records` and `holds`. A record has an `id`, a
`kind` (`customer`, `address`, `order`, `invoice`, `review` or `subscription`), text `fields`, and
`links` to addresses or to the same customer's records. All but addresses have a `date`, and all but
addresses and customers have an `owner`. Ids and field names outlive an erasure, so keep personal
data out of them.

The **policy** ([sample](sample/policy.json)) has two lists. `on_erasure` says which fields and links
of each kind to `delete`, to `blank`, or to `keep` because they aren't personal. Each rule in
`retention` puts that off for some `fields` of a `kind`, for `years` and `months` counted `from` the
`record_date` or the `year_end`. Its `basis` and `reason` go into the letter.

## Commands

A reply is any number of indented lines, and then one that begins with `OK` or `ERR`. After `ERR down`
or no reply, a command may or may not have been saved.

| Command | What it does |
|-|-|
| `LOGIN token` | Signs in. It has to be the first line. |
| `FIND name-or-email` | Finds customers by a whole name or e-mail address, in any case and with any white space between its words. I, İ, ı and i are one letter, but other accents count. |
| `OPEN customer` | Opens a request. |
| `VERIFY request method passed\|failed` | Records an identity check by `id_document`, `postident`, `account_login` or `email_reply`. |
| `INSPECT request` | Shows the customer's records and addresses. |
| `PLAN request` | Shows what an erasure would do today, and that plan's code. |
| `CONFIRM request code` | Carries out the plan, unless it has changed, and returns the addressed letter. It's safe to repeat, which gives the saved copy. |
| `LETTER request [number]` | Shows the saved copy of the latest letter, or of an earlier one. |
| `CANCEL request` | Ends a request that hasn't been confirmed. |
| `HOLD record ground` | Places a hold for `litigation`, `tax_audit` or `official_order`. |
| `RELEASE hold` | Ends one hold. |
| `IMPORT name` | Adds the new records and holds in `name.json`, all or nothing. |
| `DUE [after]` | Lists confirmed requests that have more to erase today, or newly imported records. `PLAN` and `CONFIRM` those again. |
| `REQUESTS [after]`, `HOLDS [after]`, `LOG [after]` | List requests, holds, and who did what. Like `DUE`, they give 100 at a time. |
| `HELP`, `QUIT` | Lists the commands, and closes the connection. |

## The letter

A letter counts records and names none. If something has to stay for now, it says that this will be
erased when the reason ends, and lists the fields that the policy will keep even then. An officer keeps
that promise by confirming what `DUE` lists. A held field that a period covers too is listed under both,
the second time after "Even if that ends sooner".

The address is the account's `name`, the `street` and `town` of the address that its `home` link leads
to, and its `email`, as `INSPECT` would show them just before. Each run of white space or control
characters becomes one space, with none at either end. A line is left out if its value is missing,
restricted or empty, as is usual in a follow-up. Without a name, the letter says "Dear customer,".

There's one exception to hiding restricted values. If none of a customer's own links to an address is
restricted, as when they've moved to an erased customer's home, `INSPECT` shows it and their letter can
use it.

**Only the reply that carries out a plan is addressed, so keep it until the letter is sent.** The saved
copy, which `LETTER` and a repeated `CONFIRM` show, has no name or address, or they would never be erased.

If a disk error stops `CONFIRM` after its erasure is saved, the reply is just the address lines, and
`ERR unfinished`. Keep them, and repeat the command for the saved copy once the disk works. Until then,
a repeat and `LETTER` give `ERR down`.

## Importing

`IMPORT name` reads `name.json`, in the dataset's format, from the folder that `--imports` gives. A name
has only ASCII letters, digits, `-` and `_`. The file may have only what's new, or the whole shop with
its erased customers. After the example above, `IMPORT december` replies:

```
  placed HOLD-2 on I-3 for tax_audit
  no hold on I-1 for tax_audit: it isn't stored
  REQ-1 for C-1 got 1 late record
OK imported: 3 records added, 1 skipped, 1 links blanked, 1 holds placed
```

A record that's stored, or that an erasure removed, is skipped. An address comes in only if an added
record links to it, and a removed one only for a customer who was never erased. Any other link to what
an erasure removed or cut off from its customer arrives blank.

A file's hold on a stored record is placed unless one from the dataset or an import is in force, with
the same record and ground. An officer's hold never stands in for it, and a released hold is placed
again if the file still lists it.

A record that's added for an erased customer is **late**. Their unfinished request takes it. If they
have none, or it's canceled, their latest `done` request is `retaining` again, and `DUE` lists it.
`PLAN` and `CONFIRM` then write the next letter.

## Limits

**Erased values can live on outside the store.**
- The server never changes the dataset file, an imported file or your backups, so erased values stay in
  them until you delete them. Freed disk blocks aren't wiped either, so use an encrypted disk.
- While the dataset file exists, `--dataset` with a missing or wrong `--data` folder makes a new store
  with every erased customer back in it.

**A letter's address can be lost,** since it's never saved or logged. So note it from `INSPECT` before
you confirm. It's lost in these cases:
- The connection breaks, or the server stops or runs out of memory, between the save and the reply.
- The disk fails during the save itself, and keeps the change all the same. That reply is `ERR down`.
- Nobody keeps the one reply. If two officers confirm a plan, only the first gets it.

**An import knows a record only by its id, and never changes one that's stored.**
- An erased record comes back if the shop gives it a new id.
- A customer's new e-mail address or home isn't taken over, so their letter goes to the old one. It also
  goes to the wrong home if the shop reuses an address's id.
- A corrected date is ignored, so an invoice can be erased inside its real period.
- A whole export can be refused after the shop has merged two accounts, or if it links to an address
  that an earlier import skipped and this file doesn't repeat.
- A link that arrived blank stays blank. So a new customer at an erased one's address loses it for good
  if the file lacks that address, or if the policy kept part of it.
- A returning customer needs a new number. Under the old one, their account stays erased and their new
  records are late.

**Some things pass with no warning.**
- A file's hold on an address that isn't stored yet is forgotten, unless a later file repeats it.
- `HOLD` succeeds on an anonymous record, though its personal fields are already gone.
- `DUE` omits a late record that an unverified request took.
- No later policy reaches text that was kept in an anonymous record, so a wrong `keep` can't be put right.
- The log keeps the id of a record that was held, which can tie an anonymous review to its author.

**Large changes take time and memory,** and other changes wait for them.
- Where a first load of 500,000 records takes 7 s, importing them takes 2 s if they're all stored, and
  11 s if they're all new.
- Thousands of late records are slow to import if they link to an address that came back for someone
  else. For a customer with 10,000 stored orders, 10,000 more took a minute.
- An import that exceeds the server's memory closes the connection without an `ERR`.
- Each confirmation rewrites the store's files, which takes about 0.2 s for 400,000 records.

## Stores of earlier versions

This version opens the store of any earlier one. Letters that were saved stay as they were written,
even those that name records, promise more, or lack the periods under a hold.

- The first version could leave a customer's record with kept fields but no date. No period covers such a
  record, so a policy that now deletes those fields does so at once, even if it also gives them a period.
- Versions without `IMPORT` kept no list of what they removed. So an import skips every record of a
  customer whom they erased, even a new one, and even after a follow-up or a new request. Such a record
  may link to an unknown id, but a hold on an unknown id is refused, since it may be misspelled.
- An address that those versions removed looks new. It comes in with any added record that links to it,
  even another customer's late one.
- Those versions can't open a store once this one has erased or imported in it.
- Earlier versions with `IMPORT` dropped a file's hold if an officer had placed the same one, so import
  those files' holds again. Every version has logged the officers' holds, so they can be told apart.

## What is proved

The proofs cover commands that finish without a panic, and take the store library's word for how its
tables work. [promises.stet](src/promises.stet), [harms.stet](src/harms.stet),
[import_promises.stet](src/import_promises.stet) and
[command_promises.stet](src/command_promises.stet) have the exact words.

### Erasing
- `CONFIRM` is the only command that changes a stored record. It needs the request's latest identity
  check to have passed, and the code of today's plan. It erases that request's customer, by the policy
  that the server was started with, as of the time of the change.
- It changes only that customer's own records, and addresses that they use and nobody else does.
- It leaves a record exactly as it is if there's a hold on it or on its owner, and so too any address
  that such a record links to. A hold stays until it's released.
- A field keeps its value while any retention period covers it. Unless a hold keeps it instead, it's
  restricted until the very day that the last of those periods ends. The same goes for an address
  that isn't shared, by the periods of the links to it. No period covers a record that the first
  version left without a date.
- Every other field of those records and addresses is deleted or blanked, as the policy says, and a
  blank field stays blank. The exceptions are text that the policy keeps, and a link to a held address.
- The server works out exactly which held or retained text the same policy will keep for good
  ([plan_promises.stet](src/plan_promises.stet)). Listing it in the letter is only tested.
- A record loses its owner and date unless it's the customer's account, a hold or period keeps
  something in it, or a held or retained link leads to it.
- No reference is ever broken, and no link leads to another customer's record. A dataset that breaks
  this isn't loaded, and every change keeps it true.
- A verified request gets a plan if the policy lists its fields. That plan can be confirmed if it's the
  first, would change a record or has a late one. Only tests show that it isn't then mistaken for a
  repeat, or stopped by the checks below.

### Loading and importing
- A server that was given a dataset listens only after it has read that file and saved a load of it, in
  that same run ([main.stet](src/main.stet)). Only tests show that the load has all of the file's
  records and holds.
- An import changes no stored record. It brings back none that this version removed, except an address
  that a customer who was never erased now uses.
- An import that's accepted stores every new record but an address, with its kind, owner and date,
  unless an earlier version erased that owner. Telling which customers those are is only tested. Each
  of the file's holds on a stored record is then in force, as a hold that no officer placed, so
  releasing an officer's doesn't end it. All that's proved of an erasure holds for imported records too.
- A late record's customer has an unfinished request, until one of their requests gets another letter.

### Letters, the log and restricted values
- A letter is addressed only from the customer's own `name` and `email`, and the `street` and `town` of
  their `home` address, as stored just before the confirmation. It's never addressed from another
  customer's record, or from a restricted name, e-mail address or link. It has a restricted street or
  town only if none of the customer's own links to that address is restricted
  ([addressee.stet](src/addressee.stet) and [erasure.stet](src/erasure.stet)). Only tests show that no
  line is missing, that the lines read rightly, and that the saved copy has no name or address.
- A command keeps every entry in the log. The one that it adds has the time, the officer, fixed words,
  numbers and the ids of stored records, and no other text. `LOG` looks nothing up in the records,
  and the code that runs a command or a query writes nothing to the process's own log.
- A field that's shown as restricted is described in the same words whatever its value is. Which fields
  are shown that way is only tested.

## What is checked before every change is saved

These checks don't look at the plan, so they would stop a wrong one. No held record may change, no hold
may end unless its release is logged, no reference may break, and the log may only be added to. Stored
records may change only when a verified request is confirmed, and then only that customer's records and
the addresses that nobody else uses. A removed record's id has to be remembered, an import may bring
back only the addresses that it's allowed to, and a late record has to have an unfinished request. A
command's change may erase nothing that a period still covers.

## What is only tested

Tests compare generated shops, policies, imports and histories with a plain model, in every stored
value, plan and letter. Others run the whole server through crashes, disk faults and races between
officers. Everything below rests on tests alone.

**Reading and starting.** The dataset, the policy, an imported file and an officer's lines are read
rightly, a good dataset is accepted, only an officer can sign in, and the day is the one in Germany. A
refused start exits with 2 and changes nothing, and a load that was cut short can be done again.

**Plans and requests.** A plan's text says what will happen, and its code changes when it does. The
checks above let every right erasure through, and the log's counts are right. A request is `done` at the
right time, and `DUE` lists the right ones.

**Letters.** A letter names just what was erased and all that remains, with the right date and reason.
What it says will stay is just what its follow-ups leave under the same policy. Once holds are released,
a follow-up restricts no field until a date that the letter didn't give. Erased values are gone from the
store's files before a letter is shown, and the officer gets the address if a disk error comes after the
erasure is saved.

**Imports.** A good import is accepted, and a bad one changes nothing. Its fields and addresses arrive
as the file has them, the right links arrive blank, and the right request takes a late record. A code
from before an import erases nothing that it added, and no reply or log has the file's values or name.

**What is shown.** `FIND` matches the right names. `INSPECT` calls the same records held as `PLAN` does,
and hides no address from a customer whose links to it are all unrestricted. Apart from that exception,
neither `FIND` nor `INSPECT` gives away restricted text, though `INSPECT` and `PLAN` do give the id of an
address that a restricted link leads to.

**What is kept.** Plans, saved letters, refusals and the log's numbers don't depend on any field's text,
and the store logs none. To test that, two shops that differ in every text are erased in full, and have
to give the same replies apart from a letter's address and greeting. A saved letter and its plan's code
don't depend on any record's id but the customer's, apart from the order that the ids sort in.
