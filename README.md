# Customer Erasure Console

A TCP console that takes a privacy officer from identifying a customer to a confirmed erasure plan.
It applies a retention policy to decide which fields to delete, blank or restrict until a later
date, carries the plan out, and writes a letter that says what remains and why.

## Running it

The first start loads the dataset:

    stet build
    OFFICERS=olga:a-long-token-for-the-demo tmp/main --port 7000 \
      --policy sample/policy.json --dataset sample/dataset.json

Every later start leaves `--dataset` out:

    OFFICERS=olga:a-long-token-for-the-demo tmp/main --port 7000 --policy sample/policy.json

`OFFICERS` is `name:token` pairs with commas between them. The server listens on 127.0.0.1 only, and
keeps its store in `--data` (`data` by default). Connect with a line client such as
`nc 127.0.0.1 7000`, and send:

    LOGIN a-long-token-for-the-demo
    FIND anna.krueger@example.org
    OPEN C-1
    VERIFY REQ-1 postident passed
    INSPECT REQ-1
    PLAN REQ-1

The plan ends with the `CONFIRM` line that carries it out. This is part of it, as of 2027:

      I-2 invoice: retained
        restrict until 2033-12-31 (§ 147 AO, § 14b UStG): billed_to, amount, order, bill_to
        delete: iban
      R-1 review: stays, cut off from the customer
        keep: product, stars
        blank: author, text
        delete: order
      A-1 address: untouched, shared with another customer

In the made-up sample, C-1 and C-2 share an address, C-3 has an order under a hold, and C-4 is C-1's
namesake and can be erased at once. The sample policy is an illustration, and not legal advice.

`CONFIRM` returns a letter that's ready to send. It counts records and names none, and begins:

    Anna Krüger
    Lindenweg 12
    04109 Leipzig
    E-mail: anna.krueger@example.org

    Date: 2027-01-08
    Reference: REQ-1, customer number C-1

    Dear Anna Krüger,

The first four lines are the account's `name`, the `street` and `town` of the address that its `home`
link leads to, and its `email`, as `INSPECT` would show them just before. Each run of white space or
control characters becomes one space, with none at either end. A line is left out if its value is
missing, restricted or empty, as is usual in a follow-up. Without a name, it says "Dear customer,".

There's one exception to hiding restricted values. If none of a customer's own links to an address is
restricted, as when they've moved to an erased customer's, `INSPECT` shows it and their letter can use it.

**Only that one reply is addressed, so keep it until the letter is sent.** The saved copy, which
`LETTER` and a repeated `CONFIRM` show, has no name or address, or they would never be erased.

If a disk error stops `CONFIRM` after its erasure is saved, the reply is just those address lines, and
`ERR unfinished`. Keep them, and repeat the command for the saved copy once the disk works. Until then,
a repeat and `LETTER` give `ERR down`.

**The address can still be lost,** since it's never saved or logged. So note it from `INSPECT` before
you confirm. It's lost if:
- The connection breaks, or the server stops or runs out of memory, between the save and the reply.
- The disk fails during the save itself, and keeps the change all the same. That reply is `ERR down`.
- Nobody keeps the one reply. If two officers confirm a plan, only the first gets it.

If something has to stay for now, the letter says that it will be erased when the reason ends, and
lists the fields that the policy will keep even then. An officer keeps that promise by confirming what
`DUE` lists. A held field that a period covers too is listed under both, the second time after "Even if
that ends sooner". The letter also tells the customer that they can ask what remains, by its reference.

**The dataset is loaded once.** After that, a start with `--dataset` exits with 2 and doesn't read the
file, so bring in new records and holds with `IMPORT`. If the first load was refused, or cut short
before it was saved, start with the flag again. The server never changes that file or your backups, so
erased values stay in them until you delete them. While the file exists, `--dataset` with a missing or
wrong `--data` folder makes a new store with every erased customer back in it.

## Importing

`IMPORT name` reads `name.json`, in the dataset's format, from the folder that `--imports` gives. A name
has only ASCII letters, digits, `-` and `_`. The file may have only what's new, or the whole shop with
its erased customers. Start with `--imports sample/exports`, erase C-1 as above, and send
`IMPORT december`:

      placed HOLD-2 on I-3 for tax_audit
      no hold on I-1 for tax_audit: it isn't stored
      REQ-1 for C-1 got 1 late record
    OK imported: 3 records added, 1 skipped, 1 links blanked, 1 holds placed

A record that's stored, or that an erasure removed, is skipped. An address comes in only if an added
record links to it, and a removed one only for a customer who was never erased. Any other link to what
an erasure removed or cut off arrives blank.

A file's hold is placed unless one from the dataset or an import is in force, with the same record and
ground. An officer's hold never stands in for it, and a released hold is placed again if the file still
lists it. Earlier versions did drop it for an officer's, so import those files' holds again.

A record that's added for an erased customer is **late**. Their unfinished request takes it. If they
have none, or it's canceled, their latest `done` request is `retaining` again, and `DUE` lists it.
`PLAN` and `CONFIRM` then write the next letter.

The limits:
- **A record is known only by its id.** An erased record comes back if the shop gives it a new one.
- **Changes to a stored record aren't taken over,** such as a customer's new e-mail address or home.
- **A returning customer needs a new number.** Under the old one, their account stays erased and their
  new records are late.
- **The file keeps erased values until you delete it.** The server never changes it.
- Versions without `IMPORT` kept no list of what they removed, so every record of a customer whom they
  erased is skipped. An address that they removed looks new if someone else's record links to it. They
  can't open a store once this version has erased or imported in it.

An import is one change, so other changes wait for it. Where a first load of 500,000 records takes 7 s,
importing them takes 2 s if they're all stored, and 11 s if they're all new.

## Commands

A reply is any number of indented lines, and then one that begins with `OK` or `ERR`.

| Command | What it does |
|-|-|
| `LOGIN token` | Signs in. It has to be the first line. |
| `FIND name-or-email` | Finds customers by a whole name or e-mail address, in any case and with any white space between its words. I, İ, ı and i are one letter, but other accents count. |
| `OPEN customer` | Opens a request. |
| `VERIFY request method passed\|failed` | Records an identity check by `id_document`, `postident`, `account_login` or `email_reply`. |
| `INSPECT request` | Shows the customer's records and addresses. |
| `PLAN request` | Shows what an erasure would do today, and that plan's code. |
| `CONFIRM request code` | Carries out the plan, unless it has changed, and returns the addressed letter. It's safe to repeat, which gives the saved copy. |
| `LETTER request [number]` | Shows the saved copy of the latest letter, or of an earlier one. |
| `CANCEL request` | Ends a request that hasn't been confirmed. |
| `HOLD record ground` | Places a hold for `litigation`, `tax_audit` or `official_order`. |
| `RELEASE hold` | Ends one hold. |
| `IMPORT name` | Adds the new records and holds in `name.json`, all or nothing. |
| `DUE [after]` | Lists confirmed requests with late records, or more to erase today. `PLAN` and `CONFIRM` those again. |
| `REQUESTS [after]`, `HOLDS [after]`, `LOG [after]` | List requests, holds, and who did what. Like `DUE`, they give 100 at a time. |
| `HELP`, `QUIT` | Lists the commands, and closes the connection. |

After `ERR down` or no reply, a command may or may not have been saved.

## The two files

The **dataset** ([sample](sample/dataset.json)) has `records` and `holds`. A record has an `id`, a
`kind` (`customer`, `address`, `order`, `invoice`, `review` or `subscription`), text `fields`, and
`links` to addresses or to the same customer's records. All but addresses have a `date`, and all but
addresses and customers have an `owner`. Ids and field names outlive an erasure, so keep personal
data out of them.

The **policy** ([sample](sample/policy.json)) has two lists. `on_erasure` says which fields and links
of each kind to `delete`, to `blank`, or to `keep` because they aren't personal. Each rule in
`retention` puts that off for some `fields` of a `kind`, for `years` and `months` counted `from` the
`record_date` or the `year_end`. Its `basis` and `reason` go into the letter.

## How sure it is

**Proved,** for commands that finish without a panic, and taking the store library's word for how its
tables work. [promises.stet](src/promises.stet), [harms.stet](src/harms.stet),
[import_promises.stet](src/import_promises.stet) and
[command_promises.stet](src/command_promises.stet) have the exact words.

Erasing:
- `CONFIRM` is the only command that changes a stored record. It needs the request's latest identity
  check to have passed, and the code of today's plan. It erases that request's customer, by the policy
  that the server was started with, as of the time of the change.
- It changes only that customer's own records, and addresses that they use and nobody else does.
- It leaves a record exactly as it is if there's a hold on it or on its owner, and so too any address
  that such a record links to. A hold stays until it's released.
- A field keeps its value while any retention period covers it. Unless a hold keeps it instead, it's
  restricted until the very day that the last of those periods ends. The same goes for an address
  that isn't shared, by the periods of the links to it. No period covers a record that the first
  version left without a date (see [NOTES.md](NOTES.md)).
- Every other field of those records and addresses is deleted or blanked, as the policy says, and a
  blank field stays blank. The exceptions are text that the policy keeps, and a link to a held address.
- The server works out exactly which held or retained text the same policy will keep for good
  ([plan_promises.stet](src/plan_promises.stet)). That the letter lists it is only tested.
- A record loses its owner and date unless it's the customer's account, a hold or period keeps
  something in it, or a held or retained link leads to it.
- No reference is ever broken, and no link leads to another customer's record. A dataset that breaks
  this isn't loaded, and every change keeps it true.
- A verified request gets a plan if the policy lists its fields. That plan can be confirmed if it's the
  first, would change a record or has a late one. That it isn't then mistaken for a repeat, or stopped
  by the checks below, is only tested.

Loading and importing:
- A server that was given a dataset listens only after it has read that file and saved a load of it, in
  that same run ([main.stet](src/main.stet)). That none of the file's records or holds is missing from
  that load is only tested.
- An import changes no stored record. It brings back none that this version removed, except an address
  that a customer who was never erased now uses.
- An import that's accepted stores every new record but an address, with its kind, owner and date,
  unless an earlier version erased that owner. Telling which customers those are is only tested. Each
  of the file's holds on a stored record is then in force, as a hold that no officer placed, so
  releasing an officer's doesn't end it. All that's proved of an erasure holds for imported records too.
- A late record's customer has an unfinished request, until one of their requests gets another letter.

Letters, the log and restricted values:
- A letter is addressed only from the customer's own `name` and `email`, and the `street` and `town` of
  their `home` address, as stored just before the confirmation. It's never addressed from another
  customer's record, or from a restricted name, e-mail address or link. It has a restricted street or
  town only if none of the customer's own links to that address is restricted
  ([addressee.stet](src/addressee.stet) and [erasure.stet](src/erasure.stet)). That no line is missing,
  how the lines read, and that the saved copy has no name or address are only tested.
- A command keeps every entry in the log. The one that it adds has the time, the officer, fixed words,
  numbers and the ids of stored records, and no other text. `LOG` looks nothing up in the records,
  and the code that runs a command or a query writes nothing to the process's own log.
- A field that's shown as restricted is described in the same words whatever its value is. Which fields
  are shown that way is only tested.

**Checked before every change is saved,** without looking at the plan: no held record changes, no
hold ends unless its release is logged, no reference breaks, the log is only added to, and stored
records change only when a verified request is confirmed, and then only that customer's records and
the addresses that nobody else uses. A removed record's id is remembered, an import brings back only
the addresses that it may, and a late record has an unfinished request. A command's change is also
checked to erase nothing that a period still covers.

**Only tested,** which is where the proofs stop:
- That the dataset, the policy, an imported file and an officer's lines are read rightly, that a good
  dataset is accepted, and which day it is in Germany.
- That a refused start exits with 2 and changes nothing, and that a load that was cut short can be
  done again.
- That the checks above let every right erasure through.
- That the log's counts are right.
- That a good import is accepted and a bad one changes nothing, that its fields and addresses arrive as
  the file has them, which links arrive blank, and which request takes a late record.
- That a code from before an import erases nothing that it added, and that no reply or log has the
  file's values or name.
- That a plan's text says what will happen, and that its code changes with the plan.
- That the letter names just what was erased, and all that remains, with the right date and reason.
- That once holds are released, a follow-up restricts no field until a date that the letter didn't give.
- That what a letter says will stay is just what its follow-ups leave, under the same policy.
- That plans, saved letters, refusals and the log's numbers don't depend on any field's text, that the
  store logs none, and that `FIND` and `INSPECT` give away no restricted text but for the one exception.
  Two shops that differ in every text are erased in full, and have to give the same replies, apart from
  a letter's address and greeting. `INSPECT` and `PLAN` do give the id of an address that a restricted
  link leads to.
- That `INSPECT` hides no address from a customer whose links to it are all unrestricted, that it calls
  the same records held as `PLAN` does, and which names `FIND` matches.
- That a saved letter and its plan's code don't depend on any record's id but the customer's, apart
  from the order that the ids sort in.
- That erased values are gone from the store's files before a letter is shown.
- That the officer gets the address if a disk error comes after the erasure is saved.
- When a request is done, what `DUE` lists, sign-in, and crashes, disk faults and races between
  officers.

Generated shops, policies, imports and histories are also compared with a plain model, in every stored
value, plan and letter.

Each confirmation rewrites the store's files, which takes about 0.2 s for 400,000 records. Freed disk
blocks aren't wiped, so use an encrypted disk.
