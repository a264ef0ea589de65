# Customer Erasure Console

A TCP console that takes a privacy officer from identifying a customer to a confirmed erasure plan.
It applies a retention policy to decide which fields to delete, blank or restrict until a later
date, carries the plan out, and writes a letter that says what remains and why.

## Running it

    stet build
    OFFICERS=olga:a-long-token-for-the-demo tmp/main --port 7000 \
      --policy sample/policy.json --dataset sample/dataset.json

`OFFICERS` is `name:token` pairs with commas between them. The server listens on 127.0.0.1 only, and
keeps its store in `--data` (`data` by default). Connect with a line client such as
`nc 127.0.0.1 7000`, and send:

    LOGIN a-long-token-for-the-demo
    FIND anna.krueger@example.org
    OPEN C-1
    VERIFY REQ-1 postident passed
    INSPECT REQ-1
    PLAN REQ-1

The plan ends with the `CONFIRM` line that carries it out. This is part of it, as of 2027:

      I-2 invoice: retained
        restrict until 2033-12-31 (§ 147 AO, § 14b UStG): billed_to, amount, order, bill_to
        delete: iban
      R-1 review: stays, cut off from the customer
        keep: product, stars
        blank: author, text
        delete: order
      A-1 address: untouched, shared with another customer

The letter has no name or address, so note where to send it before you confirm. In the made-up
sample, C-1 and C-2 share an address, C-3 has an order under a hold, and C-4 is C-1's namesake and
can be erased at once. The sample policy is an illustration, and not legal advice.

**The dataset is read only when the store is new.** The server never changes that file or your
backups, so erased values stay in them until you delete them.

## Commands

A reply is any number of indented lines, and then one that begins with `OK` or `ERR`.

| Command | What it does |
|-|-|
| `LOGIN token` | Signs in. It has to be the first line. |
| `FIND name-or-email` | Finds customers by a whole name or e-mail address, in any case. |
| `OPEN customer` | Opens a request. |
| `VERIFY request method passed\|failed` | Records an identity check by `id_document`, `postident`, `account_login` or `email_reply`. |
| `INSPECT request` | Shows the customer's records and addresses. |
| `PLAN request` | Shows what an erasure would do today, and that plan's code. |
| `CONFIRM request code` | Carries out the plan, unless it has changed, and returns the letter. It's safe to repeat. |
| `LETTER request [number]` | Shows the latest letter, or an earlier one. |
| `CANCEL request` | Ends a request that hasn't been confirmed. |
| `HOLD record ground` | Places a hold for `litigation`, `tax_audit` or `official_order`. |
| `RELEASE hold` | Ends one hold. |
| `DUE [after]` | Lists confirmed requests with more to erase today. `PLAN` and `CONFIRM` those again. |
| `REQUESTS [after]`, `HOLDS [after]`, `LOG [after]` | List requests, holds, and who did what. Like `DUE`, they give 100 at a time. |
| `HELP`, `QUIT` | Lists the commands, and closes the connection. |

After `ERR down` or no reply, a command may or may not have been saved.

## The two files

The **dataset** ([sample](sample/dataset.json)) has `records` and `holds`. A record has an `id`, a
`kind` (`customer`, `address`, `order`, `invoice`, `review` or `subscription`), text `fields`, and
`links` to addresses or to the same customer's records. All but addresses have a `date`, and all but
addresses and customers have an `owner`. Ids and field names outlive an erasure, so keep personal
data out of them.

The **policy** ([sample](sample/policy.json)) has two lists. `on_erasure` says which fields and links
of each kind to `delete`, to `blank`, or to `keep` because they aren't personal. Each rule in
`retention` puts that off for some `fields` of a `kind`, for `years` and `months` counted `from` the
`record_date` or the `year_end`. Its `basis` and `reason` go into the letter.

## How sure it is

**Proved,** taking the store library's word for how its tables work:
- A plan covers all of the customer's own records, and otherwise only what those link to. Carrying it
  out changes no record that isn't in it.
- A plan leaves a record exactly as it is if there's a hold on it, or on the customer who owns it.
- A field keeps its value while any retention period covers it. Unless a hold keeps it instead, it's
  restricted until the last of those periods ends.
- Every other field of the customer's own records goes, unless it's text that the policy says to keep
  or a link to a held address.
- If a link in one of their records stays, the plan doesn't remove its target, or any value of an
  address that it leads to.
- A plan leaves an address as it is if it was found to be shared. Finding that out is tested, and
  checked as below.
- `CONFIRM` erases only for a request that's marked as verified, and only by a plan with the given
  code.

**Checked before every change is saved:** no held record changes, no reference breaks, the log is
only added to, and records change only when a verified request is confirmed, and then only that
customer's records and the addresses that nobody else uses.

**Only tested:** that the planner is given the request's customer and today's date, and that every
step of a confirmed plan is saved; when an address is erased and how long it's restricted; that a
plan's code changes with the plan; that erased values reach neither the log nor the letter, and are
gone from the store's files before a letter is shown; that the letter accounts for what remains;
follow-ups; sign-in; and crashes, disk faults and races between officers. Generated shops are
compared with a plain model.

Each confirmation rewrites the store's files, which takes about 0.2 s for 400,000 records. Freed disk
blocks aren't wiped, so use an encrypted disk.
