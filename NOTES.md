# Notes

## Open questions
None.

## Rules that must always hold
1. A record under a hold is never erased.
2. Nothing is erased while a retention period still covers it, and the longest period wins.
3. A shared address never pulls another customer's records into a plan, and erasing one customer changes nothing of another's.
4. Erasure leaves no broken references.
5. No erased value is copied into the log.
6. Nothing is erased until the customer's identity check has passed and an officer has confirmed that very plan.
7. What the letter calls erased is gone for good, and the letter accounts for all that remains.
8. A server that was given a dataset serves only if it has just loaded that dataset.
9. While the policy stays the same, no letter promises to erase a field that the follow-up will keep.
10. An import changes no stored record, and brings back no erased record or field, except an address that a customer who was never erased now uses. An address that a version without IMPORT removed counts as new.
11. Until a letter accounts for a late record, its customer has an unfinished request.
12. Every rule that holds for loaded records holds for imported ones.
13. A letter is never addressed from another customer's records.
14. Releasing a hold that an officer placed never ends the protection that a file asked for.
15. If holds are released and nothing else changes, a follow-up restricts no field until a date that the letter before it didn't give.
16. An address is never hidden from a customer whose links to it are all unrestricted. INSPECT shows it, and their letter uses it if it's their home, though it stays restricted in the store.

## Other rules

### Starting and connecting
- A start with `--dataset` on a loaded store changes nothing. A store that's in use or damaged is reported first, with exit code 3 or 4.
- After a first load, the server says on standard error that later starts must leave `--dataset` out, and that the file keeps every erased value.
- A retention period is 1 month to 100 years, and a record's date is before the year 9899.
- A wrong first line, a line of over 4,096 bytes or 15 idle minutes close the connection. A signed-in officer's mistake doesn't.
- The log records changes, and not what an officer looked at. Every officer may use every command.

### Requests and plans
- A customer has one unfinished request at a time.
- Only the latest identity check counts. INSPECT, PLAN and CONFIRM need it to have passed, and a follow-up needs no new one.
- A field is retained through its period's last day, and may go on the next.
- A new policy can move a restricted field's date either way.
- A field that the policy keeps stays when its period ends, and the follow-up lifts its restriction.
- A field that `on_erasure` doesn't list stops the plan when its turn comes. A link is blanked even if the policy says to keep it.
- An address has no retention period of its own, and goes with its last user.
- A customer's number always stays, since their request refers to it. So does a record that a retained one links to, though its own personal fields go.
- An erasure doesn't remove a record with a kept or blank field, even if that's a link that arrived blank.
- A record that stays under the customer's number keeps its date as long as it has a value, so that a later policy's period can count from it. For an account with a kept field, that's for good.

### What is shown
- FIND ignores white space at either end, and a combining dot above an i, since İ may be typed that way.
- A held record isn't marked as restricted, so INSPECT still shows it.
- INSPECT hides an address that only the customer's restricted links lead to, even if it's shared.
- INSPECT gives a held record the same ground as PLAN does. Both call a shared address held only for a hold of its own.

### Letters
- The letter is in English. Its reasons are the policy's own words, and it never promises another letter.
- Its periods come in the order of their dates. The holds follow, for an official order, litigation and a tax audit, and then the periods of held fields, by date.
- A held field is listed under its longest period only if it would be restricted today were there no holds at all. So a shared address never is.
- The list of what will stay even then has each text field that a period or a hold covers today and that the policy keeps. It includes an address that only this customer uses, or that has a hold of its own. It leaves out a field that the policy doesn't list, and the account's date.
- A value that this very confirmation restricts still addresses its letter. A `home` link that was already restricted gives no street or town, even if INSPECT shows that address for another link.
- A `home` that isn't a link to an address gives no street or town, and a `name` or `email` that's a link gives no line.
- In an address or greeting, white space is Unicode's, and control characters are those that INSPECT shows as `\u` escapes, including the marks that change the direction of text.
- Only the CONFIRM that carries out a plan can give `ERR unfinished`, whatever stopped the store's rewrite or the note that it's done. If its letter has no address, the reply is that line alone.

### Imports
- A bad name, a missing or bad file, or no `--imports` gives an ERR that says why. It may give the ids at both ends of a bad link.
- The file is checked like a dataset, but an owner, link or hold may also name a record that the store has or had. A stored record counts, and not the file's copy of it.
- Rows that are skipped are checked too. The file's copy of a stored record may link to the records of its owner in the file, or of its owner in the store.
- The store keeps the id and kind of each record that an erasure removed, and the id of each address that one cut off, but not whose it was.
- A late record's link to an address that has come back for someone else arrives blank, in the same import or a later one, unless one of that customer's stored records links to the address.
- A `retaining` request with a late record is due even if nothing can be erased yet.
- An import gets one log entry, with its four counts, even if they're all 0.
