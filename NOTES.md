# Notes

## Open questions
None.

## Rules that must always hold
1. A record under a hold is never erased.
2. Nothing is erased while a retention period still covers it, and the longest period wins.
3. A shared address never pulls another customer's records into a plan, and erasing one customer changes nothing of another's.
4. Erasure leaves no broken references.
5. No erased value is copied into the log.
6. Nothing is erased until the customer's identity check has passed and an officer has confirmed that very plan.
7. What the letter calls erased is gone for good, and the letter accounts for all that remains.
8. A server that was given a dataset serves only if it has just loaded that dataset.
9. While the policy stays the same, no letter promises to erase a field that the follow-up will keep.
10. An import changes no stored record, and brings back no erased record or field, except an address that a customer who was never erased now uses.
11. Until a letter accounts for a late record, its customer has an unfinished request.
12. Every rule that holds for loaded records holds for imported ones.
13. A letter is never addressed from another customer's records.
14. Addressing a letter changes nothing in what a plan erases, restricts or keeps.
15. Releasing a hold that an officer placed never ends the protection that a file asked for.
16. If holds are released and nothing else changes, a follow-up restricts no field until a date that the letter before it didn't give.
17. INSPECT never hides an address from a customer whose links to it are all unrestricted.

## Other rules
- A start with `--dataset` on a loaded store changes no record, hold, request, letter or log entry. A store that's in use or damaged is reported first, with exit code 3 or 4.
- After a first load, the server says on standard error that later starts must leave `--dataset` out, and that the file keeps every erased value.
- The day is the one in Germany. A field is retained through its period's last day, and may go on the next.
- Only an officer's confirmation erases, and never the clock. A field whose period has ended waits for a follow-up plan.
- FIND takes any run of Unicode white space for any other, and ignores it at either end. It ignores a combining dot above an i too, since İ may be typed that way.
- Only the latest identity check counts. INSPECT, PLAN and CONFIRM need it to have passed, and a follow-up needs no new one.
- A customer has one unfinished request at a time. A request is `retaining` until nothing is held or restricted, and then `done` unless a late record reopens it.
- Every plan uses the policy that the server was started with, so a new policy can move a restricted field's date either way.
- No period covers a record whose date the first version lost. A policy that now deletes its kept fields does so at once, even if it also gives them a period.
- A field that the policy keeps stays when its period ends, and the follow-up lifts its restriction.
- A field that `on_erasure` doesn't list stops the plan when its turn comes. A link is blanked even if the policy says to keep it.
- An address has no retention period of its own. It stays as long as a restricted or held link leads to it, or another customer uses it, and goes with its last user.
- A hold on a customer covers all their records.
- A link to a held address stays until the hold is released.
- A held record is left unchanged, so it isn't marked as restricted, and INSPECT still shows it. INSPECT and FIND don't show or match restricted values, or an address that only restricted links lead to.
- The one exception is an address to which none of the customer's own links is restricted. INSPECT shows them its text, and their letter uses it if it's their home. It stays restricted in the store.
- INSPECT calls a record held just where PLAN does, and on the same ground. So a shared address is called held only for a hold of its own.
- A customer's number always stays, since their request refers to it. So does a record that a retained one links to, though its own personal fields go.
- A record with kept or blanked fields stays, and loses its owner and date once nothing in it is retained and nothing retained links to it. One with no value left loses its date at once.
- A record under the customer's number keeps its date beside a kept field, so that a later policy's period can count from it. For the customer's own record, that's for good.
- A field that a letter puts under a hold is also listed under its longest period, if it would be restricted today were there no holds at all. So a shared address never is. Those sections follow the last hold's, in the order of their dates.
- While anything is held or restricted, the letter promises to erase it when the reason ends, unless another customer uses it or it doesn't identify the customer. It never promises another letter.
- After that promise, it lists each text field that a period or a hold covers today and that the policy keeps, if there are any. That includes held records, and addresses that no other customer uses. A field that the policy doesn't list is left out.
- That list has the kept fields of a shared address with a hold of its own, since the letter shows it as held and not as shared.
- That list doesn't name the account's date, even if a kept field makes it stay for good. It's listed only among the dates that stay, or within "all of it" while the account is held.
- The letter is in English. Its reasons are the policy's own words.
- Only the CONFIRM that carries out a plan returns an addressed letter. The saved copy begins with its date, and says "Dear customer,". LETTER and a repeated CONFIRM give that copy.
- Only that first CONFIRM can give `ERR unfinished`, whatever stopped the store's rewrite or the note that it's done. If its letter has no address, the reply is that line alone.
- Apart from a home to which the customer has no restricted link, a restricted value never addresses a letter, though one that this very confirmation restricts does. A restricted `home` link gives no street or town, even if INSPECT shows that address for another link.
- A `home` that isn't a link to an address gives no street or town, and a `name` or `email` that's a link gives no line.
- In an address or greeting, white space is Unicode's, and control characters are those that INSPECT shows as `\u` escapes, including the marks that change the direction of text.
- Saved letters stay as they were written, even those of earlier versions, which name records or promise more.
- A letter counts records by kind. Neither its saved copy nor its plan's code depends on a value, or on any record's id but the customer's.
- The log records changes, and not what an officer looked at. Every officer may use every command.
- The log may keep the id of a record that was held, even once that record is anonymous.
- The server never changes or removes the dataset file, or one that it imports.
- A wrong first line, a line of over 4,096 bytes or 15 idle minutes close the connection. A signed-in officer's mistake doesn't.
- A retention period is 1 month to 100 years, and a record's date is before the year 9899.

### Imports
- An import is saved whole or not at all. A bad name, a missing or bad file, or no `--imports` gives an ERR that says why, and changes nothing.
- The file is checked like a dataset, but an owner, link or hold may also name a record that the store has or had. A stored record counts, and not the file's copy of it.
- Rows that are skipped are checked too. The file's copy of a stored record may link to the records of its owner in the file, or of its owner in the store.
- The store keeps the id and kind of each record that an erasure removed, and the id of each address that one cut off, but not whose it was.
- A removed address comes back only if the file has it. Otherwise the link to it arrives blank.
- A late record's link to an address that has come back for someone else arrives blank, in the same import or a later one, unless one of that customer's stored records links to the address.
- A restricted address stays restricted when a new customer moves to it, though it's shown to them. A link to an address that was cut off arrives blank.
- An address that an earlier version removed counts as new, also for rule 10. It comes in with any added record that links to it, even another customer's late one.
- Like any blank field, a link that arrives blank keeps its record from being removed. The record stays as an anonymous one.
- Each hold is placed, unless its record isn't stored, or now has one on that ground from the dataset or an import. So a released hold that the file still lists is placed again.
- A hold is an officer's if the log says that they placed it. Every version has logged that, so an older store's holds are told apart too.
- A `retaining` request with a late record is due even if nothing can be erased yet.
- A code that was shown before an import never erases a record that the import added, late or not.
- Every record of a customer whom an earlier version erased is skipped, even after a follow-up or a new request. Such a record may link to an unknown id, which that version may have removed. A hold on an unknown id is refused, since it may be misspelled.
- An import gets one log entry, with its four counts, even if they're all 0. No field's value appears in a reply, a refusal or any log, and the file's name isn't logged. A refusal may give the ids at both ends of a bad link.
