# Notes

## Open questions
- **Does "they will stay even then" list a shared address that has a hold of its own?** That section has held records, and addresses that no other customer uses. Here it lists this one's kept fields, since the letter shows it as held and not as shared.
- **Should that section name the account's date too?** If the policy keeps one of the account's own fields, its date stays for good. Here the section has only text fields, so that date is listed only among the dates that stay, or within "all of it" while the account is held.

## Rules that must always hold
1. A record under a hold is never erased.
2. Nothing is erased while a retention period still covers it, and the longest period wins.
3. A shared address never pulls another customer's records into a plan, and erasing one customer changes nothing of another's.
4. Erasure leaves no broken references.
5. No erased value is copied into the log.
6. Nothing is erased until the customer's identity check has passed and an officer has confirmed that very plan.
7. What the letter calls erased is gone for good, and the letter accounts for all that remains.
8. A server that was given a dataset serves only if it has just loaded that dataset.
9. While the policy stays the same, no letter promises to erase a field that the follow-up will keep.

## Other rules
- A start with `--dataset` on a loaded store changes no record, hold, request, letter or log entry. A store that's in use or damaged is reported first, with exit code 3 or 4.
- After a first load, the server says on standard error that later starts must leave `--dataset` out, and that the file keeps every erased value.
- The day is the one in Germany. A field is retained through its period's last day, and may go on the next.
- Only an officer's confirmation erases, and never the clock. A field whose period has ended waits for a follow-up plan.
- Only the latest identity check counts. INSPECT, PLAN and CONFIRM need it to have passed, and a follow-up needs no new one.
- A customer has one unfinished request at a time. A request is `retaining` until nothing is held or restricted, and then `done`.
- Every plan uses the policy that the server was started with, so a new policy can move a restricted field's date either way.
- No period covers a record whose date the first version lost. A policy that now deletes its kept fields does so at once, even if it also gives them a period.
- A field that the policy keeps stays when its period ends, and the follow-up lifts its restriction.
- A field that `on_erasure` doesn't list stops the plan when its turn comes. A link is blanked even if the policy says to keep it.
- An address has no retention period of its own. It stays as long as a restricted or held link leads to it, or another customer uses it, and goes with its last user.
- A hold on a customer covers all their records.
- A link to a held address stays until the hold is released.
- A held record is left unchanged, so it isn't marked as restricted, and INSPECT still shows it. INSPECT and FIND don't show or match restricted values, or an address that only restricted links lead to.
- A customer's number always stays, since their request refers to it. So does a record that a retained one links to, though its own personal fields go.
- A record with kept or blanked fields stays, and loses its owner and date once nothing in it is retained and nothing retained links to it. One with no value left loses its date at once.
- A record under the customer's number keeps its date beside a kept field, so that a later policy's period can count from it. For the customer's own record, that's for good.
- While anything is held or restricted, the letter promises to erase it when the reason ends, unless another customer uses it or it doesn't identify the customer. It never promises another letter.
- After that promise, it lists each text field that a period or a hold covers today and that the policy keeps, if there are any. That includes held records, and addresses that no other customer uses. A field that the policy doesn't list is left out.
- The letter is in English. Its reasons are the policy's own words.
- Saved letters stay as they were sent, even those of earlier versions, which name records or promise more.
- A letter counts records by kind. It's saved, so neither it nor its plan's code depends on a value, or on any record's id but the customer's.
- The log records changes, and not what an officer looked at. Every officer may use every command.
- The log may keep the id of a record that was held, even once that record is anonymous.
- The server never changes or removes the dataset file.
- A wrong first line, a line of over 4,096 bytes or 15 idle minutes close the connection. A signed-in officer's mistake doesn't.
- A retention period is 1 month to 100 years, and a record's date is before the year 9899.
