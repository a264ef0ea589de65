# Notes

## Open questions
- **Does a hold on a customer cover their other records?** The spec speaks only of "a record under a hold". Erasing can't be undone, so here it does.
- **Who erases a restricted field when its date has passed?** Here an officer does, by confirming a follow-up plan. Nothing is erased by the clock alone.
- **Does a record keep its date when only fields that the policy keeps are left?** Here it does while it's under the customer's number, which for the customer's own record is for good. Without it, a later policy's period couldn't protect those fields. The letter says so.
- **Should a plan stop at a record whose date the first version dropped?** Here no period covers it, so a policy that now deletes its kept fields does so at once, even if it also gives them a period. Refusing would block that customer's erasure for as long as that policy stands, since the date can't be restored.
- **Should letters that earlier versions saved be rewritten?** They name records, so they still tie a customer to a shared address or an anonymous order. Here they stay as they were sent.
- **May the log keep the id of a record that was held?** Here it does, even once that record is anonymous. It doesn't say whose it was, but a release just before a confirmation suggests it.
- **Should a field that the policy keeps be erased after all when its period ends?** Here it stays and is no longer restricted, though the letter that listed it as retained promised to erase such data. The next letter says that it stays.
- **Should the server remove the dataset file once it's loaded?** Here it never changes that file, so what a letter calls erased is still in it until the operator deletes it.
- **Which language is the letter in?** English, like the spec. Its reasons are the policy's own words.

## Rules that must always hold
1. A record under a hold is never erased.
2. Nothing is erased while a retention period still covers it, and the longest period wins.
3. A shared address never pulls another customer's records into a plan, and erasing one customer changes nothing of another's.
4. Erasure leaves no broken references.
5. No erased value is copied into the log.
6. Nothing is erased until the customer's identity check has passed and an officer has confirmed that very plan.
7. What the letter calls erased is gone for good, and the letter accounts for all that remains.

## Other rules
- The day is the one in Germany. A field is retained through its period's last day, and may go on the next.
- Only the latest identity check counts. INSPECT, PLAN and CONFIRM need it to have passed, and a follow-up needs no new one.
- A customer has one unfinished request at a time. A request is `retaining` until nothing is held or restricted, and then `done`.
- Every plan uses the policy that the server was started with, so a new policy can move a restricted field's date either way.
- A field that `on_erasure` doesn't list stops the plan when its turn comes. A link is blanked even if the policy says to keep it.
- An address has no retention period of its own. It stays as long as a restricted or held link leads to it, or another customer uses it, and goes with its last user.
- A link to a held address stays until the hold is released.
- A held record is left unchanged, so it isn't marked as restricted, and INSPECT still shows it. INSPECT and FIND don't show or match restricted values, or an address that only restricted links lead to.
- A customer's number always stays, since their request refers to it. So does a record that a retained one links to, though its own personal fields go.
- A record with kept or blanked fields stays, and loses its owner and date once nothing in it is retained and nothing retained links to it. One with no value left loses its date at once.
- A letter counts records by kind. It's saved, so neither it nor its plan's code depends on a value, or on any record's id but the customer's.
- The log records changes, and not what an officer looked at. Every officer may use every command.
- A wrong first line, a line of over 4,096 bytes or 15 idle minutes close the connection. A signed-in officer's mistake doesn't.
- A retention period is 1 month to 100 years, and a record's date is before the year 9899.
