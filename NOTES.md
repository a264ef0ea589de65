# Notes

## Open questions
- **Does a hold on a customer cover their other records?** The spec speaks only of "a record under a hold". Erasing can't be undone, so here it does.
- **Who erases a restricted field when its date has passed?** Here an officer does, by confirming a follow-up plan. Nothing is erased by the clock alone.
- **Which language is the letter in?** English, like the spec. Its reasons are the policy's own words.

## Rules that must always hold
1. A record under a hold is never erased.
2. Nothing is erased while a retention period still covers it, and the longest period wins.
3. A shared address never pulls another customer's records into a plan, and erasing one customer changes nothing of another's.
4. Erasure leaves no broken references.
5. No erased value is copied into the log.
6. Nothing is erased until the customer's identity check has passed and an officer has confirmed that very plan.
7. What the letter calls erased is gone for good, and the letter accounts for all that remains.
