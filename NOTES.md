# Notes

## Open questions about the spec
None.

## Rules that must always hold
1. Each carton decodes to exactly its own serial numbers, and the cartons keep their order.
2. A number that's listed in two cartons is refused, and both cartons are named. A shipment is never refused if it lists no number twice, and any labels that it has are good and differ in more than the case of A to Z.
3. Each carton uses the smaller of run coding and interpolative coding.
4. `decode` and `open` accept the same lists. They refuse a damaged one, and no list crashes the buyer's program. No list, even a forged one, is accepted with a shirt in two cartons, a bad label, or one label on two cartons.
5. `max_shirts` bounds the memory that `decode` and `open` take, whatever the list has in it. Unless a buyer asks for more, no list decodes or opens with over 2,000,000 shirts or cartons.
6. A million-shirt shipment is quick to code and to open, however its shirts are spread among the cartons. No question searches the whole shipment.
7. A label gives exactly the shirts that were packed under it, and a shirt gives exactly that label, which every answer spells as the plant gave it. In a newly coded list, the label may be typed in any case. In any list, a typed label that finds a carton gives the same check as that carton's printed label.
8. A check reports nothing just when the scanned tags are exactly the carton's, and changes no later answer.
9. With 1,000 cartons or more, labels that differ only in a final number add at most 4 bits a carton if it rises by one, and at most 2 bytes if it rises by 1 to 20.
10. A list that an earlier version opened still opens with the same answers, given a limit that it's within. That includes one whose labels differ only in case.

## Other rules
- A carton may be empty, and so may a shipment.
- If several labels are bad, the refusal is for the first. If several are repeated, it's for the earliest carton that repeats one.
- A list that has a bad or repeated label, and is also over the limit, is refused for the limit.
