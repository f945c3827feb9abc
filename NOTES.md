# Notes

## Open questions about the spec
None.

## Rules that must always hold
1. Each carton decodes to exactly its own serial numbers, and the cartons keep their order.
2. A number that's listed in two cartons is refused, and both cartons are named. A shipment is never refused if it lists no number twice, and any labels that it has are good and differ in more than the case of A to Z.
3. Each carton uses the smaller of run coding and interpolative coding.
4. A damaged list is refused, and no list crashes the buyer's program. No list, even a forged one, decodes or opens with a shirt in two cartons, a bad label, or one label on two cartons.
5. `max_shirts` bounds the memory that `decode` and `open` take, whatever the list has in it. Unless a buyer asks for more, no list decodes or opens with over 2,000,000 shirts or cartons.
6. A million-shirt shipment is quick to code and to open, however its shirts are spread among the cartons. No question searches the whole shipment.
7. A label gives exactly the shirts that were packed under it, and a shirt gives exactly the label that it was packed under.
8. A check reports nothing just when the scanned tags are exactly the carton's, and changes no later answer.
9. `decode` accepts a list just when `open` does.
10. A shipment without labels is coded to the same bytes as before there were labels.
11. With 1,000 cartons or more, labels that differ only in a final number add at most 4 bits a carton if it rises by one, and at most 2 bytes if it rises by 1 to 20.
12. A check by a typed label reports just what a check by that carton's printed label does.
13. Every label in an answer is spelled as the plant gave it.
14. In any list that's newly coded, a carton's label, typed in any case, finds that very carton.
15. A list that an earlier version opened still opens with the same answers, given a limit that it's within. That includes one whose labels differ only in case.

## Other rules
- A carton may be empty, and so may a shipment.
- A label is 1 to 48 characters from space to tilde.
- Finding or checking a carton takes its label in any case of A to Z, and forgives nothing else. A refused check names the label as it was typed.
- A labelled shipment is refused for its first bad label, or else for the earliest carton that repeats a label, or else for the earliest whose label differs from an earlier one only in case, or else for a repeated number.
- If several numbers are repeated, the refusal is about the lowest. It names the first two cartons that list that number, or the one carton if no other does.
- A label's final number is its last run of digits, however long, even if other characters follow it.
- In a list without labels, a carton's label is its position in decimal.
- A list that has a bad label, or one label on two cartons, is refused as malformed. One that's also over the limit is refused for the limit.
- If both codings of a carton are the same size, it uses run coding.
