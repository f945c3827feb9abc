# Notes

## Open questions about the spec
- **What names a carton?** The spec gives cartons no labels, so a carton is named by its position in the list, counting from 0. A caller who has labels keeps them in the same order. They aren't coded.
- **Does the order of the numbers in a carton matter?** Coding by ranks treats a carton as a set, so numbers may be given in any order, and come back in ascending order.
- **What about a number that's listed twice in one carton?** It's refused too, since dropping one listing would change the carton's count without telling anyone.
- **How large is a serial number?** The spec gives no limit, so it's any u64.
- **Should cartons have a limit of their own?** The spec gives no limits. `max_shirts` bounds the number of cartons too, so that one number protects a buyer from a forged list. An honest shipment only notices if its empty cartons take it over that limit. The alternative is a separate `max_cartons`.

## Rules that must always hold
1. Each carton decodes to exactly its own serial numbers, and the cartons keep their order.
2. A number that's listed in two cartons is refused, and both cartons are named. A shipment that lists no number twice is never refused.
3. Each carton uses the smaller of run coding and interpolative coding.
4. A damaged list is refused, and doesn't crash the buyer's program. No list, even a forged one, decodes to a shirt in two cartons.
5. `max_shirts` bounds the memory that `decode` takes, whatever the list has in it.
6. A million-shirt shipment is quick, however its shirts are spread among the cartons.

## Other rules
- A carton may be empty, and so may a shipment.
- If several numbers are repeated, the refusal is about the lowest. It names the first two cartons that list that number, or the one carton if no other does.
- If both codings of a carton are the same size, it uses run coding.
- `decode` has no limit on a shipment's size unless the caller passes `max_shirts`. Without one, a forged list with a right checksum can ask for more memory than there is.
