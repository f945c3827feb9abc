# cartons
A T-shirt plant sends each buyer a list of the serial numbers in every carton. This Stet package compresses that list for the plant, and lets the buyer check the cartons against it as they arrive. A made-up plant's million shirts, with rejects and strays from rework, take 52 KB, and are coded or decoded in a few milliseconds.

Add it to your program with `stet add PATH/TO/THIS/FOLDER plant/cartons`.

## Code a shipment
`encode` turns the cartons into bytes, and `decode` turns them back.

    import plant/cartons

    fn main() {
      bytes = cartons.encode([[1000, 1002, 1004], [1005, 1006, 1001]])
      for position, serials in cartons.decode(bytes) {
        Console.print("Carton {position} has {serials}.")
      }
    }

That prints:

    Carton 0 has [1000, 1002, 1004].
    Carton 1 has [1001, 1005, 1006].

A serial number is any u64. You may give a carton's numbers in any order, and they come back ascending. A carton's position counts from 0.

## Receive it by its labels
`encode_labelled` also codes a label for each carton, which is 1 to 48 characters from space to tilde. The buyer calls `open` once, and then asks questions.

    import plant/cartons { Carton }

    fn main() {
      bytes = cartons.encode_labelled([
        Carton { label: "CTN-0099", serials: [1004, 1000, 1002] },
        Carton { label: "CTN-0100", serials: [1005, 1006, 1001] },
      ])

      delivery = cartons.open(bytes)
      Console.print("The labels are {delivery.labels().join(" and ")}.")
      if delivery.find_carton("CTN-0100") is some(carton) {
        Console.print("CTN-0100 is carton {carton.position}, and has {carton.serials}.")
      }

      if delivery.find_shirt(1002) is some(place) { Console.print("Shirt 1002 is in {place.label}.") }

      report = delivery.check("CTN-0099", [1002, 1006, 1000, 1002, 77])
      Console.print("CTN-0099 is missing {report.missing}, and has the unknown tags {report.unknown}.")
      for shirt in report.misplaced {
        Console.print("Shirt {shirt.serial} belongs in {shirt.label}.")
      }
    }

That prints:

    The labels are CTN-0099 and CTN-0100.
    CTN-0100 is carton 1, and has [1001, 1005, 1006].
    Shirt 1002 is in CTN-0099.
    CTN-0099 is missing [1004], and has the unknown tags [77].
    Shirt 1006 belongs in CTN-0100.

`find_carton` and `find_shirt` return none if there's no such carton or shirt. `check` takes the scanned tags in any order, and counts a tag once however often it's read. The report's three lists are ascending, and its `is_empty()` says whether the carton is right.

You may type a label in any case of A to Z, so "ctn-0100" finds "CTN-0100". Everything else has to be as on the label, including spaces and leading zeros.

Both readers take both kinds of list. `decode` leaves the labels out, and if a list has none, `open` labels each carton with its position in decimal. Opening a million shirts takes under a second in a native build, and no question searches the shipment.

## Set the limit to suit your memory
**By default, `decode` and `open` refuse a list with over 2,000,000 shirts or cartons.** A few forged bytes can describe more shirts than fit in memory, and the checksum only catches accidents. Coding has no limit.

To change the limit, pass the most shirts or cartons that you expect, as in `cartons.open(bytes, max_shirts: shirts_ordered)`. Take that number from your own order, and not from a refusal, which only repeats what the list says. If the limit allows more than your machine can hold, a list can end your program.

In a native or Wasm build, opening takes about 50 bytes a shirt and up to 200 more a carton, besides the list itself. A label that has a small letter takes about 110 more. At the default limit, the worst list that was measured took 0.8 GB and 3 s natively, and 1.1 GB and 5 s in Wasm.

**A JavaScript build under node needs much more, so allow it 1.5 KB times `max_shirts`.** At the default limit that's 3 GB, with a heap of at least 2 GB (`--max-old-space-size=2048`). Under node 22, the same worst list took 2.9 GB and 42 s, while two million shirts at 72 to a carton took 0.4 GB and 2 s. If the heap runs out, node ends the whole process. So raise the heap in proportion to the limit, and where memory is short, lower the limit or build for Wasm.

## Choose labels that stay small
A label stays small only if it's the label before with its final number raised by 1 to 31, and nothing else changed. The final number is its last run of digits, however long, even if other characters follow it. Any other label costs nearly a byte a character.

| 14,000 labels | Starting with | Bytes added |
|-|-|-:|
| Order numbers that count up | "PO4471-00001", "PO4471-00002" | 1,762 |
| Consecutive shipping codes, as plain digits | "006141410000000012", "006141410000000029" | 10,516 |
| The same, as they're printed under a barcode | "(00) 0 0614141 000000001 2", "(00) 0 0614141 000000002 9" | 337,750 |
| A count that ends with the total | "CTN 1 of 14000", "CTN 2 of 14000" | 224,907 |
| The same without the total | "CTN 1", "CTN 2" | 1,755 |
| Order numbers that count down | "PO4471-14000", "PO4471-13999" | 164,500 |
| Two prefixes that alternate | "PO4471-00001", "PO4472-00001", "PO4471-00002" | 164,500 |

**So give shipping codes as plain digits,** since a check digit that's set apart is taken for the final number. Leave a total out of the label, and list each prefix's cartons together, from the lowest number up.

## Refusals
| Call | Fails with | When |
|-|-|-|
| `encode` | `:in_two_cartons(serial, first, second)` | Two cartons list the same number. |
| | `:twice_in_one_carton(serial, carton)` | One carton lists a number twice, and no other lists it. |
| `encode_labelled` | `:bad_label(position)` | A label is empty, is too long, or has a character that isn't allowed. |
| | `:label_on_two_cartons(label, first, second)` | A label is repeated. |
| | `:labels_differ_only_in_case(first, second)` | Two labels are alike but for case, so a receiver could mistake one for the other. `second` is the earliest carton whose label is like an earlier one. |
| | `:in_two_cartons` or `:twice_in_one_carton` | A number is repeated, as for `encode`. |
| `decode` or `open` | `:damaged` | The checksum doesn't match. |
| | `:unknown_format(byte)` | This version doesn't know the list's format. |
| | `:too_many_shirts(shirts, max_shirts)` or `:too_many_cartons(cartons, max_shirts)` | The list is over the limit. |
| | `:malformed` | The contents aren't a shipment, or have a bad or repeated label. |
| `check` | `UnknownLabel { label }` | The label, which is given as it was typed, finds no carton. |

If several numbers are repeated, the refusal is about the lowest, and names the first two cartons that list it. `encode_labelled` gives the first of its rows that applies. Its last two rows name each carton by a `Place`, which has a `label` and a `position`, and the other refusals use just the position.

## Older lists
A list that an earlier version wrote still opens with the same answers, as long as it's within your limit. A version from before labels refuses a labelled list as `:unknown_format(2)`.

An older list may have labels that differ only in case, such as "Box-a" and "BOX-A". Each is then found only by its exact spelling, so "box-a" finds neither. **In such a list, typing one label in the other's case checks the other carton, with no warning.** A receiver who holds "Box-a" and types "BOX-A" is told that a good carton is wrong.

## What's proved
The proofs are about the fast code that really runs. These rules hold whenever coding returns or refuses, if the reader's limit allows the shipment:
- Each carton decodes to exactly its own numbers, ascending, and the cartons keep their order.
- A shipment is refused just when the table above says so, and the refusal names the right cartons.
- Each carton uses the smaller of run coding and interpolative coding, and run coding in a tie.
- The labels come back exactly and in order. A label, typed in any case, gives exactly the shirts that were packed under it, and a shirt gives exactly the label that it was packed under. A shirt that wasn't packed is never found.

These hold of `decode` and `open` for any bytes, even forged ones:
- They end and don't panic. They accept the same lists, and find the same cartons.
- They never give a shirt twice, or more shirts or cartons than the limit, and they check the limit before they read any label, shirt or carton.
- No list opens with a bad or repeated label.
- A list that's in the format and within the limit opens with its own labels and shirts, even if some labels differ only in case.

These hold of any list that has been opened:
- A check reports nothing just when the scanned tags are exactly the carton's. Otherwise it lists exactly the missing, misplaced and unknown tags. It's refused just when the label finds no carton.
- A typed label finds the carton with exactly that spelling, or else the only one whose label differs just in case, or else nothing. Its check is the same as one by that carton's printed label.
- Every answer gives what the list has, and spells each label as the list does. No question panics or changes the list.

The proofs assume that memory and the stack don't run out, though reading's one recursion is proved to go at most 16 levels deep. `open` also has no room for 2^32 shirts or cartons, which would take some 200 GB. The proofs trust the claims of Stet's own libraries, and that several cores give the same answer as one.

## What's only tested
- The tests check that neither encoder panics, and that the format in the proofs is the one that the comments describe. They compare the bytes with those of a plain encoder that shares no code with the package. The encoders also check their own indexes, sums and ranks as they run, and would panic on a bug.
- They check which lists `decode` and `open` refuse, and for which reason, with damaged lists and against a plain decoder.
- They check that a carton's numbers, and a check's missing tags, are ascending even in a forged list.
- They check how many bytes labels add, and how long a million shirts take. Memory was only measured by hand.

`stet add` counts some guards and loops as unproved, since it doesn't look at the claims. All those loops are proved to end, and none of those guards can fail in `decode`, `open` or a question.

## For the package's programmer
The set of all the shipment's numbers is coded by placing its middle number within known bounds, and then each half in the same way. A shirt can be packed only once, so each carton is then coded by its shirts' ranks among those still unassigned. Most of the code works on whole runs of shirts, and a large shipment is shared among the free cores.

| Where | What's there |
|-|-|
| cartons.stet, proved.stet | The four calls with their claims, and the claims that take several calls |
| coder/framing.stet | The layout of a list, and its header and checksum |
| coder/encoder.stet, shipment.stet, words.stet, duplicate.stet | Sorting the shirts, finding a repeat and writing the cartons |
| coder/decoder.stet, serials.stet | Reading the cartons |
| coder/ranker.stet, unassigned.stet | The counting trees, which turn shirts into ranks and back |
| coder/ranks.stet, runs.stet, interpolative.stet, codes.stet | The codes for ranks, sets and single numbers |
| coder/labels.stet, refusals.stet | The rules for labels, and why a labelled shipment is refused |
| coder/label_codes.stet, numbering.stet | The code for labels |
| coder/delivery.stet, matching.stet | The buyer's questions, and which carton a typed label is for |
| coder/format.stet, coder/proofs/ | The format as the claims mean it, and the lemmas. None of this runs |
| test/ | Tests of the calls by topic, the plain coder, and scripts that try large lists. A module's own tests are beside it |
| demo/, bench/ | Examples, the made-up plant, and the load that the package was tuned on |

NOTES.md has the rules that a change must keep. Before you commit one, run `stet prove --thorough` and `stet test --thorough --scripts`. If you changed the proofs, also run slow/importer.sh, which checks that a program with claims of its own can still import the package. To see sizes and times, run test/million.sh, or build and run test/million_labelled.stet or bench/main.stet.
