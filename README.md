# cartons
A Stet package that compresses the serial numbers of the garments in each carton of a shipment, and lets a buyer receive the cartons by their labels. A made-up plant's million shirts, with rejects and strays from rework, take 52 KB, or 0.42 bits each.

Add it to your program with `stet add PATH/TO/THIS/FOLDER plant/cartons`.

    import plant/cartons

    fn main() {
      bytes = cartons.encode([[1000, 1002, 1004], [1005, 1006, 1001]])
      for position, serials in cartons.decode(bytes) {
        Console.print("Carton {position} has {serials}.")
      }
    }

That prints:

    Carton 0 has [1000, 1002, 1004].
    Carton 1 has [1001, 1005, 1006].

A serial number is any u64. A carton's numbers may be given in any order, and come back ascending. A carton's position counts from 0. demo/main.stet is a longer example, which `stet build demo/main.stet -o tmp/demo` builds.

| Call | Fails with | When |
|-|-|-|
| `encode(cartons)` | `:in_two_cartons(serial, first, second)` | Two cartons list the same number. |
| | `:twice_in_one_carton(serial, carton)` | One carton lists a number twice. |
| `encode_labelled(cartons)` | `:bad_label(position)` | A label isn't 1 to 48 characters from space to tilde. |
| | `:label_on_two_cartons(label, first, second)` | Every label is good, but one is repeated. |
| | `:labels_differ_only_in_case(first, second)` | No label is bad or repeated, but two differ only in the case of A to Z. `second` is the earliest carton whose label is like an earlier one. Each carton is named by a `Place`, which has its `label` and `position`. |
| | `:in_two_cartons` or `:twice_in_one_carton` | As for `encode`, if nothing is wrong with the labels. Each carton is named by a `Place`. |
| `decode(bytes, max_shirts)` or `open(bytes, max_shirts)` | `:damaged` | The checksum doesn't match. |
| | `:unknown_format(byte)` | The list is in a format that this version doesn't know. |
| | `:malformed` | The checksum matches, but the contents aren't a shipment, or have a bad or repeated label. |
| | `:too_many_shirts(shirts, max_shirts)` | The list has more shirts than `max_shirts`, which is 2,000,000 unless you give it. |
| | `:too_many_cartons(cartons, max_shirts)` | The list has more cartons than that, which takes some empty ones. |

**By default, `decode` and `open` refuse a list with over 2,000,000 shirts or cartons.** A few bytes can describe more shirts than fit in memory, and even an empty carton takes some. The checksum catches accidents, and not forgery. Coding has no limit.

To read a larger shipment, pass the most shirts or cartons that you expect, as in `cartons.open(bytes, max_shirts: shirts_ordered)`. Take that number from your own order, and not from the refusal, which only repeats what the list says. A lower limit works too, and lets a list take less memory.

## Labels and receiving
A plant can put a label on every carton. A buyer opens the list once, and then asks it questions. This is demo/dock.stet, which `stet run demo/dock.stet` runs:

    import plant/cartons { Carton }

    fn main() {
      bytes = cartons.encode_labelled([
        Carton { label: "CTN-0099", serials: [1004, 1000, 1002] },
        Carton { label: "CTN-0100", serials: [1005, 1006, 1001] },
      ])

      delivery = cartons.open(bytes)
      Console.print("The labels are {delivery.labels().join(" and ")}.")
      if delivery.find_carton("CTN-0100") is some(carton) {
        Console.print("CTN-0100 is carton {carton.position}, and has {carton.serials}.")
      }

      if delivery.find_shirt(1002) is some(place) { Console.print("Shirt 1002 is in {place.label}.") }

      report = delivery.check("CTN-0099", [1002, 1006, 1000, 1002, 77])
      Console.print("CTN-0099 is missing {report.missing}, and has the unknown tags {report.unknown}.")
      for shirt in report.misplaced {
        Console.print("Shirt {shirt.serial} belongs in {shirt.label}.")
      }
    }

That prints:

    The labels are CTN-0099 and CTN-0100.
    CTN-0100 is carton 1, and has [1001, 1005, 1006].
    Shirt 1002 is in CTN-0099.
    CTN-0099 is missing [1004], and has the unknown tags [77].
    Shirt 1006 belongs in CTN-0100.

| Question | Answer |
|-|-|
| `labels()` | The labels, in the cartons' order. |
| `find_carton(label)` | The carton's `position` and its `serials`, ascending, or none. |
| `find_shirt(serial)` | Its carton's `label` and `position`, or none. |
| `check(label, scans)` | Three ascending lists: `missing`, `misplaced` (each with its `serial`, and the `label` that it's listed under) and `unknown`. `is_empty()` says whether all three are empty. It fails with `UnknownLabel { label }` if it finds no carton, and that's the label as it was typed. |

Scans may be in any order, and a tag that's read twice counts once.

**How labels are matched.** `find_carton` and `check` take a label in any case, so "ctn-0100" finds "CTN-0100". That works on lists that have already been sent.
- The letters A to Z match a to z, in any mixture. Digits, leading zeros, spaces and punctuation have to be as on the label, and a character outside ASCII matches nothing.
- Answers always spell a label as the plant gave it.
- `encode_labelled` refuses labels that differ only in case, such as "Box-a" and "BOX-A", since nothing at the dock could tell which was meant.
- A list from an earlier version may have such labels, and still decodes and opens. Each is found only by its exact spelling. Any other, such as "box-a", finds no carton, and its check gets the ordinary refusal. **In such a list, typing one label in the other's case checks the other carton, with no warning.** A receiver who holds "Box-a" and types "BOX-A" is told that a good carton is wrong.

A list from `encode` can be opened too, and each carton's label is then its position in decimal. `decode` reads a labelled list, and leaves out the labels. Versions of the package from before labels refuse a labelled list as `:unknown_format(2)`.

## Which labels stay small
A label stays small only if it's the label before with its final number raised by 1 to 31, and nothing else changed. The final number is its last run of digits. Any other label still comes back exactly, but costs nearly a byte a character.

**Give shipping codes as plain digits, and in ascending order.** If the check digit is set apart, as it is under a barcode, it's taken for the final number, and every code is spelled out.

| 14,000 labels | Starting with | Bytes added |
|-|-|-:|
| Order numbers that count up | "PO4471-00001", "PO4471-00002" | 1,762 |
| Consecutive shipping codes, as plain digits | "006141410000000012", "006141410000000029" | 10,516 |
| The same, as they're printed under a barcode | "(00) 0 0614141 000000001 2", "(00) 0 0614141 000000002 9" | 337,750 |
| A count that ends with the total | "CTN 1 of 14000", "CTN 2 of 14000" | 224,907 |
| The same without the total | "CTN 1", "CTN 2" | 1,755 |
| Order numbers that count down | "PO4471-14000", "PO4471-13999" | 164,500 |
| Two prefixes that alternate | "PO4471-00001", "PO4472-00001", "PO4471-00002" | 164,500 |

So leave a total out of the label, and list each prefix's cartons together, from the lowest number up.

## How it works
1. The set of all the shipment's numbers is coded by placing its middle number within known bounds, and then each half in the same way. An unbroken bundle takes no bits.
2. A shirt can be packed only once, so each carton is coded by its shirts' ranks among those still unassigned. A counting tree turns shirts into ranks and back.
3. Each carton's ranks use the smaller of run coding and interpolative coding. A carton that has the lowest numbers still unassigned, and is as full as the one before, takes at most four bits. It takes a few more while a lower shirt is away in rework.
4. A label that's the one before with its final number raised by one takes a bit, and one that's raised by 2 to 31 takes six. Any other is spelled out, at about seven bits a character.

The top of coder/framing.stet describes the format, and coder/format.stet defines it for the proofs.

## Speed
Only two steps look at each shirt. `encode` starts by turning each carton into a few words of bits, with vector instructions, and `decode` ends by listing the numbers. All the rest works on whole runs of shirts. A large shipment is shared among the cores that are free, and the bytes are the same on any number of them. The times in this section are for a native build.

These are the sizes and rough times for a million shirts on four cores, which test/million.sh prints:

| Shipment | Bits a shirt | Encode | Decode |
|-|-:|-:|-:|
| One line's, with 72 to a carton, 2% rejected and 1% reworked | 0.42 | 3 ms | 4 ms |
| The same, with each carton scanned in any order | 0.42 | 3 ms | 4 ms |
| Eight lines' | 0.69 | 3 ms | 3 ms |
| Assorted cartons of four sizes | 1.76 | 4 ms | 4 ms |
| One line's shirts, dealt to cartons at random | 14.22 | 45 ms | 120 ms |
| One shirt to a carton | 20.75 | 70 ms | 145 ms |
| All in one carton | 0.22 | 14 ms | 4 ms |
| Random 64-bit numbers | 59.79 | 115 ms | 140 ms |

On one core, as in a server's request, most take about twice as long. The script fails if a round trip takes about twice what one core needs, measured against a fixed job in the same run. bench/main.stet is the load that the package was tuned on. `stet build bench/main.stet -o tmp/bench` builds it, and its 180 round trips take about a second.

`open` builds hash tables of the labels and the shirts, so no question searches the shipment. test/million_labelled.stet prints these rough times for a million labelled shirts, and fails if any is over five seconds:

| Shipment | Encode | Open | Find every shirt | Check every carton |
|-|-:|-:|-:|-:|
| One line's, with 72 to a carton and shipping codes | 15 ms | 60 ms | 180 ms | 80 ms |
| One shirt to a carton, with 48-digit labels in no order | 500 ms | 750 ms | 300 ms | 600 ms |

Finding each of a million cartons by a label in another case takes about 600 ms. Coding a million labels that have small letters, or refusing them for a look-alike, takes about 450 ms. Those have the same limit.

## Memory
In a native or Wasm build, opening takes about 50 bytes a shirt, and up to 200 more a carton, besides the list itself. So allow for that in `max_shirts`. A label that has a small letter goes in a second table, which takes about 110 bytes more. A list of one-shirt cartons with such labels takes two or three times as long to open.

**A JavaScript build under node needs much more. Allow it 1.5 KB times `max_shirts`.** At the default limit that's 3 GB, with a heap of at least 2 GB (`--max-old-space-size=2048`). If the heap runs out, node ends the whole process. So raise the heap in proportion to the limit, and where memory is short, lower the limit or build for Wasm.

These are the peak memory of the whole process and the rough time to open a list, with node 22 for Wasm and JavaScript. A long label here is "a" and 47 digits.

| List | Native | Wasm | JavaScript |
|-|-:|-:|-:|
| Two million shirts, 72 to a carton | 0.1 GB, 0.2 s | 0.2 GB, 0.4 s | 0.4 GB, 2 s |
| Two million one-shirt cartons, with long labels that count up | 0.7 GB, 2 s | 0.8 GB, 3 s | 2.1 GB, 15 s |
| The same, counting down, and with 64-bit serial numbers in no order | 0.8 GB, 3 s | 1.1 GB, 5 s | 2.9 GB, 42 s |
| Five million one-shirt cartons, with long labels that count up | 1.8 GB, 4 s | 1.9 GB, 7 s | 4.2 to 4.4 GB, 34 to 50 s |

In JavaScript, the first three open with a 2 GB heap. The last is refused by default, and if it's allowed, it ends a process that has that heap.

## What's proved, and what isn't
The claims are at the top of the calls in cartons.stet and the questions in coder/delivery.stet, and in proved.stet. They're about the fast code that really runs, and not a simpler copy of it. coder/matching.stet defines which carton a typed label is for, and coder/proofs/ has most of the lemmas.

Where a rule says that a shipment comes back exactly, `max_shirts` has to be at least its number of shirts, and at least its number of cartons.

Proved, whenever `encode` returns or refuses:
- **Each carton decodes to exactly its own numbers,** ascending, and the cartons keep their order.
- **A shipment is refused just when it lists a number twice,** however far apart the two are. The refusal is about the lowest such number. It names the first two cartons that list it, or else the one carton, which does list it twice.
- **Each carton uses the smaller of run coding and interpolative coding,** and run coding in a tie. The bytes are those that coder/format.stet defines, where run coding makes each run as long as it can be.

Proved, whenever `encode_labelled` returns or refuses:
- **A label gives exactly the shirts that were packed under it, and a shirt gives exactly the label that it was packed under.** The labels come back exactly and in order, and a shirt that wasn't packed is never found.
- **A carton's label, typed in any case, finds that very carton.**
- **A shipment is refused just when a label is bad, a label is repeated, two labels differ only in case, or it lists a number twice.** The refusal is for the first of those, and names the right cartons.
- Each carton uses the smaller coding here too.

Proved of `decode` and `open`, for any bytes, even forged ones:
- They end, and don't panic. **They can still run out of memory,** which ends the program, if the limit allows more than the machine can hold (see Memory).
- They accept the same lists, and find the same cartons.
- They never put a shirt in two cartons, or twice in one, and never return more than `max_shirts` shirts or cartons. They check both counts before they decode any shirt or carton, and never read more than `max_shirts` labels.
- **Unless you ask for more, no list decodes or opens with over 2,000,000 shirts or cartons.**
- No list opens with a bad label, or with one label on two cartons.
- A list that's in the format and within the limit opens with its own labels and shirts, even if some labels differ only in case.

Proved of any list that has been opened:
- **A check reports nothing just when the scanned tags are exactly the carton's.** Otherwise it lists exactly the missing, misplaced and unknown tags, and gives each misplaced one its own carton's label. It's refused just when the label finds no carton, and names the label as it was typed.
- **A check by a typed label reports just what a check by that carton's printed label does.**
- **Every label in an answer is spelled as it is in the list.**
- A typed label finds the carton that has exactly that spelling. If there's none, it finds a carton whose label differs only in the case of A to Z, provided that there's just one. Otherwise it finds nothing.
- Finding a carton or a shirt gives what the list has. Finding and checking don't panic, and can't change the opened list.

Where the proofs stop:
- They say nothing of how much time or memory a call takes, and assume that memory doesn't run out. So `max_shirts` has to suit the memory that you have. `open`'s hash tables also have no room for 2^32 shirts or cartons, which would take some 200 GB.
- They assume that the stack doesn't run out. Reading a list has one recursion, which is proved to go at most 16 levels deep.
- They take on trust the claims of Stet's own libraries, and that several cores give the same answer as one.
- That `encode` and `encode_labelled` don't panic isn't proved. The loops that sort, rank and write the shirts are proved to end.

Only tested:
- That neither encoder panics, and that coder/format.stet is the format that the comments describe. The bytes are compared with those of a plain encoder that shares no code with the package, on every packing of six shirts in three cartons, on generated shipments and on made-up plants. The million-shirt shipments above are run on several cores, and have to read back, with the checksums that the package's first version wrote.
- Which lists `decode` and `open` refuse, and with which reason. A list with a flipped bit or a missing end is refused, and one with exactly 2,000,000 shirts is read by default. Forged lists are read or refused just as a plain decoder does, and test/forged.stet tries ones that are long enough for the decoder's stages to run side by side.
- That each carton's numbers are ascending even in a forged list. The same goes for the missing tags in a check of one.
- How many bytes labels add. It's proved that a label always reads back, but not that one with a rising number gets the short code. The comparison with the plain encoder covers that.
- The speed. Memory was measured by hand.

Checked at run time: `encode` never assigns a shirt twice, a carton's ranks ascend and stay below the number of shirts that are left, and none of its indexes or sums goes out of range. The same goes for `encode_labelled`. A failed check would be a bug, and would panic.

`stet add` counts some guards and loops as unproved, since it doesn't look at the claims. All those loops are proved to end, and no guard can fail in `decode`, `open` or a question. After a change to the proofs, run slow/importer.sh, which checks that a program with claims of its own can still import the package. That program codes with and without labels, decodes, opens and asks each question.
